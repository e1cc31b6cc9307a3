// keycurve fits analog keys' calibration curves into a small block of settings memory.
import cli
import io
import system
import unix { Terminal }
import ./accuracy { Tolerance }
import ./bench
import ./block
import ./calibration { Calibration }
import ./curve { Reading }
import ./frames
import ./input { Mistake }
import ./keyboard { Keyboard, max_keys }
import ./layout { Layout }
import ./measurements
import ./millimeters { Length }
import ./packer
import ./report
import ./sample
import ./screening
import ./slots { Slots }
import ./specs/promises
import ./triggers { Trigger }

// Fits analog keys' calibration curves into a small block of settings memory.
type Command =
  // fit the sweeps in a CSV file into a block, and report on each key
  | pack(sweeps: cli.File, Pack)
  | show(block: cli.File)                                   // list what a block holds
  | decode(block: cli.File, key: Size, readings: Readings)  // turn one key's readings into mm
  // turn each line of readings, one for each slot and separated by commas, into mm
  | scan(block: cli.File, frames: cli.File)
  | bench(block: cli.File)  // time a scan of all the slots in a block
  | sample(Sample)          // print made-up sweeps, to try it out

type Readings = List<Reading> where it.size > 0

data Pack {
  out: cli.File,  // where to write the block
  limit: Size = 1024,  // the most that the block may take
  layout: cli.File?,  // a CSV file of each key's slot, in the order that the board scans them
  triggers: cli.File?,  // a CSV file of the keys that have their own trigger or tolerance
  trigger: Length?,  // the other keys' trigger point (halfway down by default)
  window: Length = Length { micrometers: 250 },  // how far from the trigger counts as near it
  tolerance: Length = Length { micrometers: 20 },  // the error that's allowed near the trigger
  // the error that's allowed elsewhere (by default 0.100, or the near tolerance if that's looser)
  far_tolerance: Length?,
  min_depth: Length?,  // refuse the sweeps if any key's deepest sample is short of this
  // a reading up to this far above a key's resting one still decodes to 0
  rest_margin: Reading = 0,
}
  where tolerance.micrometers > 0 and far_tolerance?.micrometers != 0,
    "a tolerance must be at least 0.001"

data Sample {
  keys: KeyCount = 100,  // how many keys
  noise: Noise = 1.5,    // the sensor's standard deviation, in counts
  seed: Int = 1,         // another seed gives another keyboard
}

type KeyCount = Int where 1 <= it <= max_keys
type Noise = F64 where 0.0 <= it <= 4095.0

Command is cli.Cli

Pack is cli.Cli {
  out as "-o --out BLOCK",
  limit as "--limit BYTES",
  trigger as "--trigger MM",
  window as "--window MM",
  tolerance as "--tolerance MM",
  far_tolerance as "--far-tolerance MM",
  min_depth as "--min-depth MM",
  rest_margin as "--rest-margin COUNTS"
}

// Why a command couldn't do its job, in words for the user.
type Refusal { message: Text }

// No other command changes a file.
claim never uses files except [files.read, pack]

fn read_csv<T: Owned>(file: cli.File, out: cli.File, parse: fn(Str) -> T fails Mistake) -> T {
  if io.is_same_file(file.path(), out.path()) {
    fail Refusal { message: "the block would overwrite {file.text()}" }
  }

  parse(io.read_text(file.path())) catch Mistake(mistake) {
    fail Refusal { message: "{file.text()}: {mistake.message}" }
  }
}

fn read_layout(options: Pack) -> Layout? {
  claim if succeeds { (result is none) == (options.layout is none) }

  file = try options.layout
  read_csv(file, options.out, text => layout.read(text))
}

fn read_keys(sweeps_file: cli.File, layout: Layout?, options: Pack) -> List<Calibration> {
  // Each key is held to just what the command line asks, apart from what a triggers file can set.
  claim if succeeds {
    every key in result {
      key.goal.window == options.window.micrometers
        and key.goal.far == (options.far_tolerance?.micrometers else max(key.goal.near, 100))
    }
  }

  claim if succeeds and options.triggers is none {
    every key in result {
      key.goal.near == options.tolerance.micrometers
        and key.goal.trigger == (options.trigger?.micrometers else key.sweep.depth() / 2)
    }
  }

  claim if succeeds and options.min_depth is some(least) {
    every key in result { key.sweep.depth() >= least.micrometers }
  }

  claim if succeeds {
    every key in result { key.rest_margin == options.rest_margin }
  }

  claim if succeeds and layout is some(given) { result.map(key => key.name) == given.key_names() }

  demands = screening.Demands {
    layout,
    min_depth: options.min_depth?.micrometers else 0,
    rest_margin: options.rest_margin,
  }

  screened = read_csv(sweeps_file, options.out, text => {
    screening.screen(measurements.read(text), demands)
  })

  var own_triggers = Map<Text, Trigger>()
  if options.triggers is some(file) {
    own_triggers = read_csv(file, options.out, text => triggers.read(text))
  }

  defaults = calibration.Defaults {
    trigger: options.trigger?.micrometers,
    window: options.window.micrometers,
    near: options.tolerance.micrometers,
    far: options.far_tolerance.map(far => Tolerance(far.micrometers)),
  }

  calibration.combine(screened, own_triggers, defaults) catch mistake {
    fail Refusal { message: mistake.message }
  }
}

// Whether a block that's saved here would mix with what's printed, or replace it.
fn collides_with_stdout(path: Path) -> Bool {
  if io.is_same_file(path, "/dev/null") { return false }

  // /dev/tty leads to the terminal, but is a file of its own.
  io.is_same_file(path, "/dev/stdout")
    or (Terminal.is_terminal(:output) and io.is_same_file(path, "/dev/tty"))
}

// Returns the exit code, which is 1 if the block was written but some keys miss their tolerance.
fn pack(sweeps_file: cli.File, options: Pack) -> u8 {
  // The one file that's written is the block, which is within the limit and has each key's ends.
  claim never uses files except [files.read, io.save]
  claim io.save.calls.size <= 1
  claim before io.save(path, saved, _) {
    path == options.out.path()
      and saved.size <= options.limit
      and last read_keys returned keys
      and block.load(saved) returns keyboard
      and promises.keeps_ends(keyboard, keys)
  }

  // With a layout, each key is in its own slot and the rest are empty. Without one, none is empty.
  claim before io.save(_, saved, _) {
    last read_layout returned layout
      and last read_keys returned keys
      and block.load(saved) returns keyboard
      and if layout is some(given) {
        given.is_followed_by(keyboard.slots, keys.map(key => key.name))
      } else {
        not keyboard.slots.has_empty()
      }
  }

  // With --min-depth, no block is written that holds a shallower key.
  claim before io.save(_, saved, _) {
    block.load(saved) returns keyboard
      and if options.min_depth is some(least) {
        every key in keyboard.keys { key.curve.depth() >= least.micrometers }
      }
  }

  // Each key's curve starts the margin above its resting median, and it reads 0 up to there.
  claim before io.save(_, saved, _) {
    last read_keys returned keys
      and block.load(saved) returns keyboard
      and every slot, key in keyboard.slots.key_in {
        if key is some(index) {
          start = keys[index].sweep.span.rest + options.rest_margin
          keyboard.keys[index].curve.span.rest == start
            and every reading: Reading { reading > start or keyboard.travel(slot, reading) == 0 }
        }
      }
  }

  // No key's corrections make it miss near its trigger, or miss there by more.
  claim before io.save(_, saved, _) {
    last read_keys returned keys
      and block.load(saved) returns keyboard
      and promises.spoils_no_trigger(keyboard, keys)
  }

  // No memory goes to a base that no key uses.
  claim before io.save(_, saved, _) {
    block.load(saved) returns keyboard and keyboard.uses_every_base()
  }

  // The report is given just the keys that miss their tolerance in the block that it's about.
  claim before report.packing(packed, keys, missed, _) {
    last read_keys returned read
      and identical(keys, read)
      and promises.are_misses(missed, packed.keyboard, keys)
  }

  // No block is written until its report has been printed.
  claim before io.save(_, saved, _) {
    any report.packing(packed, _, _, _) returned text {
      io.printed() == text.bytes and block.load(saved) == packed.keyboard
    }
  }

  // Nor until its place has been found to be apart from the report's.
  claim before io.save(path, _, _) { collides_with_stdout(path) returned false }

  claim if succeeds { io.save returned _ }
  claim if succeeds {
    any report.packing(_, _, missed, _) returned text {
      io.printed() == text.bytes and result == Int(not missed.is_empty())
    }
  }

  if collides_with_stdout(options.out.path()) {
    fail Refusal { message: "the block can't go to standard output with the report" }
  }

  layout = read_layout(options)
  keys = read_keys(sweeps_file, layout, options)
  slots = layout?.slots() else Slots.full(keys.size)
  packed = packer.pack(keys, slots, options.limit) catch e {
    fail Refusal { message: "these keys need a limit of at least {e.bytes_needed} bytes" }
  }

  missed = packed.missed(keys)
  io.write_stdout(report.packing(packed, keys, missed, options.limit))
  io.save(options.out.path(), packed.bytes)
  if missed.is_empty() { 0 } else { 1 }
}

fn load_block(file: cli.File) -> Keyboard {
  block.load(io.read(file.path())) catch block.Damage(damage) {
    fail Refusal { message: "{file.text()}: {damage.message}" }
  }
}

fn decode(keyboard: Keyboard, key: Size, readings: [Reading]) -> Text {
  if key >= keyboard.slots.count() {
    fail Refusal { message: "the block's keys are numbered 0 to {keyboard.slots.count() - 1}" }
  }

  readings.map(reading => "{reading} {millimeters.text(keyboard.travel(key, reading))}\n").join("")
}

// Returns all the lines at once, so that nothing is printed if a later frame is refused.
fn scan(keyboard: Keyboard, file: cli.File) -> Text {
  var text = "", line_number = 0
  io.reader(file.path()).each_line(line => {
    line_number += 1
    if not line.trim().is_empty() { text.add("{frames.scan(keyboard, line)}\n") }
  }) catch Mistake(mistake) {
    fail Refusal { message: "{file.text()}: line {line_number}: {mistake.message}" }
  }

  text
}

fn run(command: Command) -> u8 {
  match command {
    :pack(file, options) => return pack(file, options)
    :show(file) => io.write_stdout(report.contents(load_block(file)))
    :decode(file, key, readings) => io.write_stdout(decode(load_block(file), key, readings))
    :scan(file, frames_file) => io.write_stdout(scan(load_block(file), frames_file))
    :bench(file) => io.write_stdout(bench.time_scans(load_block(file)))
    :sample(asked) => io.write_stdout(sample.sweeps(asked.keys, asked.seed, asked.noise))
  }

  0
}

fn main() -> u8 {
  command = cli.read<Command>("keycurve") catch e { return cli.report(e) }
  run(command) catch e {
    match e {
      Refusal(refusal) => io.report(2, "keycurve: {system.unquoted_line(refusal.message)}")
      io.Error(error) => io.report(2, "keycurve: {error}")
    }
  }
}
