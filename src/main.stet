// keycurve fits analog keys' calibration curves into a small block of settings memory.
import cli
import io
import system
import ./block
import ./curve { Reading }
import ./keyboard { Keyboard, max_keys }
import ./millimeters
import ./report
import ./sample

// Fits analog keys' calibration curves into a small block of settings memory.
type Command =
  | show(block: cli.File)                                   // list what a block holds
  | decode(block: cli.File, key: Size, readings: Readings)  // turn one key's readings into mm
  | sample(Sample)                                          // print made-up sweeps, to try it out

type Readings = List<Reading> where it.size > 0

data Sample {
  keys: KeyCount = 100,  // how many keys
  noise: Noise = 1.5,    // the sensor's standard deviation, in counts
  seed: Int = 1,         // another seed gives another keyboard
}

type KeyCount = Int where 1 <= it <= max_keys
type Noise = F64 where 0.0 <= it <= 4095.0

Command is cli.Cli

// Why a command couldn't do its job, in words for the user.
type Refusal { message: Text }

fn load_block(file: cli.File) -> Keyboard {
  block.load(io.read(file.path())) catch block.Damage(damage) {
    fail Refusal { message: "{file.text()}: {damage.message}" }
  }
}

fn decode(keyboard: Keyboard, key: Size, readings: [Reading]) -> Text {
  if key >= keyboard.keys.size {
    fail Refusal { message: "the block's keys are numbered 0 to {keyboard.keys.size - 1}" }
  }

  readings.map(reading => "{reading} {millimeters.text(keyboard.travel(key, reading))}\n").join("")
}

fn run(command: Command) -> u8 {
  match command {
    :show(file) => io.write_stdout(report.contents(load_block(file)))
    :decode(file, key, readings) => io.write_stdout(decode(load_block(file), key, readings))
    :sample(asked) => io.write_stdout(sample.sweeps(asked.keys, asked.seed, asked.noise))
  }

  0
}

fn main() -> u8 {
  command = cli.read<Command>("keycurve") catch e { return cli.report(e) }
  run(command) catch e {
    match e {
      Refusal(refusal) => io.report(2, "keycurve: {system.unquoted_line(refusal.message)}")
      io.Error(error) => io.report(2, "keycurve: {error}")
    }
  }
}
