// These tests start from the text of a sweeps file, so they cover src/measurements.stet too.
import ./input { mistake_in }
import ./measurements

const header = "key,travel_mm,reading\n"
pub const two_keys = "{header}W,0,100\nA,4,900\nW,3.5,800\nA,0,200\n"

pub fn screened(text: Str, demands: Demands = Demands {}) -> Screened {
  screen(measurements.read(text), demands)
}

fn read_sweeps(text: Str, demands: Demands = Demands {}) -> Map<Text, Sweep> {
  screened(text, demands).sweeps
}

fn sweeps_mistake(text: Str, demands: Demands = Demands {}) -> Text {
  mistake_in(() => { _ = screened(text, demands) })
}

fn with_layout(rows: Str) -> Demands { Demands { layout: layout.read("key,slot\n{rows}") } }

test "keys keep the order in which they first appear" {
  keys = read_sweeps(two_keys).map((name, sweep) => (name, sweep.span.rest, sweep.depth()))
  expect "{keys}" == `[("W", 100, 3500), ("A", 200, 4000)]`
}

type Name = w | a | s

// The proofs start from each key's samples, so this is what ties those to the file.
test "each key gets its own samples, however the rows are mixed" (drawn: List<(Name, Sample)>) {
  var rows = copy drawn
  for name in Name.all {
    rows.push((name, Sample { travel: 0, reading: 0 }))
    rows.push((name, Sample { travel: 0xffff, reading: 0xffff }))
  }

  var text: Text = header, samples = Map<Text, List<Sample>>()
  for (name, sample) in rows {
    text.add("{name.name},{F64(sample.travel) / 1000.0},{sample.reading}\n")
    samples.get_or_insert(name.name, []).push(sample)
  }

  var expected = List<(Text, Sweep)>(), flaws = List<Text>()
  for name, own in samples {
    expected.push((name, Sweep(own))) catch flaw { flaws.push("key {name} {flaw.message}") }
  }

  if not flaws.is_empty() {
    expect sweeps_mistake(text) == flaws.join("; ")
    return
  }

  expect read_sweeps(text).map((name, sweep) => (name, sweep)) == expected
}

test "columns may be in any order, with extra ones, spaces, quotes and CR LF" {
  text = "Reading, pass ,Key,travel_mm\r\n 5 ,1,\",\",0\r\n\r\n9,1,\",\", 1.0\r\n"
  expect read_sweeps(text).keys() == [","]
}

test "a mistake in the sweeps says where it is" {
  expect sweeps_mistake(header) == "there are no samples"
  expect sweeps_mistake("key,reading\n") == "the first line doesn't name the column travel_mm"
  expect sweeps_mistake("") == "the first line doesn't name the column key"
  expect sweeps_mistake("{header} ,0,1") == "line 2: the key has no name"
  expect sweeps_mistake("{header}W,-1,1") == "line 2: travel_mm must be a number from 0 to 65.535"
  expect sweeps_mistake("{header}W,0,1\nW,1,{each("65536", "-1", "1.5", "")}")
    == "line 3: reading must be a whole number from 0 to 65535"
  expect sweeps_mistake("{header}W,0").contains("line 2")
}

test "every key whose sweep can't be used is named" {
  expect sweeps_mistake("{two_keys}B,0,9\nB,4,2\nC,1,5\n")
    == "key B reads no higher when it's fully pressed than at rest; key C has no sample at 0 mm"
}

test "keys whose samples disagree are named among the flawed ones, and for just one flaw" {
  at_rest = "B,0,0\nB,0,1000\nB,4,5000\n"
  falling = "C,0,0\nC,0,1000\nC,4,500\n"
  at_both = "D,0,0\nD,0,1000\nD,4,4000\nD,4,5000\n"
  unmoved = "E,0,0\nE,0,1000\n"
  text = "{header}{at_rest}{falling}{at_both}{unmoved}"
  demands = Demands { min_depth: each(u16(0), 4001), rest_margin: each(u16(0), 9000) }
  expect sweeps_mistake(text, demands)
    == "key B has samples that disagree at rest; "
      + "key C reads no higher when it's fully pressed than at rest; "
      + "key D has samples that disagree both at rest and when it's fully pressed; "
      + "key E has no sample beyond 0 mm"
}

test "a margin doesn't narrow how far an end's samples may be apart" {
  expect sweeps_mistake("{header}A,0,900\nA,0,1100\nA,4,5000\n", Demands { rest_margin: 3000 })
    == "none"
}

test "short keys are named among the flawed ones, and a flawed key for its flaw alone" {
  text = "{two_keys}B,0,9\nB,1,2\nC,0,5\nD,0,1\nD,2.2,5\nE,1,5\n"
  expect sweeps_mistake(text, Demands { min_depth: 4000 })
    == "key W was only swept to 3.500 mm, which is short of --min-depth; "
      + "key B reads no higher when it's fully pressed than at rest; "
      + "key C has no sample beyond 0 mm; "
      + "key D was only swept to 2.200 mm, which is short of --min-depth; "
      + "key E has no sample at 0 mm"
}

test "a least depth names just the keys that are short of it, and changes no sweep" (
  first: u8,
  more: List<u8>,
  least: u8,
) {
  var text: Text = header, named = List<Text>()
  for key, drawn in [first] + more {
    depth = Int(drawn) + 1
    text.add("K{key},0.{depth.zero_pad(3)},900\nK{key},0,100\n")
    if depth < least {
      named.push(
        "key K{key} was only swept to 0.{depth.zero_pad(3)} mm, which is short of --min-depth"
      )
    }
  }

  if named.is_empty() {
    expect read_sweeps(text, Demands { min_depth: least }).entry_list()
      == read_sweeps(text).entry_list()
  } else {
    expect sweeps_mistake(text, Demands { min_depth: least }) == named.join("; ")
  }
}

test "a margin names just the keys whose travel it would swallow whole, and changes no sweep" {
  margin = each(u16(0), 1, 699, 700, 701, 65534, 65535)
  swings = [("W", 700), ("A", 700), ("S", 701), ("D", 65535)]
  text = "{two_keys}S,0,64834\nS,4,65535\nD,0,0\nD,4,65535\n"
  named = swings.filter(((_, swing)) => swing <= margin).map(((name, swing)) => {
    "key {name} has no travel left with a --rest-margin over {swing - 1}"
  })

  if named.is_empty() {
    expect read_sweeps(text, Demands { rest_margin: margin }).entry_list()
      == read_sweeps(text).entry_list()
  } else {
    expect sweeps_mistake(text, Demands { rest_margin: margin }) == named.join("; ")
  }
}

test "swallowed keys are named among the others, and a flawed or short key for that alone" {
  demands = Demands { ..with_layout("A,0\nB,1\nW,2"), min_depth: 4000, rest_margin: 700 }
  expect sweeps_mistake("{two_keys}B,0,9\nB,4,2\nC,0,1\nC,4,2\n", demands)
    == "key A has no travel left with a --rest-margin over 699; "
      + "key B reads no higher when it's fully pressed than at rest; "
      + "key W was only swept to 3.500 mm, which is short of --min-depth; "
      + "key C has a sweep but no slot"
}

test "with a layout, the sweeps come in slot order" {
  expect read_sweeps(two_keys, with_layout("W,10\nA,9")).keys() == ["A", "W"]
}

test "the layout's keys are named in slot order, and then those with no slot, for that alone" {
  demands = Demands { ..with_layout("W,7\nTab,2\nA,0\nB,1\nEnd,9"), min_depth: 4000 }
  text = "{header}Fn,1,5\nW,0,1\nW,3,9\nAlt,0,1\nAlt,1,9\nB,0,9\nB,4,2\nA,0,1\nA,4,9\nFn,2,5"
  expect sweeps_mistake(text, demands)
    == "key B reads no higher when it's fully pressed than at rest; "
      + "key Tab has a slot but no sweep; "
      + "key W was only swept to 3.000 mm, which is short of --min-depth; "
      + "key End has a slot but no sweep; "
      + "key Fn has a sweep but no slot; "
      + "key Alt has a sweep but no slot"
  expect sweeps_mistake(header, with_layout("A,3")) == "key A has a slot but no sweep"
}

test "damaged text is read or refused, without a crash" (position: u8, new_byte: u8?) {
  var bytes = copy two_keys.bytes
  index = Int(position) % bytes.size
  if new_byte is some(byte) { bytes[index] = byte } else { bytes.truncate(index) }
  _ = sweeps_mistake(bytes.utf8_lossy())
}
