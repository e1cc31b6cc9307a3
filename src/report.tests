import ./sweep { Sample, Sweep }

// A key that's straight but for one kink, which may be anywhere.
data Kink { travel: u8, reading: u8 }

fn keys_with(kinks: [Kink]) -> List<Calibration> {
  List.filled_by(kinks.size, index => {
    kink = kinks[index]
    sweep = Sweep([
      Sample { travel: 0, reading: 0 },
      Sample { travel: 2 * u16(kink.travel) + 1, reading: 200 * u16(kink.reading) + 1 },
      Sample { travel: 512, reading: 52_000 },
    ]) catch _ {
      panic("it rises")
    }

    goal = Goal { trigger: 256, window: 32, near: 3, far: 12 }
    Calibration { name: "K{index}", sweep, goal }
  })
}

// What the report says of each key that it names.
fn complaints(keys: [Calibration], limit: Size) -> Map<Text, Text> {
  packed = packer.pack(keys, Slots.full(keys.size), limit)
  var found = Map<Text, Text>()
  for line in packing(packed, keys, packed.missed(keys), limit).lines() {
    if line.cut_text(" is off by ") is (name, some(rest)) { found[name.trim()] = rest }
  }

  found
}

test "rows are numbered by slot, and the empty slots come between the totals and the misses" {
  keys = keys_with([
    Kink { travel: 255, reading: 10 },
    Kink { travel: 127, reading: 129 },
    Kink { travel: 0, reading: 250 },
  ])
  packed = packer.pack(keys, Slots.of([false, true, true, false, true]), 77)
  lines = packing(packed, keys, [0, 2], 77).lines().map(line => "{line}")
  expect lines[1..4].map(line => line.words().list()[..2].join(" ")) == ["1 K0", "2 K1", "4 K2"]
  expect lines[5..8] == [
    "Packed 3 keys into 77 of 77 bytes, with 1 base and 0 corrections.",
    "Empty slots: 0, 3.",
    "2 keys miss their tolerance:",
  ]
  expect lines[8..].map(line => line.first_bytes(4)) == ["  K0", "  K2"]
}

test "a key whose sweep is blamed misses with any amount of memory" (
  kinks: [Kink; 3],
  extra_bytes: u8,
) {
  keys = keys_with(kinks)
  with_plenty = complaints(keys, 4096)
  for name, complaint in complaints(keys, 76 + Int(extra_bytes) / 2) {
    if complaint.contains("check its sweep") { expect with_plenty.has(name) }
  }
}

test "a key that only misses because of its margin is told of the margin, or of memory" (
  kinks: [Kink; 3],
  margin: u16,
) {
  keys = keys_with(kinks)
  raised = keys.map(key => Calibration { ..key, rest_margin: margin % 52_000 })
  with_no_margin = complaints(keys, 4096)
  for name, complaint in complaints(raised, 4096) {
    expect with_no_margin.has(name)
      or complaint.contains("--rest-margin")
      or complaint.contains("memory")
  }

  expect with_no_margin.all((_, complaint) => not complaint.contains("--rest-margin"))
}

// The proofs stop at the list that the report is given, so this is what ties that to its text.
test "the report names just the keys that a scan gets wrong" (kinks: [Kink; 3], extra_bytes: u8) {
  keys = keys_with(kinks)
  limit = 76 + Int(extra_bytes)
  keyboard = packer.pack(keys, Slots.full(keys.size), limit).keyboard
  var wrong = Set<Text>()
  for index, key in keys {
    for travel, reading in key.sweep.reading_by_travel() {
      allowed = if 224 <= travel <= 288 { 3 } else { 12 }
      if (travel - keyboard.travel(index, reading)).abs() > allowed { wrong.add(key.name) }
    }
  }

  expect complaints(keys, limit).keys() == wrong.keys()
}
