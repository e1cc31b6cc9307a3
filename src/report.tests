import ./sweep { Sample, Sweep }

// A key that's straight but for one kink, which may be anywhere.
data Kink { travel: u8, reading: u8 }

fn keys_with(kinks: [Kink]) -> List<Calibration> {
  List.filled_by(kinks.size, index => {
    kink = kinks[index]
    sweep = Sweep([
      Sample { travel: 0, reading: 0 },
      Sample { travel: 2 * u16(kink.travel) + 1, reading: 200 * u16(kink.reading) + 1 },
      Sample { travel: 512, reading: 52_000 },
    ]) catch _ {
      panic("it rises")
    }

    goal = Goal { trigger: 256, window: 32, near: 3, far: 12 }
    Calibration { name: "K{index}", sweep, goal }
  })
}

// What the report says of each key that it names.
fn complaints(keys: [Calibration], limit: Size) -> Map<Text, Text> {
  packed = packer.pack(keys, limit)
  var found = Map<Text, Text>()
  for line in packing(packed, keys, packed.missed(keys), limit).lines() {
    if line.cut_text(" is off by ") is (name, some(rest)) { found[name.trim()] = rest }
  }

  found
}

test "a key whose sweep is blamed misses with any amount of memory" (
  kinks: [Kink; 3],
  extra_bytes: u8,
) {
  keys = keys_with(kinks)
  with_plenty = complaints(keys, 4096)
  for name, complaint in complaints(keys, 76 + Int(extra_bytes) / 2) {
    if complaint.contains("check its sweep") { expect with_plenty.has(name) }
  }
}

// The proofs stop at the list that the report is given, so this is what ties that to its text.
test "the report names just the keys that a scan gets wrong" (kinks: [Kink; 3], extra_bytes: u8) {
  keys = keys_with(kinks)
  limit = 76 + Int(extra_bytes)
  keyboard = packer.pack(keys, limit).keyboard
  var wrong = Set<Text>()
  for index, key in keys {
    for travel, reading in key.sweep.reading_by_travel() {
      allowed = if 224 <= travel <= 288 { 3 } else { 12 }
      if (travel - keyboard.travel(index, reading)).abs() > allowed { wrong.add(key.name) }
    }
  }

  expect complaints(keys, limit).keys() == wrong.keys()
}
