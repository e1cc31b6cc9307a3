import ./fixtures { rising_corrections, simple_key, span_of, straight_base }

test "a key with no corrections has evenly spaced knots" {
  key = simple_key([]) else panic("valid")
  for knot, travel in key.curve.travels { expect travel == 100 * knot }
}

test "a correction moves its knot, and the others follow in straight lines" {
  key = simple_key([Correction { knot: 10, level: 66 * 15 }]) else panic("valid")
  travels = key.curve.travels
  expect [travels[0], travels[4], travels[10], travels[17], travels[31]]
    == [0, 600, 1500, 2033, 3100]
}

test "corrections that would fall, repeat a knot or move an end are refused" {
  expect simple_key([Correction { knot: 5, level: 400 }, Correction { knot: 6, level: 399 }])
    is none
  expect simple_key([Correction { knot: 5, level: 300 }, Correction { knot: 5, level: 400 }])
    is none
  expect simple_key([Correction { knot: 0, level: 0 }]) is none
  expect simple_key([Correction { knot: 31, level: 2000 }]) is none
}

test "any corrections that rise are accepted, at any depth" (
  corrections: List<Correction>,
  depth: Micrometers,
) {
  expect Key.of(span_of(0, 1), depth, 0, rising_corrections(corrections)) is not none
}

test "a scan decodes each key by its own curve" {
  plain = simple_key([]) else panic("valid")
  bent = simple_key([Correction { knot: 10, level: 66 * 15 }]) else panic("valid")
  keyboard =
    Keyboard.of([straight_base()], [plain, bent, plain, bent], Slots.full(4)) else panic("valid")
  var travels = [u16(9); 4]
  keyboard.scan([2000, 2000, 999, 4100], edit travels)
  expect travels == [1000, 1500, 0, 3100]
}

test "a scan gives 0 for an empty slot, whatever it reads" (stray: Reading) {
  plain = simple_key([]) else panic("valid")
  bent = simple_key([Correction { knot: 10, level: 66 * 15 }]) else panic("valid")
  slots = Slots.of([false, true, false, true, false])
  keyboard = Keyboard.of([straight_base()], [plain, bent], slots) else panic("valid")
  var travels = [u16(9); 5]
  keyboard.scan([stray, 2000, stray, 2000, stray], edit travels)
  expect travels == [0, 1000, 0, 1500, 0]
}

test "a keyboard needs a key, and every key's base" {
  key = simple_key([], base: 1) else panic("valid")
  expect Keyboard.of([straight_base()], [], Slots.of(each([], [false]))) is none
  expect Keyboard.of([straight_base()], [key], Slots.full(1)) is none
}

test "a keyboard needs just the keys that its slots have" {
  key = simple_key([]) else panic("valid")
  expect Keyboard.of([straight_base()], [key], Slots.of(each([false], [true, true]))) is none
}
