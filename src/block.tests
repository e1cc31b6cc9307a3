import ./fixtures { rising_corrections, simple_key, span_of, straight_base }

const with_gaps = [false, true, false, true, false]

fn two_keys(has_key: [Bool] = [true, true]) -> Keyboard {
  first = simple_key([Correction { knot: 10, level: 700 }]) else panic("valid")
  second = Key.of(span_of(1005, 4106), 3100, 1, []) else panic("valid")
  Keyboard.of([straight_base(), straight_base()], [first, second], Slots.of(has_key))
    else panic("valid")
}

// Packs each (value, width) one bit at a time, and adds the right checksum.
fn sealed(fields: [(Int, Int)]) -> List<u8> {
  var bytes = List<u8>(), at = 0
  for (value, width) in fields {
    for bit in 0..width {
      if at % 8 == 0 { bytes.push(0) }
      bytes[at / 8] |= u8(((value >> bit) & 1) << (at % 8))
      at += 1
    }
  }

  bytes.put_le32(crc.crc32(0, bytes))
  bytes
}

// A round trip would pass if both directions shared a mistake, so this follows the format's
// description.
test "the format, worked by hand" {
  is_sparse = each(false, true)
  var fields: List<(Int, Int)> = if is_sparse {
    [(0xc2, 8), (5, 16), (0, 1), (1, 1), (1, 1), (0, 1), (0, 1)]
  } else {
    [(0xc1, 8), (2, 16)]
  }

  fields.extend([(1, 3), (1000, 16), (3, 5), (3100, 16), (1, 5), (3100, 16), (0, 5)])
  for _ in 0..2 {
    for knot in 1..=30 { fields.push((knot * 65535 / 31, 16)) }
  }

  fields.extend([(0, 3), (0, 1), (0, 1), (1, 1), (10, 5), (700, 11), (0, 1)])
  fields.extend([(5, 3), (1, 1), (1, 1), (0, 1)])

  keyboard = if is_sparse { two_keys([false, true, true, false, false]) } else { two_keys() }
  expect encode(keyboard) == sealed(fields)
}

data DrawnKey { a: u16, b: u16, depth: u16, base: u8, corrections: List<Correction> }

test "loading undoes encoding" (drawn: List<DrawnKey>, extra_bases: u8, gaps: List<u8>) {
  base_count = 1 + Int(extra_bases) % 8
  keys = drawn.filter_map(key => {
    span = try Span.of(min(key.a, key.b), max(key.a, key.b))
    Key.of(span, key.depth, Int(key.base) % base_count, rising_corrections(key.corrections))
  })

  bases = List.filled(base_count, straight_base())
  full = Keyboard.of(bases, keys, Slots.full(keys.size)) else return
  expect load(encode(full)) == full

  var has_key = List.filled(keys.size, true)
  for gap in gaps { has_key.insert(Int(gap) % (has_key.size + 1), false) }
  sparse = Keyboard.of(bases, keys, Slots.of(has_key)) else panic("valid")
  expect load(encode(sparse)) == sparse
}

test "the spare corrections fit, and one more wouldn't" {
  smallest = encode(with_corrections(0)).size
  expect spare_corrections(with_corrections(0), smallest - 1) is none
  for limit in smallest..smallest + 60 {
    spare = spare_corrections(with_corrections(0), limit) else panic("it fits")
    expect encode(with_corrections(spare)).size <= limit
    expect encode(with_corrections(spare + 1)).size > limit
  }
}

fn with_corrections(count: Size) -> Keyboard {
  key = simple_key(List.filled_by(count, i => Correction { knot: i + 1, level: i }))
    else panic("valid")
  Keyboard.of([straight_base()], [key], Slots.full(1)) else panic("valid")
}

test "a block with any bit flipped, or cut short anywhere, is refused" {
  bytes = encode(each(two_keys(), two_keys(with_gaps)))
  for size in 0..bytes.size { expect load(bytes[..size]) fails :cut_short }
  for bit in 0..8 * bytes.size {
    var damaged = copy bytes
    damaged[bit / 8] ^= u8(1) << (bit % 8)
    expect load(damaged) fails _
  }
}

test "erased memory is refused, but may follow a block" {
  erased = List.filled(512, u8(0xff))
  expect load(erased) fails :wrong_tag
  expect load(encode(two_keys()) + erased) == two_keys()
}

// A column's smallest value and its width, and the key's distance from that value.
data Stored { smallest: Int, width: Int = 0, distance: Int = 0 }

// The fields of a block with three bases and one key, which needn't make sense. The defaults do.
data Forged {
  key_count: Int = 1,
  slot_bits: List<Int>? = none,  // for a block with the tag 0xc2
  rest: Stored = Stored { smallest: 1000 },
  span: Stored = Stored { smallest: 3100 },
  depth: Stored = Stored { smallest: 3100 },
  moved_knot: (Int, Int) = (1, 2000),  // a knot of the last base, and its position
  base: Int = 0,
  corrections: List<(Int, Int)> = [],  // each one's knot and level
}

fn load_forged(forged: Forged) -> Keyboard {
  columns = [forged.rest, forged.span, forged.depth]
  var fields: List<(Int, Int)> = [(0xc1, 8), (forged.key_count, 16)]
  if forged.slot_bits is some(slot_bits) {
    fields = [(0xc2, 8), (slot_bits.size, 16)]
    for bit in slot_bits { fields.push((bit, 1)) }
  }

  fields.push((2, 3))
  for column in columns { fields.extend([(column.smallest, 16), (column.width, 5)]) }
  for base in 0..3 {
    for knot in 1..=30 {
      is_moved = base == 2 and knot == forged.moved_knot.0
      fields.push((if is_moved { forged.moved_knot.1 } else { 2000 * knot }, 16))
    }
  }

  for _ in 0..forged.key_count {
    for column in columns { fields.push((column.distance, column.width)) }
    fields.push((forged.base, 2))
    for (knot, level) in forged.corrections { fields.extend([(1, 1), (knot, 5), (level, 11)]) }
    fields.push((0, 1))
  }

  load(sealed(fields))
}

// In these tests, each value that's refused has a neighbor that loads. So it's that value which is
// refused, and not some slip in the forging.
test "a right checksum doesn't excuse an impossible correction" {
  expect load_forged(Forged { corrections: [(1, 0), (5, 400), (6, 400), (30, 2046)] }) succeeds
  expect load_forged(Forged { corrections: [(30, 2047)] }) fails :impossible
  expect load_forged(Forged { corrections: [(5, 400), (6, 399)] }) fails :impossible
  expect load_forged(Forged { corrections: [(5, 400), (each(4, 5), 400)] }) fails :impossible
  expect load_forged(Forged { corrections: [each((0, 0), (31, 2046))] }) fails :impossible
}

test "a right checksum doesn't excuse more corrections than there are knots" {
  expect load_forged(Forged { corrections: List.filled_by(30, i => (i + 1, i)) }) succeeds
  too_many = List.filled_by(each(31, 32, 33, 500), i => (i % 30 + 1, i))
  expect load_forged(Forged { corrections: too_many }) fails :impossible
}

test "a right checksum doesn't excuse an impossible reading or depth" {
  highest = Stored { smallest: 65534, width: 16, distance: 1 }
  expect load_forged(Forged { depth: highest }).keys[0].curve.depth() == 65535
  expect load_forged(Forged { depth: Stored { ..highest, distance: 2 } }) fails :impossible
  expect load_forged(Forged { depth: Stored { ..highest, width: each(17, 31) } }) fails :impossible

  expect load_forged(Forged { span: Stored { smallest: each(1, 64535) } }) succeeds
  expect load_forged(Forged { span: Stored { smallest: each(0, 64536) } }) fails :impossible
  expect load_forged(Forged { rest: Stored { ..highest, distance: 2 } }) fails :impossible
}

test "a right checksum doesn't excuse a base that doesn't rise" {
  expect load_forged(Forged { moved_knot: each((1, 1), (9, 16001), (30, 65534)) }) succeeds
  expect load_forged(Forged {
    moved_knot: each((1, 0), (9, 16000), (9, 15999), (30, 65535)),
  }) fails :impossible
}

test "a right checksum doesn't excuse a missing base, or no keys" {
  expect load_forged(Forged { base: 2 }).keys[0].base == 2
  expect load_forged(Forged { base: 3 }) fails :impossible
  expect load_forged(Forged { key_count: 0 }) fails :impossible
}

test "a right checksum doesn't excuse a list of slots that has no key, or no empty slot" {
  expect load_forged(Forged { slot_bits: [0, 1] }).slots.has_key == [false, true]
  expect load_forged(Forged { slot_bits: [1] }) fails :impossible
  expect load_forged(Forged { slot_bits: each([], [0, 0]), key_count: 0 }) fails :impossible
}

test "a key with no depth and stray bits in the padding are harmless, and load" {
  expect load_forged(Forged { depth: Stored { smallest: 0 } }).travel(0, 65535) == 0

  var bytes = encode(two_keys())
  bytes.truncate(bytes.size - checksum_bytes)
  bytes[bytes.size - 1] |= 0x80
  bytes.put_le32(crc.crc32(0, bytes))
  expect bytes != encode(two_keys()) and load(bytes) == two_keys()
}
