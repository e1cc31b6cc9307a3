import ./fixtures { simple_key, span_of, straight_base }

fn two_keys() -> Keyboard {
  first = simple_key([Correction { knot: 10, level: 700 }]) else panic("valid")
  second = Key.of(span_of(1005, 4106), 3100, 1, []) else panic("valid")
  Keyboard.of([straight_base(), straight_base()], [first, second]) else panic("valid")
}

// A round trip would pass if both directions shared a mistake, so this follows the format's
// description one bit at a time.
test "the format, worked by hand" {
  var fields: List<(Int, Int)> = [(0xc1, 8), (2, 16), (1, 3)]
  fields.extend([(1000, 16), (3, 5), (3100, 16), (1, 5), (3100, 16), (0, 5)])
  for _ in 0..2 {
    for knot in 1..=30 { fields.push((knot * 65535 / 31, 16)) }
  }

  fields.extend([(0, 3), (0, 1), (0, 1), (1, 1), (10, 5), (700, 11), (0, 1)])
  fields.extend([(5, 3), (1, 1), (1, 1), (0, 1)])

  var expected = List<u8>(), at = 0
  for (value, width) in fields {
    for bit in 0..width {
      if at % 8 == 0 { expected.push(0) }
      expected[at / 8] |= u8(((value >> bit) & 1) << (at % 8))
      at += 1
    }
  }

  expected.put_le32(crc.crc32(0, expected))
  expect encode(two_keys()) == expected
}

data DrawnKey { a: u16, b: u16, depth: u16, base: u8, corrections: List<Correction> }

test "loading undoes encoding" (drawn: List<DrawnKey>, extra_bases: u8) {
  base_count = 1 + Int(extra_bases) % 8
  keys = drawn.filter_map(key => {
    knots = Set.of(key.corrections.map(it => it.knot).filter(it => 0 < it < 31)).keys().sorted()
    levels = key.corrections.map(it => it.level).sorted()
    rising = List.filled_by(knots.size, i => Correction { knot: knots[i], level: levels[i] })
    span = try Span.of(min(key.a, key.b), max(key.a, key.b))
    Key.of(span, key.depth, Int(key.base) % base_count, rising)
  })

  keyboard = Keyboard.of(List.filled(base_count, straight_base()), keys) else return
  expect load(encode(keyboard)) == keyboard
}

test "the spare corrections fit, and one more wouldn't" {
  smallest = encode(with_corrections(0)).size
  expect spare_corrections(with_corrections(0), smallest - 1) is none
  for limit in smallest..smallest + 60 {
    spare = spare_corrections(with_corrections(0), limit) else panic("it fits")
    expect encode(with_corrections(spare)).size <= limit
    expect encode(with_corrections(spare + 1)).size > limit
  }
}

fn with_corrections(count: Size) -> Keyboard {
  key = simple_key(List.filled_by(count, i => Correction { knot: i + 1, level: i }))
    else panic("valid")
  Keyboard.of([straight_base()], [key]) else panic("valid")
}

test "a block with any bit flipped, or cut short anywhere, is refused" {
  bytes = encode(two_keys())
  for size in 0..bytes.size { expect load(bytes[..size]) fails :cut_short }
  for bit in 0..8 * bytes.size {
    var damaged = copy bytes
    damaged[bit / 8] ^= u8(1) << (bit % 8)
    expect load(damaged) fails _
  }
}

test "erased memory is refused, but may follow a block" {
  erased = List.filled(512, u8(0xff))
  expect load(erased) fails :wrong_tag
  expect load(encode(two_keys()) + erased) == two_keys()
}
