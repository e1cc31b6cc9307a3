import ./fixtures { knots_by }

// Makes any valid base from arbitrary numbers, including one with very narrow or very wide steps.
fn base_from(numbers: Knots) -> Base {
  in_order = numbers.map(number => min(Int(number), full_position - knot_count)).sorted()
  var positions: Knots = knots_by(knot => u16(in_order[knot] + knot))
  (positions[0], positions[last_knot]) = (0, full_position)
  Base.of(positions) else panic("the positions rise")
}

fn curve_from(rest: Reading, pressed: Reading, numbers: Knots) -> Curve? {
  var travels = copy numbers
  travels.sort()
  travels[0] = 0
  Curve.of(try Span.of(min(rest, pressed), max(rest, pressed)), travels)
}

// The same three stages, with a linear search and plain divisions.
fn plain_travel(curve: Curve, base: Base, reading: Int) -> Int {
  (rest, pressed) = (Int(curve.span.rest), Int(curve.span.pressed))
  if reading <= rest { return 0 }
  if reading >= pressed { return curve.travels[31] }
  position = (reading - rest) * (65535 * 65536 / (pressed - rest)) / 65536
  step = base.positions.count(start => start <= position) - 1
  width = Int(base.positions[step + 1]) - base.positions[step]
  fraction = (position - base.positions[step]) * (4_294_967_295 / width) / 65536
  rise = Int(curve.travels[step + 1]) - curve.travels[step]
  curve.travels[step] + (rise * fraction + 32768) / 65536
}

test "a straight base and evenly spaced travels give a straight line" {
  base = Base.of(knots_by(knot => u16(knot * full_position / last_knot))) else panic("valid")
  curve = curve_from(1000, 4100, knots_by(knot => u16(knot * 100))) else panic("valid")
  for reading in 1000..=4100 { expect curve.travel(base, u16(reading)) == reading - 1000 }
  expect curve.travel(base, 0) == 0 and curve.travel(base, 65535) == 3100
}

test "the routine matches a plain version, and never falls" (
  rest: Reading,
  pressed: Reading,
  positions: Knots,
  travels: Knots,
) {
  curve = curve_from(rest, pressed, travels) else return
  base = base_from(positions)
  var previous = u16(0)
  for reading in 0..=65535 by 1 + Int(curve.span.pressed - curve.span.rest) / 500 {
    if reading > Int(curve.span.pressed) + 500 { break }
    if reading < Int(curve.span.rest) - 500 { continue }
    travel = curve.travel(base, u16(reading))
    expect travel == plain_travel(curve, base, reading) and travel >= previous
    previous = travel
  }
}

test "shapes that could fall are refused" {
  expect Span.of(7, 7) is none and Span.of(8, 7) is none
  expect Base.of([0; knot_count]) is none

  var positions = base_from([0; knot_count]).positions
  positions[5] = positions[4]
  expect Base.of(positions) is none

  span = Span.of(0, 1) else panic("valid")
  expect Curve.of(span, [1; knot_count]) is none
  expect Curve.of(span, knots_by(knot => u16(knot % 9))) is none
}
