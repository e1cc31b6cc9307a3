// The integer routine that turns a sensor reading into travel. It has three stages:
//
//   Span     the key's offset and scale turn the reading into a position, from 0 to 65,535
//   Base     a shared curve turns the position into a place among 32 evenly spaced knots
//   Curve    the key's corrected travel at the two nearest knots gives the answer
//
// Every division is done when these values are built, so a scan only needs three 32-bit
// multiplications and a five-step search for each key.
must not panic

pub const knot_count = 32
pub const last_knot = knot_count - 1
pub const full_position = 0xffff

pub type Reading = u16
pub type Micrometers = u16

// A number for each knot.
pub type Knots = [u16; knot_count]

// The position of a reading that's short of fully pressed.
type Position = u32 where it < full_position

// A point between the knots `step` and `step + 1`. The fraction is in 65,536ths of the way.
pub data Place { step: Int, fraction: u16 } where 0 <= step < last_knot

// A key's resting reading, which is its offset, and the scale that stretches its readings over all
// the positions. The scale has 16 bits after the point.
pub type Span { pub readonly rest: Reading, pub readonly pressed: Reading, scale: u32 }
  where rest < pressed
  claim Int(@scale) * (@pressed - @rest) <= full_position << 16
  claim @scale == (full_position << 16) / (@pressed - @rest)

pub fn Span.of(rest: Reading, pressed: Reading) -> Span? {
  claim (result is not none) == (rest < pressed)
  claim if result is some(span) { span.rest == rest and span.pressed == pressed }

  if rest >= pressed { return none }
  Span { rest, pressed, scale: u32(full_position << 16) / u32(pressed - rest) }
}

pub inline fn Span.position(self, reading: Reading) -> Position {
  require @rest <= reading < @pressed

  (u32(reading - @rest) * @scale) >> 16
}

// A shape that several keys share: the position that the sensor has reached at each knot.
pub type Base { pub readonly positions: Knots, inverse_widths: [u32; knot_count] }
  claim rise_to_full(@positions) and @positions.is_sorted()
  claim every step in 0..last_knot {
    width = @positions[step + 1] - @positions[step]
    Int(@inverse_widths[step]) * width < 1 << 32 and @inverse_widths[step] == 0xffff_ffff / width
  }
  claim @inverse_widths[last_knot] == 0

// The positions rise at every knot, from 0 to the full position.
pub spec fn rise_to_full(positions: Knots) -> Bool {
  positions[0] == 0
    and positions[last_knot] == full_position
    and every step in 0..last_knot { positions[step] < positions[step + 1] }
}

pub fn Base.of(positions: Knots) -> Base? {
  claim (result is not none) == rise_to_full(positions)
  claim if result is some(base) { base.positions == positions }

  if positions[0] != 0 or positions[last_knot] != full_position { return none }
  var inverse_widths = [u32(0); knot_count]
  for step in 0..last_knot {
    if positions[step] >= positions[step + 1] { return none }
    inverse_widths[step] = u32.max_value() / u32(positions[step + 1] - positions[step])
  }

  Base { positions, inverse_widths }
}

// Finds the last knot at or before the position. It has no branches, since the processor couldn't
// predict them.
inline fn Base.step_at(self, position: Position) -> Int {
  claim 0 <= result < last_knot and @positions[result] <= position < @positions[result + 1]

  var step = 16 * Int(@positions[16] <= position)
  step += 8 * Int(@positions[step + 8] <= position)
  step += 4 * Int(@positions[step + 4] <= position)
  step += 2 * Int(@positions[step + 2] <= position)
  step + Int(@positions[step + 1] <= position)
}

pub inline fn Base.place(self, position: Position) -> Place {
  step = @step_at(position)
  Place { step, fraction: u16(((position - @positions[step]) * @inverse_widths[step]) >> 16) }
}

// All that's particular to one key: its span, and its travel at each knot of its base.
pub type Curve { pub readonly span: Span, pub readonly travels: Knots }
  claim @travels[0] == 0 and @travels.is_sorted()

pub fn Curve.of(span: Span, travels: Knots) -> Curve? {
  claim (result is not none) == (travels[0] == 0 and travels.is_sorted())
  claim if result is some(curve) { curve.span == span and curve.travels == travels }

  if travels[0] != 0 or not travels.is_sorted() { return none }
  Curve { span, travels }
}

// The travel of the key when it's fully pressed.
pub inline fn Curve.depth(self) -> Micrometers { @travels[last_knot] }

inline fn Curve.travel_at(self, place: Place) -> Micrometers {
  claim @travels[place.step] <= result <= @travels[place.step + 1]

  start = @travels[place.step]
  rise = @travels[place.step + 1] - start
  start + u16((u32(rise) * u32(place.fraction) + 0x8000) >> 16)
}

pub inline fn Curve.travel(self, base: Base, reading: Reading) -> Micrometers {
  claim if reading <= @span.rest { result == 0 }
  claim if reading >= @span.pressed { result == @depth() }
  claim result <= @depth()

  if reading <= @span.rest { return 0 }
  if reading >= @span.pressed { return @depth() }
  @travel_at(base.place(@span.position(reading)))
}

// A higher reading never decodes to less travel, whatever the key and its base.
pub proof fn travel_never_falls(curve: Curve, base: Base, low: Reading, high: Reading) {
  require low <= high
  claim curve.travel(base, low) <= curve.travel(base, high)

  // Between the ends, each of the three stages keeps its inputs in order.
  if curve.span.rest < low and high < curve.span.pressed {
    first = curve.span.position(low)
    second = curve.span.position(high)
    place_never_falls(base, first, second)
    later_place_has_more_travel(curve, base.place(first), base.place(second))
  }
}

spec fn in_order(first: Place, second: Place) -> Bool {
  first.step < second.step or (first.step == second.step and first.fraction <= second.fraction)
}

proof fn place_never_falls(base: Base, low: Position, high: Position) {
  require low <= high
  claim in_order(base.place(low), base.place(high))
}

proof fn later_place_has_more_travel(curve: Curve, first: Place, second: Place) {
  require in_order(first, second)
  claim curve.travel_at(first) <= curve.travel_at(second)
}
