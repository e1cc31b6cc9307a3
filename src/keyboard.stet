// A whole keyboard's calibration, ready to scan: a few shared bases, and a curve for each key.
must not panic

import ./curve { Base, Curve, Knots, Micrometers, Reading, Span, knot_count, last_knot }

// These limits come from the widths of the block's fields.
pub const max_bases = 8
pub const max_keys = 0xffff

// A level is a share of a key's full travel. An uncorrected knot k is exactly at level 66 k, and
// the full level just fits in 11 bits.
pub const levels_per_step = 66
pub const full_level = levels_per_step * last_knot

// Moves one knot to another level. The knots between two corrections follow a straight line.
pub data Correction { knot: Int, level: Int } where 0 <= knot <= last_knot, 0 <= level <= full_level

// Every key's line starts and ends at these. They aren't stored, so nothing can move them.
pub const at_rest = Correction { knot: 0, level: 0 }
pub const fully_pressed = Correction { knot: last_knot, level: full_level }

pub type Key {
  pub readonly curve: Curve,
  pub readonly base: Size,
  pub readonly corrections: List<Correction>,
}

// Returns none unless the corrections are at rising knots between the two ends, and never fall.
pub fn Key.of(span: Span, depth: Micrometers, base: Size, corrections: [Correction]) -> Key? {
  claim if result is some(key) { key.curve.span == span and key.curve.depth() == depth }

  var travels: Knots = [0; knot_count], previous = at_rest
  for next in corrections {
    if not draw_line(edit travels, previous, next, depth) { return none }
    previous = next
  }

  if not draw_line(edit travels, previous, fully_pressed, depth) { return none }
  travels[last_knot] = depth
  Key { curve: try Curve.of(span, travels), base, corrections }
}

// Sets the travel at the knots from `start` up to, but not including, `end`. Returns false if the
// line would run backward or fall.
fn draw_line(edit travels: Knots, start: Correction, end: Correction, depth: Micrometers) -> Bool {
  if end.knot <= start.knot or end.level < start.level { return false }
  steps = end.knot - start.knot
  for done in 0..steps {
    level_times_steps = start.level * steps + (end.level - start.level) * done
    whole = full_level * steps
    travels[start.knot + done] = u16((level_times_steps * depth + whole / 2) / whole)
  }

  true
}

pub type Keyboard { pub readonly bases: List<Base>, pub readonly keys: List<Key> }
  where 1 <= bases.size <= max_bases, 1 <= keys.size <= max_keys
  claim every key in @keys { key.base < @bases.size }

// Returns none if there are too few or too many of either, or a key's base is missing.
pub fn Keyboard.of(take bases: List<Base>, take keys: List<Key>) -> Keyboard? {
  if not (1 <= bases.size <= max_bases and 1 <= keys.size <= max_keys) { return none }
  if keys.any(key => key.base >= bases.size) { return none }
  Keyboard { bases, keys }
}

pub inline fn Keyboard.travel(self, index: Size, reading: Reading) -> Micrometers {
  require index < @keys.size
  claim if reading <= @keys[index].curve.span.rest { result == 0 }
  claim if reading >= @keys[index].curve.span.pressed { result == @keys[index].curve.depth() }
  claim result <= @keys[index].curve.depth()

  key = @keys[index]
  key.curve.travel(@bases[key.base], reading)
}

// Decodes one reading for each key. This is what firmware runs on every scan.
pub fn Keyboard.scan(self, readings: [Reading], edit travels: [Micrometers]) {
  require readings.size == @keys.size, travels.size == @keys.size
  claim every index in 0..@keys.size { travels[index] == @travel(index, readings[index]) }
  claim never panics
  claim never allocates
  claim terminates

  for index in 0..@keys.size { travels[index] = @travel(index, readings[index]) }
}

// A higher reading never decodes to less travel, for any key of any keyboard.
pub proof fn no_key_falls(keyboard: Keyboard, index: Size, low: Reading, high: Reading) {
  require index < keyboard.keys.size, low <= high
  claim keyboard.travel(index, low) <= keyboard.travel(index, high)

  key = keyboard.keys[index]
  curve.travel_never_falls(key.curve, keyboard.bases[key.base], low, high)
}
