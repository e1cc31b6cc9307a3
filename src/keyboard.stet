// A whole keyboard's calibration, ready to scan: a few shared bases, and each key's curve and slot.
must not panic

import ./curve { Base, Curve, Knots, Micrometers, Reading, Span, knot_count, last_knot }
import ./slots { Slots, max_slots }

// These limits come from the widths of the block's fields.
pub const max_bases = 8
pub const max_keys = max_slots

// A level is a share of a key's full travel. An uncorrected knot k is exactly at level 66 k, and
// the full level just fits in 11 bits.
pub const levels_per_step = 66
pub const full_level = levels_per_step * last_knot

// Moves one knot to another level. The knots between two corrections follow a straight line.
pub data Correction { knot: Int, level: Int } where 0 <= knot <= last_knot, 0 <= level <= full_level

// Every key's line starts and ends at these. They aren't stored, so nothing can move them.
pub const at_rest = Correction { knot: 0, level: 0 }
pub const fully_pressed = Correction { knot: last_knot, level: full_level }

pub type Key {
  pub readonly curve: Curve,
  pub readonly base: Size,
  pub readonly corrections: List<Correction>,
}
  claim can_be_drawn(@corrections) and @corrections.size < last_knot
  claim travels_through(@corrections, @curve.depth()) == @curve.travels

// The corrections are at rising knots between the two ends, and never fall.
pub spec fn can_be_drawn(corrections: [Correction]) -> Bool {
  every at, next in corrections {
    0 < next.knot < last_knot
      and (at == 0
        or (corrections[at - 1].knot < next.knot and corrections[at - 1].level <= next.level))
  }
}

pub fn Key.of(span: Span, depth: Micrometers, base: Size, corrections: [Correction]) -> Key? {
  claim (result is not none) == can_be_drawn(corrections)
  claim if result is some(key) { key.curve.span == span and key.curve.depth() == depth }
  claim if result is some(key) { key.base == base and key.corrections == corrections }

  Key { curve: try Curve.of(span, try travels_through(corrections, depth)), base, corrections }
}

// The travel at each knot, along straight lines from rest through the corrections to fully pressed.
fn travels_through(corrections: [Correction], depth: Micrometers) -> Knots? {
  claim (result is not none) == can_be_drawn(corrections)
  claim if result is some(travels) {
    travels[0] == 0
      and travels[last_knot] == depth
      and travels.is_sorted()
      and corrections.size < last_knot
  }

  var travels: Knots = [0; knot_count], previous = at_rest
  for done, next in corrections {
    invariant previous == if done == 0 { at_rest } else { corrections[done - 1] }
    invariant done <= previous.knot < last_knot and can_be_drawn(corrections[..done])

    if next.knot <= previous.knot or next.knot == last_knot or next.level < previous.level {
      return none
    }

    draw_line(edit travels, previous, next, depth)
    previous = next
  }

  draw_line(edit travels, previous, fully_pressed, depth)
  travels
}

// The travels rise from 0 to this correction's share of the depth, to the nearest micrometer.
spec fn is_drawn_up_to(travels: Knots, end: Correction, depth: Micrometers) -> Bool {
  travels[0] == 0
    and travels[end.knot] == (end.level * depth + full_level / 2) / full_level
    and every knot in 0..end.knot { travels[knot] <= travels[knot + 1] }
}

// Sets the travel at the knots after `start`, up to and including `end`.
fn draw_line(edit travels: Knots, start: Correction, end: Correction, depth: Micrometers) {
  require start.knot < end.knot, start.level <= end.level
  proved require is_drawn_up_to(travels, start, depth)
  claim is_drawn_up_to(travels, end, depth)

  steps = end.knot - start.knot
  proof rounding_ignores_steps(start.level * depth, steps)
  proof rounding_ignores_steps(end.level * depth, steps)
  for done in 1..steps + 1 {
    invariant travels[0] == 0
      and every knot in 0..start.knot + done - 1 { travels[knot] <= travels[knot + 1] }
    invariant travels[start.knot + done - 1] == on_line(start, end, done - 1, depth)

    travels[start.knot + done] = on_line(start, end, done, depth)
  }
}

// So two lines agree on the correction that they share, whatever their lengths.
proof fn rounding_ignores_steps(amount: Size, steps: Size) {
  require steps > 0
  claim (amount * steps + full_level * steps / 2) / (full_level * steps)
    == (amount + full_level / 2) / full_level
}

// The travel at `done` knots along the line.
fn on_line(start: Correction, end: Correction, done: Size, depth: Micrometers) -> Micrometers {
  require start.knot < end.knot, start.level <= end.level, done <= end.knot - start.knot

  steps = end.knot - start.knot
  level_times_steps = start.level * steps + (end.level - start.level) * done
  whole = full_level * steps
  u16((level_times_steps * depth + whole / 2) / whole)
}

pub type Keyboard {
  pub readonly bases: List<Base>,
  pub readonly keys: List<Key>,
  pub readonly slots: Slots,
} where 1 <= bases.size <= max_bases, 1 <= keys.size <= max_keys, keys.size == slots.key_count
  claim every key in @keys { key.base < @bases.size }

// Returns none if there are too few or too many bases or keys, or a key's base is missing.
pub fn Keyboard.of(take bases: List<Base>, take keys: List<Key>, take slots: Slots) -> Keyboard? {
  claim (result is not none)
    == (1 <= bases.size <= max_bases
      and 1 <= keys.size == slots.key_count
      and every key in keys { key.base < bases.size })
  claim if result is some(keyboard) { keyboard.bases == bases and keyboard.keys == keys }
  claim if result is some(keyboard) { keyboard.slots == slots }

  if not (1 <= bases.size <= max_bases and 1 <= keys.size == slots.key_count) { return none }
  if keys.any(key => key.base >= bases.size) { return none }
  Keyboard { bases, keys, slots }
}

pub spec fn Keyboard.correction_count(self) -> Int { @keys.sum(key => key.corrections.size) }

// The loader doesn't ask for this, since older blocks may hold a base that no key uses.
pub spec fn Keyboard.uses_every_base(self) -> Bool {
  every base in 0..@bases.size {
    any key in @keys { key.base == base }
  }
}

pub inline fn Keyboard.travel(self, slot: Size, reading: Reading) -> Micrometers {
  require slot < @slots.count()
  claim if not @slots.has_key[slot] { result == 0 }
  claim if @slots.key_in[slot] is some(index) {
    own = @keys[index].curve
    (if reading <= own.span.rest { result == 0 })
      and (if reading >= own.span.pressed { result == own.depth() })
      and result <= own.depth()
  }

  if @slots.key_in[slot] is some(index) { @travel_of_key(index, reading) } else { 0 }
}

inline fn Keyboard.travel_of_key(self, index: Size, reading: Reading) -> Micrometers {
  require index < @keys.size

  key = @keys[index]
  key.curve.travel(@bases[key.base], reading)
}

// Decodes one reading for each slot. This is what firmware runs on every scan.
pub fn Keyboard.scan(self, readings: [Reading], edit travels: [Micrometers]) {
  require readings.size == @slots.count(), travels.size == @slots.count()
  claim every slot in 0..@slots.count() { travels[slot] == @travel(slot, readings[slot]) }
  claim never panics
  claim never allocates
  claim terminates

  if @slots.has_empty() {
    for slot in 0..@slots.count() { travels[slot] = @travel(slot, readings[slot]) }
  } else {
    // Each key's index is its slot, and looking that up would make a scan a tenth slower.
    for index in 0..@keys.size { travels[index] = @travel_of_key(index, readings[index]) }
  }
}

// A higher reading never decodes to less travel, in any slot of any keyboard.
pub proof fn no_key_falls(keyboard: Keyboard, slot: Size, low: Reading, high: Reading) {
  require slot < keyboard.slots.count(), low <= high
  claim keyboard.travel(slot, low) <= keyboard.travel(slot, high)

  if keyboard.slots.key_in[slot] is some(index) {
    key = keyboard.keys[index]
    curve.travel_never_falls(key.curve, keyboard.bases[key.base], low, high)
  }
}
