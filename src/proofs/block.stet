// The block's format as a list of bits, and how long that list is.
part of block

// The bits that it takes to write a number.
spec fn bits_for(number: Int) -> Int {
  decreases number
  claim result >= 0 and number < 1 << result
  claim number <= 0 or (result > 0 and number >= 1 << (result - 1))

  if number <= 0 { 0 } else { 1 + bits_for(number / 2) }
}

spec fn lowest(values: [u16]) -> u16 {
  claim every value in values { result <= value }

  last = values.last() else return 0xffff
  min(lowest(values[..values.size - 1]), last)
}

spec fn highest(values: [u16]) -> u16 {
  claim every value in values { result >= value }

  last = values.last() else return 0
  max(highest(values[..values.size - 1]), last)
}

spec fn column_for(values: [u16]) -> Column {
  Column { smallest: lowest(values), width: bits_for(highest(values) - lowest(values)) }
}

spec fn columns_for(ends: [Ends]) -> Columns {
  opaque

  Columns {
    rests: column_for(ends.map(it => it.span.rest)),
    spans: column_for(ends.map(it => u16(it.span.pressed - it.span.rest))),
    depths: column_for(ends.map(it => it.depth)),
  }
}

spec fn Columns.key_bits(self) -> Int { @rests.width + @spans.width + @depths.width }

spec fn Column.holds(self, value: Int) -> Bool { 0 <= value - @smallest < 1 << @width }

spec fn Columns.hold(self, key: Key) -> Bool {
  @rests.holds(key.curve.span.rest)
    and @spans.holds(key.curve.span.pressed - key.curve.span.rest)
    and @depths.holds(key.curve.depth())
}

spec fn fits(key: Key, columns: Columns, base_width: Width) -> Bool {
  columns.hold(key) and key.base < 1 << base_width
}

proof fn every_key_fits(keyboard: Keyboard) {
  claim bits_for(keyboard.bases.size - 1) <= 3
  claim every key in keyboard.keys {
    fits(key, columns_for(ends_of(keyboard)), bits_for(keyboard.bases.size - 1))
  }
}

// All that comes before the padding.
spec fn layout(keyboard: Keyboard) -> List<Int> {
  opaque

  header = header_for(keyboard)
  header.layout()
    + keyboard.bases.flat_map(base_layout)
    + keys_layout(keyboard.keys, header.columns, bits_for(header.base_count - 1))
}

spec fn header_for(keyboard: Keyboard) -> Header {
  Header {
    slots: keyboard.slots,
    base_count: keyboard.bases.size,
    columns: columns_for(ends_of(keyboard)),
  }
}

spec fn Header.layout(self) -> List<Int> {
  opaque

  claim result.size == slots_layout(@slots).size + 66

  slots_layout(@slots) + bits(@base_count - 1, 3) + @columns.layout()
}

spec fn slots_layout(slots: Slots) -> List<Int> {
  opaque

  claim result.size == 24 + if slots.has_empty() { slots.count() } else { 0 }

  if slots.has_empty() {
    bits(sparse_tag, 8) + bits(slots.count(), 16) + flags_layout(slots.has_key)
  } else {
    bits(full_tag, 8) + bits(slots.count(), 16)
  }
}

spec fn flags_layout(flags: [Bool]) -> List<Int> {
  claim result.size == flags.size

  flags.flat_map(flag => bits(Int(flag), 1))
}

spec fn Columns.layout(self) -> List<Int> { @rests.layout() + @spans.layout() + @depths.layout() }

spec fn Column.layout(self) -> List<Int> { bits(@smallest, 16) + bits(@width, 5) }

spec fn Column.value_layout(self, value: Int) -> List<Int> { bits(value - @smallest, @width) }

spec fn base_layout(base: Base) -> List<Int> {
  opaque

  claim result.size == 480

  knots_layout(base, last_knot)
}

// The positions from knot 1 up to, but not including, `end`.
spec fn knots_layout(base: Base, end: Int) -> List<Int> {
  require 1 <= end <= last_knot
  decreases end
  claim result.size == 16 * (end - 1)

  if end == 1 {
    []
  } else {
    knots_layout(base, end - 1) + bits(base.positions[end - 1], 16)
  }
}

spec fn keys_layout(keys: [Key], columns: Columns, base_width: Int) -> List<Int> {
  keys.flat_map(key => key_layout(key, columns, base_width))
}

spec fn key_layout(key: Key, columns: Columns, base_width: Int) -> List<Int> {
  opaque

  columns.rests.value_layout(key.curve.span.rest)
    + columns.spans.value_layout(key.curve.span.pressed - key.curve.span.rest)
    + columns.depths.value_layout(key.curve.depth())
    + bits(key.base, base_width)
    + corrections_layout(key.corrections)
}

spec fn corrections_layout(corrections: [Correction]) -> List<Int> {
  corrections.flat_map(correction_layout) + bits(0, 1)
}

spec fn correction_layout(correction: Correction) -> List<Int> {
  claim result.size == correction_bits

  bits(1, 1) + bits(correction.knot, knot_bits) + bits(correction.level, level_bits)
}

// The sum in `size_for` is right for this keyboard, and for one with `more` corrections.
proof fn layout_has_its_size(keyboard: Keyboard, more: Int) {
  claim size_for(
    ends_of(keyboard),
    keyboard.slots,
    keyboard.bases.size,
    keyboard.correction_count() + more,
  ) == (layout(keyboard).size + correction_bits * more + 7) / 8 + checksum_bytes

  columns = columns_for(ends_of(keyboard))
  base_width = bits_for(keyboard.bases.size - 1)
  keys_have_their_size(keyboard.keys, columns, base_width, columns.key_bits() + base_width + 1)
  prove keyboard.bases.flat_map(base_layout).size == 480 * keyboard.bases.size
}

proof fn keys_have_their_size(keys: [Key], columns: Columns, base_width: Int, each_key: Int) {
  require base_width >= 0, each_key == columns.key_bits() + base_width + 1
  claim keys_layout(keys, columns, base_width).size
    == each_key * keys.size + correction_bits * keys.sum(key => key.corrections.size)

  if keys.last() is some(last) {
    others = keys[..keys.size - 1]
    keys_have_their_size(others, columns, base_width, each_key)
    corrections_have_their_size(last.corrections)
  }
}

proof fn corrections_have_their_size(corrections: [Correction]) {
  claim corrections.flat_map(correction_layout).size == correction_bits * corrections.size

  if corrections.size > 0 {
    corrections_have_their_size(corrections[..corrections.size - 1])
  }
}

spec fn is_at_keys(
  reader: Reader,
  keys: [Key],
  count: Int,
  columns: Columns,
  base_width: Width,
) -> Bool {
  keys.size == count
    and (every key in keys { fits(key, columns, base_width) })
    and reader.is_at(keys_layout(keys, columns, base_width))
}

proof fn knots_come_in_order(base: Base, end: Int, later_end: Int) {
  require 1 <= end <= later_end <= last_knot
  decreases later_end
  claim knots_layout(base, end).is_prefix_of(knots_layout(base, later_end))

  if end < later_end { knots_come_in_order(base, end, later_end - 1) }
}

proof fn starts_with_its_tag(bytes: [u8], keyboard: Keyboard) {
  require starts_with_block(bytes, keyboard)
  claim bytes[0] == if keyboard.slots.has_empty() { sparse_tag } else { full_tag }

  tag = if keyboard.slots.has_empty() { sparse_tag } else { full_tag }
  prove bits(tag, 8).is_prefix_of(slots_layout(keyboard.slots))
  fields.first_byte_is(u8(tag), bytes)
}

proof fn anything_may_follow(bytes: [u8], memory: [u8], keyboard: Keyboard) {
  require bytes.is_prefix_of(memory), starts_with_block(bytes, keyboard)
  claim starts_with_block(memory, keyboard)
}
