// The block that goes in settings memory. It's a stream of fields, each lowest bit first:
//
//   8 bits       the tag: 0xc1 if every slot has a key, or 0xc2 if some are empty
//   16 bits      the number of slots
//   each slot    only after the tag 0xc2: a 1 if it has a key, or a 0 if it's empty
//   3 bits       the number of bases, less one
//   3 columns    for the keys' resting readings, spans (pressed less rest) and depths in micrometers:
//     16 bits      the smallest value
//     5 bits       the width of each key's distance from that, from 0 to 16
//   each base    the 16-bit positions of knots 1 to 30
//   each key     in slot order, with nothing for an empty slot
//     3 values     its rest, span and depth, each at its column's width
//     0 to 3 bits  its base, in as few bits as the last base's number needs
//     17 bits      for each correction: a 1, a 5-bit knot and an 11-bit level
//     1 bit        a 0
//   padding      zeros, up to a whole byte
//   32 bits      the CRC-32 of all the bytes before it
//
// No padding follows the slots' bits. They must have both a 1 and a 0 among them.
//
// What follows the checksum is ignored, so a whole page of settings memory can be loaded as it is.
must not panic

part block_reader, proofs/block

import crc
import cursor/low_bits { Writer }
import ./fields { Reader, Width, bits, bits_in, put, written }
import ./curve { Base, Knots, Micrometers, Span, full_position, knot_count, last_knot }
import ./keyboard { Correction, Key, Keyboard, full_level, max_bases }
import ./slots { Slots }

const full_tag = 0xc1
const sparse_tag = 0xc2
const knot_bits = 5
const level_bits = 11
const correction_bits = 1 + knot_bits + level_bits
const checksum_bytes = 4

pub table Damage | message: Str {
  wrong_tag      | "it isn't a block of key curves"
  cut_short      | "the block is cut short"
  impossible     | "the block holds an impossible value"
  wrong_checksum | "the block's checksum is wrong"
}

// A number that every key has. Keys are much alike, so each stores only its distance from the
// smallest, and a number that they all share takes no room.
data Column { smallest: u16, width: Width }

data Columns { rests: Column, spans: Column, depths: Column }

data Header { slots: Slots, base_count: Size, columns: Columns } where 1 <= base_count <= max_bases

// The two ends of a key's range.
pub spec data Ends { span: Span, depth: Micrometers }

pub spec fn ends_of(keyboard: Keyboard) -> List<Ends> {
  keyboard.keys.map(key => Ends { span: key.curve.span, depth: key.curve.depth() })
}

// The bytes that a block takes, added up from the format's description.
pub spec fn size_for(ends: [Ends], slots: Slots, base_count: Int, correction_count: Int) -> Int {
  opaque

  key_bits = columns_for(ends).key_bits() + bits_for(base_count - 1) + 1
  slot_bits = if slots.has_empty() { slots.count() } else { 0 }
  bit_count = 90 + slot_bits + 480 * base_count + key_bits * ends.size + 17 * correction_count
  (bit_count + 7) / 8 + 4
}

// The bytes begin with this keyboard's fields, and then their checksum.
pub spec fn starts_with_block(bytes: [u8], keyboard: Keyboard) -> Bool {
  opaque

  end = (layout(keyboard).size + 7) / 8
  end + checksum_bytes <= bytes.size
    and layout(keyboard).is_prefix_of(bits_in(bytes))
    and bytes.le32(end) == crc.crc32_of(0, bytes[..end])
}

pub fn encode(keyboard: Keyboard) -> List<u8> {
  claim result.size
    == size_for(ends_of(keyboard), keyboard.slots, keyboard.bases.size, keyboard.correction_count())
  claim starts_with_block(result, keyboard)

  // Loaders that don't know of empty slots refuse any other tag.
  claim (result[0] == 0xc1) == not keyboard.slots.has_empty()

  var bytes = fields.finish(write_fields(keyboard))
  spec unsealed = bytes
  bytes.put_le32(crc.crc32(0, bytes))
  prove bits_in(unsealed).is_prefix_of(bits_in(bytes))
  proof layout_has_its_size(keyboard, 0)
  proof starts_with_its_tag(bytes, keyboard)
  bytes
}

// How many more corrections would fit in `limit` bytes, or none if the keyboard is too large as it
// is.
pub fn spare_corrections(keyboard: Keyboard, limit: Size) -> Size? {
  claim every more: Size {
    size = size_for(
      ends_of(keyboard),
      keyboard.slots,
      keyboard.bases.size,
      keyboard.correction_count() + more,
    )
    (size <= limit) == (result is some(spare) and more <= spare)
  }

  writer = write_fields(keyboard)
  prove every more: Size {
    size_for(
      ends_of(keyboard),
      keyboard.slots,
      keyboard.bases.size,
      keyboard.correction_count() + more,
    ) == (writer.position() + correction_bits * more + 7) / 8 + checksum_bytes
  } by {
    layout_has_its_size(keyboard, more)
  }

  spare_bits = 8 * (limit - checksum_bytes - writer.out.size) - writer.pending
  if spare_bits < 0 { none } else { spare_bits / correction_bits }
}

fn write_fields(keyboard: Keyboard) -> Writer {
  claim written(result) == layout(keyboard)

  var writer = Writer.new()
  write_slots(edit writer, keyboard.slots)
  put(edit writer, keyboard.bases.size - 1, 3)

  columns = Columns.covering(keyboard)
  columns.write_header(edit writer)
  prove written(writer) == header_for(keyboard).layout()
  proof every_key_fits(keyboard)
  write_bases(edit writer, keyboard.bases)
  write_keys(edit writer, keyboard.keys, columns, base_bits(keyboard.bases.size))
  writer
}

fn write_slots(edit writer: Writer, slots: Slots) {
  claim written(writer) == written(old writer) + slots_layout(slots)

  put(edit writer, if slots.has_empty() { sparse_tag } else { full_tag }, 8)
  put(edit writer, slots.count(), 16)
  if slots.has_empty() { write_flags(edit writer, slots.has_key) }
}

fn write_flags(edit writer: Writer, flags: [Bool]) {
  claim written(writer) == written(old writer) + flags_layout(flags)

  for flag in flags { put(edit writer, Int(flag), 1) }
}

fn write_bases(edit writer: Writer, bases: [Base]) {
  claim written(writer) == written(old writer) + bases.flat_map(base_layout)

  for base in bases { write_base(edit writer, base) }
}

fn write_base(edit writer: Writer, base: Base) {
  claim written(writer) == written(old writer) + base_layout(base)

  for knot in 1..last_knot { put(edit writer, base.positions[knot], 16) }
}

fn write_keys(edit writer: Writer, keys: [Key], columns: Columns, base_width: Width) {
  proved require every key in keys { fits(key, columns, base_width) }
  claim written(writer) == written(old writer) + keys_layout(keys, columns, base_width)

  for key in keys { write_key(edit writer, key, columns, base_width) }
}

fn write_key(edit writer: Writer, key: Key, columns: Columns, base_width: Width) {
  proved require fits(key, columns, base_width)
  claim written(writer) == written(old writer) + key_layout(key, columns, base_width)

  columns.rests.write(edit writer, key.curve.span.rest)
  columns.spans.write(edit writer, key.curve.span.pressed - key.curve.span.rest)
  columns.depths.write(edit writer, key.curve.depth())
  put(edit writer, key.base, base_width)
  write_corrections(edit writer, key.corrections)
}

fn write_corrections(edit writer: Writer, corrections: [Correction]) {
  claim written(writer) == written(old writer) + corrections_layout(corrections)

  for done, correction in corrections {
    invariant written(writer)
      == written(old writer) + corrections[..done].flat_map(correction_layout)

    put(edit writer, 1, 1)
    put(edit writer, correction.knot, knot_bits)
    put(edit writer, correction.level, level_bits)
  }

  put(edit writer, 0, 1)
}

// Checks a block and prepares it for scanning. Firmware does this once, when it starts.
pub fn load(bytes: [u8]) -> Keyboard fails Damage {
  claim every stored: Keyboard {
    if starts_with_block(bytes, stored) { succeeds and result == stored }
  }

  claim never panics
  claim terminates

  var reader = Reader(bytes)
  keyboard = read_fields(edit reader)
  checked = reader.bytes_read()
  checksum = bytes.le32(checked.size) else fail Damage.cut_short
  if checksum != crc.crc32(0, checked) { fail Damage.wrong_checksum }
  keyboard
}

// Loading undoes encoding, whatever follows the block in memory.
pub proof fn reads_back(keyboard: Keyboard, memory: [u8]) {
  claim if encode(keyboard).is_prefix_of(memory) { load(memory) == keyboard }

  if encode(keyboard).is_prefix_of(memory) {
    anything_may_follow(encode(keyboard), memory, keyboard)
  }
}

fn base_bits(base_count: Int) -> Width {
  require 1 <= base_count <= max_bases
  claim result == bits_for(base_count - 1) and base_count <= 1 << result

  width_of(u16(base_count - 1))
}

fn width_of(value: u16) -> Width {
  claim result == bits_for(value) and value < 1 << result

  u64(value).bit_width()
}

fn Columns.covering(keyboard: Keyboard) -> Columns {
  claim result == columns_for(ends_of(keyboard))

  keys = keyboard.keys
  Columns {
    rests: Column.covering(keys.map(key => key.curve.span.rest)),
    spans: Column.covering(keys.map(key => key.curve.span.pressed - key.curve.span.rest)),
    depths: Column.covering(keys.map(key => key.curve.depth())),
  }
}

fn Columns.write_header(self, edit writer: Writer) {
  claim written(writer) == written(old writer) + @layout()

  @rests.write_header(edit writer)
  @spans.write_header(edit writer)
  @depths.write_header(edit writer)
}

fn Column.covering(values: [u16]) -> Column {
  require values.size > 0
  claim result == column_for(values)

  var smallest = values[0], largest = values[0]
  for done, value in values {
    invariant smallest == lowest(values[..max(done, 1)])
      and largest == highest(values[..max(done, 1)])

    (smallest, largest) = (min(smallest, value), max(largest, value))
  }

  Column { smallest, width: width_of(largest - smallest) }
}

fn Column.write_header(self, edit writer: Writer) {
  claim written(writer) == written(old writer) + @layout()

  put(edit writer, @smallest, 16)
  put(edit writer, @width, 5)
}

fn Column.write(self, edit writer: Writer, value: u16) {
  proved require @holds(value)
  claim written(writer) == written(old writer) + @value_layout(value)

  put(edit writer, Int(value) - @smallest, @width)
}
