// The block that goes in settings memory. It's a stream of fields, each lowest bit first:
//
//   8 bits       the tag 0xc1
//   16 bits      the number of keys
//   3 bits       the number of bases, less one
//   3 columns    for the keys' resting readings, spans (pressed less rest) and depths in micrometers:
//     16 bits      the smallest value
//     5 bits       the width of each key's distance from that, from 0 to 16
//   each base    the 16-bit positions of knots 1 to 30
//   each key
//     3 values     its rest, span and depth, each at its column's width
//     0 to 3 bits  its base, in as few bits as the last base's number needs
//     17 bits      for each correction: a 1, a 5-bit knot and an 11-bit level
//     1 bit        a 0
//   padding      zeros, up to a whole byte
//   32 bits      the CRC-32 of all the bytes before it
//
// Anything after that is ignored, so a whole page of settings memory can be loaded as it is.
must not panic

import crc
import cursor
import cursor/low_bits { Reader, Writer }
import ./curve { Base, Knots, Span, full_position, knot_count, last_knot }
import ./keyboard { Correction, Key, Keyboard, full_level }

const tag = 0xc1
const knot_bits = 5
const level_bits = 11
const correction_bits = 1 + knot_bits + level_bits
const checksum_bytes = 4

pub table Damage | message: Str {
  wrong_tag      | "it isn't a block of key curves"
  cut_short      | "the block is cut short"
  impossible     | "the block holds an impossible value"
  wrong_checksum | "the block's checksum is wrong"
}

// A number that every key has. Keys are much alike, so each stores only its distance from the
// smallest, and a number that they all share takes no room.
data Column { smallest: u16, width: Int } where 0 <= width <= 16

pub fn encode(keyboard: Keyboard) -> List<u8> {
  var bytes = write_fields(keyboard).finish()
  bytes.put_le32(crc.crc32(0, bytes))
  bytes
}

// How many more corrections would fit in `limit` bytes, or none if the keyboard is too large as it
// is.
pub fn spare_corrections(keyboard: Keyboard, limit: Size) -> Size? {
  writer = write_fields(keyboard)
  spare_bits = 8 * (limit - checksum_bytes - writer.out.size) - writer.pending
  if spare_bits < 0 { none } else { spare_bits / correction_bits }
}

fn write_fields(keyboard: Keyboard) -> Writer {
  var writer = Writer.new()
  writer.put(tag, 8)
  writer.put(keyboard.keys.size, 16)
  writer.put(keyboard.bases.size - 1, 3)

  rests = Column.covering(keyboard.keys.map(key => key.curve.span.rest))
  spans = Column.covering(keyboard.keys.map(key => key.curve.span.pressed - key.curve.span.rest))
  depths = Column.covering(keyboard.keys.map(key => key.curve.depth()))
  for column in [rests, spans, depths] {
    writer.put(column.smallest, 16)
    writer.put(column.width, 5)
  }

  for base in keyboard.bases {
    for knot in 1..last_knot { writer.put(base.positions[knot], 16) }
  }

  for key in keyboard.keys {
    rests.write(edit writer, key.curve.span.rest)
    spans.write(edit writer, key.curve.span.pressed - key.curve.span.rest)
    depths.write(edit writer, key.curve.depth())
    writer.put(key.base, base_bits(keyboard.bases.size))
    for correction in key.corrections {
      writer.put(1, 1)
      writer.put(correction.knot, knot_bits)
      writer.put(correction.level, level_bits)
    }

    writer.put(0, 1)
  }

  writer
}

// Checks a block and prepares it for scanning. Firmware does this once, when it starts.
pub fn load(bytes: [u8]) -> Keyboard fails Damage {
  claim never panics

  var reader = low_bits.reader(bytes)
  keyboard = read_fields(edit reader) catch cursor.Error(_) { fail Damage.cut_short }
  _ = reader.align()
  fields = reader.bytes_read()
  checksum = bytes.le32(fields.size) else fail Damage.cut_short
  if checksum != crc.crc32(0, fields) { fail Damage.wrong_checksum }
  keyboard
}

fn read_fields(edit reader: Reader) -> Keyboard {
  if reader.unsigned(8) != tag { fail Damage.wrong_tag }
  key_count = reader.unsigned(16)
  base_count = reader.unsigned(3) + 1
  rests = Column.read_header(edit reader)
  spans = Column.read_header(edit reader)
  depths = Column.read_header(edit reader)

  var bases = List<Base>(), keys = List<Key>()
  for _ in 0..base_count { bases.push(read_base(edit reader)) }
  for _ in 0..key_count {
    rest = rests.read(edit reader)
    pressed = rest.checked_add(spans.read(edit reader)) else fail Damage.impossible
    span = Span.of(rest, pressed) else fail Damage.impossible
    depth = depths.read(edit reader)
    base = reader.unsigned(base_bits(base_count))
    keys.push(Key.of(span, depth, base, read_corrections(edit reader)) else fail Damage.impossible)
  }

  Keyboard.of(bases, keys) else fail Damage.impossible
}

fn read_base(edit reader: Reader) -> Base {
  var positions: Knots = [0; knot_count]
  for knot in 1..last_knot { positions[knot] = u16(reader.unsigned(16)) }
  positions[last_knot] = full_position
  Base.of(positions) else fail Damage.impossible
}

fn read_corrections(edit reader: Reader) -> List<Correction> {
  var corrections = List<Correction>()
  while reader.unsigned(1) == 1 {
    knot = reader.unsigned(knot_bits)
    level = reader.unsigned(level_bits)
    if level > full_level or corrections.size == knot_count { fail Damage.impossible }
    corrections.push(Correction { knot, level })
  }

  corrections
}

fn base_bits(base_count: Int) -> Int {
  require 1 <= base_count <= keyboard.max_bases

  u64(base_count - 1).bit_width()
}

fn Column.covering(values: [u16]) -> Column {
  require values.size > 0

  var smallest = values[0], largest = values[0]
  for value in values {
    (smallest, largest) = (min(smallest, value), max(largest, value))
  }

  Column { smallest, width: u64(largest - smallest).bit_width() }
}

fn Column.write(self, edit writer: Writer, value: u16) {
  writer.put(Int(value) - @smallest, @width)
}

fn Column.read_header(edit reader: Reader) -> Column {
  smallest = u16(reader.unsigned(16))
  width = reader.unsigned(5)
  if width > 16 { fail Damage.impossible }
  Column { smallest, width }
}

fn Column.read(self, edit reader: Reader) -> u16 {
  u16.of(reader.unsigned(@width) + @smallest) else fail Damage.impossible
}
