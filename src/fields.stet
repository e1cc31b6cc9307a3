// Writes and reads fields of a few bits each, lowest bit first. Its claims see the stream as a list
// of bits, so that a format can be described by joining lists.
must not panic

part proofs/fields

import cursor/low_bits { Writer, bit_at, written_bit }

pub type Width = Int where 0 <= it <= 16

// The lowest `width` bits of a value.
pub spec fn bits(value: Int, width: Int) -> List<Int> {
  opaque

  decreases width
  claim result.size == max(width, 0)

  if width <= 0 { [] } else { [value % 2] + bits(value / 2, width - 1) }
}

pub spec fn bits_in(bytes: [u8]) -> List<Int> {
  opaque

  claim result.size == 8 * bytes.size and every at, bit in result { bit == bit_at(bytes, at) }

  range_list(0, 8 * bytes.size).map(at => bit_at(bytes, at))
}

pub spec fn written(writer: Writer) -> List<Int> {
  opaque

  claim result.size == writer.position()
  claim every at, bit in result {
    bit == written_bit(writer.out, writer.out.size, writer.buffer, at)
  }

  range_list(0, writer.position())
    .map(at => written_bit(writer.out, writer.out.size, writer.buffer, at))
}

// A value that's too large for its field would silently lose its top bits, so callers have to prove
// that it fits.
pub fn put(edit writer: Writer, value: Int, width: Width) {
  proved require 0 <= value < 1 << width
  claim written(writer) == written(old writer) + bits(value, width)

  spec start = writer.position()
  writer.put(value, width)
  proof written_number_has_its_bits(writer, start, width)
}

// Returns what was written, with zeros up to a whole byte.
pub fn finish(take writer: Writer) -> List<u8> {
  claim result.size == (written(old writer).size + 7) / 8
  claim written(old writer).is_prefix_of(bits_in(result))

  writer.align()
  writer.finish()
}

pub type Reader { pub readonly bytes: [u8], pub readonly position: Int }
  where 0 <= position <= 8 * bytes.size

pub fn Reader.new(bytes: [u8]) -> Reader {
  claim result.bytes == bytes and result.position == 0

  Reader { bytes, position: 0 }
}

// The bits that haven't been read yet.
pub spec fn Reader.rest(self) -> List<Int> { bits_in(@bytes)[@position..] }

pub spec fn Reader.is_at(self, next: [Int]) -> Bool { next.is_prefix_of(@rest()) }

// The reader was at these bits, and has moved on to just after them.
pub spec fn Reader.has_passed(self, before: Reader, passed: [Int]) -> Bool {
  before.rest() == passed + @rest()
}

// Returns none if too few bits are left.
pub fn Reader.next(edit self, width: Width) -> Int? {
  claim @bytes == old @bytes
  claim if result is some(value) { 0 <= value < 1 << width }
  claim every value in 0..1 << width {
    if (old self).is_at(bits(value, width)) {
      result == value and @has_passed(old self, bits(value, width))
    }
  }

  var reader = low_bits.reader(@bytes)
  reader.skip(@position) catch _ { return none }
  found = reader.unsigned(width) catch _ { return none }
  proof number_has_its_bits(@bytes, @position, width)
  prove every value in 0..1 << width {
    if bits(value, width) == bits(found, width) { value == found }
  } by {
    same_bits_same_value(value, found, width)
  }

  @position = reader.position
  found
}

// The bytes that have been read so far, including one that's partly read.
pub fn Reader.bytes_read(self) -> [u8] {
  from self

  @bytes[..(@position + 7) / 8]
}
