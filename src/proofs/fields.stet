// Ties the lists of bits to the numbers that cursor/low_bits speaks of.
part of fields

proof fn number_has_its_bits(bytes: [u8], start: Int, width: Int) {
  require 0 <= start, 0 <= width, start + width <= 8 * bytes.size
  decreases width
  claim bits_in(bytes)[start..start + width] == bits(low_bits.number_at(bytes, start, width), width)

  if width > 0 { number_has_its_bits(bytes, start + 1, width - 1) }
}

pub proof fn first_byte_is(value: u8, bytes: [u8]) {
  require bits(value, 8).is_prefix_of(bits_in(bytes))
  claim bytes[0] == value
}

proof fn written_number_has_its_bits(writer: Writer, start: Int, width: Int) {
  require 0 <= start, 0 <= width, start + width <= writer.position()
  decreases width
  claim writer.number_at(start, width) >= 0
  claim written(writer)[start..start + width] == bits(writer.number_at(start, width), width)

  if width > 0 { written_number_has_its_bits(writer, start + 1, width - 1) }
}

proof fn same_bits_same_value(a: Int, b: Int, width: Int) {
  require 0 <= width, 0 <= a < 1 << width, 0 <= b < 1 << width, bits(a, width) == bits(b, width)
  decreases width
  claim a == b

  if width > 0 { same_bits_same_value(a / 2, b / 2, width - 1) }
}
