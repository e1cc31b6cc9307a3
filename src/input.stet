// What the readers of the user's files all share.
import ./curve { Reading }

// What's wrong with a file, in words for the user.
pub data Mistake { message: Text }

// The caller adds where the reading was to the start of the message.
pub fn parse_reading(written: [u8]) -> Reading fails Mistake {
  if written.to_int() is some(number) and Reading.of(number) is some(reading) { return reading }
  fail Mistake { message: "reading must be a whole number from 0 to 65535" }
}
