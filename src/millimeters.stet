// People read and write travel in millimeters. Inside, it's whole micrometers.
import ./curve { Micrometers }

pub fn text(micrometers: Size) -> Text { "{micrometers / 1000}.{(micrometers % 1000).zero_pad(3)}" }

// Rounds to the nearest micrometer. Returns none unless that's from 0 to 65.535 mm.
pub fn parse(written: Str) -> Micrometers? {
  value = try written.trim().to_float()
  Micrometers.of(try (value * 1000.0).round().to_int())
}

// A length on the command line.
pub data Length { micrometers: Micrometers }

pub Length is FromText {
  misfit = "must be millimeters, from 0 to 65.535"

  fn read(written: Str) -> Length? { Length { micrometers: try parse(written) } }
}

pub Length is Shown {
  fn text(self) -> Text { text(@micrometers) }
}

test "what's printed reads back the same" (micrometers: Micrometers) {
  expect parse(text(micrometers)) == micrometers
}

test "lengths are rounded, and those out of range are refused" {
  expect text(20) == "0.020" and parse("2") == 2000 and parse(" 1.23456 ") == 1235
  expect parse(each("", "x", "-0.001", "65.536", "nan", "inf", "1e99")) is none
}
