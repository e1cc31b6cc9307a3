// Runs captured readings through the scan routine. A frame is a line with a reading for each slot.
import ./calibration { Mistake }
import ./curve { Micrometers, Reading }
import ./keyboard { Keyboard }
import ./millimeters

// Returns the frame's travels, separated by commas.
pub fn scan(keyboard: Keyboard, frame: [u8]) -> Text fails Mistake {
  readings = readings_in(frame, keyboard.slots.count())
  var travels = List.filled(readings.size, Micrometers(0))
  keyboard.scan(readings, edit travels)
  travels.map(travel => millimeters.text(travel)).join(",")
}

fn readings_in(frame: [u8], slot_count: Size) -> List<Reading> fails Mistake {
  found = frame.split(',').count()
  if found != slot_count {
    expected = slot_count.with_noun("reading", "readings")
    fail Mistake { message: "expected {expected}, but found {found}" }
  }

  var readings = List<Reading>()
  for cell in frame.split(',') {
    if cell.trim().to_int() is some(number) and Reading.of(number) is some(reading) {
      readings.push(reading)
    } else {
      fail Mistake {
        message: "slot {readings.size}'s reading must be a whole number from 0 to 65535",
      }
    }
  }

  readings
}
