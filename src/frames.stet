// Runs captured readings through the scan routine. A frame is a line with a reading for each slot.
import ./curve { Micrometers, Reading }
import ./input { Mistake }
import ./keyboard { Keyboard }
import ./millimeters

// Returns the frame's travels, separated by commas.
pub fn scan(keyboard: Keyboard, frame: [u8]) -> Text fails Mistake {
  readings = readings_in(frame, keyboard.slots.count())
  var travels = List.filled(readings.size, Micrometers(0))
  keyboard.scan(readings, edit travels)
  travels.map(travel => millimeters.text(travel)).join(",")
}

fn readings_in(frame: [u8], slot_count: Size) -> List<Reading> fails Mistake {
  found = frame.split(',').count()
  if found != slot_count {
    expected = slot_count.with_noun("reading", "readings")
    fail Mistake { message: "expected {expected}, but found {found}" }
  }

  var readings = List<Reading>()
  for cell in frame.split(',') {
    reading = input.parse_reading(cell.trim()) catch mistake {
      fail Mistake { message: "slot {readings.size}'s {mistake.message}" }
    }

    readings.push(reading)
  }

  readings
}
