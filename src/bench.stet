// Times the scan routine on a real block.
import random
import extra/timing
import ./curve { Micrometers, Reading }
import ./keyboard { Keyboard }

const scan_count = 64

// Every key is held at a random point short of its ends, which is the routine's longest path.
pub fn time_scans(keyboard: Keyboard) -> Text {
  var rng = random.new(1)
  scans: List<List<Reading>> = List.filled_by(scan_count, _ => {
    keyboard.slots.key_in.map(key => {
      index = key else return Reading(0)
      span = keyboard.keys[index].curve.span
      u16(rng.between(span.rest, span.pressed))
    })
  })

  inputs = timing.inputs_with_size(scans, "keys", _ => keyboard.keys.size)
  report = timing.run((edit bench) => {
    bench.time("scan", inputs, readings => {
      var travels = List.filled(readings.size, Micrometers(0))
      keyboard.scan(readings, edit travels)
      travels
    })
  })

  "{report.text()}\n"
}
