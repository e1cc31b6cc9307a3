// Makes up calibration sweeps, to try the packer without a keyboard.
import math { pi }
import random
import ./millimeters

const depth = 4000
const stop_spacing = 50
const passes = 4

// A magnet that approaches a Hall sensor on a 12-bit converter.
data Switch {
  rest: F64,    // counts
  swing: F64,   // counts from rest to fully pressed
  gap: F64,     // micrometers from the magnet's center to the sensor, when fully pressed
  wobble: F64,  // micrometers by which a tilting stem leads and then lags the keycap
}

// Boards mix a few kinds of switch, and no two of a kind sit at quite the same height.
fn Switch.draw(edit rng: random.Rng) -> Switch {
  Switch {
    rest: 1900.0 + 200.0 * rng.float(),
    swing: 1300.0 + 400.0 * rng.float(),
    gap: 4500.0 + 1500.0 * F64(rng.below(3)) + 600.0 * rng.float(),
    wobble: 80.0 * rng.float() - 40.0,
  }
}

// A magnet's field falls with the cube of the distance.
fn Switch.field(self, travel: Int) -> F64 {
  moved = F64(travel) + @wobble * (2.0 * pi * F64(travel) / F64(depth)).sin()
  (@gap + F64(depth) - moved).powi(-3)
}

fn Switch.reading(self, travel: Int) -> F64 {
  @rest + @swing * (@field(travel) - @field(0)) / (@field(depth) - @field(0))
}

// Returns CSV in which each key is pressed and released twice. `noise` is the sensor's standard
// deviation in counts, and the converter clips what it can't represent.
pub fn sweeps(key_count: Size, seed: Int, noise: F64) -> Text {
  var rng = random.new(seed), text = "key,travel_mm,reading\n"
  for key in 0..key_count {
    switch = Switch.draw(edit rng)
    for pass in 0..passes {
      for moved in 0..=depth by stop_spacing {
        travel = if pass % 2 == 0 { moved } else { depth - moved }
        reading = (switch.reading(travel) + noise * rng.normal()).round().to_int_clamped(0, 4095)
        text.add("K{key},{millimeters.text(travel)},{reading}\n")
      }
    }
  }

  text
}
