// Values that several modules' tests build on.
import ./accuracy { Goal }
import ./calibration { Calibration }
import ./curve { Base, Knots, Span, full_position, knot_count, last_knot }
import ./keyboard { Correction, Key }
import ./sweep { Sample, Sweep }

pub fn knots_by(value_at: fn(Int) -> u16) -> Knots {
  var knots: Knots = [0; knot_count]
  for knot in 0..knot_count { knots[knot] = value_at(knot) }
  knots
}

pub fn straight_base() -> Base {
  Base.of(knots_by(knot => u16(knot * full_position / last_knot))) else panic("it rises")
}

pub fn span_of(rest: u16, pressed: u16) -> Span { Span.of(rest, pressed) else panic("it rises") }

// A key with one count for each micrometer of its 3.1 mm, so that its knots are 100 counts apart.
pub fn simple_key(corrections: [Correction], base: Size = 0) -> Key? {
  Key.of(span_of(1000, 4100), 3100, base, corrections)
}

// Makes corrections that a key can take from any at all, by sorting their knots and levels apart.
pub fn rising_corrections(drawn: [Correction]) -> List<Correction> {
  knots = Set.of(drawn.map(it => it.knot).filter(knot => 0 < knot < 31)).keys().sorted()
  levels = drawn.map(it => it.level).sorted()
  List.filled_by(knots.size, at => Correction { knot: knots[at], level: levels[at] })
}

// A noiseless sweep over 3.1 mm, with a sample every 10 micrometers. `shape` gives how far the
// reading has risen at each share of the travel, both from 0 to 1.
pub fn sweep_of(shape: fn(F64) -> F64, rest: Int = 1000, swing: Int = 3100) -> Sweep {
  samples = List.filled_by(311, stop => {
    risen = (F64(swing) * shape(F64(stop) / 310.0)).round().to_int() else panic("it's finite")
    Sample { travel: u16(10 * stop), reading: u16(rest + risen) }
  })

  Sweep(samples) catch _ { panic("the shape rises") }
}

// The default tolerances, with a trigger that's about halfway down a sweep from `sweep_of`.
pub const usual_goal = Goal { trigger: 1500, window: 250, near: 20, far: 100 }

// A key with no name.
pub fn calibration_of(sweep: Sweep, goal: Goal = usual_goal, rest_margin: u16 = 0) -> Calibration {
  Calibration { name: "", sweep, goal, rest_margin }
}
