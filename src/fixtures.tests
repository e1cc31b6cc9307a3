// Values that several modules' tests build on.
import arrays
import ./curve { Base, Span, full_position, last_knot }
import ./keyboard { Correction, Key }

pub fn straight_base() -> Base {
  Base.of(arrays.filled_by(knot => u16(knot * full_position / last_knot))) else panic("it rises")
}

pub fn span_of(rest: u16, pressed: u16) -> Span { Span.of(rest, pressed) else panic("it rises") }

// A key with one count for each micrometer of its 3.1 mm, so that its knots are 100 counts apart.
pub fn simple_key(corrections: [Correction], base: Size = 0) -> Key? {
  Key.of(span_of(1000, 4100), 3100, base, corrections)
}
