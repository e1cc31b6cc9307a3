// The text that the commands print.
import unicode
import ./curve { last_knot }
import ./keyboard { Key, Keyboard }
import ./millimeters

// Lists what a block holds for each key.
pub fn contents(keyboard: Keyboard) -> Text {
  var rows: List<List<Text>> = [["key", "rest", "pressed", "depth", "base", "corrections"]]
  for index, key in keyboard.keys {
    span = key.curve.span
    depth = millimeters.text(key.curve.depth())
    rows.push([
      "{index}",
      "{span.rest}",
      "{span.pressed}",
      depth,
      "{key.base}",
      corrections_of(key),
    ])
  }

  unicode.format_table(rows, [:right, :right, :right, :right, :right, :left])
}

// Shows each correction as the base's travel at its knot, and the travel that the key has instead.
fn corrections_of(key: Key) -> Text {
  moves = key.corrections.map(correction => {
    before = (correction.knot * key.curve.depth() + last_knot / 2) / last_knot
    "{millimeters.text(before)}>{millimeters.text(key.curve.travels[correction.knot])}"
  })

  moves.join(" ")
}
