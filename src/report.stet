// The text that the commands print.
import printf
import unicode
import ./accuracy { Errors, Goal }
import ./calibration { Calibration }
import ./curve { last_knot }
import ./keyboard { Key, Keyboard }
import ./millimeters
import ./packer { Packed }
import ./slots { Slots }

// A row for each key, then the totals and any empty slots, and then each key in `missed`, with the
// reason.
pub fn packing(packed: Packed, keys: [Calibration], missed: [Int], limit: Size) -> Text {
  bases = bases_text(packed.keyboard.bases.size)
  corrections = corrections_text(packed.keyboard.keys.sum(key => key.corrections.size))
  var text = "{key_table(packed, keys)}\n"
  text.add(
    "Packed {keys.size.with_noun("key", "keys")} into {packed.bytes.size} of {limit} bytes, "
  )
  text.add("with {bases} and {corrections}.\n")
  text.add(empty_slots_line(packed.keyboard.slots))
  if missed.is_empty() { return text + "Every key meets its tolerance.\n" }

  text.add("{missed.size.with_noun("key misses its", "keys miss their")} tolerance:\n")
  for index in missed {
    name = printf.replace_control_chars(keys[index].name)
    has = packed.keyboard.keys[index].corrections.size
    remedy = match packed.needs[index] {
      :corrections(count) => "It needs {corrections_text(count)}, and memory left it {has}."
      :bases(count) => "It can be mended with {bases_text(count)}, "
        + "but that takes more memory or serves other keys worse."
      :none_found if keys[index].rest_margin > 0 => "No corrections were found that mend it, "
        + "so try a smaller --rest-margin, or check its sweep and its tolerance."
      :none_found => "No corrections were found that mend it, so check its sweep and its tolerance."
    }

    text.add("  {name} is off by {excesses(packed.errors[index], keys[index].goal)}. {remedy}\n")
  }

  text
}

fn key_table(packed: Packed, keys: [Calibration]) -> Text {
  var rows: List<List<Text>> = [
    [
      "key", "name", "base", "corrections", "trigger", "near error", "allowed", "far error",
      "allowed",
    ],
  ]
  for slot, key_index in packed.keyboard.slots.key_in {
    index = key_index else continue
    key = packed.keyboard.keys[index]
    (goal, errors) = (keys[index].goal, packed.errors[index])
    lengths: List<Size> = [goal.trigger, errors.near, goal.near, errors.far, goal.far]
    labels: List<Text> = ["{slot}", keys[index].name, "{key.base}", "{key.corrections.size}"]
    rows.push(labels + lengths.map(length => millimeters.text(length)))
  }

  unicode.format_table(rows, [
    :right,
    :left,
    :right,
    :right,
    :right,
    :right,
    :right,
    :right,
    :right,
  ])
}

fn excesses(errors: Errors, goal: Goal) -> Text {
  var parts = List<Text>()
  if errors.near > goal.near {
    parts.push("{millimeters.text(errors.near)} mm near its trigger")
  }

  if errors.far > goal.far {
    parts.push("{millimeters.text(errors.far)} mm far from its trigger")
  }

  parts.join(" and ")
}

fn bases_text(count: Int) -> Text { count.with_noun("base", "bases") }

fn corrections_text(count: Int) -> Text { count.with_noun("correction", "corrections") }

// Lists what a block holds for each key.
pub fn contents(keyboard: Keyboard) -> Text {
  var rows: List<List<Text>> = [["key", "rest", "pressed", "depth", "base", "corrections"]]
  for slot, key_index in keyboard.slots.key_in {
    index = key_index else continue
    key = keyboard.keys[index]
    span = key.curve.span
    depth = millimeters.text(key.curve.depth())
    rows.push(["{slot}", "{span.rest}", "{span.pressed}", depth, "{key.base}", corrections_of(key)])
  }

  unicode.format_table(rows, [:right, :right, :right, :right, :right, :left])
    + empty_slots_line(keyboard.slots)
}

fn empty_slots_line(slots: Slots) -> Text {
  var empty = List<Text>()
  for slot, has_key in slots.has_key {
    if not has_key { empty.push("{slot}") }
  }

  if empty.is_empty() { "" } else { "Empty slots: {empty.join(", ")}.\n" }
}

// Shows each correction as the base's travel at its knot, and the travel that the key has instead.
fn corrections_of(key: Key) -> Text {
  moves = key.corrections.map(correction => {
    before = (correction.knot * key.curve.depth() + last_knot / 2) / last_knot
    "{millimeters.text(before)}>{millimeters.text(key.curve.travels[correction.knot])}"
  })

  moves.join(" ")
}
