// Reads the triggers file, which lists the keys that have their own trigger or tolerance.
import csv
import ./accuracy { Tolerance }
import ./curve { Micrometers }
import ./input { Mistake }
import ./rows { Columns, at_line, cell, each_row, length_in, name_in }

pub data Trigger { travel: Micrometers?, tolerance: Tolerance? }

pub fn read(text: Str) -> Map<Text, Trigger> fails Mistake {
  var triggers = Map<Text, Trigger>()
  columns = Columns { required: ["key"], optional: ["trigger_mm", "tolerance_mm"] }
  each_row(text, columns, row => {
    name = name_in(row)
    if triggers.has(name) { fail at_line(row, "key {name} is listed twice") }
    own = Trigger { travel: trigger_in(row), tolerance: tolerance_in(row) }
    if own.travel is none and own.tolerance is none {
      fail at_line(row, "key {name} has neither a trigger nor a tolerance")
    }

    triggers[name] = own
  })

  triggers
}

fn trigger_in(row: csv.Reader) -> Micrometers? {
  if cell(row, "trigger_mm").is_empty() { none } else { length_in(row, "trigger_mm") }
}

fn tolerance_in(row: csv.Reader) -> Tolerance? {
  if cell(row, "tolerance_mm").is_empty() { return none }
  tolerance = Tolerance.of(length_in(row, "tolerance_mm"))
    else fail at_line(row, "tolerance_mm must be at least 0.001")
  tolerance
}
