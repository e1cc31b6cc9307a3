// Reads a CSV file whose first line names its columns, in any order.
import csv
import ./curve { Micrometers }
import ./input { Mistake }
import ./millimeters

// The columns of one kind of file. Any others are refused unless it says to ignore them, since a
// misspelled column would otherwise leave its keys with a default, unnoticed.
pub data Columns { required: List<Text>, optional: List<Text> = [], ignores_others: Bool = false }

fn Columns.check(self, found: [Text]) fails Mistake {
  if @required.first_where(name => not found.has(name)) is some(missing) {
    fail Mistake { message: "the first line doesn't name the column {missing}" }
  }

  if @ignores_others { return }
  known = @required + @optional
  if found.first_where(name => not known.has(name)) is some(unknown) {
    last = known.size - 1
    fail Mistake {
      message: "the column {unknown} isn't {known[..last].join(", ")} or {known[last]}",
    }
  }
}

pub fn each_row(text: Str, columns: Columns, handle: fn(csv.Reader) fails Mistake) fails Mistake {
  {
    var reader = csv.named_reader(text, ',')
    reader.rename_columns(name => name.trim().lower_ascii())
    columns.check(reader.names)
    while reader.next() { handle(reader) }
  } catch csv.ParseError(error) {
    fail Mistake { message: "{error}" }
  }
}

// A column that isn't there counts as blank.
pub fn cell(row: csv.Reader, column: Str) -> Str {
  from row

  (row.get(column) else "").trim()
}

pub fn name_in(row: csv.Reader) -> Text {
  name = cell(row, "key")
  if name.is_empty() { fail at_line(row, "the key has no name") }
  name
}

pub fn length_in(row: csv.Reader, column: Str) -> Micrometers {
  millimeters.parse(cell(row, column))
    else fail at_line(row, "{column} must be a number from 0 to 65.535")
}

pub fn at_line(row: csv.Reader, problem: Str) -> Mistake {
  Mistake { message: "line {row.line}: {problem}" }
}
