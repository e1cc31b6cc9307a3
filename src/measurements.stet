// Reads the sweeps file, which has a row for each sample.
import ./input { Mistake }
import ./rows { Columns, at_line, cell, each_row, length_in, name_in }
import ./sweep { Sample }

// Returns each key's samples, with the keys in the order in which they first appear.
pub fn read(text: Str) -> Map<Text, List<Sample>> fails Mistake {
  var samples = Map<Text, List<Sample>>()
  columns = Columns { required: ["key", "travel_mm", "reading"], ignores_others: true }
  each_row(text, columns, row => {
    travel = length_in(row, "travel_mm")
    reading = input.parse_reading(cell(row, "reading")) catch mistake {
      fail at_line(row, mistake.message)
    }

    samples.get_or_insert(name_in(row), []).push(Sample { travel, reading })
  })

  samples
}
