// Reads the CSV file of students' answers into rows. What the cells mean is left to the marking.
import csv
import ./characters { with_plain_spaces }

// A row, and the line of the file where it begins.
pub data Row { line: Int, cells: List<Text> }
pub data BadRow { line: Int, message: Text }

// The students' rows, and those whose quoting is too broken to tell their cells.
pub data Sheet { rows: List<Row> = [], broken: List<BadRow> = [] }

pub fn parse(text: Str) -> Sheet {
  var input = csv.line_reader_with(csv.Options {
    leniency: csv.Leniency { trim_around_quotes: true },
    max_row_bytes: Size.largest(),  // The default would refuse a long row.
  })

  var parsed = Sheet {}
  plain = with_plain_spaces(text)
  for line in plain.split('\n') { parsed.add(input.add_line(line + "\n"), input) }
  parsed.add(input.end(), input)

  if parsed.rows.first() is some(first) and first.is_heading() { parsed.rows.remove(0) }
  parsed
}

fn Sheet.add(edit self, outcome: csv.LineResult, input: csv.LineReader) {
  match outcome {
    :need_input => {}
    :invalid(reason) => @broken.push(BadRow { line: input.line, message: "{reason.message()}" })
    :row => {
      // Only spaces are trimmed, so that a line break at the end of a name is still refused.
      cells: List<Text> = input.row.map(cell => cell.trim_chars(" "))
      if cells.any(cell => not cell.is_empty()) { @rows.push(Row { line: input.line, cells }) }
    }
  }
}

fn Row.is_heading(self) -> Bool {
  @cells.get(1) is some(second) and second.equals_no_case_ascii("version")
}
