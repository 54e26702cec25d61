// Lays out the marks as a CSV table.
import ./exam { Exam }
import ./key
import ./marking { Student }

pub fn text(of_exam: Exam, students: [Student]) -> Text {
  names = of_exam.entries.map(entry => entry.question.name)
  var page = line(["name", "version", "score"] + names)
  for student in students {
    var cells: List<Text> = [student.name, "{student.version}", "{student.score()}"]
    for q, entry in of_exam.entries {
      cells.push(match student.run(q) {
        none => ""
        some(run) => key.verdict(run, entry.question)
      })
    }

    page.add(line(cells))
  }

  page
}

// No cell has a line break. csv's Writer would also quote a name that begins with a byte order
// mark.
fn line(cells: [Text]) -> Text { cells.map(cell => quoted_if_needed(cell)).join(",") + "\n" }

fn quoted_if_needed(cell: Str) -> Text {
  if cell.has(',') or cell.has('"') { "\"{cell.replace("\"", "\"\"")}\"" } else { cell }
}

expect line(["a b", "", "a,b", `a"b`, "\u{feff}a", "=a"])
  == "a b,,\"a,b\",\"a\"\"b\",\u{feff}a,=a\n"
