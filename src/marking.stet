// Marks each student's row against her own paper, or says which rows are bad.
import unicode
import ./characters { first_unprintable }
import ./paper { Paper, letter, letters }
import ./problems { Problem, problem }
import ./sheet { BadRow, Row, Sheet }
import ./solution { Run }
import ./variant { Variant }

// A row has a name, a version and a code, and then an answer to each question.
const first_answer = 3

// The choice that a student gave the letter of: its place on her paper, and whose answer it is.
pub data Pick { position: Size, run: Run }

// She has a pick for each question, which is none if she left it unanswered.
pub data Student { name: Text, version: Size, picks: List<Pick?> }

pub fn Student.run(self, q: Size) -> Run? { @picks[q]?.run }
pub fn Student.score(self) -> Size { @picks.count(pick => pick?.run == :correct) }

pub data Refused { rows: List<BadRow> }

// Whether the row has the student's name and version, and the code that's printed on that version's
// paper, and each of its letters is taken for the choice that has it on that paper.
spec fn is_marked(student: Student, row: Row, papers: [Paper]) -> Bool {
  opaque

  row.cells is [name, version, code, ..]
    and name == student.name
    and version.parse_digits(10) == student.version
    and 0 < student.version <= papers.size
    and code.upper_ascii() == papers[student.version - 1].code()
    and student.picks.size == papers[student.version - 1].questions.size
    and row.cells.size == 3 + student.picks.size
    and every q, made in papers[student.version - 1].questions {
      is_pick(student.picks[q], row.cells[3 + q], made)
    }
}

spec fn is_pick(pick: Pick?, cell: Str, made: Variant) -> Bool {
  if cell == "" or cell == "-" {
    pick is none
  } else {
    pick is some(Pick { position, run })
      and cell.upper_ascii() == letters(position)
      and position < made.choices.size
      and run == made.choices[position].run
  }
}

// Whether there's a student for each row, in order, who is marked by that row alone.
pub spec fn are_marked(students: [Student], given: Sheet, papers: [Paper]) -> Bool {
  given.broken.is_empty()
    and students.size == given.rows.size
    and every at, student in students { is_marked(student, given.rows[at], papers) }
}

// The papers are the exam's versions, in order.
pub fn mark(given: Sheet, papers: [Paper]) -> List<Student> fails Refused {
  require papers.size > 0 and papers.all(one => one.questions.size == papers[0].questions.size)
  claim if succeeds { are_marked(result, given, papers) }

  if given.rows.is_empty() and given.broken.is_empty() {
    fail Refused { rows: [BadRow { line: 1, message: "the file has no students" }] }
  }

  codes = papers.map(one => one.code())
  var students = List<Student>(), bad = copy given.broken, first_lines = Map<Text, Int>()
  for at, row in given.rows {
    invariant if bad.is_empty() {
      given.broken.is_empty()
        and students.size == at
        and every i, student in students { is_marked(student, given.rows[i], papers) }
    }

    // A bad row uses up its name too.
    [name, ..] = row.cells else panic("a sheet has no empty rows")
    first_line = first_lines.get_or_insert(unicode.nfc(name), row.line)
    students.push(mark_row(row, first_line, papers, codes)) catch wrong {
      bad.push(BadRow { line: row.line, message: wrong.message })
    }
  }

  if not bad.is_empty() { fail Refused { rows: bad.sorted_by(row => row.line) } }
  students
}

// `first_line` is where the first row with this name begins, and `codes` has each paper's code.
fn mark_row(row: Row, first_line: Int, papers: [Paper], codes: [Text]) -> Student {
  proved require codes.size == papers.size and every at, one in papers { codes[at] == one.code() }
  proved require every one in papers { one.questions.size == papers[0].questions.size }
  claim if succeeds { is_marked(result, row, papers) }

  check_size(row, papers[0].questions.size)
  [name, written_version, code, ..] = row.cells else panic("its size has been checked")
  version = parse_version(written_version, papers.size)
  check_code(code, codes[version - 1], version)
  check_name(name)
  if first_line != row.line { fail problem("the name is already on line {first_line}") }
  Student { name, version, picks: picks(row.cells[first_answer..], papers[version - 1]) }
}

fn check_size(row: Row, question_count: Size) {
  expected = first_answer + question_count
  if row.cells.size != expected {
    fail problem(
      "expected {expected} cells, for a name, a version, a code and "
        + "{question_count.with_noun("answer", "answers")}, but found {row.cells.size}"
    )
  }
}

fn parse_version(written: Str, count: Size) -> Size {
  if written.parse_digits(10) is some(version) and 1 <= version <= count { return version }
  fail problem(
    "expected a version from 1 to {count}: if you printed more, give the same `--versions`"
  )
}

// The message leaves out the right code, since copying it in would mark her by another paper's key.
fn check_code(written: Str, printed: Str, version: Size) {
  if written.is_empty() {
    fail problem("the code is empty: each row needs the one at the top of its own paper")
  }

  if written.upper_ascii() != printed {
    fail problem(
      "the code isn't version {version}'s: "
        + "you may have edited the exam since you printed it, or used another `--seed` or `--choices`"
    )
  }
}

fn check_name(name: Str) {
  if name.is_empty() { fail problem("the name is empty") }
  if name.contains("\n") { fail problem("the name has a line break") }
  if first_unprintable(name) is some(code) {
    fail problem("the name has the control character {code}")
  }
}

fn picks(answers: [Text], own: Paper) -> List<Pick?> {
  claim if succeeds {
    result.size == own.questions.size
      and every q, made in own.questions { is_pick(result[q], answers[q], made) }
  }

  var found = List<Pick?>()
  for q, made in own.questions { found.push(pick(answers[q], made, q + 1)) }
  found
}

fn pick(cell: Str, made: Variant, number: Int) -> Pick? {
  claim if succeeds { is_pick(result, cell, made) }

  if cell.is_empty() or cell == "-" { return none }

  written = cell.upper_ascii()
  for position, choice in made.choices {
    if letter(position) == written { return Pick { position, run: choice.run } }
  }

  last = letter(made.choices.size - 1)
  fail problem("the answer to question {number} isn't one of its letters, A to {last}")
}
