import ./exam_parser
import ./helpers { three_questions }
import ./search

fn papers_of(text: Str) -> List<Paper> {
  parsed = exam_parser.parse(text) catch wrong { panic("{wrong.message}") }
  drawn = parsed.entries.map(entry => {
    search.versions(entry.question, parsed.seed, parsed.versions) catch _ { panic("no fair draw") }
  })

  paper.collate(drawn, parsed.versions)
}

fn marked(rows: Str) -> List<Student> { mark(sheet.parse(rows), papers_of(three_questions)) }

fn refusals(rows: Str) -> List<Text> {
  _ = marked(rows) catch refused { return refused.rows.map(row => "{row.line}: {row.message}") }
  []
}

fn chose(position: Size, run: Run) -> Pick? { Pick { position, run } }

test "the same letters are marked by each student's own version, in either case" {
  expect marked("Ann,1,759479,b,C,-\nBo,03,135e69,B,c,") == [
    Student {
      name: "Ann",
      version: 1,
      picks: [chose(1, :mistaken(1)), chose(2, :mistaken(0)), none],
    },
    Student { name: "Bo", version: 3, picks: [chose(1, :correct), chose(2, :correct), none] },
  ]
}

const no_code = "the code is empty: each row needs the one at the top of its own paper"

test "a code can't be left to another row of the same version, above or below" {
  expect refusals("Ann,1,,A,A,A\nBo,1,759479,A,A,A\nCy,1, ,A,A,A")
    == ["1: {no_code}", "3: {no_code}"]
  expect refusals("Ann,1,759479,A,A,A\nBo,2,,A,A,A\nCy,2,,,,") == ["2: {no_code}", "3: {no_code}"]
}

const wrong_code: Text = "the code isn't version 2's: "
  + "you may have edited the exam since you printed it, or used another `--seed` or `--choices`"

test "a wrong code is refused, even beside the right one" {
  code = each("759479", "B05B", "00B05B0", "OOBO5B", "-")
  expect refusals("Ann,2,00B05B,A,A,A\nBo,2,{code},A,A,A") == ["2: {wrong_code}"]
  expect refusals("Ann,2,,A,A,A\nBo,2,{code},A,A,A") == ["1: {no_code}", "2: {wrong_code}"]
}

test "a version has to be one that's printed" {
  version = each("0", "4", "-1", "+1", "1.0", "one", "", "18446744073709551617")
  expect refusals("Ann,{version},759479,A,A,A")
    == ["1: expected a version from 1 to 3: if you printed more, give the same `--versions`"]
}

test "a row needs a cell for each question, and no more" {
  (row, size) = each(("Ann", 1), ("Ann,1,759479,A,A", 5), ("Ann,1,759479,A,A,A,", 7))
  expect refusals(row)
    == ["1: expected 6 cells, for a name, a version, a code and 3 answers, but found {size}"]
}

test "a name has to be fit to print" {
  (name, message) = each(
    (" ", "the name is empty"),
    ("Ann\nLee", "the name has a line break"),
    ("Ann\r\n", "the name has a line break"),
    ("Ann\r", "the name has the control character U+000D"),
    ("Ann\u{2028}Lee", "the name has the control character U+2028"),
    ("\u{1b}[2JAnn", "the name has the control character U+001B"),
    ("\u{202e}Ann", "the name has the control character U+202E"),
  )

  expect refusals("\"{name}\",1,759479,A,A,A") == ["1: {message}"]
}

test "a name can't repeat an earlier row's, even a bad one's" {
  expect refusals("Zo\u{eb} Roy,1,759479,A,A,A\n Zoe\u{308}\u{a0}Roy ,1,759479,A,A,A")
    == ["2: the name is already on line 1"]
  expect refusals("Bo,1,759479\nAnn,1,759479,A,A,A\nBo,1,759479,A,A,A")[1..]
    == ["3: the name is already on line 1"]
  expect marked("Bo,1,759479,,,\nbo,1,759479,,,\ne\u{301},1,759479,,,").map(student => student.name)
    == ["Bo", "bo", "e\u{301}"]
}

test "an answer has to be one of its own question's letters" {
  answer = each("D", "AA", "A B", "A)", "1", "--", "\u{410}", "\"A\n\"")
  expect refusals("Ann,1,759479,A,{answer},D")
    == ["1: the answer to question 2 isn't one of its letters, A to C"]
}

test "letters go on after Z" {
  mistakes = List.filled_by(27, at => "mistake m{at} = {at + 1}\nreveals R").join("\n")
  papers = papers_of("question wide\nask ?\nstep x = 0\n{mistakes}\nanswer \{x}")
  row = "Ann,1,{papers[0].code()}"
  expect mark(sheet.parse("{row},aB"), papers)[0].picks
    == [chose(27, papers[0].questions[0].choices[27].run)]
  expect mark(sheet.parse("{row},AC"), papers) fails Refused { .. }
}

test "broken quoting is reported among the bad rows, and doesn't excuse an empty code" {
  expect refusals("Ann,1,759479,A,A,E\nB\"o,1,759479,A,A,A\n,1,759479,A,A,A\nDee,1,,A,A,A") == [
    "1: the answer to question 3 isn't one of its letters, A to D",
    "2: an unquoted cell contains a quote",
    "3: the name is empty",
    "4: {no_code}",
  ]

  expect refusals("Ann,1,759479,A,A,A\n\"Bo") == ["2: a quote isn't closed"]
  expect refusals("\"Bo") == ["1: a quote isn't closed"]
}

test "a file needs a student" {
  expect refusals(each("", ",,\n", "name,version,code,1,2,3\n")) == ["1: the file has no students"]
}

// A row from few enough values that rows often share a name, a version or a code.
type Few = Int where 0 <= it <= 3
data Written { name: Few, version: Few, code: Few, answer: Few, is_short: Bool }

test "a row is refused just when it breaks a rule" (class: List<Written>) {
  names = ["Ann", "Bo", "Cy", ""]
  codes = ["759479", "00B05B", "135E69", ""]
  answers = ["A", "c", "-", "D"]
  var rows = "", expected = List<Text>()
  for at, row in class {
    rows.add("{names[row.name]},{row.version + 1},{codes[row.code]},{answers[row.answer]},B")
    rows.add(if row.is_short { "\n" } else { ",D\n" })
    is_good = not row.is_short
      and row.name != 3
      and class[..at].all(earlier => earlier.name != row.name)
      and row.version != 3
      and row.code == row.version
      and row.answer != 3
    if not is_good { expected.push("{at + 1}") }
  }

  if class.is_empty() { expected.push("1") }
  expect refusals(rows).map(refusal => copy refusal.cut(':').0) == expected
}
