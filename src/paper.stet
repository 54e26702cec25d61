// Lays out the paper that a student gets.
import codec
import sha256
import ./exam { Exam }
import ./search { Versions }
import ./variant { Choice, Variant }

// One version of the exam. The paper and its key are both printed from this.
pub data Paper { version: Int, questions: List<Variant> }

// Turns the versions of each question into the questions of each version.
pub fn collate(take questions: List<Versions>, count: Size) -> List<Paper> {
  require questions.all(drawn => drawn.variants.size == count)

  var papers = List.filled_by(count, at => Paper { version: at + 1, questions: [] })
  for drawn in take questions {
    for at, made in take drawn.variants { papers[at].questions.push(made) }
  }

  papers
}

// Choices are lettered A to Z, and then AA, AB and so on.
pub fn letter(position: Size) -> Text {
  last = "{Char(u8(position % 26) + 'A')}"
  if position < 26 { last } else { letter(position / 26 - 1) + last }
}

// Lays out a question. `describe` returns what follows a choice's letter, on one line or several.
pub fn question_text(number: Int, asked: Variant, describe: fn(Choice) -> List<Text>) -> Text {
  label = "{number}. "
  margin = " ".repeat(label.size)
  var text = "\n" + hanging(label, asked.prompt) + "\n"
  for position, choice in asked.choices {
    text.add(hanging("{margin}{letter(position)}) ", describe(choice)))
  }

  text
}

// Puts the label before the first line, and lines the others up with that line.
fn hanging(label: Str, lines: [Text]) -> Text {
  var text = ""
  for at, line in lines {
    start: Text = if at == 0 { label } else { " ".repeat(label.size) }
    text.add((start + line).trim_end() + "\n")
  }

  text
}

fn Paper.questions_text(self) -> Text {
  var text = ""
  for at, asked in @questions {
    text.add(question_text(at + 1, asked, choice => [choice.text]))
  }

  text
}

// A digest of the questions. It's on the key too, so that a key which was printed after an edit, or
// with another seed, can be told from the one that fits.
pub fn Paper.code(self) -> Text {
  codec.hex(sha256.sha256(@questions_text())[..3]).upper_ascii()
}

pub fn Paper.text(self, of_exam: Exam) -> Text {
  var text = "{of_exam.title}\nVersion {@version} (code {@code()})\n\nName: {"_".repeat(40)}\n"
  if not of_exam.instructions.is_empty() { text.add("\n" + hanging("", of_exam.instructions)) }
  text + @questions_text()
}

expect [0, 25, 26, 27, 701, 702].map(position => letter(position))
  == ["A", "Z", "AA", "AB", "ZZ", "AAA"]

expect hanging("10. ", ["a", "", "b"]) == "10. a\n\n    b\n"
