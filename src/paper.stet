// Lays out the paper that a student gets.
import codec
import sha256
import ./exam { Exam }
import ./search { Versions }
import ./variant { Variant }

const blanks = ascii_set(" \t\n\r\u{c}")

// One version of the exam. The paper and its key are both printed from this.
pub data Paper { version: Int, questions: List<Variant> }

// A question as it's printed: its wording, and the lines that follow each choice's letter.
pub data Item { prompt: List<Text>, entries: List<List<Text>> }

// Whether the paper is this version, and has this version of each question, in the file's order.
pub spec fn Paper.is_version_of(self, questions: [Versions], version: Int) -> Bool {
  @version == version and @questions.size == questions.size and every q in 0..questions.size {
    0 < version <= questions[q].variants.size
      and @questions[q] == questions[q].variants[version - 1]
  }
}

pub spec fn letters(position: Int) -> [u8] {
  claim result.size > 0
  decreases position

  last: [u8] = [u8('A' + position.floor_mod(26))]
  if position < 26 { last } else { letters(position / 26 - 1) + last }
}

// So a letter in the key stands for just one choice.
pub proof fn letters_differ(a: Size, b: Size) {
  claim if letters(a) == letters(b) { a == b }
  decreases a

  if letters(a) == letters(b) {
    if a >= 26 and b >= 26 { letters_differ(a / 26 - 1, b / 26 - 1) }
  }
}

spec fn hung_line(label: [u8], at: Int, line: [u8]) -> [u8] {
  ((if at == 0 { label } else { repeated_byte(' ', label.size) }) + line).trim_end_chars(blanks)
    + "\n"
}

spec fn hung(label: [u8], lines: [Text]) -> [u8] {
  opaque

  range_list(0, lines.size).flat_map(at => hung_line(label, at, lines[at]))
}

spec fn lettered(margin: [u8], entries: [List<Text>]) -> [u8] {
  range_list(0, entries.size)
    .flat_map(position => hung(margin + letters(position) + ") ", entries[position]))
}

spec fn item_layout(number: Int, item: Item) -> [u8] {
  opaque

  label: [u8] = signed_decimal(number) + ". "
  "\n" + hung(label, item.prompt) + "\n" + lettered(repeated_byte(' ', label.size), item.entries)
}

// Questions are numbered from 1 and their choices are lettered from A, on a paper as in its key.
pub spec fn layout(items: [Item]) -> [u8] {
  opaque

  range_list(0, items.size).flat_map(at => item_layout(at + 1, items[at]))
}

// Whether the items have the paper's questions, with each choice's text and nothing that gives it
// away.
spec fn Paper.is_shown_by(self, items: [Item]) -> Bool {
  items.size == @questions.size and every q, made in @questions {
    items[q].prompt == made.prompt
      and items[q].entries.size == made.choices.size
      and every position, choice in made.choices { items[q].entries[position] == [choice.text] }
  }
}

pub spec fn Paper.is_printed_on(self, page: Text, of_exam: Exam) -> Bool {
  opaque

  any items: List<Item> {
    @is_shown_by(items)
      and page
        == of_exam.title
          + "\nVersion "
          + signed_decimal(@version)
          + " (code "
          + @code()
          + ")\n"
          + front_matter(of_exam)
          + layout(items)
  }
}

// Turns the versions of each question into the questions of each version.
pub fn collate(take questions: List<Versions>, count: Size) -> List<Paper> {
  require questions.all(drawn => drawn.variants.size == count)
  claim result.size == count
    and every at in 0..count { result[at].is_version_of(old questions, at + 1) }

  var papers = List.filled_by(count, at => Paper { version: at + 1, questions: [] })
  for drawn in take questions {
    for at, made in take drawn.variants { papers[at].questions.push(made) }
  }

  papers
}

// Choices are lettered A to Z, and then AA, AB and so on.
pub fn letter(position: Size) -> Text {
  claim result == letters(position)

  last = "{Char(u8(position % 26) + 'A')}"
  if position < 26 { last } else { letter(position / 26 - 1) + last }
}

pub fn items_text(items: [Item]) -> Text {
  claim result == layout(items)

  var text = ""
  for at, item in items { text.add(item_text(at + 1, item)) }
  text
}

fn item_text(number: Int, item: Item) -> Text {
  claim result == item_layout(number, item)

  label = "{number}. "
  "\n{hanging(label, item.prompt)}\n{with_letters(" ".repeat(label.size), item.entries)}"
}

fn with_letters(margin: Str, entries: [List<Text>]) -> Text {
  claim result == lettered(margin, entries)

  var text = ""
  for position, entry in entries { text.add(hanging("{margin}{letter(position)}) ", entry)) }
  text
}

// Puts the label before the first line, and lines the others up with that line.
fn hanging(label: Str, lines: [Text]) -> Text {
  claim result == hung(label, lines)

  var text = ""
  for at, line in lines {
    start: Text = if at == 0 { label } else { " ".repeat(label.size) }
    text.add((start + line).trim_end_chars(blanks) + "\n")
  }

  text
}

fn Paper.items(self) -> List<Item> {
  claim @is_shown_by(result)

  @questions.map(made => Item {
    prompt: made.prompt,
    entries: made.choices.map(choice => [choice.text]),
  })
}

// A digest of the questions. It's on the key too, so that a key which was printed after an edit, or
// with another seed, can be told from the one that fits.
pub fn Paper.code(self) -> Text {
  codec.hex(sha256.sha256(items_text(@items()))[..3]).upper_ascii()
}

fn front_matter(of_exam: Exam) -> Text {
  var text = "\nName: {"_".repeat(40)}\n"
  if not of_exam.instructions.is_empty() { text.add("\n" + hanging("", of_exam.instructions)) }
  text
}

pub fn Paper.text(self, of_exam: Exam) -> Text {
  claim @is_printed_on(result, of_exam)

  "{of_exam.title}\nVersion {@version} (code {@code()})\n"
    + front_matter(of_exam)
    + items_text(@items())
}

expect [0, 25, 26, 27, 701, 702].map(position => letter(position))
  == ["A", "Z", "AA", "AB", "ZZ", "AAA"]

expect hanging("10. ", ["a", "", "b"]) == "10. a\n\n    b\n"
