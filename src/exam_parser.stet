// Reads an exam file: a few settings, and then the questions, each of which is read by itself.
import unicode
import ./exam { Entry, Exam, VersionCount, max_versions }
import ./question_parser
import ./source_lines { Line, keyword_of, split_lines }

pub data BadFile { line: Int, message: Text }

pub fn parse(text: Str) -> Exam fails BadFile {
  plain = normalized(text)
  lines = plain.lines()
  var headings = List<Size>()
  for at, line in lines {
    check_printable(line, at + 1)
    if keyword_of(line) == "question" { headings.push(at) }
  }

  var parsed = parse_settings(lines[..headings.first() else lines.size]), names = Set<Text>()
  if headings.is_empty() {
    fail BadFile { line: 1, message: "the file has no `question` line" }
  }

  for index, start in headings {
    entry = parse_entry(lines[start..headings.get(index + 1) else lines.size], start + 1)
    if not names.add(entry.question.name) {
      fail BadFile {
        line: entry.line,
        message: "there's already a question called `{entry.question.name}`",
      }
    }

    parsed.entries.push(entry)
  }

  parsed
}

// Editors differ in these ways, and word processors slip in no-break spaces, which nobody can see.
fn normalized(text: Str) -> Text {
  unicode.nfc(text.trim_prefix("\u{feff}")).replace("\t", " ").replace("\u{a0}", " ")
}

// Such a character could hide, move or overwrite part of a choice.
fn check_printable(text: Str, line: Int) {
  for char in text.chars {
    if char.is_unsafe_to_print() {
      fail BadFile {
        line,
        message: "the control character U+{Int(char).hex(4).upper_ascii()} can't be printed",
      }
    }
  }
}

fn parse_entry(lines: [Str], line: Int) -> Entry {
  parsed = question_parser.parse(lines) catch wrong {
    fail BadFile { line: line + wrong.offset, message: wrong.message }
  }

  Entry { line, question: parsed }
}

fn parse_settings(lines: [Str]) -> Exam {
  var settings = Exam {}, given = Set<Text>()
  for Line { offset, keyword, text } in split_lines(lines, indented: "instructions") {
    line = offset + 1
    if not given.add(keyword) and keyword != "instructions" {
      fail BadFile { line, message: "`{keyword}` is given twice" }
    }

    // A seed and a count aren't printed text, so a comment can follow them.
    value = text.cut('#').0.trim()
    match keyword {
      "title" => settings.title = text
      "instructions" => settings.instructions.push(text)
      "seed" => settings.seed = value
      "versions" => settings.versions = parse_count(value) else fail BadFile {
        line,
        message: "expected a number of versions, from 1 to {max_versions}",
      }
      else => fail BadFile {
        line,
        message: "expected title, instructions, versions, seed or question, but found `{keyword}`",
      }
    }
  }

  settings
}

fn parse_count(text: Str) -> VersionCount? { VersionCount.of(try text.to_int()) }
