// Reads an exam file: a few settings, and then the questions, each of which is read by itself.
import unicode
import ./characters { first_unprintable, with_plain_spaces }
import ./exam { Entry, Exam, VersionCount, max_versions }
import ./question_parser
import ./source_lines { Line, keyword_of, split_lines }

pub data BadFile { line: Int, message: Text }

pub fn parse(text: Str) -> Exam fails BadFile {
  // Editors differ over a byte-order mark, and over how they encode an accent.
  plain = with_plain_spaces(unicode.nfc(text.trim_prefix("\u{feff}")))
  lines = plain.lines()
  var headings = List<Size>()
  for at, line in lines {
    if first_unprintable(line) is some(code) {
      fail BadFile { line: at + 1, message: "the control character {code} can't be printed" }
    }

    if keyword_of(line) == "question" { headings.push(at) }
  }

  var parsed = parse_settings(lines[..headings.first() else lines.size]), names = Set<Text>()
  if headings.is_empty() {
    fail BadFile { line: 1, message: "the file has no `question` line" }
  }

  for index, start in headings {
    entry = parse_entry(lines[start..headings.get(index + 1) else lines.size], start + 1)
    if not names.add(entry.question.name) {
      fail BadFile {
        line: entry.line,
        message: "there's already a question called `{entry.question.name}`",
      }
    }

    parsed.entries.push(entry)
  }

  parsed
}

fn parse_entry(lines: [Str], line: Int) -> Entry {
  parsed = question_parser.parse(lines) catch wrong {
    fail BadFile { line: line + wrong.offset, message: wrong.message }
  }

  Entry { line, question: parsed }
}

fn parse_settings(lines: [Str]) -> Exam {
  var settings = Exam {}, given = Set<Text>()
  for Line { offset, keyword, text } in split_lines(lines, indented: "instructions") {
    line = offset + 1
    if not given.add(keyword) and keyword != "instructions" {
      fail BadFile { line, message: "`{keyword}` is given twice" }
    }

    // A seed and a count aren't printed text, so a comment can follow them.
    value = text.cut('#').0.trim()
    match keyword {
      "title" => settings.title = text
      "instructions" => settings.instructions.push(text)
      "seed" => settings.seed = value
      "versions" => settings.versions = parse_count(value) else fail BadFile {
        line,
        message: "expected a number of versions, from 1 to {max_versions}",
      }
      else => fail BadFile {
        line,
        message: "expected title, instructions, versions, seed or question, but found `{keyword}`",
      }
    }
  }

  settings
}

fn parse_count(text: Str) -> VersionCount? { VersionCount.of(try text.to_int()) }
