// Sits the sample exam as a student would, from the printed pages alone, and marks it by the
// printed key. The model here shares nothing with the program, and works in whole numbers and
// floats.
import server/scenarios
import ./advice
import ./command_helpers { output_of, with_exam, with_files }
import ./exam_parser
import ./helpers { sample }
import ./key
import ./paper
import ./search

// A question as it's printed: its first line, and the rest of each line that begins with a letter.
data Printed { prompt: Text, choices: List<Text> = [] }

fn read_questions(page: Str) -> List<Printed> {
  var questions = List<Printed>()
  for line in page.lines() {
    if line.strip_prefix("{questions.size + 1}. ") is some(prompt) {
      questions.push(Printed { prompt })
    } else if edit questions.last() is some(current) {
      label = "   {Char(u8('A' + current.choices.size))}) "
      if line.strip_prefix(label) is some(choice) { current.choices.push(choice) }
    }
  }

  questions
}

fn numbers_in(prompt: Str) -> List<F64> {
  spaced = prompt.replace("- ", "-").replace("x", " ").replace("/", " ").replace(",", " ")
  spaced.words().filter_map(word => word.trim_suffix(".").to_float())
}

// Adding 0 turns -0 into 0.
fn whole(x: F64) -> Text {
  expect x == x.round()
  "{x + 0.0}"
}

fn fraction(top: F64, bottom: F64) -> Text {
  (some(a), some(b)) = (top.to_int(), bottom.to_int()) else panic("these are small")
  if a % b == 0 { "{a / b}" } else { "{a / a.gcd(b)}/{b / a.gcd(b)}" }
}

fn roots(start: F64, spread: F64, divisor: F64) -> Text {
  "x = {(start - spread) / divisor + 0.0} or x = {(start + spread) / divisor + 0.0}"
}

fn meters(x: F64) -> Text { "{((x * 10.0 + 1e-9).round() / 10.0).to_fixed(1)} m" }

// Returns each choice that the question should have, as the key gives it.
fn expected_choices(number: Int, n: [F64]) -> List<Text> {
  match (number, n) {
    (1, [a, b, c]) => {
      expect 2.0 <= a <= 9.0 and -20.0 <= b <= 20.0
      [
        "x = {whole((c - b) / a)}  [correct]",
        "x = {whole((c + b) / a)}  [mistake: kept-sign]",
        "x = {whole(c - b - a)}  [mistake: subtracted]",
        "x = {whole(c / a - b)}  [mistake: divided-one-term]",
      ]
    }
    (2, [a, b, c]) => {
      expect -9.0 <= a <= -2.0 and 1.0 <= b <= 20.0 and -30.0 <= c <= 30.0
      [
        "x > {whole((c - b) / a)}  [correct]",
        "x > {whole((c + b) / a)}  [mistake: kept-sign]",
        "x > {whole((b - c) / a)}  [mistake: lost-minus]",
        "x < {whole((c - b) / a)}  [mistake: no-flip]",
      ]
    }
    (3, [a, b, c, d]) => {
      expect a < b and c < d and b != d and fraction(a, b) == "{a}/{b}"
      [
        "{fraction(a * d + c * b, b * d)}  [correct]",
        "{fraction(a + c, b + d)}  [mistake: added-across]",
        "{fraction(a + c, b * d)}  [mistake: kept-numerators]",
        "{fraction(a * c, b * d)}  [mistake: multiplied]",
      ]
    }
    (4, [b, c, _]) => {
      discriminant = b * b - 4.0 * c
      expect 0.0 < discriminant < 49.0 and c != 0.0
      [
        "{roots(-b, discriminant.sqrt(), 2.0)}  [correct]",
        "{roots(-b, discriminant, 2.0)}  [mistake: no-root]",
        "{roots(b, discriminant.sqrt(), 2.0)}  [mistake: kept-sign]",
        "{roots(-b, discriminant.sqrt(), 1.0)}  [mistake: not-halved]",
      ]
    }
    (5, [length, gap]) => {
      expect 3.0 <= length <= 8.0 and 1.0 <= gap <= 2.5
      [
        "{meters((length * length - gap * gap).sqrt())}  [correct]",
        "{meters(length.hypot(gap))}  [mistake: added-squares]",
        "{meters(length - gap)}  [mistake: squared-difference]",
        "{meters(length * length - gap * gap)}  [mistake: no-root]",
      ]
    }
    else => panic("question {number} has other numbers than the sample's")
  }
}

fn mark(sheet: Str, key_sheet: Str) {
  expect key_sheet.lines()[1] == sheet.lines()[1].replace("Version", "Key to version")

  questions = read_questions(sheet)
  explained = read_questions(key_sheet)
  expect questions.size == 5 and explained.size == 5

  var answers = "Answers:"
  for at, asked in questions {
    keyed = explained[at].choices
    expect asked.prompt == explained[at].prompt
    expect asked.choices == keyed.map(choice => Text(choice.cut_text("  [").0))
    expect Set.of(asked.choices).size == 4
    expect keyed.sorted() == expected_choices(at + 1, numbers_in(asked.prompt)).sorted()

    correct = keyed.find_where(choice => choice.ends_with("[correct]")) else panic("it's expected")
    answers.add(" {at + 1}-{Char(u8('A' + correct))} ")
  }

  expect key_sheet.lines()[3] == answers.trim_end()
}

test "every paper agrees with its key, and with a model of each mistake" with scenarios {
  with_exam(sample, () => {
    printed = output_of("print in -n 50 --seed {each(0..3)}")
    pages = printed.split('\u{c}').map(page => page.trim_start())
    expect pages.size == 100
    for version in 0..50 { mark(pages[version], pages[50 + version]) }
  })
}

// Papers that have been handed out have to be reproducible, so these codes must never change.
test "the sample's papers are the ones that it has always had" with scenarios {
  with_exam(sample, () => {
    expect output_of("papers in").lines().filter(line => line.starts_with("Version")).join(", ")
      == "Version 1 (code 4B6639), Version 2 (code DB13C7), Version 3 (code 6EF152)"
  })
}

test "a wrong choice's working has just the steps that its mistake changes or upsets"
    with scenarios {
  second = """
    2. Solve -6x + 6 < 18.

       A) x > 2  [mistake: lost-minus]
          Divided by 6, and not by -6.
            bound = moved / -a = 12 / -(-6) = 2  (should be moved / a)
       B) x > -2  [correct]
            moved = c - b = 18 - 6 = 12
            bound = moved / a = 12 / (-6) = -2
            direction = ">"
       C) x < -2  [mistake: no-flip]
          Didn't flip the inequality when dividing by a negative number.
            direction = "<"  (should be ">")
       D) x > -4  [mistake: kept-sign]
          Moved 6 to the other side without flipping its sign.
            moved = c + b = 18 + 6 = 24  (should be c - b)
            bound = moved / a = 24 / (-6) = -4

    3.
    """
  with_exam(sample, () => { expect output_of("key in -n 1").contains(second) })
}

test "editing one question leaves the others as they were" with scenarios {
  edited = sample.replace(
    "draw a from -9 to -2",
    "# Harder.\ndraw extra from 1 to 3\ndraw a from -19 to -11",
  )
  with_files([("in", sample), ("edited", edited)], () => {
    before = output_of("papers in").split('\u{c}').map(read_questions)
    after = output_of("papers edited").split('\u{c}').map(read_questions)
    for version in 0..3 {
      for at in 0..5 {
        expect (before[version][at] == after[version][at]) == (at != 1)
      }
    }
  })
}

type Damage = byte(at: u16, u8) | drop_line(u8) | swap_lines(u8, u8) | repeat_line(u8)

fn damaged(text: Str, damage: Damage) -> Text {
  var lines = text.lines().map(line => Text(line)), bytes = copy text.bytes
  match damage {
    :byte(at, byte) => {
      bytes[Int(at) % bytes.size] = byte
      return bytes.utf8_lossy()
    }
    :drop_line(at) => _ = lines.remove(Int(at) % lines.size)
    :swap_lines(a, b) => lines.swap(Int(a) % lines.size, Int(b) % lines.size)
    :repeat_line(at) => lines.insert(Int(at) % lines.size, lines[Int(at) % lines.size])
  }

  lines.join("\n")
}

test "a damaged exam is refused or printed, and never crashes" (damage: Damage) {
  set_time_limit(120s)
  parsed = exam_parser.parse(damaged(sample, damage)) catch _ { return }
  var questions = List<search.Versions>()
  for entry in parsed.entries {
    questions.push(search.versions(entry.question, parsed.seed, 1, patience: 100) catch failure {
      expect not advice.no_fair_draw(entry, failure.tally).is_empty()
      return
    })
  }

  first = paper.collate(questions, 1)[0]
  expect key.text(first, parsed).count("[correct]") == parsed.entries.size
}

type Position = Int where 0 <= it < 5

test "no edit to one question changes how another is read" (edited: Position, damage: Damage) {
  // Part 0 has the settings. The heading is left whole, since without it the lines below would
  // belong to the question above.
  var parts = sample.split_text("\nquestion ").map(part => Text(part))
  (name, body) = parts[edited + 1].cut('\n')
  parts[edited + 1] = "{name}\n{damaged(try body, damage)}"

  before = exam_parser.parse(sample)
  after = exam_parser.parse(parts.join("\nquestion ")) catch _ { return }
  expect after.seed == before.seed and after.versions == before.versions
  for at, entry in before.entries {
    expect at == edited or after.entries[at].question == entry.question
  }
}
