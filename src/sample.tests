// Sits the sample exam as a student would, from the printed pages alone, and marks it by the
// printed key. The model here shares nothing with the program, and works in whole numbers and
// floats.
import server/scenarios { run_command }
import ./advice
import ./exam_parser
import ./key
import ./main
import ./paper
import ./search

const sample: Str = embed "../examples/algebra.exam"

// A question as it's printed: its first line, and the rest of each line that begins with a letter.
data Printed { prompt: Text, choices: List<Text> = [] }

fn read_questions(page: Str) -> List<Printed> {
  var questions = List<Printed>()
  for line in page.lines() {
    if line.strip_prefix("{questions.size + 1}. ") is some(prompt) {
      questions.push(Printed { prompt })
    } else if edit questions.last() is some(current) {
      label = "   {Char(u8('A' + current.choices.size))}) "
      if line.strip_prefix(label) is some(choice) { current.choices.push(choice) }
    }
  }

  questions
}

fn numbers_in(prompt: Str) -> List<F64> {
  spaced = prompt.replace("- ", "-").replace("x", " ").replace("/", " ").replace(",", " ")
  spaced.words().filter_map(word => word.trim_suffix(".").to_float())
}

// Adding 0 turns -0 into 0.
fn whole(x: F64) -> Text {
  expect x == x.round()
  "{x + 0.0}"
}

fn fraction(top: F64, bottom: F64) -> Text {
  (some(a), some(b)) = (top.to_int(), bottom.to_int()) else panic("these are small")
  if a % b == 0 { "{a / b}" } else { "{a / a.gcd(b)}/{b / a.gcd(b)}" }
}

fn roots(start: F64, spread: F64, divisor: F64) -> Text {
  "x = {(start - spread) / divisor + 0.0} or x = {(start + spread) / divisor + 0.0}"
}

fn meters(x: F64) -> Text { "{((x * 10.0 + 1e-9).round() / 10.0).to_fixed(1)} m" }

// Returns each choice that the question should have, as the key gives it.
fn expected_choices(number: Int, n: [F64]) -> List<Text> {
  match (number, n) {
    (1, [a, b, c]) => {
      expect 2.0 <= a <= 9.0 and -20.0 <= b <= 20.0
      [
        "x = {whole((c - b) / a)}  [correct]",
        "x = {whole((c + b) / a)}  [mistake: kept-sign]",
        "x = {whole(c - b - a)}  [mistake: subtracted]",
        "x = {whole(c / a - b)}  [mistake: divided-one-term]",
      ]
    }
    (2, [a, b, c]) => {
      expect -9.0 <= a <= -2.0 and 1.0 <= b <= 20.0 and -30.0 <= c <= 30.0
      [
        "x > {whole((c - b) / a)}  [correct]",
        "x > {whole((c + b) / a)}  [mistake: kept-sign]",
        "x > {whole((b - c) / a)}  [mistake: lost-minus]",
        "x < {whole((c - b) / a)}  [mistake: no-flip]",
      ]
    }
    (3, [a, b, c, d]) => {
      expect a < b and c < d and b != d and fraction(a, b) == "{a}/{b}"
      [
        "{fraction(a * d + c * b, b * d)}  [correct]",
        "{fraction(a + c, b + d)}  [mistake: added-across]",
        "{fraction(a + c, b * d)}  [mistake: kept-numerators]",
        "{fraction(a * c, b * d)}  [mistake: multiplied]",
      ]
    }
    (4, [b, c, _]) => {
      discriminant = b * b - 4.0 * c
      expect 0.0 < discriminant < 49.0 and c != 0.0
      [
        "{roots(-b, discriminant.sqrt(), 2.0)}  [correct]",
        "{roots(-b, discriminant, 2.0)}  [mistake: no-root]",
        "{roots(b, discriminant.sqrt(), 2.0)}  [mistake: kept-sign]",
        "{roots(-b, discriminant.sqrt(), 1.0)}  [mistake: not-halved]",
      ]
    }
    (5, [length, gap]) => {
      expect 3.0 <= length <= 8.0 and 1.0 <= gap <= 2.5
      [
        "{meters((length * length - gap * gap).sqrt())}  [correct]",
        "{meters(length.hypot(gap))}  [mistake: added-squares]",
        "{meters(length - gap)}  [mistake: squared-difference]",
        "{meters(length * length - gap * gap)}  [mistake: no-root]",
      ]
    }
    else => panic("question {number} has other numbers than the sample's")
  }
}

fn mark(sheet: Str, key_sheet: Str) {
  expect key_sheet.lines()[1] == sheet.lines()[1].replace("Version", "Key to version")

  questions = read_questions(sheet)
  explained = read_questions(key_sheet)
  expect questions.size == 5 and explained.size == 5

  var answers = "Answers:"
  for at, asked in questions {
    keyed = explained[at].choices
    expect asked.prompt == explained[at].prompt
    expect asked.choices == keyed.map(choice => Text(choice.cut_text("  [").0))
    expect Set.of(asked.choices).size == 4
    expect keyed.sorted() == expected_choices(at + 1, numbers_in(asked.prompt)).sorted()

    correct = keyed.find_where(choice => choice.ends_with("[correct]")) else panic("it's expected")
    answers.add(" {at + 1}-{Char(u8('A' + correct))} ")
  }

  expect key_sheet.lines()[3] == answers.trim_end()
}

fn printed(text: Str, arguments: Str) -> Text {
  var stdout = ""
  scenarios.run(main.main, autostart: false, files: [("in", text)], () => {
    result = run_command(arguments)
    expect result.exit_code == 0 and result.stderr == ""
    stdout = result.stdout
  })

  stdout
}

test "every paper agrees with its key, and with a model of each mistake" with scenarios {
  pages = printed(sample, "print in -n 50 --seed {each(0..3)}")
    .split('\u{c}')
    .map(page => page.trim_start())
  expect pages.size == 100
  for version in 0..50 { mark(pages[version], pages[50 + version]) }
}

test "editing one question leaves the others as they were" with scenarios {
  before = printed(sample, "papers in").split('\u{c}').map(read_questions)
  edited = sample.replace(
    "draw a from -9 to -2",
    "# Harder.\ndraw extra from 1 to 3\ndraw a from -19 to -11",
  )
  after = printed(edited, "papers in").split('\u{c}').map(read_questions)
  for version in 0..3 {
    for at in 0..5 {
      expect (before[version][at] == after[version][at]) == (at != 1)
    }
  }
}

type Damage = byte(at: u16, u8) | drop_line(u8) | swap_lines(u8, u8) | repeat_line(u8)

fn damaged(damage: Damage) -> Text {
  var lines = sample.lines().map(line => Text(line)), bytes = copy sample.bytes
  match damage {
    :byte(at, byte) => {
      bytes[Int(at) % bytes.size] = byte
      return bytes.utf8_lossy()
    }
    :drop_line(at) => _ = lines.remove(Int(at) % lines.size)
    :swap_lines(a, b) => lines.swap(Int(a) % lines.size, Int(b) % lines.size)
    :repeat_line(at) => lines.insert(Int(at) % lines.size, lines[Int(at) % lines.size])
  }

  lines.join("\n")
}

test "a damaged exam is refused or printed, and never crashes" (damage: Damage) {
  set_time_limit(120s)
  parsed = exam_parser.parse(damaged(damage)) catch _ { return }
  var questions = List<search.Versions>()
  for entry in parsed.entries {
    questions.push(search.versions(entry.question, parsed.seed, 1, patience: 100) catch failure {
      expect not advice.no_fair_draw(entry, failure.tally).is_empty()
      return
    })
  }

  first = paper.collate(questions, 1)[0]
  expect key.text(first, parsed).count("[correct]") == parsed.entries.size
}
