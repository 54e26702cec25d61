// A question is refused if its wording doesn't settle its answer, unless it says `choices decide`.
import server/scenarios { run_command }
import ./command_helpers { every_command, run_on, with_exam, with_files }
import ./helpers { equation, multiple, parse_question }
import ./search

test "a question whose choices decide is printed with no warning" with scenarios {
  with_exam(multiple, () => {
    result = run_command("print in -n 2")
    expect result.exit_code == 0 and result.stderr == ""
    expect result.stdout.lines().filter(line => line.contains("code") or line.contains(") ")) == [
      "Version 1 (code 8E52CA)",
      "   A) 67",
      "   B) 42",
      "   C) 43",
      "Version 2 (code 5CB3A4)",
      "   A) 56",
      "   B) 87",
      "   C) 57",
      "Key to version 1 (code 8E52CA)",
      "   A) 67  [mistake: ends-in-7]",
      "   B) 42  [correct]",
      "   C) 43  [mistake: off]",
      "Key to version 2 (code 5CB3A4)",
      "   A) 56  [correct]",
      "   B) 87  [mistake: ends-in-7]",
      "   C) 57  [mistake: off]",
    ]
  })
}

const root = `
  question root
    draw a from -3, 3
    ask Give a number whose square is {a^2}.
    step x = a
      mistake sign = -a
        reveals Took the other sign.
      mistake halved = a^2 / 2
        reveals Halved.
    answer {x}
  `

const rectangle = `
  question rectangle
    draw w from 2 to 9
    draw h from 2 to 9
    ask A rectangle is {w} cm wide and {w} cm high. What's its area?
    step area = w * h
      mistake added = w + h
        reveals Added.
    answer {area}
  `

// With no seed, it takes over 1,000 draws for two to be worded alike.
const total = `
  question total
    draw a from 100 to 2099
    draw b from 100 to 2099
    draw c from 1 to 50
    ask Work out {a} + {b} - c.
    step x = a + b - c
      mistake added = a + b + c
        reveals Added.
    answer {x}
  `

test "wording that doesn't settle the answer stops every command" with scenarios {
  (name, text) = each(("root", root), ("rectangle", rectangle), ("total", total))
  with_exam(text, () => {
    result = run_on("in", each(every_command), "-n 1")
    expect result.exit_code == 1 and result.stdout == ""
    expect result.stderr.starts_with("in:1: `{name}` can have the answer `")
    expect result.stderr.contains("`choices decide`")
  })
}

test "every question that stops the exam is reported in one run" with scenarios {
  with_exam([root, equation + "\nrequire a > 9", multiple, rectangle].join("\n"), () => {
    result = run_command("print in -n 2")
    expect result.exit_code == 1 and result.stdout == ""
    headlines = result.stderr.lines().filter(line => line.starts_with("in:"))
    expect headlines.map(line => line.words().list()[..2].join(" "))
      == ["in:1: `root`", "in:10: `equation`", "in:35: `rectangle`"]
    expect result.stderr.contains("`3` or `-3`") or result.stderr.contains("`-3` or `3`")
  })
}

// The model below writes a question as a list of draws, and compares what each command does with
// what comes of looking at every pair of them.

// Rows that have the same `meaning` are the same to a student.
table Prompt | text: Str   | meaning: Int {
  plain      | "Find it."  | 0
  padded     | "Find it. " | 0
  other      | "Find 1t."  | 1
}

// What follows the number in an answer.
table Ending | text: Str | meaning: Int {
  spaced     | " - y"    | 0
  tight      | "−y"      | 0
  mixed      | " 1/2"    | 1
  improper   | "1/2"     | 2
}

// An answer shows `thirds` rounded to a whole number, and is worth `hidden` thirds more.
data Draw { prompt: Prompt, thirds: Thirds, ending: Ending, hidden: Hidden, is_fair: Bool = true }
type Thirds = Int where 3 <= it <= 5
type Hidden = Int where 0 <= it <= 3
type Draws = List<Draw> where 1 <= it.size <= 6
type Count = Int where 1 <= it <= 4

fn Draw.whole(self) -> Int { (@thirds + 1) / 3 }
fn Draw.text(self) -> Text { "{@whole()}{@ending.text}" }

fn clash(a: Draw, b: Draw) -> Bool {
  a.is_fair
    and b.is_fair
    and a.prompt.meaning == b.prompt.meaning
    and (a.whole(), a.ending.meaning) != (b.whole(), b.ending.meaning)
    and a.thirds + a.hidden != b.thirds + b.hidden
    and 3 * a.whole() + a.hidden != 3 * b.whole() + b.hidden
}

// Returns a formula that picks the kth of the values.
fn picking(values: [Text]) -> Text {
  var formula = ""
  for k, value in values { formula.add("if k = {k} then {value} else ") }
  formula + values[0]
}

fn source(draws: [Draw]) -> Text {
  """
    question q
      draw k from 0 to {draws.size - 1}
      require {picking(draws.map(draw => if draw.is_fair { "k = k" } else { "k != k" }))}
      ask \{{picking(draws.map(draw => "\"{draw.prompt.text}\""))}}
      let ending = {picking(draws.map(draw => "\"{draw.ending.text}\""))}
      let hidden = {picking(draws.map(draw => "{draw.hidden}/3"))}
      step x = {picking(draws.map(draw => "{draw.thirds}/3"))}
        mistake m = 9
          reveals R
      answer \{x to 0 places}\{ending}
      compare x + hidden
    """
}

fn compare_with_pairs(draws: [Draw], options: Str) {
  has_fair = draws.any(draw => draw.is_fair)
  var complaints = List<Text>()
  for a in draws {
    for b in draws.filter(other => clash(a, other)) {
      complaints.push("in:1: `q` can have the answer `{a.text()}` or `{b.text()}` with")
    }
  }

  text = source(draws)
  marked = text + "\nchoices decide"
  with_files([("in", text), ("decided", marked)], () => {
    for command in every_command {
      result = run_on("in", command, options)
      is_refused = not has_fair or not complaints.is_empty()
      expect result.exit_code == if is_refused { 1 } else { 0 }
      expect result.stdout.is_empty() == is_refused
      expect complaints.is_empty() or complaints.any(line => result.stderr.contains(line))

      decided = run_on("decided", command, options)
      expect decided.exit_code == if has_fair { 0 } else { 1 }
      expect not decided.stderr.contains("can have the answer")
      expect is_refused or decided.stdout == result.stdout
    }
  })
}

test "a question is refused just when two fair draws are worded alike and answered differently" (
  draws: Draws,
  count: Count,
  seed: u8,
) with scenarios {
  set_time_limit(120s)
  compare_with_pairs(draws, "-n {count} --seed {seed}")
}

test "two answers can differ though each is the same as a third, whichever is drawn first"
    with scenarios {
  draws = [
    Draw { prompt: :plain, thirds: 3, ending: :spaced, hidden: 0 },
    Draw { prompt: :plain, thirds: 3, ending: :tight, hidden: 1 },
    Draw { prompt: :plain, thirds: 3, ending: :mixed, hidden: 0 },
  ]
  compare_with_pairs(draws, "--seed {each(0..12)}")
}

test "answers are accepted if each pair is the same in a way of its own" with scenarios {
  draws = [
    Draw { prompt: :plain, thirds: 3, ending: :spaced, hidden: 0 },
    Draw { prompt: :plain, thirds: 4, ending: :mixed, hidden: 0 },
    Draw { prompt: :plain, thirds: 3, ending: :tight, hidden: 1 },
  ]
  expect draws.all(a => draws.all(b => not clash(a, b)))
  compare_with_pairs(draws, "--seed {each(0..12)}")
}

const counting = `
  question q
    draw k from 1 to 20000
    ask {k}
    step x = k
      mistake m = 0
        reveals R
    answer {x}
  `

test "every command looks among the first 10,000 draws, or more if the versions need more"
    with scenarios {
  set_time_limit(120s)
  drawn = search.versions(parse_question(counting), "", 10_001).variants.map(made => made.prompt[0])

  // The nth draw is worded as the first is. If they're the only fair ones, version 2 needs it.
  (nth, are_only_fair, count, exit_code) =
    each((10_000, false, 1, 1), (10_001, false, 2, 0), (10_001, true, 1, 0), (10_001, true, 2, 1))
  is_twin = "k = {drawn[0]} or k = {drawn[nth - 1]}"
  text = counting.replace(`{k}`, "\{if {is_twin} then 0 else k}")
    + if are_only_fair { "\nrequire {is_twin}" } else { "" }

  with_exam(text, () => {
    for command in every_command {
      expect run_on("in", command, "-n {count}").exit_code == exit_code
    }
  })
}
