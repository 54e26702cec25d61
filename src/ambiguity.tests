// Writes a question as a list of draws, and compares what each command does with what comes of
// looking at every pair of them.
import server/scenarios { run_command }
import ./main

// Rows that have the same `meaning` are the same to a student.
table Prompt | text: Str   | meaning: Int {
  plain      | "Find it."  | 0
  padded     | "Find it. " | 0
  other      | "Find 1t."  | 1
}

table Shown | text: Str | meaning: Int {
  spaced    | "x - 1"   | 0
  tight     | "x−1"     | 0
  mixed     | "1 1/2"   | 1
  improper  | "11/2"    | 2
}

type Worth = Int where 0 <= it <= 2
data Draw { prompt: Prompt, shown: Shown, worth: Worth, is_fair: Bool = true }
type Draws = List<Draw> where 1 <= it.size <= 6
type Count = Int where 1 <= it <= 4

fn clash(a: Draw, b: Draw) -> Bool {
  a.is_fair
    and b.is_fair
    and a.prompt.meaning == b.prompt.meaning
    and a.shown.meaning != b.shown.meaning
    and a.worth != b.worth
}

// Returns a formula that picks the kth of the values.
fn picking(values: [Text]) -> Text {
  var formula = ""
  for k, value in values { formula.add("if k = {k} then {value} else ") }
  formula + values[0]
}

fn source(draws: [Draw]) -> Text {
  """
    question q
      draw k from 0 to {draws.size - 1}
      require {picking(draws.map(draw => if draw.is_fair { "k = k" } else { "k != k" }))}
      ask \{{picking(draws.map(draw => "\"{draw.prompt.text}\""))}}
      step worth = {picking(draws.map(draw => "{draw.worth}"))}
        mistake m = -1
          reveals R
      step shown = {picking(draws.map(draw => "\"{draw.shown.text}\""))}
        mistake m = "wrong"
      answer \{shown}
      compare worth
    """
}

fn compare_with_pairs(draws: [Draw], options: Str) {
  has_fair = draws.any(draw => draw.is_fair)
  var complaints = List<Text>()
  for a in draws {
    for b in draws.filter(other => clash(a, other)) {
      complaints.push("in:1: `q` can have the answer `{a.shown.text}` or `{b.shown.text}` with")
    }
  }

  text = source(draws)
  marked = text + "\nchoices decide"
  scenarios.run(main.main, autostart: false, files: [("in", text), ("decided", marked)], () => {
    for command in ["print", "papers", "key", "check"] {
      result = run_command("{command} in {options}")
      is_refused = not has_fair or not complaints.is_empty()
      expect result.exit_code == if is_refused { 1 } else { 0 }
      expect result.stdout.is_empty() == is_refused
      expect complaints.is_empty() or complaints.any(line => result.stderr.contains(line))

      decided = run_command("{command} decided {options}")
      expect decided.exit_code == if has_fair { 0 } else { 1 }
      expect not decided.stderr.contains("can have the answer")
      expect is_refused or decided.stdout == result.stdout
    }
  })
}

test "a question is refused just when two fair draws are worded alike and answered differently" (
  draws: Draws,
  count: Count,
  seed: u8,
) with scenarios {
  set_time_limit(120s)
  compare_with_pairs(draws, "-n {count} --seed {seed}")
}

test "two answers can differ though each is the same as a third, whichever is drawn first"
    with scenarios {
  draws = [
    Draw { prompt: :plain, shown: :spaced, worth: 0 },
    Draw { prompt: :plain, shown: :tight, worth: 1 },
    Draw { prompt: :plain, shown: :mixed, worth: 0 },
  ]
  compare_with_pairs(draws, "--seed {each(0..12)}")
}
