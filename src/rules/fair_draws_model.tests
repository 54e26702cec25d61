// Writes small exams at random, and compares all that the command prints with what a plain model
// gets by trying every draw. This covers what the proofs take on trust: that a question is read,
// worked out and worded as it was written. The model shares no code with the program.
import server/scenarios { run_command }
import ../command_helpers { with_exam }

data Ratio { top: Int, bottom: Int }

fn ratio(top: Int, bottom: Int) -> Ratio {
  factor = top.gcd(bottom) * bottom.sign()
  Ratio { top: top / factor, bottom: bottom / factor }
}

fn Ratio.fraction(self) -> Text {
  if @bottom == 1 { "{@top}" } else { "{@top}/{@bottom}" }
}

fn Ratio.to_one_place(self) -> Text {
  tenths = (20 * @top.abs() + @bottom) / (2 * @bottom)
  "{if @top < 0 and tenths > 0 { "-" } else { "" }}{tenths / 10}.{tenths % 10}"
}

table Operator | symbol: Str {
  plus         | "+"
  minus        | "-"
  times        | "*"
  over         | "/"
}

type Operand = a | b | three

// Each step does one thing to the value above it.
data Move { operator: Operator, operand: Operand }

fn Move.source(self, above: Str) -> Text {
  "{above} {@operator.symbol} {if @operand == :three { "3" } else { @operand.name }}"
}

fn Move.apply(self, x: Ratio, a: Ratio, b: Ratio) -> Ratio? {
  y = match @operand {
    :a => a
    :b => b
    :three => ratio(3, 1)
  }

  match @operator {
    :plus => ratio(x.top * y.bottom + y.top * x.bottom, x.bottom * y.bottom)
    :minus => ratio(x.top * y.bottom - y.top * x.bottom, x.bottom * y.bottom)
    :times => ratio(x.top * y.top, x.bottom * y.bottom)
    :over => if y.top == 0 { none } else { ratio(x.top * y.bottom, x.bottom * y.top) }
  }
}

// The mistake `early` can change the second step too, where it's listed below `late`.
data Plan {
  low: Small,
  width: Width,
  spacing: Spacing,
  listed: (Small, Small),
  first: Move,
  early: Move,
  second: Move,
  late: Move,
  early_again: Move?,
  condition: Condition,
  rounds_prompt: Bool,
  rounds_answer: Bool,
}

type Small = Int where -8 <= it <= 8
type Width = Int where 0 <= it <= 7
type Spacing = Int where 1 <= it <= 3
type Condition = nothing | positive | positive_in_every_choice
type Student = correct | early | late

// `a` is drawn in quarters.
fn Plan.source(self) -> Text {
  again: Text = if @early_again is some(move) { "mistake early = {move.source("x")}" } else { "" }
  condition = match @condition {
    :nothing => ""
    :positive => "require y > 0"
    :positive_in_every_choice => "require y > 0 in every choice"
  }

  """
    question generated
      draw a from {@low}/4 to {@low + @width}/4 by {@spacing}/4
      draw b from {@listed.0}, {@listed.1}
      ask Start from \{a {notation(@rounds_prompt)}} and \{b}.
      step x = {@first.source("a")}
        mistake early = {@early.source("a")}
          reveals Went by \{x as fraction}.
      step y = {@second.source("x")}
        mistake late = {@late.source("x")}
          reveals Got \{y as fraction} from \{x as fraction}.
        {again}
      {condition}
      answer \{y {notation(@rounds_answer)}}
    """
}

fn notation(rounds: Bool) -> Str {
  if rounds { "to 1 place" } else { "as fraction" }
}

fn shown(x: Ratio, rounds: Bool) -> Text {
  if rounds { x.to_one_place() } else { x.fraction() }
}

// A question as its key has it, with each choice followed by what it reveals, in sorted order.
data Keyed { prompt: Text, choices: List<Text> }

// Returns none if the draw isn't fair. Two choices leave out `late`, since it's named second.
fn Plan.keyed(self, a: Ratio, b: Ratio, has_two_choices: Bool) -> Keyed? {
  if @rounds_prompt and 10 % a.bottom != 0 { return none }

  var texts = Set<Text>(), choices = List<Text>()
  for student in Student.all {
    if student == :late and has_two_choices { continue }
    x = try (if student == :early { @early } else { @first }).apply(a, a, b)
    move = match student {
      :correct => @second
      :early => @early_again else @second
      :late => @late
    }

    y = try move.apply(x, a, b)
    is_bound =
      @condition == :positive_in_every_choice or (@condition == :positive and student == :correct)
    text = shown(y, @rounds_answer)
    if (is_bound and y.top <= 0) or not texts.add(text) { return none }
    choices.push(match student {
      :correct => "{text}  [correct]"
      :early => "{text}  [mistake: early] Went by {x.fraction()}."
      :late => "{text}  [mistake: late] Got {y.fraction()} from {x.fraction()}."
    })
  }

  // The wrong choice mustn't be where the mistake that's left out would lead too.
  if has_two_choices and @late.apply(try @first.apply(a, a, b), a, b) is some(y) {
    if choices[1].starts_with("{shown(y, @rounds_answer)} ") { return none }
  }

  Keyed {
    prompt: "1. Start from {shown(a, @rounds_prompt)} and {b.top}.",
    choices: choices.sorted(),
  }
}

fn Plan.draws(self) -> List<(Ratio, Ratio)> {
  var draws = List<(Ratio, Ratio)>(), quarters: Int = @low
  while quarters <= @low + @width {
    for b in [@listed.0, @listed.1] { draws.push((ratio(quarters, 4), ratio(b, 1))) }
    quarters += @spacing
  }

  draws
}

// Reads a key, and checks it against its paper.
fn read_key(key: Str, paper: Str) -> Keyed {
  lines = key.trim().lines()
  var on_paper: List<Text> = [lines[5], ""], choices = List<Text>()
  for at, line in lines {
    (label, some(choice)) = line.cut_text(") ") else continue
    if not ["   A", "   B", "   C"].has(label) { continue }

    on_paper.push(line.cut_text("  [").0)
    is_correct = choice.ends_with("[correct]")
    expect is_correct == (lines[3] == "Answers: 1-{label.trim()}")
    choices.push(if is_correct { choice } else { "{choice} {lines[at + 1].trim()}" })
  }

  expect paper.trim().lines()[5..].join("\n") == on_paper.join("\n")
  Keyed { prompt: lines[5], choices: choices.sorted() }
}

fn compare_with_model(plan: Plan, has_two_choices: Bool) {
  draws = plan.draws()
  var fair = List<Keyed>()
  for (a, b) in draws {
    if plan.keyed(a, b, has_two_choices) is some(keyed) { fair.push_unique(keyed) }
  }

  with_exam(plan.source(), () => {
    // One version more than there are fair draws has to use them all, and warn of the repeat.
    count = fair.size + 1
    (option, choices) = if has_two_choices { (" --choices 2", 2) } else { ("", 3) }
    result = run_command("print in -n {count}{option}")
    if fair.is_empty() {
      expect result.exit_code == 1 and result.stdout == ""
      expect result.stderr.starts_with("in:1: `generated` has no fair draw. Every one was tried:")
      return
    }

    expect result.exit_code == 0
    expect result.stderr.starts_with(
      "in:1: warning: `generated` has only {fair.size} different fair"
    )
    pages = result.stdout.split('\u{c}').list()
    expect pages.size == 2 * count
    printed = List.filled_by(count, at => read_key(pages[count + at], pages[at]))
    expect fair.all(keyed => printed[..fair.size].has(keyed)) and printed[fair.size] == printed[0]
    expect run_command("check in -n 1{option}").stdout
      .starts_with("generated: {choices} choices; fair draws: {fair.size} among all {draws.size}\n")
  })
}

test "the papers and keys have just the draws that a plain model finds fair" (plan: Plan)
    with scenarios {
  set_time_limit(120s)
  compare_with_model(plan, has_two_choices: false)
}

test "with two choices, they have just the draws that the model finds fair" (plan: Plan)
    with scenarios {
  set_time_limit(120s)
  compare_with_model(plan, has_two_choices: true)
}
