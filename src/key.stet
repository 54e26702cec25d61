// Lays out the teacher's key: the worked solution, and what each wrong choice reveals.
import ./exam { Exam }
import ./formula { Value }
import ./paper { Paper, Item, items_text, letter }
import ./question { Question }
import ./reader { Formula }
import ./solution { slip_on }
import ./variant { Choice, Variant }
import ./wording { substituted }

const answers_per_line = 10

pub fn text(of_paper: Paper, of_exam: Exam) -> Text {
  var page = "{of_exam.title}\nKey to version {of_paper.version} (code {of_paper.code()})\n\n"
  page.add(answer_lines(of_paper))
  var items = List<Item>()
  for at, made in of_paper.questions { items.push(explained(made, of_exam.entries[at].question)) }
  page + items_text(items)
}

fn explained(made: Variant, asked: Question) -> Item {
  correct = made.choices[made.correct()]
  Item { prompt: made.prompt, entries: made.choices.map(choice => explain(choice, correct, asked)) }
}

// The correct letters alone, for marking.
fn answer_lines(of_paper: Paper) -> Text {
  answers = List.filled_by(
    of_paper.questions.size,
    at => "{at + 1}-{letter(of_paper.questions[at].correct())}",
  )
  "Answers: "
    + answers.chunks(answers_per_line).map(row => row.join("  ")).join("\n         ")
    + "\n"
}

fn explain(choice: Choice, correct: Choice, asked: Question) -> List<Text> {
  verdict: Text = match choice.run {
    :correct => "correct"
    :mistaken(mistake) => "mistake: {asked.mistakes[mistake].name}"
  }

  var lines: List<Text> = ["{choice.text}  [{verdict}]"]
  lines.extend(choice.reveals)
  lines + working(choice, correct, asked)
}

// Writes out the steps. For a wrong choice, that's only those which its mistake changes or upsets.
fn working(choice: Choice, correct: Choice, asked: Question) -> List<Text> {
  var lines = List<Text>()
  for at, definition in asked.definitions {
    :step(step) = definition.source else continue
    if slip_on(step, choice.run) is some(slip) {
      worked = equation(definition.name, slip.formula, choice.values, at)
      lines.push("  {worked}  (should be {step.correct.source})")
    } else if choice.run == :correct or not choice.values[at].is_same_value(correct.values[at]) {
      lines.push("  " + equation(definition.name, step.correct, choice.values, at))
    }
  }

  lines
}

// Writes `x = c - b = 17 - 5 = 12`, leaving out a part that only repeats the one before it.
fn equation(name: Str, used: Formula, values: [Value], at: Size) -> Text {
  var parts: List<Text> = [name, used.source, substituted(used, values), values[at].working_text()]
  parts.dedup()
  parts.join(" = ")
}
