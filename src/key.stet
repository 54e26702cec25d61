// Lays out the teacher's key: the worked solution, and what each wrong choice reveals.
import ./exam { Exam }
import ./formula { Value }
import ./paper { Paper, Item, items_text, layout, letter, letters }
import ./question { Question }
import ./reader { Formula }
import ./solution { Run, slip_on }
import ./variant { Choice, Variant }
import ./wording { substituted }

const answers_per_line = 10
const next_line = "\n         "

// Whether the lines give the choice's text, then whose it is, and then what it reveals.
spec fn explains(lines: [Text], choice: Choice, asked: Question) -> Bool {
  lines.size > choice.reveals.size
    and lines[1..choice.reveals.size + 1] == choice.reveals
    and match choice.run {
      :correct => lines[0] == choice.text + "  [correct]"
      :mistaken(mistake) => mistake < asked.mistakes.size
        and lines[0] == choice.text + "  [mistake: " + asked.mistakes[mistake].name + "]"
    }
}

// Whether the item has the version's choices in the paper's order, so under the paper's letters.
spec fn is_key_to(item: Item, made: Variant, asked: Question) -> Bool {
  opaque

  item.prompt == made.prompt
    and item.entries.size == made.choices.size
    and every position, choice in made.choices { explains(item.entries[position], choice, asked) }
}

// What the `Answers:` line has for a question, such as "  2-C".
spec fn answer_entry(at: Int, made: Variant) -> [u8] {
  gap: [u8] = if at == 0 { "" } else if at % answers_per_line == 0 { next_line } else { "  " }
  correct = made.choices.find_where(choice => choice.run == :correct) else 0
  gap + signed_decimal(at + 1) + "-" + letters(correct)
}

spec fn answer_list(questions: [Variant]) -> [u8] {
  opaque

  range_list(0, questions.size).flat_map(at => answer_entry(at, questions[at]))
}

pub spec fn is_printed_on(page: Text, of_paper: Paper, of_exam: Exam) -> Bool {
  opaque

  of_paper.questions.size <= of_exam.entries.size and any items: List<Item> {
    items.size == of_paper.questions.size
      and every q, made in of_paper.questions {
        is_key_to(items[q], made, of_exam.entries[q].question)
      }
      and page
        == of_exam.title
          + "\nKey to version "
          + signed_decimal(of_paper.version)
          + " (code "
          + of_paper.code()
          + ")\n\nAnswers: "
          + answer_list(of_paper.questions)
          + "\n"
          + layout(items)
  }
}

pub fn text(of_paper: Paper, of_exam: Exam) -> Text {
  claim is_printed_on(result, of_paper, of_exam)

  var items = List<Item>()
  for at, made in of_paper.questions { items.push(explained(made, of_exam.entries[at].question)) }

  heading = "{of_exam.title}\nKey to version {of_paper.version} (code {of_paper.code()})"
  "{heading}\n\nAnswers: {answers(of_paper.questions)}\n{items_text(items)}"
}

// The correct letters alone, for marking.
fn answers(questions: [Variant]) -> Text {
  claim result == answer_list(questions)

  var list = ""
  for at, made in questions { list.add(answer(at, made)) }
  list
}

fn answer(at: Size, made: Variant) -> Text {
  claim result == answer_entry(at, made)

  gap = if at == 0 { "" } else if at % answers_per_line == 0 { next_line } else { "  " }
  "{gap}{at + 1}-{letter(made.correct())}"
}

fn explained(made: Variant, asked: Question) -> Item {
  claim is_key_to(result, made, asked)

  correct = made.choices[made.correct()]
  var entries = List<List<Text>>()
  for choice in made.choices { entries.push(explain(choice, correct, asked)) }
  Item { prompt: made.prompt, entries }
}

fn explain(choice: Choice, correct: Choice, asked: Question) -> List<Text> {
  claim explains(result, choice, asked)

  var lines: List<Text> = ["{choice.text}  [{verdict(choice.run, asked)}]"]
  lines.extend(choice.reveals)
  lines + working(choice, correct, asked)
}

pub fn verdict(run: Run, asked: Question) -> Text {
  match run {
    :correct => "correct"
    :mistaken(mistake) => "mistake: {asked.mistakes[mistake].name}"
  }
}

// Writes out the steps. For a wrong choice, that's only those which its mistake changes or upsets.
fn working(choice: Choice, correct: Choice, asked: Question) -> List<Text> {
  var lines = List<Text>()
  for at, definition in asked.definitions {
    :step(step) = definition.source else continue
    if slip_on(step, choice.run) is some(slip) {
      worked = equation(definition.name, slip.formula, choice.values, at)
      lines.push("  {worked}  (should be {step.correct.source})")
    } else if choice.run == :correct or not choice.values[at].is_same_value(correct.values[at]) {
      lines.push("  " + equation(definition.name, step.correct, choice.values, at))
    }
  }

  lines
}

// Writes `x = c - b = 17 - 5 = 12`, leaving out a part that only repeats the one before it.
fn equation(name: Str, used: Formula, values: [Value], at: Size) -> Text {
  var parts: List<Text> = [name, used.source, substituted(used, values), values[at].working_text()]
  parts.dedup()
  parts.join(" = ")
}
