// One version of one question. A Variant can only be made from a draw that's fair.
part proofs/variant

import random
import ./formula { Value, same_values }
import ./looks { look }
import ./numeral { with_plain_number }
import ./question { Answer, Passage, Question }
import ./solution { Run, Unfair, follow_steps, is_worked, meets_conditions, undefined, work }

pub data Choice {
  run: Run,
  values: List<Value>,  // What the run got for each of the question's definitions.
  worth: List<Value>,
  rounded_worth: List<Value>?,  // What it's worth to a student, who sees only its rounded numbers.
  text: Text,
  look: Text,
  reveals: List<Text>,
}

pub fn Choice.printed_worth(self) -> List<Value> { @rounded_worth else @worth }

pub spec fn equal_in_value(a: Choice, b: Choice) -> Bool {
  same_values(a.worth, b.worth)
    or (a.rounded_worth is some(x) and b.rounded_worth is some(y) and same_values(x, y))
}

pub type Variant {
  pub readonly drawn: List<Value>,
  pub readonly prompt: List<Text>,
  pub readonly choices: List<Choice>,
}
  // Exactly one choice is correct, and no two come from the same mistake.
  claim @choices.count(choice => choice.run == :correct) == 1
  claim every choice in @choices { @choices.count(other => other.run == choice.run) == 1 }
  // No two choices are equal in value, or look the same.
  claim every a in @choices {
    every b in @choices {
      if a.run != b.run { not equal_in_value(a, b) and a.look != b.look }
    }
  }

pub Variant is Equal

// Whether the lines are the passages, with their blanks filled in from these values.
pub spec fn are_filled(lines: [Text], passages: [Passage], values: [Value]) -> Bool {
  lines.size == passages.size and every i in 0..lines.size {
    passages[i].wording.fill(values) returns line and line == lines[i]
  }
}

// Whether the prompt is the question's wording with these values in it, none of them rounded.
pub spec fn is_posed(prompt: [Text], asked: Question, values: [Value]) -> Bool {
  are_filled(prompt, asked.prompt, values)
    and every line in asked.prompt { line.wording.is_exact(values) }
}

// Whether the choice reveals its own mistake, with the values of the student who made it.
pub spec fn is_explained(choice: Choice, asked: Question) -> Bool {
  match choice.run {
    :correct => choice.reveals.is_empty()
    :mistaken(mistake) => mistake < asked.mistakes.size
      and are_filled(choice.reveals, asked.mistakes[mistake].reveals, choice.values)
  }
}

// Whether the choice has the answer's text and value, with its own values filled in.
pub spec fn is_answer(choice: Choice, answer: Answer) -> Bool {
  answer.passage.wording.fill(choice.values) returns text
    and text == choice.text
    and look(choice.text) == choice.look
    and worth_of(answer, choice.values) returns worth
    and worth == choice.worth
    and rounded_worth_of(answer, choice.values) == choice.rounded_worth
}

// Whether the choice is the answer that its run reaches from the drawn values.
pub spec fn is_honest(choice: Choice, asked: Question, drawn: [Value]) -> Bool {
  opaque

  is_worked(asked, drawn, choice.run, choice.values)
    and meets_conditions(asked, choice.run, choice.values)
    and is_answer(choice, asked.answer)
    and is_explained(choice, asked)
}

// Whether a student on this run reaches an answer that she'd take for the choice.
pub spec fn leads_to(run: Run, choice: Choice, asked: Question, drawn: [Value]) -> Bool {
  opaque

  any hers: Choice {
    is_worked(asked, drawn, run, hers.values)
      and is_answer(hers, asked.answer)
      and (equal_in_value(hers, choice) or hers.look == choice.look)
  }
}

// Whether there's an honest choice for each of the question's runs and no other choice, no
// left-out mistake leads to a wrong one, and the prompt shows the values of the correct run.
pub spec fn Variant.is_of(self, asked: Question) -> Bool {
  @choices.size == asked.mistakes.size + 1
    and every mistake in 0..asked.mistakes.size {
      any choice in @choices { choice.run == :mistaken(mistake) }
    }
    and every choice in @choices {
      is_honest(choice, asked, @drawn)
        and if choice.run is :mistaken(mistake) { mistake < asked.mistakes.size }
        and if choice.run == :correct { is_posed(@prompt, asked, choice.values) }
    }
    and every mistake in asked.mistakes.size..asked.mistakes.size + asked.left_out.size {
      every choice in @choices {
        if choice.run != :correct { not leads_to(:mistaken(mistake), choice, asked, @drawn) }
      }
    }
}

// A version's wording, and what its correct answer is worth however it's written. Two versions with
// the same ones are the same question.
pub type Gist = (List<Text>, List<Value>)

pub spec fn Variant.gist(self) -> Gist {
  (@prompt, if @answer() is some(correct) { correct.printed_worth() } else { [] })
}

pub spec fn Variant.answer(self) -> Choice? {
  @choices.first_where(choice => choice.run == :correct)
}

// A draw is fair if a version that keeps all of these rules could be made of it.
pub spec fn is_fair(asked: Question, drawn: [Value]) -> Bool {
  opaque

  any made: Variant { made.drawn == drawn and made.is_of(asked) }
}

// The choices are in the order of the question's mistakes, after the correct one.
pub fn Variant.new(asked: Question, drawn: [Value]) -> Variant fails Unfair {
  claim if succeeds { result.is_of(asked) and result.drawn == drawn }
  claim succeeds == is_fair(asked, drawn)

  var choices: List<Choice> = [choose(asked, drawn, :correct)]

  // If the draw is fair, its prompt can be filled in, so `pose` turns no fair draw away.
  proof fair_is_posed(asked, drawn, choices[0])
  prompt = pose(asked, choices[0].values)
  for mistake in 0..asked.mistakes.size {
    // The choices so far are the honest ones for the correct run and the earlier mistakes.
    invariant every choice in choices { is_honest(choice, asked, drawn) }
    invariant every made in 0..mistake { choices[made + 1].run == :mistaken(made) }

    wrong = choose(asked, drawn, :mistaken(mistake))
    prove every other in choices {
      if is_fair(asked, drawn) {
        not equal_in_value(wrong, other) and wrong.look != other.look
      }
    } by {
      fair_is_distinct(asked, drawn, wrong, other)
    }

    check_distinct(wrong, choices)
    choices.push(wrong)
  }

  for mistake in asked.mistakes.size..asked.mistakes.size + asked.left_out.size {
    prove every wrong in choices[1..] {
      if is_fair(asked, drawn) { not leads_to(:mistaken(mistake), wrong, asked, drawn) }
    } by {
      fair_has_one_cause(asked, drawn, mistake, wrong)
    }

    check_left_out(asked, drawn, :mistaken(mistake), choices[1..])
  }

  accepted = Variant { drawn, prompt, choices }
  proof accepted_is_fair(accepted, asked, drawn)
  accepted
}

fn choose(asked: Question, drawn: [Value], run: Run) -> Choice {
  claim if succeeds { result.run == run and is_honest(result, asked, drawn) }
  claim every choice: Choice {
    if choice.run == run and is_honest(choice, asked, drawn) { succeeds and result == choice }
  }

  var choice = answer_from(asked.answer, run, work(asked, drawn, run))
  if run is :mistaken(mistake) {
    choice.reveals = fill_all(asked.mistakes[mistake].reveals, run, choice.values)
  }

  choice
}

// Students still make a mistake that isn't offered. If it led one to a wrong choice, the key would
// blame her for another.
fn check_left_out(asked: Question, drawn: [Value], run: Run, wrong: [Choice]) {
  claim succeeds == every choice in wrong { not leads_to(run, choice, asked, drawn) }

  // With no value, it leads to no choice.
  hers = answer_from(asked.answer, run, follow_steps(asked, drawn, run)) catch _ { return }
  check_distinct(hers, wrong)
}

// Returns a choice that doesn't yet reveal anything.
fn answer_from(answer: Answer, run: Run, take values: List<Value>) -> Choice {
  text = fill(answer.passage, run, values)
  worth = worth_of(answer, values) catch reason {
    fail undefined(run, answer.compared_offset, reason)
  }

  rounded_worth = rounded_worth_of(answer, values)
  Choice { run, values, worth, rounded_worth, look: look(text), text, reveals: [] }
}

fn worth_of(answer: Answer, values: [Value]) -> List<Value> {
  answer.compared.map(part => as_compared(part.expr.evaluate(values)))
}

// "1.0 or 2.0" equals "2.0 or 1.0", even if the first 1.0 was 1.01 and the second was 1.04.
// Rounding can also leave a choice with no value, as in "3/0", and then it equals no other.
fn rounded_worth_of(answer: Answer, values: [Value]) -> List<Value>? {
  (try answer.compared_rounded).map(part => as_compared(part.evaluate(values))) catch _ { none }
}

// A number in quotes is still a number to a student, so "1/2" equals "0.5".
fn as_compared(take value: Value) -> Value {
  if value is :text(text) { :text(with_plain_number(text)) } else { value }
}

fn fill(passage: Passage, run: Run, values: [Value]) -> Text {
  passage.wording.fill(values) catch reason { fail undefined(run, passage.offset, reason) }
}

fn fill_all(passages: [Passage], run: Run, values: [Value]) -> List<Text> {
  claim if succeeds { are_filled(result, passages, values) }
  claim every filled: List<Text> {
    if are_filled(filled, passages, values) { succeeds and result == filled }
  }

  var lines = List<Text>()
  for passage in passages { lines.push(fill(passage, run, values)) }
  lines
}

fn pose(asked: Question, values: [Value]) -> List<Text> {
  claim if succeeds { is_posed(result, asked, values) }
  claim every posed: List<Text> {
    if is_posed(posed, asked, values) { succeeds and result == posed }
  }

  var prompt = List<Text>()
  for line in asked.prompt { prompt.push(fill_exactly(line, values)) }
  prompt
}

// A student who worked from rounded numbers might reach none of the choices, or a wrong one.
fn fill_exactly(line: Passage, values: [Value]) -> Text {
  rounds = line.wording.rounds(values) catch reason {
    fail undefined(:correct, line.offset, reason)
  }

  if rounds {
    fail Unfair { run: :correct, flaw: :rounded_prompt(line.offset) }
  }

  fill(line, :correct, values)
}

fn check_distinct(choice: Choice, others: [Choice]) {
  claim succeeds == every other in others {
    not equal_in_value(choice, other) and choice.look != other.look
  }

  for other in others {
    if are_same_values(choice.worth, other.worth) {
      fail Unfair { run: choice.run, flaw: :same_value(other.run) }
    }

    if choice.look == other.look { fail Unfair { run: choice.run, flaw: :same_look(other.run) } }
    if is_same_once_rounded(choice, other) {
      fail Unfair { run: choice.run, flaw: :same_once_rounded(other.run) }
    }
  }
}

fn is_same_once_rounded(a: Choice, b: Choice) -> Bool {
  a.rounded_worth is some(x) and b.rounded_worth is some(y) and are_same_values(x, y)
}

fn are_same_values(a: [Value], b: [Value]) -> Bool {
  claim result == same_values(a, b)

  if a.size != b.size { return false }
  for i, part in a {
    if not part.is_same_value(b[i]) { return false }
  }

  true
}

pub fn Variant.shuffle(edit self, edit rng: random.Rng) {
  claim @drawn == old @drawn and @prompt == old @prompt
  claim is_permutation(@choices, old @choices)
  claim @answer() == (old self).answer()

  rng.shuffle(edit @choices)
}

// Returns the position of the correct choice.
pub fn Variant.correct(self) -> Size {
  claim never panics
  claim result < @choices.size and @choices[result].run == :correct
  claim @answer() == @choices[result]

  @choices.find_where(choice => choice.run == :correct) else panic("one choice is correct")
}
