// A question, as its author wrote it.
//
// Nothing here depends on the rest of the file: even lines are counted from the question's heading.
// That's what keeps an edit to one question from reaching another.
import ./formula { Expr }
import ./pool { Pool }
import ./reader { Formula }
import ./wording { Wording }

// How many lines below the question's heading something is.
pub type Offset = Size

// How many choices an answer sheet has room for.
pub const min_choices = 2
pub const max_choices = 26
pub type ChoiceCount = Int where min_choices <= it <= max_choices

pub data Question {
  name: Text,
  pools: List<Pool> = [],
  definitions: List<Definition> = [],  // A run works out one value for each, in this order.
  mistakes: List<Mistake> = [],  // Each of these is offered as a choice.
  left_out: List<Mistake> = [],  // These aren't. Their positions go on from those of `mistakes`.
  conditions: List<Condition> = [],
  prompt: List<Passage> = [],
  answer: Answer,
  // The student is meant to need the choices, and not just the prompt.
  choices_decide: Bool = false,
}

pub data Definition { name: Text, offset: Offset, source: Source }

pub type Source =
  | drawn(Size)     // The position of its pool.
  | given(Formula)  // A `let`, which isn't part of the worked solution.
  | step(Step)

pub data Step { correct: Formula, slips: List<Slip> = [] }

// What a student who makes a mistake works out in place of a step. One mistake can change several.
pub data Slip { mistake: Size, offset: Offset, formula: Formula }

pub data Mistake { name: Text, offset: Offset, reveals: List<Passage> = [] }
pub data Condition { offset: Offset, formula: Formula, is_for_every_choice: Bool }
pub data Passage { offset: Offset, wording: Wording }

pub data Answer {
  passage: Passage,
  compared: List<Formula>,  // What the answer is worth, whichever way it's written.
  compared_offset: Offset,
  compared_rounded: List<Expr>?,  // The same from the rounded numbers, if the answer shows any.
}

// Offers only the first mistakes, so that the question has at most `count` choices.
pub fn Question.limit_choices(edit self, count: ChoiceCount) {
  claim @mistakes.size == min(old @mistakes.size, count - 1)
  claim @mistakes + @left_out == old @mistakes + old @left_out
  claim identical(self, Question { ..old self, mistakes: @mistakes, left_out: @left_out })

  if @mistakes.size >= count { @left_out = @mistakes.split_off(count - 1) + @left_out }
}

// Returns every formula that can give the definition its value, on one run or another.
pub fn Definition.formulas(self) -> List<Formula> {
  match @source {
    :drawn(_) => []
    :given(given) => [given]
    :step(step) => step.slips.map(slip => slip.formula) + [step.correct]
  }
}

// Returns the positions of the definitions that are sources, or are worked out from one.
pub fn downstream(definitions: [Definition], is_source: fn(Definition) -> Bool) -> Set<Size> {
  var found = Set<Size>()
  for at, definition in definitions {
    if is_source(definition) or definition.formulas().any(used => used.uses_any(found)) {
      found.add(at)
    }
  }

  found
}

// Returns the positions of the definitions whose values a mistake can change.
pub fn changeable(definitions: [Definition]) -> Set<Size> {
  downstream(definitions, definition => definition.source is :step(step) and step.slips.size > 0)
}
