// Judges a question once all its lines are read, by the rules that no one line can break alone.
import ./formula { Part }
import ./pool { Pool }
import ./question {
  Answer, Condition, Definition, Mistake, Offset, Passage, Question, changeable, downstream,
}
import ./reader { Formula }
import ./wording { Wording }

pub data BadLine { offset: Offset, message: Text }

// What a question's lines have said, which may not yet make a question.
pub data Draft {
  name: Text = "",
  pools: List<Pool> = [],
  definitions: List<Definition> = [],
  mistakes: List<Mistake> = [],
  conditions: List<Condition> = [],
  prompt: List<Passage> = [],
  answer: Passage? = none,
  compared: (Offset, List<Formula>)? = none,
  choices_decide: Bool = false,
}

pub fn Draft.finish(take self) -> Question fails BadLine {
  if @prompt.all(is_blank) { fail @lacks("an `ask` line") }
  passage = @answer else fail @lacks("an `answer` line")
  @check_mistakes()
  @check_prompt()
  answer = @checked_answer(passage)

  Question {
    name: @name,
    pools: @pools,
    definitions: @definitions,
    mistakes: @mistakes,
    conditions: @conditions,
    prompt: @prompt,
    answer,
    choices_decide: @choices_decide,
  }
}

fn is_blank(line: Passage) -> Bool { line.wording.pieces.all(piece => piece == :text("")) }

fn Draft.lacks(self, what: Str) -> BadLine {
  BadLine { offset: 0, message: "`{@name}` needs {what}" }
}

fn Draft.check_mistakes(self) fails BadLine {
  if @mistakes.is_empty() { fail @lacks("a `mistake`, or it would have no wrong choice") }
  if @mistakes.first_where(mistake => mistake.reveals.all(is_blank)) is some(mistake) {
    fail BadLine {
      offset: mistake.offset,
      message: "`{mistake.name}` needs a `reveals` line, to explain it in the key",
    }
  }
}

// A student reads what the question shows off the paper, so her mistake mustn't change it.
fn Draft.check_prompt(self) fails BadLine {
  differing = changeable(@definitions)
  for line in @prompt {
    for blank in line.wording.blanks() {
      if @working_behind(blank.formula).uses_any(differing) {
        fail BadLine {
          offset: line.offset,
          message: "the question shows `{blank.formula.source}`, but a mistake under a step that "
            + "it comes from would change it: work it out from the drawn values",
        }
      }
    }
  }
}

// A step that's shown by itself is a hint, which a mistake under that step may ignore. So all that
// counts is what its correct value is worked out from.
fn Draft.working_behind(self, shown: Formula) -> Formula {
  if shown.expr is :name(position) and @definitions[position].source is :step(step) {
    step.correct
  } else {
    shown
  }
}

const several_values: Text =
  "the answer has several values, so add a line that says when two choices are equal: "
    + "`compare x, y` for a point, `compare top / bottom` for a fraction, "
    + "or `compare min(p, q), max(p, q)` for two roots"

fn Draft.checked_answer(self, take passage: Passage) -> Answer fails BadLine {
  // Only the author knows whether 2 and 4 make 2/4, which equals 1/2, or a point, or a pair of
  // roots.
  shown = passage.wording.blanks().map(blank => blank.formula)
  if @compared is none and shown.size > 1 {
    fail BadLine { offset: passage.offset, message: several_values }
  }

  (compared_offset, compared) = @compared else (passage.offset, shown)
  if not @shows_rounding(passage.wording) {
    return Answer { passage, compared, compared_offset, compared_rounded: none }
  }

  parts = passage.wording.parts()
  @check_compares_only(parts, compared, compared_offset)
  compared_rounded = compared.map(used => used.expr.rounding(parts))
  Answer { passage, compared, compared_offset, compared_rounded }
}

// Whether the answer rounds a number, or shows one that's worked out from a rounded one.
fn Draft.shows_rounding(self, answer: Wording) -> Bool {
  rounded = downstream(@definitions, definition => {
    definition.formulas().any(used => used.expr.calls_for_rounding())
  })

  answer.blanks().any(blank => {
    blank.notation is :places(_)
      or blank.formula.expr.calls_for_rounding()
      or blank.formula.uses_any(rounded)
  })
}

// If `compare` could see past the parts that a rounded answer shows, it might tell apart two
// choices that a student can't.
fn Draft.check_compares_only(self, shown: [Part], compared: [Formula], offset: Offset)
    fails BadLine {
  // A value that's the same in every choice can't tell two of them apart.
  differing = changeable(@definitions)
  for position in compared.flat_map(used => used.expr.names_outside(shown)) {
    if differing.has(position) {
      fail BadLine {
        offset,
        message: "the answer shows a rounded number, so `compare` can't use "
          + "`{@definitions[position].name}` here: build it from the formulas in the answer's "
          + "braces, each written the same way, and in brackets if it has an operator",
      }
    }
  }
}
