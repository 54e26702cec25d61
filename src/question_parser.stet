// Reads the lines of one question.
import ./formula { Expr }
import ./pool { Pool }
import ./question {
  Answer, Condition, Definition, Mistake, Offset, Passage, Question, Slip, Step, changeable,
  downstream,
}
import ./reader { Binding, Formula, Kind, Names, Problem, Reader, problem }
import ./source_lines { Line, split_lines }
import ./wording { Wording }

pub data BadLine { offset: Offset, message: Text }

// A question that has been read as far as some line.
data Draft {
  names: Names = Map(),
  pools: List<Pool> = [],
  definitions: List<Definition> = [],
  mistakes: List<Mistake> = [],
  conditions: List<Condition> = [],
  prompt: List<Passage> = [],
  answer: Passage? = none,
  compared: (Offset, List<Formula>)? = none,
  choices_decide: Bool = false,
  place: Place = :elsewhere,
}

// What a `mistake` or a `reveals` on the next line would belong to.
type Place = elsewhere | after_step | explaining(Size) | after_explained(Size)

// The first of the lines is the heading, `question NAME`.
pub fn parse(lines: [Str]) -> Question fails BadLine {
  var draft = Draft {}, name = ""
  for Line { offset, keyword, text } in split_lines(lines, indented: "ask") {
    {
      if offset == 0 { name = parse_heading(text) } else { draft.add(keyword, text, offset) }
    } catch failure {
      message: Text = match failure {
        Problem(wrong) => wrong.message
        TooDeep(_) => "the formula is nested too deeply"
      }

      fail BadLine { offset, message }
    }
  }

  draft.finish(name)
}

fn parse_heading(text: Str) -> Text {
  no_names: Names = Map()
  var input = Reader(text, no_names)
  name = input.label("a name for the question, such as `two-step-equation`")
  if not input.is_at_end() {
    fail problem("a question's name is one word, such as `two-step-equation`")
  }

  name
}

fn Draft.add(edit self, keyword: Str, rest: Str, offset: Offset) {
  place = replace(edit @place, :elsewhere)
  match keyword {
    "draw" => @add_draw(rest, offset)
    "let" => {
      (name, given) = parse_assignment(rest, @names)
      @define(given.kind, Definition { name, offset, source: :given(given) })
    }
    "step" => {
      (name, correct) = parse_assignment(rest, @names)
      @define(correct.kind, Definition { name, offset, source: :step(Step { correct }) })
      @place = :after_step
    }
    "mistake" => {
      if place == :elsewhere {
        fail problem("a `mistake` goes right below the `step` that it changes")
      }

      @add_slip(rest, offset)
    }
    "reveals" => @add_explanation(place, @passage(rest, offset))
    "require" => @add_condition(rest, offset)
    "ask" => @prompt.push(@passage(rest, offset))
    "answer" => @set_answer(Passage { offset, wording: Wording.parse(rest, @names) })
    "compare" => @set_compared(rest, offset)
    "choices" => {
      @set_choices_decide(rest)
      @place = place  // It can stand anywhere, even between a step and its mistake.
    }
    else => fail problem(
      "a line of a question begins with draw, let, require, ask, step, mistake, reveals, answer, compare or choices, and not `{keyword}`"
    )
  }
}

// Reads an `ask` or a `reveals`.
fn Draft.passage(self, text: Str, offset: Offset) -> Passage {
  Passage { offset, wording: Wording { ..Wording.parse(text, @names), brackets_bases: true } }
}

fn Draft.define(edit self, kind: Kind, take definition: Definition) {
  @names[definition.name] = Binding { position: @definitions.size, kind }
  @definitions.push(definition)
}

fn parse_assignment(text: Str, names: Names) -> (Text, Formula) {
  var input = Reader(text, names)
  name = input.new_name()
  input.expect_token("=")
  value = input.formula()
  input.expect_end()
  (name, value)
}

fn Draft.add_draw(edit self, text: Str, offset: Offset) {
  var input = Reader(text, @names)
  name = input.new_name()
  input.expect_token("from")
  (values, kind) = Pool.parse(edit input)
  input.expect_end()

  @define(kind, Definition { name, offset, source: :drawn(@pools.size) })
  @pools.push(values)
}

fn Draft.add_slip(edit self, text: Str, offset: Offset) {
  position = @definitions.size - 1
  step_name = @definitions[position].name
  :step(step) = edit @definitions[position].source else panic("a step comes before a mistake")

  var input = Reader(text, @names)
  name = input.label("a name for the mistake, such as `kept-sign`")
  input.expect_token("=")
  mistaken = input.formula_of(step.correct.kind)
  input.expect_end()
  if mistaken.mentions.any(mention => mention.position == position) {
    fail problem("a mistake takes the place of its step, so it can't use `{step_name}`")
  }

  mistake = @mistakes.find_where(known => known.name == name) else @mistakes.size
  if mistake == @mistakes.size { @mistakes.push(Mistake { name, offset }) }
  if step.slips.any(slip => slip.mistake == mistake) {
    fail problem("this step already has the mistake `{name}`")
  }

  step.slips.push(Slip { mistake, offset, formula: mistaken })
  @place = if @mistakes[mistake].reveals.is_empty() {
    :explaining(mistake)
  } else {
    :after_explained(mistake)
  }
}

fn Draft.add_explanation(edit self, place: Place, take explanation: Passage) {
  match place {
    :elsewhere | :after_step =>
      fail problem("a `reveals` goes right below the `mistake` that it explains")
    // Otherwise two mistakes that were given one name by accident would be merged in silence.
    :after_explained(mistake) => fail problem(
      "`{@mistakes[mistake].name}` is explained above: if this is another mistake, give it another name"
    )
    :explaining(mistake) => @mistakes[mistake].reveals.push(explanation)
  }

  @place = place
}

fn Draft.add_condition(edit self, text: Str, offset: Offset) {
  var input = Reader(text, @names)
  condition = input.formula_of(:truth)
  is_for_every_choice = input.eat("in")
  if is_for_every_choice {
    input.expect_token("every")
    input.expect_token("choice")
  }

  input.expect_end()
  @conditions.push(Condition { offset, formula: condition, is_for_every_choice })
}

fn Draft.set_answer(edit self, take answer: Passage) {
  if @answer is not none { fail problem("the question already has an `answer`") }
  if answer.wording.blanks().is_empty() {
    fail problem(`the answer needs a value in braces, as in "answer x = {x}"`)
  }

  @answer = answer
}

fn Draft.set_compared(edit self, text: Str, offset: Offset) {
  if @compared is not none { fail problem("the question already has a `compare`") }

  var input = Reader(text, @names)
  var formulas: List<Formula> = [input.formula()]
  while input.eat(",") { formulas.push(input.formula()) }
  input.expect_end()
  @compared = (offset, formulas)
}

fn Draft.set_choices_decide(edit self, text: Str) {
  var input = Reader(text, @names)
  input.expect_token("decide")
  input.expect_end()
  @choices_decide = true
}

fn is_blank(line: Passage) -> Bool { line.wording.pieces.all(piece => piece == :text("")) }

fn Draft.finish(take self, take name: Text) -> Question fails BadLine {
  if @prompt.all(is_blank) { fail lacks(name, "an `ask` line") }
  passage = @answer else fail lacks(name, "an `answer` line")
  if @mistakes.is_empty() {
    fail lacks(name, "a `mistake`, or it would have no wrong choice")
  }

  if @mistakes.first_where(mistake => mistake.reveals.all(is_blank)) is some(mistake) {
    fail BadLine {
      offset: mistake.offset,
      message: "`{mistake.name}` needs a `reveals` line, to explain it in the key",
    }
  }

  @check_prompt()

  // Only the author knows whether 2 and 4 make 2/4, which equals 1/2, or a point, or a pair of
  // roots.
  shown = passage.wording.blanks().map(blank => blank.formula)
  if @compared is none and shown.size > 1 {
    fail BadLine { offset: passage.offset, message: several_values }
  }

  (compared_offset, compared) = @compared else (passage.offset, shown)
  compared_rounded = @as_printed(compared, compared_offset, passage.wording)
  answer = Answer { passage, compared, compared_offset, compared_rounded }

  Question {
    name,
    pools: @pools,
    definitions: @definitions,
    mistakes: @mistakes,
    conditions: @conditions,
    prompt: @prompt,
    answer,
    choices_decide: @choices_decide,
  }
}

// Returns what the answer is worth by the numbers that it prints, or none if it rounds none. If
// `compare` could see past those numbers, it might tell apart two choices that a student can't.
fn Draft.as_printed(self, compared: [Formula], offset: Offset, answer: Wording) -> List<Expr>?
    fails BadLine {
  rounded = downstream(@definitions, definition => {
    definition.formulas().any(used => used.expr.calls_for_rounding())
  })

  is_rounding = answer.blanks().any(blank => {
    blank.notation is :places(_)
      or blank.formula.expr.calls_for_rounding()
      or blank.formula.uses_any(rounded)
  })

  if not is_rounding { return none }

  // A value that's the same in every choice can't tell two of them apart.
  parts = answer.parts()
  differing = changeable(@definitions)
  for position in compared.flat_map(used => used.expr.names_outside(parts)) {
    if differing.has(position) {
      fail BadLine {
        offset,
        message: "the answer shows a rounded number, so `compare` can't use "
          + "`{@definitions[position].name}` here: build it from the formulas in the answer's "
          + "braces, each written the same way, and in brackets if it has an operator",
      }
    }
  }

  compared.map(used => used.expr.rounding(parts))
}

// A student reads what the question shows off the paper, so her mistake mustn't change it.
fn Draft.check_prompt(self) fails BadLine {
  differing = changeable(@definitions)
  for line in @prompt {
    for blank in line.wording.blanks() {
      if @working_behind(blank.formula).uses_any(differing) {
        fail BadLine {
          offset: line.offset,
          message: "the question shows `{blank.formula.source}`, but a mistake under a step that "
            + "it comes from would change it: work it out from the drawn values",
        }
      }
    }
  }
}

// A step that's shown by itself is a hint, which a mistake under that step may ignore. So all that
// counts is what its correct value is worked out from.
fn Draft.working_behind(self, shown: Formula) -> Formula {
  if shown.expr is :name(position) and @definitions[position].source is :step(step) {
    step.correct
  } else {
    shown
  }
}

const several_values: Text =
  "the answer has several values, so add a line that says when two choices are equal: "
    + "`compare x, y` for a point, `compare top / bottom` for a fraction, "
    + "or `compare min(p, q), max(p, q)` for two roots"

fn lacks(name: Str, what: Str) -> BadLine {
  BadLine { offset: 0, message: "`{name}` needs {what}" }
}
