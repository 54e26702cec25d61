// Reads the lines of one question, and refuses the first that's wrong.
import ./draft { BadLine, Draft }
import ./pool { Pool }
import ./problems { Problem, problem }
import ./question { Condition, Definition, Mistake, Offset, Passage, Question, Slip, Step }
import ./reader { Binding, Formula, Kind, Names, Reader }
import ./source_lines { Line, split_lines }
import ./wording { Wording }

// A question that has been read as far as some line.
data Parser { draft: Draft = Draft {}, names: Names = Map(), place: Place = :elsewhere }

// What a `mistake` or a `reveals` on the next line would belong to.
type Place = elsewhere | after_step | explaining(Size) | after_explained(Size)

// The first of the lines is the heading, `question NAME`.
pub fn parse(lines: [Str]) -> Question fails BadLine {
  var parser = Parser {}
  for Line { offset, keyword, text } in split_lines(lines, indented: "ask") {
    parser.add(keyword, text, offset) catch failure {
      message: Text = match failure {
        Problem(wrong) => wrong.message
        TooDeep(_) => "the formula is nested too deeply"
      }

      fail BadLine { offset, message }
    }
  }

  parser.draft.finish()
}

fn parse_heading(text: Str) -> Text {
  no_names: Names = Map()
  var input = Reader(text, no_names)
  name = input.label("a name for the question, such as `two-step-equation`")
  if not input.is_at_end() {
    fail problem("a question's name is one word, such as `two-step-equation`")
  }

  name
}

fn Parser.add(edit self, keyword: Str, text: Str, offset: Offset) {
  if offset == 0 {
    @draft.name = parse_heading(text)
    return
  }

  place = replace(edit @place, :elsewhere)
  match keyword {
    "draw" => @add_draw(text, offset)
    "let" => {
      (name, given) = parse_assignment(text, @names)
      @define(given.kind, Definition { name, offset, source: :given(given) })
    }
    "step" => {
      (name, correct) = parse_assignment(text, @names)
      @define(correct.kind, Definition { name, offset, source: :step(Step { correct }) })
      @place = :after_step
    }
    "mistake" => {
      if place == :elsewhere {
        fail problem("a `mistake` goes right below the `step` that it changes")
      }

      @add_slip(text, offset)
    }
    "reveals" => @add_explanation(place, @passage(text, offset))
    "require" => @add_condition(text, offset)
    "ask" => @draft.prompt.push(@passage(text, offset))
    "answer" => @set_answer(Passage { offset, wording: Wording.parse(text, @names) })
    "compare" => @set_compared(text, offset)
    "choices" => {
      @set_choices_decide(text)
      @place = place  // It can stand anywhere, even between a step and its mistake.
    }
    else => fail problem(
      "a line of a question begins with draw, let, require, ask, step, mistake, reveals, answer, compare or choices, and not `{keyword}`"
    )
  }
}

// Reads an `ask` or a `reveals`. There, unlike in an `answer`, -3 squared is printed as (-3)².
fn Parser.passage(self, text: Str, offset: Offset) -> Passage {
  Passage { offset, wording: Wording.parse(text, @names, before_power: :bracketed) }
}

fn Parser.define(edit self, kind: Kind, take definition: Definition) {
  @names[definition.name] = Binding { position: @draft.definitions.size, kind }
  @draft.definitions.push(definition)
}

fn parse_assignment(text: Str, names: Names) -> (Text, Formula) {
  var input = Reader(text, names)
  name = input.new_name()
  input.expect_token("=")
  value = input.formula()
  input.expect_end()
  (name, value)
}

fn Parser.add_draw(edit self, text: Str, offset: Offset) {
  var input = Reader(text, @names)
  name = input.new_name()
  input.expect_token("from")
  (values, kind) = Pool.parse(edit input)
  input.expect_end()

  @define(kind, Definition { name, offset, source: :drawn(@draft.pools.size) })
  @draft.pools.push(values)
}

fn Parser.add_slip(edit self, text: Str, offset: Offset) {
  position = @draft.definitions.size - 1
  step_name = @draft.definitions[position].name
  :step(step) = edit @draft.definitions[position].source else panic("a step comes before a mistake")

  var input = Reader(text, @names)
  name = input.label("a name for the mistake, such as `kept-sign`")
  input.expect_token("=")
  mistaken = input.formula_of(step.correct.kind)
  input.expect_end()
  if mistaken.mentions.any(mention => mention.position == position) {
    fail problem("a mistake takes the place of its step, so it can't use `{step_name}`")
  }

  mistake = @draft.mistakes.find_where(known => known.name == name) else @draft.mistakes.size
  if mistake == @draft.mistakes.size { @draft.mistakes.push(Mistake { name, offset }) }
  if step.slips.any(slip => slip.mistake == mistake) {
    fail problem("this step already has the mistake `{name}`")
  }

  step.slips.push(Slip { mistake, offset, formula: mistaken })
  @place = if @draft.mistakes[mistake].reveals.is_empty() {
    :explaining(mistake)
  } else {
    :after_explained(mistake)
  }
}

fn Parser.add_explanation(edit self, place: Place, take explanation: Passage) {
  match place {
    :elsewhere | :after_step =>
      fail problem("a `reveals` goes right below the `mistake` that it explains")
    // Otherwise two mistakes that were given one name by accident would be merged in silence.
    :after_explained(mistake) => fail problem(
      "`{@draft.mistakes[mistake].name}` is explained above: if this is another mistake, give it another name"
    )
    :explaining(mistake) => @draft.mistakes[mistake].reveals.push(explanation)
  }

  @place = place
}

fn Parser.add_condition(edit self, text: Str, offset: Offset) {
  var input = Reader(text, @names)
  condition = input.formula_of(:truth)
  is_for_every_choice = input.eat("in")
  if is_for_every_choice {
    input.expect_token("every")
    input.expect_token("choice")
  }

  input.expect_end()
  @draft.conditions.push(Condition { offset, formula: condition, is_for_every_choice })
}

fn Parser.set_answer(edit self, take answer: Passage) {
  if @draft.answer is not none { fail problem("the question already has an `answer`") }
  if answer.wording.blanks().is_empty() {
    fail problem(`the answer needs a value in braces, as in "answer x = {x}"`)
  }

  @draft.answer = answer
}

fn Parser.set_compared(edit self, text: Str, offset: Offset) {
  if @draft.compared is not none { fail problem("the question already has a `compare`") }

  var input = Reader(text, @names)
  var formulas: List<Formula> = [input.formula()]
  while input.eat(",") { formulas.push(input.formula()) }
  input.expect_end()
  @draft.compared = (offset, formulas)
}

fn Parser.set_choices_decide(edit self, text: Str) {
  var input = Reader(text, @names)
  input.expect_token("decide")
  input.expect_end()
  @draft.choices_decide = true
}
