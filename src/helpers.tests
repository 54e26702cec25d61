import ./formula { Value }
import ./number { Number }
import ./question { ChoiceCount, Question }
import ./question_parser
import ./variant { Variant }

pub fn parse_question(text: Str) -> Question {
  question_parser.parse(text.lines()) catch wrong { panic("line {wrong.offset}: {wrong.message}") }
}

pub fn limited_question(text: Str, choices: ChoiceCount) -> Question {
  var asked = parse_question(text)
  asked.limit_choices(choices)
  asked
}

pub fn numbers(values: [Int]) -> List<Value> { values.map(value => :number(Number.of_int(value))) }

// Returns what's wrong with a question, after its line's offset, or none if it's read.
pub fn refusal(text: Str) -> Text? {
  _ = question_parser.parse(text.lines()) catch wrong { return "{wrong.offset}: {wrong.message}" }
  none
}

pub fn variant_of(text: Str, drawn: [Int]) -> Variant {
  Variant(parse_question(text), numbers(drawn))
}

// Returns none if the question is refused, or if the draw isn't fair.
pub fn accepted(text: Str, drawn: [Int]) -> Variant? {
  Variant(question_parser.parse(text.lines()), numbers(drawn)) catch _ { none }
}

// A question with no draws, whose one step has these two formulas.
pub fn with_one_mistake(correct: Str, mistaken: Str, answer: Str) -> Variant {
  variant_of(
    "question q\nask ?\nstep x = {correct}\nmistake m = {mistaken}\nreveals R\nanswer {answer}",
    [],
  )
}

pub fn texts(made: Variant) -> List<Text> { made.choices.map(choice => choice.text) }

const superscripts: List<Text> = ["⁰", "¹", "²", "³", "⁴", "⁵", "⁶", "⁷", "⁸", "⁹"]

pub fn in_superscript(exponent: Int) -> Text {
  var text = "{exponent}".replace("-", "⁻")
  for digit, raised in superscripts { text = text.replace("{digit}", raised) }
  text
}

pub const sample: Str = embed "../examples/algebra.exam"

pub const area = `
  question area
  draw w from 2 to 9
  let h = w + 1
  ask Find the area of a {w} by {h} rectangle.
  step area = w * h  # in square units
    mistake added = w + h
      reveals Added the sides.
  answer {area}
  `

pub const equation = `
  question equation
    draw a from 1 to 9
    draw b from 0 to 20
    draw c from 1 to 40
    ask Solve {a}x + {b} = {c}.
    step moved = c - b
      mistake kept-sign = c + b
        reveals Moved {b} across without flipping its sign.
    step x = moved / a
      mistake multiplied = moved * a
        reveals Multiplied by {a}, and didn't divide.
    require whole(x)
    answer x = {x}
  `

pub const quiz = "title Quiz\ninstructions Circle one.\nversions 2\n{equation}\n"

// The student needs its choices, since its wording fits many answers.
pub const multiple = `
  question mult
    draw k from 2 to 9
    ask Which of these is a multiple of 7?
    choices decide
    step x = 7 * k
      mistake ends-in-7 = 10 * k + 7
        reveals Ends in 7.
      mistake off = 7 * k + 1
        reveals Off by one.
    require mod(x, 7) != 0 or x = 7 * k in every choice
    answer {x}
  `

// Its keys are 1-C 2-A 3-C with the code 759479, 1-B 2-A 3-A with 00B05B, and 1-B 2-C 3-C with
// 135E69.
pub const three_questions = `
  title Quiz
  versions 3
  question equation
    draw a from 2 to 9
    draw b from 1 to 20
    draw c from 1 to 40
    ask Solve {a}x + {b} = {c}.
    step moved = c - b
      mistake kept-sign = c + b
        reveals Moved {b} across without flipping its sign.
    step x = moved / a
      mistake multiplied = moved * a
        reveals Multiplied by {a}.
        reveals She should have divided.
    require whole(x) in every choice
    answer x = {x}
  question inequality
    draw b from 1 to 20
    draw c from 21 to 40
    ask Solve -x + {b} < {c}.
    step direction = ">"
      mistake no-flip = "<"
        reveals Didn't flip the inequality.
    step moved = c - b
      mistake kept-sign = c + b
        reveals Added {b} to {c}.
    answer x {direction} {-moved}
    compare direction, moved
  question square
    draw n from 3 to 12
    ask Work out {n}².
    step y = n * n
      mistake doubled = 2 * n
        reveals Doubled {n}.
      mistake cubed = n^3
        reveals Cubed {n}.
      mistake added-two = n + 2
        reveals Added 2 to {n}.
    answer {y}
  `

// With `-n 2`, its codes are 08F9E3 and F84BFF. Two of its mistakes agree on 5 by 20 and 6 by 12.
pub const agreeing_mistakes = `
  title Clash
  question area
    draw w from 5 to 6
    draw h from 12, 14, 20
    ask A rectangle is {w} cm by {h} cm. What is its area?
    step area = w * h
      mistake perimeter = 2 * (w + h)
        reveals Found the perimeter.
      mistake added = w + h
        reveals Added the sides.
      mistake halved = w * h / 2
        reveals Halved, as for a triangle.
    answer {area} cm²
  `
