import ./formula { Value }
import ./number { Number }
import ./question { Question }
import ./question_parser

pub fn parse_question(text: Str) -> Question {
  question_parser.parse(text.lines()) catch wrong { panic("line {wrong.offset}: {wrong.message}") }
}

pub fn numbers(values: [Int]) -> List<Value> { values.map(value => :number(Number.of_int(value))) }

pub const equation = `
  question equation
    draw a from 1 to 9
    draw b from 0 to 20
    draw c from 1 to 40
    ask Solve {a}x + {b} = {c}.
    step moved = c - b
      mistake kept-sign = c + b
        reveals Moved {b} across without flipping its sign.
    step x = moved / a
      mistake multiplied = moved * a
        reveals Multiplied by {a}, and didn't divide.
    require whole(x)
    answer x = {x}
  `
