// Text with formulas in braces, as in "Solve {a}x {b with sign} = {c}."
import ./characters { is_power_mark }
import ./formula { Part, Value, max_digits }
import ./number { Number }
import ./problems { problem }
import ./reader { Formula, Names, Reader }

pub data Wording { pieces: List<Piece> }

pub type Piece = text(Text) | blank(Blank)

pub data Blank {
  formula: Formula,
  notation: Notation = :exact,
  sign: Sign = :plain,
  sign_before_power: Sign = :plain,  // It takes the place of `sign` if a power is printed next.
}

pub type Notation = exact | fraction | places(Size)
pub type Sign = plain | spelled_out | bracketed

const braces = ascii_set("\{}")

// `before_power` is how a number is signed before a power, if its braces don't say.
pub fn Wording.parse(text: Str, names: Names, before_power: Sign = :plain) -> Wording {
  var pieces = List<Piece>(), at = 0
  while text[at..].find_in(braces) is some(length) {
    pieces.push(:text(text[at..at + length]))
    rest = text[at + length..]
    if rest.starts_with("\{\{") or rest.starts_with("}}") {
      pieces.push(:text(rest[..1]))
      at += length + 2
    } else if rest.starts_with("}") {
      fail problem("this `}` has no `\{`: write `}}` to print a brace")
    } else {
      var input = Reader(rest[1..], names)
      pieces.push(:blank(parse_blank(edit input, before_power)))
      at = text.size - input.rest().size
    }
  }

  pieces.push(:text(text[at..]))
  Wording { pieces }
}

fn parse_blank(edit input: Reader, before_power: Sign) -> Blank {
  shown = input.formula()
  if shown.kind == :truth { fail problem("a condition can't be printed") }
  if shown.kind == :text {
    input.expect_token("}")
    return Blank { formula: shown }
  }

  notation = parse_notation(edit input)
  written = parse_sign(edit input)
  input.expect_token("}")
  Blank {
    formula: shown,
    notation,
    sign: written else :plain,
    sign_before_power: written else before_power,
  }
}

fn parse_notation(edit input: Reader) -> Notation {
  if input.eat("as") {
    input.expect_token("fraction")
    return :fraction
  }

  if not input.eat("to") { return :exact }

  // The places are the same in every choice, or 1.5 could stand beside 1.50.
  if input.formula().expr is :literal(:number(count))
      and count.to_int() is some(places)
      and 0 <= places <= max_digits {
    if not input.eat("place") { input.expect_token("places") }
    return :places(places)
  }

  fail problem("expected a whole number of places, from 0 to {max_digits}")
}

fn parse_sign(edit input: Reader) -> Sign? {
  if input.eat("with") {
    input.expect_token("sign")
    return :spelled_out
  }

  if not input.eat("in") { return none }
  input.expect_token("brackets")
  :bracketed
}

pub fn Wording.blanks(self) -> List<Blank> {
  @pieces.filter_map(piece => if piece is :blank(blank) { blank } else { none })
}

// Returns the formulas in braces. One that's shown twice comes first in its more exact form.
pub fn Wording.parts(self) -> List<Part> {
  @blanks()
    .map(blank => Part {
      expr: blank.formula.expr,
      places: if blank.notation is :places(places) { places } else { none },
    })
    .sorted_by(part => (part.places is not none, -(part.places else 0)))
}

pub fn Wording.fill(self, values: [Value]) -> Text {
  var filled = ""
  for at, piece in @pieces {
    match piece {
      :text(text) => filled.add(text)
      :blank(blank) => {
        value = blank.formula.expr.evaluate(values)
        filled.add(blank.show(value, blank.sign_before(@pieces[at + 1..], values)))
      }
    }
  }

  filled
}

fn Blank.sign_before(self, following: [Piece], values: [Value]) -> Sign {
  // Looking ahead can mean working out a formula, so it's done only if a power would matter.
  if @sign_before_power != @sign and begins_with_power(following, values) {
    @sign_before_power
  } else {
    @sign
  }
}

// This goes by what's printed, since a power can be drawn from text in quotes.
fn begins_with_power(pieces: [Piece], values: [Value]) -> Bool {
  for piece in pieces {
    next = match piece {
      :text(text) => text.decode_char(0)
      :blank(blank) => blank.show(blank.formula.expr.evaluate(values), blank.sign).decode_char(0)
    }

    if next is some((char, _)) { return is_power_mark(char) }
  }

  false
}

// Whether each blank that has a fixed number of places has enough of them for its number.
pub spec fn Wording.is_exact(self, values: [Value]) -> Bool {
  every piece in @pieces {
    if piece is :blank(blank) and blank.notation is :places(places) {
      blank.formula.expr.number(values) returns number and number.ends_within(places)
    }
  }
}

// Whether filling in the blanks would print some number as other than it is.
pub fn Wording.rounds(self, values: [Value]) -> Bool {
  claim @is_exact(values) == (succeeds and not result)

  for piece in @pieces {
    :blank(Blank { formula: shown, notation: :places(places), .. }) = piece else continue
    if not shown.expr.number(values).is_exact_to(places) { return true }
  }

  false
}

fn Blank.show(self, value: Value, sign: Sign) -> Text {
  :number(number) = value else return value.exact_text()
  text = match @notation {
    :exact => number.exact_text()
    :fraction => number.fraction_text()
    :places(places) => number.decimal_text(places)
  }

  // The sign is taken from the text, since a negative number may have been rounded to zero.
  match sign {
    :plain => text
    :spelled_out => if text.strip_prefix("-") is some(digits) { "- {digits}" } else { "+ {text}" }
    :bracketed => bracketed(text)
  }
}

// Puts brackets around a negative number or a fraction, so that it can stand beside an operator.
fn bracketed(take number: Text) -> Text {
  if number.starts_with("-") or number.has('/') { "({number})" } else { number }
}

// Returns the formula as a student would write it out, with each name replaced by its value.
pub fn substituted(worked: Formula, values: [Value]) -> Text {
  var text = "", at = 0
  for mention in worked.mentions {
    text.add(worked.source[at..mention.start])
    value = values[mention.position]
    is_operand = value is :number(_) and worked.expr is not :name(_)
    text.add(if is_operand { bracketed(value.working_text()) } else { value.working_text() })
    at = mention.end
  }

  text + worked.source[at..]
}
