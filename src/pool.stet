// The values that a `draw` line picks from.
import big { Nat }
import ./formula { Value }
import ./number { Number }
import ./reader { Formula, Kind, Reader, problem }

pub type Pool = range(Range) | listed(List<Value>)
pub data Range { first: Number, spacing: Number, count: Nat }

// Reads `1 to 9`, `0.5 to 3 by 0.25` or `2, 3, 5`, and returns the kind of its values too.
pub fn Pool.parse(edit input: Reader) -> (Pool, Kind) {
  first = input.formula()
  if first.kind == :truth { fail problem("only numbers and text can be drawn") }

  if first.kind == :number and input.eat("to") {
    last = fixed_number(input.formula_of(:number))
    spacing = if input.eat("by") {
      fixed_number(input.formula_of(:number))
    } else {
      Number.of_int(1)
    }

    return (:range(Range.new(fixed_number(first), last, spacing)), :number)
  }

  var values: List<Value> = [fixed_value(first)]
  while input.eat(",") { values.push(fixed_value(input.formula_of(first.kind))) }
  (:listed(values), first.kind)
}

fn Range.new(take first: Number, last: Number, take spacing: Number) -> Range {
  if spacing.compare(Number.of_int(0)) <= 0 {
    fail problem("the number after `by` has to be above 0")
  }

  if last.compare(first) < 0 { fail problem("the range is empty: put its lower end first") }

  gaps = last.minus(first).divided_by(spacing) else panic("the spacing is above 0")
  Range { first, spacing, count: gaps.rounded(0, :floor).numerator.add_int(1).magnitude }
}

// Pools don't depend on each other, so every combination of values is equally likely.
fn fixed_value(written: Formula) -> Value {
  if not written.mentions.is_empty() {
    fail problem("what's drawn from can't depend on another name: relate the two with `require`")
  }

  written.expr.evaluate([]) catch reason { fail problem("`{written.source}` {reason.message}") }
}

fn fixed_number(written: Formula) -> Number {
  :number(number) = fixed_value(written) else panic("its kind has been checked")
  number
}

pub fn Pool.count(self) -> Nat {
  match self {
    :range(range) => range.count
    :listed(values) => Nat.from_u64(u64(values.size))
  }
}

pub fn Pool.value_at(self, index: Nat) -> Value {
  require index.compare(@count()) < 0

  match self {
    :range(range) =>
      :number(range.first.plus(range.spacing.times(Number.whole(index.to_integer()))))
    :listed(values) => values[Int(index.to_u64() else panic("it's below a list's size"))]
  }
}
