// Formulas, and how their values are worked out.
import big { Nat }
import ./number { Number }

// A mistake such as a ^ b ^ c for (a ^ b) ^ c can ask for more digits than memory holds. This many
// leaves room for the exact interest on a long loan.
pub const max_digits = 10_000
const too_large = Nat.from_u64(10).pow(max_digits)

pub type Value = number(Number) | text(Text) | truth(Bool)

// The parser checks that each operand is of the right kind, so evaluation never meets a wrong one.
pub type Expr =
  | literal(Value)
  | name(Size)  // The position of the name's value among those worked out so far.
  | negation(Expr)
  | power(Expr, Expr)
  | arithmetic(Expr, List<(Operator, Expr)>)
  | comparison(Expr, List<(Relation, Expr)>)
  | opposite(Expr)
  | all_of(List<Expr>)
  | any_of(List<Expr>)
  | conditional(Expr, Expr, Expr)
  | call(Function, List<Expr>)

pub table Operator | symbol: Str {
  plus             | "+"
  minus            | "-"
  times            | "*"
  over             | "/"
}

// A symbol comes before any that it begins with, since the parser takes the first that fits.
pub table Relation | symbol: Str {
  equal            | "="
  unequal          | "!="
  at_most          | "<="
  at_least         | ">="
  less             | "<"
  greater          | ">"
}

pub table Function | fewest: Int | most: Int       | usage: Str {
  abs              | 1           | 1               | "abs(x)"
  floor            | 1           | 1               | "floor(x)"
  ceil             | 1           | 1               | "ceil(x)"
  round            | 1           | 2               | "round(x) or round(x, places)"
  sqrt             | 1           | 2               | "sqrt(x) or sqrt(x, places)"
  min              | 2           | Int.max_value() | "min(x, y, ...)"
  max              | 2           | Int.max_value() | "max(x, y, ...)"
  gcd              | 2           | 2               | "gcd(x, y)"
  lcm              | 2           | 2               | "lcm(x, y)"
  mod              | 2           | 2               | "mod(x, y)"
  whole            | 1           | 1               | "whole(x)"
}

// Why a formula has no value.
pub table Undefined | message: Str {
  division_by_zero  | "divides by zero"
  zero_to_the_zero  | "raises 0 to the power 0"
  fractional_power  | "has a power that isn't a whole number"
  negative_root     | "takes the square root of a negative number"
  inexact_root      | "takes a square root that isn't exact (sqrt(x, 2) would round it)"
  not_whole         | "takes the gcd or lcm of a number that isn't whole"
  bad_places        | "rounds to a number of places that isn't whole, from 0 to 10,000"
  too_large         | "needs more than 10,000 digits"
}

// Equality as a reader means it, which doesn't depend on fractions being in lowest terms.
pub spec fn same_value(a: Value, b: Value) -> Bool {
  if a is :number(x) and b is :number(y) {
    x.top() * y.bottom() == y.top() * x.bottom()
  } else {
    a == b
  }
}

pub spec fn same_values(a: [Value], b: [Value]) -> Bool {
  a.size == b.size and every i in 0..a.size { same_value(a[i], b[i]) }
}

pub fn Value.is_same_value(self, other: Value) -> Bool {
  claim result == same_value(self, other)

  if self is :number(x) and other is :number(y) { x.compare(y) == 0 } else { self == other }
}

pub fn Value.exact_text(self) -> Text {
  match self {
    :number(number) => number.exact_text()
    :text(text) => text
    :truth(truth) => if truth { "true" } else { "false" }
  }
}

// Writes the value for a line of working, with text in quotes as in a formula.
pub fn Value.working_text(self) -> Text {
  match self {
    :number(number) => number.brief_text()
    :text(text) => "\"{text}\""
    :truth(_) => @exact_text()
  }
}

pub fn Expr.evaluate(self, values: [Value]) -> Value fails Undefined {
  match self {
    :literal(value) => value
    :name(position) => values[position]
    :negation(operand) => :number(operand.number(values).negated())
    :power(base, exponent) => :number(power(base.number(values), exponent.number(values)))
    :arithmetic(first, rest) => {
      var total = first.number(values)
      for (operator, operand) in rest {
        total = bounded(operator.apply(total, operand.number(values)))
      }

      :number(total)
    }
    :comparison(first, rest) => {
      var left = first.evaluate(values)
      for (relation, operand) in rest {
        right = operand.evaluate(values)
        if not relation.holds(left, right) { return :truth(false) }
        left = right
      }

      :truth(true)
    }
    :opposite(operand) => :truth(not operand.holds(values))
    :all_of(operands) => :truth(operands.all(operand => operand.holds(values)))
    :any_of(operands) => :truth(operands.any(operand => operand.holds(values)))
    :conditional(condition, if_true, if_false) => if condition.holds(values) {
      if_true.evaluate(values)
    } else {
      if_false.evaluate(values)
    }
    :call(function, arguments) => function.apply(arguments.map(argument => argument.number(values)))
  }
}

pub fn Expr.number(self, values: [Value]) -> Number fails Undefined {
  :number(number) = @evaluate(values) else panic("the parser checked that this is a number")
  number
}

pub fn Expr.holds(self, values: [Value]) -> Bool fails Undefined {
  :truth(truth) = @evaluate(values) else panic("the parser checked that this is a condition")
  truth
}

fn Expr.operands(self) -> List<Expr> {
  match self {
    :literal(_) | :name(_) => []
    :negation(operand) | :opposite(operand) => [operand]
    :power(base, exponent) => [base, exponent]
    :arithmetic(first, rest) => rest.map(((_, operand)) => operand) + [first]
    :comparison(first, rest) => rest.map(((_, operand)) => operand) + [first]
    :all_of(operands) | :any_of(operands) | :call(_, operands) => operands
    :conditional(condition, if_true, if_false) => [condition, if_true, if_false]
  }
}

pub fn Expr.calls_for_rounding(self) -> Bool {
  self is :call(:round, _) | :call(:sqrt, [_, _])
    or @operands().any(operand => operand.calls_for_rounding())
}

// A formula that a reader is shown, and the places that it's rounded to, or none if it's exact.
pub data Part { expr: Expr, places: Size? }

// Returns the positions of the names that the formula uses outside of these parts.
pub fn Expr.names_outside(self, parts: [Part]) -> List<Size> {
  if parts.any(part => part.expr == self) { return [] }
  if self is :name(position) { return [position] }
  @operands().flat_map(operand => operand.names_outside(parts))
}

// Returns the formula with each of these parts as it's shown.
pub fn Expr.rounding(self, parts: [Part]) -> Expr {
  if parts.first_where(part => part.expr == self) is some(part) {
    count = part.places else return self
    return :call(:round, [self, :literal(:number(Number.of_int(count)))])
  }

  match self {
    :literal(_) | :name(_) => self
    :negation(operand) => :negation(operand.rounding(parts))
    :power(base, exponent) => :power(base.rounding(parts), exponent.rounding(parts))
    :arithmetic(first, rest) => :arithmetic(
      first.rounding(parts),
      rest.map(((operator, operand)) => (operator, operand.rounding(parts))),
    )
    :comparison(first, rest) => :comparison(
      first.rounding(parts),
      rest.map(((relation, operand)) => (relation, operand.rounding(parts))),
    )
    :opposite(operand) => :opposite(operand.rounding(parts))
    :all_of(operands) => :all_of(operands.map(operand => operand.rounding(parts)))
    :any_of(operands) => :any_of(operands.map(operand => operand.rounding(parts)))
    :conditional(condition, if_true, if_false) =>
      :conditional(condition.rounding(parts), if_true.rounding(parts), if_false.rounding(parts))
    :call(function, arguments) =>
      :call(function, arguments.map(argument => argument.rounding(parts)))
  }
}

fn bounded(take number: Number) -> Number {
  if [number.numerator.magnitude, number.denominator.magnitude].any(
    n => n.compare(too_large) >= 0
  ) {
    fail Undefined.too_large
  }

  number
}

fn Operator.apply(self, left: Number, right: Number) -> Number {
  match self {
    :plus => left.plus(right)
    :minus => left.minus(right)
    :times => left.times(right)
    :over => divide(left, right)
  }
}

fn divide(left: Number, right: Number) -> Number {
  left.divided_by(right) else fail Undefined.division_by_zero
}

fn Relation.holds(self, left: Value, right: Value) -> Bool {
  match self {
    :equal => left.is_same_value(right)
    :unequal => not left.is_same_value(right)
    :at_most => order(left, right) <= 0
    :at_least => order(left, right) >= 0
    :less => order(left, right) < 0
    :greater => order(left, right) > 0
  }
}

fn order(left: Value, right: Value) -> Int {
  (:number(x), :number(y)) = (left, right) else panic("the parser checked that these are numbers")
  x.compare(y)
}

fn power(base: Number, exponent: Number) -> Number {
  if not exponent.is_whole() { fail Undefined.fractional_power }
  if base.is_zero() and exponent.is_zero() { fail Undefined.zero_to_the_zero }

  // Whatever the exponent's size, only its parity matters to 0, 1 and -1.
  times = exponent.numerator.magnitude
  bits = max(base.numerator.magnitude.bit_length(), base.denominator.magnitude.bit_length()) - 1
  count = if bits == 0 and not times.is_zero() {
    if times.is_odd() { 1 } else { 2 }
  } else {
    // The result has at least `bits * count` bits, so a huge one is refused before it's worked out.
    exact = exponent.abs().to_int() else fail Undefined.too_large
    if exact > 0 and bits > too_large.bit_length() / exact { fail Undefined.too_large }
    exact
  }

  result = bounded(base.power(count))
  if exponent.is_negative() { divide(Number.of_int(1), result) } else { result }
}

fn Function.apply(self, arguments: [Number]) -> Value {
  x = arguments[0]
  number = match self {
    :whole => return :truth(x.is_whole())
    :abs => x.abs()
    :floor => x.rounded(0, :floor)
    :ceil => x.rounded(0, :ceiling)
    :round => x.rounded(if arguments is [_, count] { places(count) } else { 0 })
    :sqrt => {
      if x.is_negative() { fail Undefined.negative_root }
      if arguments is [_, count] {
        x.rounded_root(places(count))
      } else {
        x.exact_root() else fail Undefined.inexact_root
      }
    }
    :min => extreme(arguments, -1)
    :max => extreme(arguments, 1)
    :gcd => gcd(x, arguments[1])
    :lcm => {
      factor = gcd(x, arguments[1])
      if factor.is_zero() { factor } else { divide(x.times(arguments[1]).abs(), factor) }
    }
    :mod => x.minus(divide(x, arguments[1]).rounded(0, :floor).times(arguments[1]))
  }

  :number(bounded(number))
}

fn places(count: Number) -> Size {
  if count.to_int() is some(places) and 0 <= places <= max_digits { return places }
  fail Undefined.bad_places
}

// Returns the least of the numbers if `direction` is -1, and the greatest if it's 1.
fn extreme(numbers: [Number], direction: Int) -> Number {
  var best = numbers[0]
  for number in numbers {
    if number.compare(best) == direction { best = number }
  }

  best
}

fn gcd(x: Number, y: Number) -> Number {
  if not (x.is_whole() and y.is_whole()) { fail Undefined.not_whole }
  x.gcd(y)
}
