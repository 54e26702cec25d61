fn number(text: Str) -> Number { Number.parse(text) else panic("not a number") }

type Top = Int where -100_000 <= it <= 100_000
type Bottom = Int where 1 <= it <= 1000

fn ratio(top: Int, bottom: Int) -> Number { number("{top}/{bottom}") }

expect number("0.1").plus(number("0.2")) == number("0.3")
expect number("1/2").minus(number("5/6")).fraction_text() == "-1/3"
expect number("3").divided_by(number("-6")) == number("-0.5")
expect number("3").divided_by(number("0")) is none
expect number("-2/3").power(3).fraction_text() == "-8/27"
expect number("2").power(100).exact_text() == "1267650600228229401496703205376"
expect number("-12").gcd(number("18")) == number("6")

test "only a number is read as one" {
  expect Number.parse(each("", "-", ".", "1.", "1.2.3", ".-5", "1/0", "1/", "1e3", "two")) is none
}

test "a number is written as a decimal only if that's exact" {
  expect number("7/2").exact_text() == "3.5"
  expect number("-1/80").exact_text() == "-0.0125"
  expect number("2.500").exact_text() == "2.5"
  expect number("200").exact_text() == "200"
  expect number("2/6").exact_text() == "1/3"
}

test "a half is rounded away from zero, and zero has no sign" {
  expect number("2.5").decimal_text(0) == "3"
  expect number("-1.005").decimal_text(2) == "-1.01"
  expect number("9.995").decimal_text(2) == "10.00"
  expect number("-0.04").decimal_text(1) == "0.0"
  expect number("-1.5").rounded(0, :floor) == number("-2")
}

test "only a long fraction is cut short" {
  expect number("-22/3").brief_text() == "-22/3"
  expect number("10").power(20).brief_text() == "100000000000000000000"
  expect number("0.1").power(20).brief_text() == "0.00000000000000000001"
  expect number("1.05").power(20).brief_text() == "2.653297…"
  expect number("-2/3").power(31).brief_text() == "-0.00000347673…"
}

test "roots" {
  expect number("9/4").exact_root() == number("1.5")
  expect number(each("2", "4/3", "-4")).exact_root() is none
  expect number("2").rounded_root(4) == number("1.4142")
  expect number("2.25").rounded_root(0) == number("2")
  expect number("2.2499999").rounded_root(0) == number("1")
}

test "a number is kept in lowest terms" (top: Top, bottom: Bottom) {
  factor = top.gcd(bottom)
  expect ratio(top, bottom).numerator.to_int() == top / factor
  expect ratio(top, bottom).denominator.to_int() == bottom / factor
}

test "what's written reads back as the same number" (top: Top, bottom: Bottom) {
  value = ratio(top, bottom)
  expect number(value.exact_text()) == value
  expect number(value.fraction_text()) == value
  expect number(value.decimal_text(2)) == value.rounded(2)
}

test "a rounded root is within half a place of the true one" (top: Top, bottom: Bottom) {
  square = ratio(top.abs(), bottom)
  root = square.rounded_root(2)
  expect root.is_zero() or root.minus(number("0.005")).power(2).compare(square) <= 0
  expect root.plus(number("0.005")).power(2).compare(square) > 0
}
