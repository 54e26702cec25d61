fn number(text: Str) -> Number { Number.parse(text) else panic("not a number") }
fn literal(text: Str) -> Expr { :literal(:number(number(text))) }

fn call(function: Function, arguments: [Str]) -> Text {
  function.apply(arguments.map(number)).exact_text()
}

test "arithmetic goes from left to right, and reads names by their position" {
  expr: Expr = :arithmetic(:name(1), [(:minus, :name(0)), (:over, literal("4"))])
  expect expr.number([:number(number("3")), :number(number("5"))]) == number("0.5")
}

test "what a condition rules out isn't worked out" {
  no: Expr = :literal(:truth(false))
  undefined: Expr = :arithmetic(literal("1"), [(:over, literal("0"))])
  expect undefined.evaluate([]) fails :division_by_zero
  expect Expr.conditional(no, undefined, literal("2")).number([]) == number("2")
  expect not Expr.all_of([no, :call(:whole, [undefined])]).holds([])
}

test "powers" {
  expect power(number("-2/3"), number("3")) == number("-8/27")
  expect power(number("2"), number("-2")) == number("0.25")
  expect power(number("7"), number("0")) == number("1")
  expect power(number("-1"), number("100000000000000000000001")) == number("-1")
  expect power(number("-1"), number("0")) == number("1")
    and power(number("0"), number("4")).is_zero()
  expect power(number("0"), number("0")) fails :zero_to_the_zero
  expect power(number("0"), number("-1")) fails :division_by_zero
  expect power(number("4"), number("0.5")) fails :fractional_power
}

test "a number has at most 10,000 digits above and below the line" {
  expect power(number("10"), number("9999")).exact_text().size == 10_000
  expect power(
    number(each("10", "0.1")),
    number(each("10000", "387420489", "99999999999999999999")),
  ) fails :too_large
}

test "monthly interest over thirty years is exact" {
  growth = power(number("1607/1600"), number("360"))
  expect growth.decimal_text(4) == "4.8142"
}

test "functions" {
  expect call(:abs, ["-3"]) == "3"
  expect call(:floor, ["-2.5"]) == "-3" and call(:ceil, ["-2.5"]) == "-2"
  expect call(:round, ["2.5"]) == "3" and call(:round, ["2/3", "2"]) == "0.67"
  expect call(:sqrt, ["6.25"]) == "2.5" and call(:sqrt, ["3", "2"]) == "1.73"
  expect call(:min, ["3", "-1", "2"]) == "-1" and call(:max, ["3", "4", "2"]) == "4"
  expect call(:gcd, ["12", "-18"]) == "6" and call(:lcm, ["12", "-18"]) == "36"
  expect call(:lcm, ["0", "0"]) == "0"
  expect call(:mod, ["-7", "3"]) == "2" and call(:mod, ["7.5", "2"]) == "1.5"
  expect call(:whole, ["6/3"]) == "true" and call(:whole, ["6/4"]) == "false"
}

test "a function says why it has no value" {
  expect call(:sqrt, ["2"]) fails :inexact_root
  expect call(:sqrt, ["-4", "1"]) fails :negative_root
  expect call(:gcd, ["1.5", "3"]) fails :not_whole
  expect call(:mod, ["1", "0"]) fails :division_by_zero
  expect call(:round, ["1", each("-1", "0.5", "10001")]) fails :bad_places
}
