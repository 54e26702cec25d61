import ./formula { Part, Undefined }

const names: Names = Map.of_pairs([
  ("a", Binding { position: 0, kind: :number }),
  ("größe", Binding { position: 1, kind: :number }),
  ("min", Binding { position: 2, kind: :text }),
])

fn parse(source: Str) -> Formula {
  var reader = Reader(source, names)
  parsed = reader.formula()
  reader.expect_end()
  parsed
}

// Returns the formula's value where a is 3, größe is -2 and min is "km", or else what's wrong.
fn outcome(source: Str) -> Text {
  values: List<Value> = [:number(Number.of_int(3)), :number(Number.of_int(-2)), :text("km")]
  parsed = parse(source) catch Problem(wrong) { return wrong.message }
  parsed.expr.evaluate(values).exact_text()
}

test "operators bind as they do in print" {
  expect outcome("1 + 2 * a") == "7"
  expect outcome("10 - a - 2") == "5"
  expect outcome("12 / a * 2") == "8"
  expect outcome("-a^2") == "-9"
  expect outcome("größe^2") == "4"
  expect outcome("2^a^2") == "512"
  expect outcome("2^-1 - -1") == "1.5"
  expect outcome("(1 + 2) * min(a, 0.5)") == "1.5"
}

test "conditions" {
  expect outcome("1 < a <= 3") == "true" and outcome("1 < a < 3") == "false"
  expect outcome("a = 6 / 2 and a == 3 and a >= 3 and a != 4") == "true"
  expect outcome("a > 0 or a > 5 and a > 9") == "true"
  expect outcome("not a > 5 and not whole(a)") == "false"
  expect outcome("if min = \"m\" then 1 else if min = \"km\" then 1000 else 0") == "1000"
}

// The formula's value as a float, with 1 and 0 for true and false, or none if it has no value.
fn as_float(source: Str) -> F64? {
  text = outcome(source) catch Undefined(_) { return none }
  if text == "true" { return 1.0 }
  if text == "false" { return 0.0 }
  (top, bottom) = text.cut('/')
  (top.to_float() else panic("{text}")) / ((bottom else "1").to_float() else panic("{text}"))
}

// Floats hold quarters exactly, and round a quotient as `as_float` does, so they can be the model.
const quarters: List<F64> = List.filled_by(25, at => F64(at - 12) / 4.0)

fn truth(holds: Bool) -> F64 {
  if holds { 1.0 } else { 0.0 }
}

test "each operator agrees with floats, on every pair of small numbers" {
  for x in quarters {
    for y in quarters {
      expect as_float("{x} + {y}") == x + y and as_float("{x} - {y}") == x - y
      expect as_float("{x} * {y}") == x * y
      expect as_float("{x} / {y}") == if y == 0.0 { none } else { x / y }
      expect as_float("{x} = {y}") == truth(x == y) and as_float("{x} != {y}") == truth(x != y)
      expect as_float("{x} < {y}") == truth(x < y) and as_float("{x} <= {y}") == truth(x <= y)
      expect as_float("{x} > {y}") == truth(x > y) and as_float("{x} >= {y}") == truth(x >= y)
      expect as_float("{x} <= {y} < 1") == truth(x <= y and y < 1.0)
    }
  }
}

test "each function agrees with floats, on every pair of small numbers" {
  for x in quarters {
    expect as_float("abs({x})") == x.abs() and as_float("whole({x})") == truth(x == x.floor())
    expect as_float("floor({x})") == x.floor() and as_float("ceil({x})") == x.ceil()
    expect as_float("round({x})") == x.round()
    expect as_float("round({x}, 1)") == (x * 10.0).round() / 10.0
    expect as_float("sqrt({x * x})") == x.abs()
    expect as_float("sqrt({x}, 2)")
      == if x < 0.0 { none } else { (x.sqrt() * 100.0).round() / 100.0 }
    for y in quarters {
      expect as_float("min({x}, {y})") == min(x, y) and as_float("max({x}, {y})") == max(x, y)
      expect as_float("mod({x}, {y})") == if y == 0.0 { none } else { x - y * (x / y).floor() }

      raised = x.powi(y.abs().to_int_clamped(0, 3))
      has_power = y == y.floor() and (x != 0.0 or y > 0.0)
      expect as_float("({x})^{y}")
        == if not has_power { none } else if y < 0.0 { 1.0 / raised } else { raised }
      if x != x.floor() or y != y.floor() {
        expect as_float("gcd({x}, {y})") is none and as_float("lcm({x}, {y})") is none
      }
    }
  }
}

test "`and`, `or`, `not` and `if` heed every condition" {
  (p, q, r) = (each(false, true), each(false, true), each(false, true))
  [x, y, z] =
    [p, q, r].map(holds => if holds { "a = 3" } else { "a = 4" }) else panic("there are 3")
  expect as_float("{x} and {y} and {z}") == truth(p and q and r)
  expect as_float("{x} or {y} or {z}") == truth(p or q or r)
  expect as_float("not {x} and {y} or {z}") == truth((not p and q) or r)
  expect as_float("if {x} then {y} else {z}") == truth(if p { q } else { r })
}

test "no operator or function gives more than 10,000 digits" {
  expect outcome("10^9999 * 9").size == 10_000
  expect outcome(
    each("10^9999 * 10", "10^9999 * 9 + 10^9999", "10^-9999 / 10", "lcm(10^9999, 11)")
  ) fails :too_large
}

test "a part is rounded wherever it stands in a formula" {
  source = "if not -X < X^X or X = 0 and X > 0 then X * max(1, X) else X"
  part = Part { expr: parse("a / 7").expr, places: 2 }
  rounded = parse(source.replace("X", "(a / 7)")).expr.rounding([part])
  expect rounded == parse(source.replace("X", "round(a / 7, 2)")).expr
}

test "a part that's shown exactly has nothing rounded inside it" {
  parts = [
    Part { expr: parse("a").expr, places: 1 },
    Part { expr: parse("7 / a").expr, places: none },
  ]
  expect parse("a * (7 / a)").expr.rounding(parts) == parse("round(a, 1) * (7 / a)").expr
}

test "a name or a call of `round` is found wherever it stands in a formula" {
  source = "if not -X < X^X or X = 0 and X > 0 then X * max(1, X) + X else X"
  expect parse(source.replace("X", "a")).expr.names_outside([]).size == source.count("X")
  expect parse(source.replace("X", "a")).expr.calls_for_rounding() == false
  expect parse(each("1 + round(a)", "-sqrt(a, 1)")).expr.calls_for_rounding()
  expect not parse("sqrt(a) + floor(a)").expr.calls_for_rounding()
}

test "a formula keeps its source, and where it uses names" {
  parsed = parse("  1 + a * a  # the a here is a comment")
  expect parsed.source == "1 + a * a"
  expect parsed.mentions.map(mention => (mention.start, mention.end)) == [(4, 5), (8, 9)]
  expect parse("\"#1\" # first").source == "\"#1\""
}

test "a formula that's wrong is explained" {
  expect outcome("b + 1") == "`b` isn't defined above this line"
  expect outcome("2a") == "`*` is needed to multiply, as in `2 * a`"
  expect outcome("a(1 + 2)").starts_with("`*` is needed")
  expect outcome("a +") == "expected a number, a name or text in quotes, but found nothing"
  expect outcome("(a") == "expected `)`, but found nothing"
  expect outcome("a ÷ 2") == "expected the end of the line, but found `÷ 2`"
  expect outcome("1.2.3") == "`1.2.3` isn't a number"
  expect outcome("\"km") == "the text has no closing quote"
  expect outcome("gcd(a)") == "expected gcd(x, y)"
  expect outcome("a != 1 != 3").starts_with("`!=` can't be chained")
}

test "kinds are checked even in a branch that isn't taken" {
  expect outcome("if a > 0 then 1 else min") == "expected a number, but found text"
  expect outcome("a > 0 or 1") == "expected a condition, but found a number"
  expect outcome("min < \"z\"") == "expected a number, but found text"
}

test "a long formula is read, and a very deep one is refused" {
  expect outcome("1" + " + 1".repeat(9999)) == "10000"
  expect parse(each("(", "-", "not ", "2^", "if ").repeat(5000)) fails TooDeep {}
}

table Token | source: Str {
  number    | "2"
  zero      | "0"
  name      | "a"
  text      | "min"
  plus      | "+"
  minus     | "-"
  over      | "/"
  power     | "^"
  less      | "<"
  equal     | "="
  both      | "and"
  opposite  | "not"
  choose    | "if a > 0 then"
  otherwise | "else"
  root      | "sqrt("
  whole     | "whole("
  comma     | ","
  open      | "("
  close     | ")"
}

test "whatever is accepted has a value of its kind, or a reason to have none" (
  tokens: List<Token>,
) {
  values: List<Value> = [:number(Number.of_int(3)), :number(Number.of_int(-2)), :text("km")]
  source = tokens.map(token => token.source).join(" ")
  var reader = Reader(source, names)
  parsed = reader.formula() catch _ { return }
  value = parsed.expr.evaluate(values) catch _ { return }
  expect parsed.kind == match value {
    :number(_) => Kind.number
    :text(_) => Kind.text
    :truth(_) => Kind.truth
  }
}
