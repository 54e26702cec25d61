import ./problems { Problem }
import ./reader { Binding }

const names: Names = Map.of_pairs([
  ("a", Binding { position: 0, kind: :number }),
  ("who", Binding { position: 1, kind: :text }),
])

fn values(a: Str) -> List<Value> {
  [:number(Number.parse(a) else panic("not a number")), :text("Zoë")]
}

// Returns the filled-in text, or else what's wrong with it.
fn filled(text: Str, a: Str) -> Text {
  parsed = Wording.parse(text, names) catch Problem(wrong) { return wrong.message }
  parsed.fill(values(a))
}

test "blanks are filled in, and all else is kept" {
  expect filled(`{who} ran {2 * a} km in race #1.`, "1.25") == "Zoë ran 2.5 km in race #1."
  expect filled(`{{{a}, { a + 1 }}}`, "1") == `{1, 2}`
  expect filled(`{if a = 1 then "cat}" else "cats"}`, "1") == "cat}"
}

test "notations" {
  expect filled(`{a} {a as fraction} {a to 2 places}`, "3/2") == "1.5 3/2 1.50"
  expect filled(`{a} {a to 1 place} {a to 0 places}`, "-2/3") == "-2/3 -0.7 -1"
}

test "signs" {
  expect filled(`x {a with sign}, x {-a with sign}`, "4") == "x + 4, x - 4"
  expect filled(`x {a to 1 place with sign}`, "-0.01") == "x + 0.0"
  expect filled(`{a in brackets} {-a in brackets} {a / 3 in brackets}`, "4") == "4 (-4) (4/3)"
}

test "a blank that's wrong is explained" {
  expect filled(`{a`, "1") == "expected `}`, but found nothing"
  expect filled(`a}`, "1").starts_with("this `}` has no")
  expect filled(`{a > 1}`, "1") == "a condition can't be printed"
  expect filled(`{who with sign}`, "1") == "expected `}`, but found `with sign}`"
  expect filled(`{a to a places}`, "1") == "expected a whole number of places, from 0 to 10000"
}

test "rounding is noticed only where it loses something" {
  price = Wording.parse(`{a to 2 places} or {a / 3}`, names)
  expect not price.rounds(values("1.5"))
  expect price.rounds(values("1.505"))
}

test "a formula is written out with its values" {
  var input = Reader(`if who = "a" then 1 - a^2 else 0`, names)
  expect substituted(input.formula(), values("-3")) == `if "Zoë" = "a" then 1 - (-3)^2 else 0`
}

test "a name by itself needs no brackets" {
  var input = Reader("a", names)
  expect substituted(input.formula(), values("-3")) == "-3"
}
