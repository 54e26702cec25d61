import ./problems { Problem }
import ./reader { Binding, Names }

const names: Names = Map.of_pairs([("a", Binding { position: 0, kind: :number })])

fn parse(source: Str) -> Pool {
  var input = Reader(source, names)
  Pool.parse(edit input).0
}

// Lists the pool's values, or else says what's wrong with it.
fn contents(source: Str) -> Text {
  parsed = parse(source) catch Problem(wrong) { return wrong.message }
  var values = List<Text>()
  for index in 0..(parsed.count().to_u64() else panic("too many to list")) {
    values.push(parsed.value_at(Nat.from_u64(index)).exact_text())
  }

  values.join(" ")
}

test "a range has both its ends, and nothing past them" {
  expect contents("-2 to 2") == "-2 -1 0 1 2"
  expect contents("3 to 3") == "3"
  expect contents("0.1 to 0.3 by 0.1") == "0.1 0.2 0.3"
  expect contents("10 to 39 by 10") == "10 20 30"
  expect contents("1/3 to 1 by 1/3") == "1/3 2/3 1"
  expect parse("1 to 10^30").count().decimal() == "1" + "0".repeat(30)
}

test "a list holds numbers or text" {
  expect contents("2, 3, -1/2") == "2 3 -0.5"
  expect contents(`"Ann", "Bo"`) == "Ann Bo"
}

test "a pool that's wrong is explained" {
  expect contents("9 to 1") == "the range is empty: put its lower end first"
  expect contents("1 to 9 by {each(0, -1)}") == "the number after `by` has to be above 0"
  expect contents("1 to a").starts_with("what's drawn from can't depend on another name")
  expect contents("1, 1/0") == "`1/0` divides by zero"
  expect contents(`1, "two"`) == "expected a number, but found text"
  expect contents("1 < 2") == "only numbers and text can be drawn"
}

type Quarters = Int where -40 <= it <= 40
type Spacing = Int where 1 <= it <= 12

test "a range holds what counting up by hand would reach" (
  low: Quarters,
  high: Quarters,
  by: Spacing,
) {
  if high < low { return }
  var expected = List<Text>(), next = low + 0
  while next <= high {
    expected.push("{F64(next) / 4.0}")
    next += by
  }

  expect contents("{low}/4 to {high}/4 by {by}/4") == expected.join(" ")
}
