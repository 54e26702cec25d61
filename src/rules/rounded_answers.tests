// If an answer rounds, its choices also have to differ by the numbers that a student sees.
import server/scenarios { CommandResult, run_command }
import ../command_helpers { with_exam }
import ../helpers { accepted, area, refusal, texts, with_one_mistake }
import ../solution { Unfair }

const same_once_rounded = Unfair { run: :mistaken(0), flaw: :same_once_rounded(:correct) }

test "choices that are equal as they're printed are unfair, though their exact values differ" {
  // "1.0 or 2.0", and "2.0 or 1.0".
  roots = `{x to 1 place} or {3 - x to 1 place}` + "\ncompare min(x, 3 - x), max(x, 3 - x)"
  expect with_one_mistake("1.01", "1.96", roots) fails same_once_rounded
  expect texts(with_one_mistake("1.01", "1.94", roots)) == ["1.0 or 2.0", "1.9 or 1.1"]

  // "1.0 × 10^3", and "10.0 × 10^2".
  scientific =
    `{x to 1 place} × 10^{if x < 5 then 3 else 2}` + "\ncompare x * 10^(if x < 5 then 3 else 2)"
  expect with_one_mistake("1", "9.96", scientific) fails same_once_rounded
}

test "rounding counts even if the answer has just one value" {
  // "30°" and "390°".
  angle = `{x to 0 places}°` + "\ncompare mod(x, 360)"
  expect with_one_mistake("30.1", "390.2", angle) fails same_once_rounded
}

test "choices aren't equal once rounded if a student can see that they differ" {
  exact_too = `{x} (about {x to 0 places})` + "\ncompare x"
  expect texts(with_one_mistake("1.1", "1.2", exact_too)) == ["1.1 (about 1)", "1.2 (about 1)"]

  closer_too = `{x to 0 places}, or {x to 1 place}` + "\ncompare x"
  expect texts(with_one_mistake("1.11", "1.21", closer_too)) == ["1, or 1.1", "1, or 1.2"]

  no_value = `{10 * x}/{x - 1 to 0 places}` + "\ncompare (10 * x)^2 / (x - 1)"
  expect texts(with_one_mistake("1.1", "1.2", no_value)) == ["11/0", "12/0"]
}

// Says what's wrong with `area` once it has this `answer` and `compare`.
fn complaint(answer: Str, compared: Str) -> Text {
  refusal(area.replace(`{area}`, "{answer}\ncompare {compared}")) else "nothing"
}

test "if the answer rounds, `compare` can't look past what it shows" {
  expect complaint(`{area / 9 to 1 place} by {w}`, "area * w")
    .starts_with("8: the answer shows a rounded number, so `compare` can't use `area`")
  expect complaint(`{round(area / 9)} by {w}`, "area * w").starts_with("8: ")
  expect complaint(`{area / 9 to 1 place} by {w}`, "(area / 9) * h") == "nothing"
  expect complaint(`{area / 9} by {w}`, "area * w") == "nothing"
}

test "a `compare` that's refused is reported at its own line" with scenarios {
  text = `
    question tile
      draw w from 2 to 9
      ask A floor is {w} m square. Give a ninth of its area, and its side.
      step area = w * w
        mistake doubled = 2 * w
          reveals Doubled the side.
      answer {area / 9 to 1 place} by {w}
      compare area * w
    `
  stderr = "in:8: the answer shows a rounded number, so `compare` can't use `area` here: "
    + "build it from the formulas in the answer's braces, each written the same way, "
    + "and in brackets if it has an operator\n"
  with_exam(text, () => {
    expect run_command("key in") == CommandResult { exit_code: 1, stderr }
  })
}

// Ways to print the two roots p and q to one place.
table Printing | braces: Str                          | first: Str     | second: Str {
  places       | `{p to 1 place} or {q to 1 place}`   | "p"            | "q"
  negated      | `{-p to 1 place} or {-q to 1 place}` | "-p"           | "-q"
  called       | `{round(p, 1)} or {round(q, 1)}`     | "round(p, 1)"  | "round(q, 1)"
  rooted       | `{sqrt(p^2, 1)} or {sqrt(q^2, 1)}`   | "sqrt(p^2, 1)" | "sqrt(q^2, 1)"
  named        | `{near_p} or {near_q}`               | "near_p"       | "near_q"
  scaled       | `{10 * near_p} or {10 * near_q}`     | "10 * near_p"  | "10 * near_q"
}

test "two roots are never printed in both orders, however they're rounded and compared" {
  printing = each(Printing.all)
  as_printed = "{printing.first}, {printing.second}"
  plain = "min({as_printed}), max({as_printed})"
  compared = each(plain, "min(p, q), max(p, q)", "low, high", "p + q, p * q")
  hundredths = each(190..=210)

  made = accepted(
    """
      question q
      ask ?
      step p = 1.01
        mistake m = {hundredths} / 100
          reveals R
      step q = 3 - p
      step near_p = round(p, 1)
      step near_q = round(q, 1)
      let low = min(p, q)
      let high = max(p, q)
      answer {printing.braces}
      compare {compared}
      """,
    [],
  )

  if made is some(version) {
    roots = version.choices.map(choice => choice.text.words().map(word => Text(word)).sorted())
    expect roots[0] != roots[1]
  } else {
    expect compared != plain or 195 < hundredths < 205
  }
}
