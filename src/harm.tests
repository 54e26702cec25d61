// Writes one question in many ways, and looks for harm in what a student would be given. These
// tests say nothing about how the program avoids it.
import ./helpers { accepted }

// Ways to print the two roots p and q to one place.
table Printing | braces: Str                          | first: Str     | second: Str {
  places       | `{p to 1 place} or {q to 1 place}`   | "p"            | "q"
  negated      | `{-p to 1 place} or {-q to 1 place}` | "-p"           | "-q"
  called       | `{round(p, 1)} or {round(q, 1)}`     | "round(p, 1)"  | "round(q, 1)"
  rooted       | `{sqrt(p^2, 1)} or {sqrt(q^2, 1)}`   | "sqrt(p^2, 1)" | "sqrt(q^2, 1)"
  named        | `{near_p} or {near_q}`               | "near_p"       | "near_q"
  scaled       | `{10 * near_p} or {10 * near_q}`     | "10 * near_p"  | "10 * near_q"
}

test "two roots are never printed in both orders, however they're rounded and compared" {
  printing = each(Printing.all)
  as_printed = "{printing.first}, {printing.second}"
  plain = "min({as_printed}), max({as_printed})"
  compared = each(plain, "min(p, q), max(p, q)", "low, high", "p + q, p * q")
  hundredths = each(190..=210)

  made = accepted(
    """
      question q
      ask ?
      step p = 1.01
        mistake m = {hundredths} / 100
          reveals R
      step q = 3 - p
      step near_p = round(p, 1)
      step near_q = round(q, 1)
      let low = min(p, q)
      let high = max(p, q)
      answer {printing.braces}
      compare {compared}
      """,
    [],
  )

  if made is some(version) {
    roots = version.choices.map(choice => choice.text.words().map(word => Text(word)).sorted())
    expect roots[0] != roots[1]
  } else {
    expect compared != plain or 195 < hundredths < 205
  }
}
