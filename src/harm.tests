// Writes one question in many ways, and looks for harm in what a student would be given. These
// tests say nothing about how the program avoids it.
import ./helpers { accepted, in_superscript, parse_question }
import ./looks { look }
import ./search

// Ways to print the two roots p and q to one place.
table Printing | braces: Str                          | first: Str     | second: Str {
  places       | `{p to 1 place} or {q to 1 place}`   | "p"            | "q"
  negated      | `{-p to 1 place} or {-q to 1 place}` | "-p"           | "-q"
  called       | `{round(p, 1)} or {round(q, 1)}`     | "round(p, 1)"  | "round(q, 1)"
  rooted       | `{sqrt(p^2, 1)} or {sqrt(q^2, 1)}`   | "sqrt(p^2, 1)" | "sqrt(q^2, 1)"
  named        | `{near_p} or {near_q}`               | "near_p"       | "near_q"
  scaled       | `{10 * near_p} or {10 * near_q}`     | "10 * near_p"  | "10 * near_q"
}

test "two roots are never printed in both orders, however they're rounded and compared" {
  printing = each(Printing.all)
  as_printed = "{printing.first}, {printing.second}"
  plain = "min({as_printed}), max({as_printed})"
  compared = each(plain, "min(p, q), max(p, q)", "low, high", "p + q, p * q")
  hundredths = each(190..=210)

  made = accepted(
    """
      question q
      ask ?
      step p = 1.01
        mistake m = {hundredths} / 100
          reveals R
      step q = 3 - p
      step near_p = round(p, 1)
      step near_q = round(q, 1)
      let low = min(p, q)
      let high = max(p, q)
      answer {printing.braces}
      compare {compared}
      """,
    [],
  )

  if made is some(version) {
    roots = version.choices.map(choice => choice.text.words().map(word => Text(word)).sorted())
    expect roots[0] != roots[1]
  } else {
    expect compared != plain or 195 < hundredths < 205
  }
}

type Highest = Int where 2 <= it <= 5
type Order = as_drawn | sorted | rounded | rounded_and_noisy

test "each wording with just one answer is used once before any is used again" (
  seed: Text,
  highest: Highest,
  order: Order,
) {
  (noise, answer) = match order {
    :as_drawn => ("0", `{x} and {q}`)
    :sorted => ("0", `{min(x, q)} and {max(x, q)}`)
    :rounded => ("0", `{x to 1 place} and {q to 1 place}`)
    :rounded_and_noisy => ("0, 0.01", `{x to 1 place} and {q to 1 place}`)
  }

  asked = parse_question("""
    question roots
      draw p from 1 to {highest}
      draw q from 1 to {highest}
      draw noise from {noise}
      ask Which two numbers have the sum \{p + q} and the product \{p * q}?
      step x = p + noise
        mistake negated = -p
          reveals R
      answer {answer}
      compare min(x, q), max(x, q)
    """)

  pairs = highest * (highest + 1) / 2
  made = search.versions(asked, seed, pairs + 1)
  expect Set.of(made.variants[..pairs].map(version => version.prompt)).size == pairs
  expect made.different == pairs
}

type Spelling =
  | decimal
  | padded
  | with_commas
  | fraction
  | mixed
  | loosely_mixed
  | one_character
  | raised
  | percent

type Sign = plain | plus | hyphen | minus

data Amount {
  is_large: Bool,
  units: Units,
  quarters: Quarters,
  sign: Sign,
  spelling: Spelling,
  borrowed: Borrowed,  // How many of its units a mixed number writes as quarters.
}

type Units = Int where 1 <= it <= 2
type Quarters = Int where 0 <= it <= 3
type Borrowed = Int where 0 <= it <= 2

fn Amount.whole(self) -> Int {
  if @is_large { 1_000_000 * @units } else { @units }
}

fn Amount.size(self) -> Int { 4 * @whole() + @quarters }

fn Amount.value(self) -> Int {
  if @sign is :hyphen | :minus { -@size() } else { @size() }
}

fn Amount.text(self) -> Text {
  (whole, hundredths) = (@whole(), 25 * @quarters)
  borrowed = min(@borrowed, whole)
  (kept, top) = (whole - borrowed, 4 * borrowed + @quarters)
  digits = match @spelling {
    :decimal => "{whole}.{hundredths}"
    :padded => "{whole}.{hundredths}00"
    :with_commas => "{whole.with_commas()}.{hundredths}"
    :fraction => "{@size()}/4"
    :mixed => "{kept.with_commas()} {top}/4"
    :loosely_mixed => "{kept}  {top} \u{2215} 4"
    :one_character => "{whole}{["", "¼", "½", "¾"][@quarters]}"
    :raised => "{kept}{in_superscript(top)}\u{2044}₄"
    :percent => "{(25 * @size()).with_commas()}%"
  }

  ["", "+", "-", "−"][Int(@sign)] + digits
}

table Setting | before: Str | after: Str {
  bare        | ""          | ""
  unit        | ""          | " m²"
  money       | "$"         | ""
  equation    | "x₁ = "     | "."
}

test "two amounts in quotes are refused just when they're equal, however they're spelled" (
  first: Amount,
  other: Amount,
  setting: Setting,
) {
  second = each(other, Amount {
    ..first,
    spelling: other.spelling,
    sign: other.sign,
    borrowed: other.borrowed,
  })

  made = accepted(
    """
      question q
      ask ?
      step x = "{setting.before}{first.text()}{setting.after}"
        mistake m = "{setting.before}{second.text()}{setting.after}"
          reveals R
      answer \{x}
      """,
    [],
  )

  // "1¼" and "11/4" differ in value, but are refused for their look.
  is_alike = look(first.text()) == look(second.text())
  expect (made is none) == (first.value() == second.value() or is_alike)
}

// Each sign that NOTES.md lists, and some other ways to type one.
const signs = "= ≠ < > ≤ ≥ ≦ ≧ ≈ ± ≮ ≯ ≰ ≱ ≉ $ € != <= ⩽ ⩾ ＝ =\u{338} =±"

test "an amount has its value after any sign, and the sign still counts" (amount: Amount) {
  sign = each(signs.words().list())
  (other_sign, quarters, is_equal) = each(
    (sign, amount.quarters, true),
    (sign, (amount.quarters + 1) % 4, false),
    (if sign is "=" | "＝" { "≠" } else { "=" }, amount.quarters, false),
  )

  other = Amount { ..amount, quarters, spelling: :padded }
  made = accepted(
    """
      question q
      ask ?
      step x = "x {sign} {amount.text()}"
        mistake m = "x{other_sign}{other.text()}"
          reveals R
      answer \{x}
      """,
    [],
  )

  expect (made is none) == is_equal
}
