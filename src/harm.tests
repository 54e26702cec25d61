// Writes one question in many ways, and looks for harm in what a student would be given. These
// tests say nothing about how the program avoids it.
import server/scenarios { run_command }
import ./command_helpers { with_exam }
import ./helpers { accepted, in_superscript, parse_question }
import ./looks { look }
import ./search

// Each name's value when `a` is 5 and no mistake is made.
table Origin | value: Int | is_changed: Bool {
  a          | 5          | false
  safe       | 6          | false
  slipped    | 10         | true
  later      | 11         | true
  renamed    | 11         | true
}

test "every student works from the number that the question gives" {
  origin = each(Origin.all)
  shown = each(`{given}`, `{2 * given - given}`)
  (steps, reveals, answer) = each(
    ("step x = given", "R", "x"),
    ("let kept = given\nstep x = kept", "R", "x"),
    ("step x = 0\nmistake m = given", `{x}`, "x"),
    ("step x = 0", `{given}`, "x"),
    ("step x = 0", "R", "given"),
  )

  made = accepted(
    """
      question q
      draw a from 5
      step safe = a + 1
      step slipped = 2 * a
        mistake m = 3 * a
      step later = slipped + 1
      let renamed = later
      let given = 1000 * {origin.name}
      ask {shown}
      {steps}
      step last = 0
        mistake m = 0.5
          reveals {reveals}
      answer \{{answer} + last}
      """,
    [5],
  )

  given = 1000 * origin.value
  if made is some(version) {
    wrong = version.choices[1]
    expect version.prompt == ["{given}"]
    expect wrong.text == "{given}.5" or wrong.reveals == ["{given}"]
  } else {
    expect origin.is_changed
  }
}

// A `let` or a `step` that adds two of the values above it. A mistake under a step takes any of
// those values and adds 1000, which is more than a correct one reaches, so no change cancels out.
data Link { is_step: Bool, left: Few, right: Few, slips: [Few?; 2] }
type Few = Int where 0 <= it <= 5
type Chain = List<Link> where 1 <= it.size <= 5

// Returns the position of the value that the mistake starts from, if it's under this link.
fn Link.slip(self, mistake: Int) -> Int? {
  if @is_step { @slips[mistake] } else { none }
}

fn Link.sum(self, above: [Int]) -> Int { above[@left % above.size] + above[@right % above.size] }

// The drawn value is v0, and the links are v1, v2 and so on.
fn chain_source(chain: [Link], shown: Str) -> Text {
  var text = "question q\ndraw v0 from 5\n"
  for at, link in chain {
    size = at + 1
    text.add(if link.is_step { "step" } else { "let" })
    text.add(" v{size} = v{link.left % size} + v{link.right % size}\n")
    for mistake in 0..2 {
      if link.slip(mistake) is some(from) {
        text.add("mistake m{mistake} = v{from % size} + 1000\n")
      }
    }
  }

  text
    + "ask \{{shown}}\nstep x = 0\nmistake m0 = 1\nreveals R\nmistake m1 = 2\nreveals R\nanswer \{x}"
}

fn chain_values(chain: [Link], mistake: Int?) -> List<Int> {
  var values: List<Int> = [5]
  for link in chain {
    slip = if mistake is some(made) { link.slip(made) } else { none }
    values.push(
      if slip is some(from) { values[from % values.size] + 1000 } else { link.sum(values) }
    )
  }

  values
}

test "a question is refused just when a mistake would change what it shows, from another line" (
  chain: Chain,
) {
  at = each(0..chain.size)
  (shown, is_itself) = each(
    ("X", true),
    ("(X) as fraction in brackets", true),
    ("X to 2 places with sign", true),
    ("X + v0", false),
    ("round(X)", false),
    (`if X > 999 then "large" else "small"`, false),
  )

  on_paper = chain_values(chain, none)[at + 1]
  is_changed = [0, 1].any(mistake => {
    hers = chain_values(chain, mistake)

    // She may ignore a hint, but if she does its step correctly she has to get what it says.
    (if is_itself { chain[at].sum(hers[..at + 1]) } else { hers[at + 1] }) != on_paper
  })

  made = accepted(chain_source(chain, shown.replace("X", "v{at + 1}")), [5])
  expect (made is none) == is_changed
}

// Ways to print the two roots p and q to one place.
table Printing | braces: Str                          | first: Str     | second: Str {
  places       | `{p to 1 place} or {q to 1 place}`   | "p"            | "q"
  negated      | `{-p to 1 place} or {-q to 1 place}` | "-p"           | "-q"
  called       | `{round(p, 1)} or {round(q, 1)}`     | "round(p, 1)"  | "round(q, 1)"
  rooted       | `{sqrt(p^2, 1)} or {sqrt(q^2, 1)}`   | "sqrt(p^2, 1)" | "sqrt(q^2, 1)"
  named        | `{near_p} or {near_q}`               | "near_p"       | "near_q"
  scaled       | `{10 * near_p} or {10 * near_q}`     | "10 * near_p"  | "10 * near_q"
}

test "two roots are never printed in both orders, however they're rounded and compared" {
  printing = each(Printing.all)
  as_printed = "{printing.first}, {printing.second}"
  plain = "min({as_printed}), max({as_printed})"
  compared = each(plain, "min(p, q), max(p, q)", "low, high", "p + q, p * q")
  hundredths = each(190..=210)

  made = accepted(
    """
      question q
      ask ?
      step p = 1.01
        mistake m = {hundredths} / 100
          reveals R
      step q = 3 - p
      step near_p = round(p, 1)
      step near_q = round(q, 1)
      let low = min(p, q)
      let high = max(p, q)
      answer {printing.braces}
      compare {compared}
      """,
    [],
  )

  if made is some(version) {
    roots = version.choices.map(choice => choice.text.words().map(word => Text(word)).sorted())
    expect roots[0] != roots[1]
  } else {
    expect compared != plain or 195 < hundredths < 205
  }
}

type Highest = Int where 2 <= it <= 5
type Order = as_drawn | sorted | rounded | rounded_and_noisy

test "each wording with just one answer is used once before any is used again" (
  seed: Text,
  highest: Highest,
  order: Order,
) {
  (noise, answer) = match order {
    :as_drawn => ("0", `{x} and {q}`)
    :sorted => ("0", `{min(x, q)} and {max(x, q)}`)
    :rounded => ("0", `{x to 1 place} and {q to 1 place}`)
    :rounded_and_noisy => ("0, 0.01", `{x to 1 place} and {q to 1 place}`)
  }

  asked = parse_question("""
    question roots
      draw p from 1 to {highest}
      draw q from 1 to {highest}
      draw noise from {noise}
      ask Which two numbers have the sum \{p + q} and the product \{p * q}?
      step x = p + noise
        mistake negated = -p
          reveals R
      answer {answer}
      compare min(x, q), max(x, q)
    """)

  pairs = highest * (highest + 1) / 2
  made = search.versions(asked, seed, pairs + 1)
  expect Set.of(made.variants[..pairs].map(version => version.prompt)).size == pairs
  expect made.different == pairs
}

type Spelling =
  | decimal
  | padded
  | with_commas
  | fraction
  | mixed
  | loosely_mixed
  | one_character
  | raised
  | percent

type Sign = plain | plus | hyphen | minus

data Amount {
  is_large: Bool,
  units: Units,
  quarters: Quarters,
  sign: Sign,
  spelling: Spelling,
  borrowed: Borrowed,  // How many of its units a mixed number writes as quarters.
}

type Units = Int where 1 <= it <= 2
type Quarters = Int where 0 <= it <= 3
type Borrowed = Int where 0 <= it <= 2

fn Amount.whole(self) -> Int {
  if @is_large { 1_000_000 * @units } else { @units }
}

fn Amount.size(self) -> Int { 4 * @whole() + @quarters }

fn Amount.value(self) -> Int {
  if @sign is :hyphen | :minus { -@size() } else { @size() }
}

fn Amount.text(self) -> Text {
  (whole, hundredths) = (@whole(), 25 * @quarters)
  borrowed = min(@borrowed, whole)
  (kept, top) = (whole - borrowed, 4 * borrowed + @quarters)
  digits = match @spelling {
    :decimal => "{whole}.{hundredths}"
    :padded => "{whole}.{hundredths}00"
    :with_commas => "{whole.with_commas()}.{hundredths}"
    :fraction => "{@size()}/4"
    :mixed => "{kept.with_commas()} {top}/4"
    :loosely_mixed => "{kept}  {top} \u{2215} 4"
    :one_character => "{whole}{["", "¼", "½", "¾"][@quarters]}"
    :raised => "{kept}{in_superscript(top)}\u{2044}₄"
    :percent => "{(25 * @size()).with_commas()}%"
  }

  ["", "+", "-", "−"][Int(@sign)] + digits
}

table Setting | before: Str | after: Str {
  bare        | ""          | ""
  unit        | ""          | " m²"
  money       | "$"         | ""
  equation    | "x₁ = "     | "."
}

test "two amounts in quotes are refused just when they're equal, however they're spelled" (
  first: Amount,
  other: Amount,
  setting: Setting,
) {
  second = each(other, Amount {
    ..first,
    spelling: other.spelling,
    sign: other.sign,
    borrowed: other.borrowed,
  })

  made = accepted(
    """
      question q
      ask ?
      step x = "{setting.before}{first.text()}{setting.after}"
        mistake m = "{setting.before}{second.text()}{setting.after}"
          reveals R
      answer \{x}
      """,
    [],
  )

  // "1¼" and "11/4" differ in value, but are refused for their look.
  is_alike = look(first.text()) == look(second.text())
  expect (made is none) == (first.value() == second.value() or is_alike)
}

// Each sign that NOTES.md lists, and some other ways to type one.
const signs = "= ≠ < > ≤ ≥ ≦ ≧ ≈ ± ≮ ≯ ≰ ≱ ≉ $ € != <= ⩽ ⩾ ＝ =\u{338} =±"

test "an amount has its value after any sign, and the sign still counts" (amount: Amount) {
  sign = each(signs.words().list())
  (other_sign, quarters, is_equal) = each(
    (sign, amount.quarters, true),
    (sign, (amount.quarters + 1) % 4, false),
    (if sign is "=" | "＝" { "≠" } else { "=" }, amount.quarters, false),
  )

  other = Amount { ..amount, quarters, spelling: :padded }
  made = accepted(
    """
      question q
      ask ?
      step x = "x {sign} {amount.text()}"
        mistake m = "x{other_sign}{other.text()}"
          reveals R
      answer \{x}
      """,
    [],
  )

  expect (made is none) == is_equal
}

table Space | text: Str {
  ordinary  | " "
  tab       | "\t"
  no_break  | "\u{a0}"
}

table Words | written: Str | printed: Str {
  nothing   | ""           | ""
  spaced    | "if  x:  "   | "if  x:"
  filled    | `{7} pens`   | "7 pens"
  hash      | "# note"     | "# note"
}

// A line of text as it's typed, with any spaces before its keyword and at least one after it.
data Typed { before: Few, after: Few, space: Space, words: Words }
type Block = List<Typed> where it.size <= 6 and it.any(line => line.words != :nothing)

// Instructions have no formulas.
fn typed_block(keyword: Str, block: [Typed]) -> Text {
  block
    .map(line => {
      words = if keyword == "ask" { line.words.written } else { line.words.printed }
      (before, after) =
        (line.space.text.repeat(line.before), line.space.text.repeat(line.after + 1))
      "{before}{keyword}{after}{words}\n# a comment\n"
    })
    .join("")
}

// Slides the lines to the left together, until one of them would lose some of its text.
fn printed_block(label: Str, block: [Typed]) -> Text {
  var lines = block.map(line => " ".repeat(line.after) + line.words.printed)
  while lines.all(line => line.is_empty() or line.starts_with(" ")) {
    lines = lines.map(line => Text(line.trim_prefix(" ")))
  }

  var text = ""
  for at, line in lines {
    start: Text = if at == 0 { label } else { " ".repeat(label.size) }
    text.add((start + line).trim_end() + "\n")
  }

  text
}

test "the instructions and each question line up on the page as they do in the file" (
  instructions: Block,
  first: Block,
  second: Block,
) with scenarios {
  rest = "step x = 1\nmistake m = 2\nreveals R\nanswer \{x}\n"
  text = typed_block("instructions", instructions)
    + "title Quiz\nquestion p\n{typed_block("ask", first)}{rest}"
    + "question q\n{rest}{typed_block("ask", second)}"

  with_exam(text, () => {
    (paper, key) = (run_command("papers in -n 1").stdout, run_command("key in -n 1").stdout)
    expect paper.contains("_\n\n{printed_block("", instructions)}\n1.")
    for (label, block) in [("1. ", first), ("2. ", second)] {
      question = "\n\n{printed_block(label, block)}\n   A) "
      expect paper.contains(question) and key.contains(question)
    }
  })
}
