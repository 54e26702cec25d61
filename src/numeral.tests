// An amount in quotes counts by its value, so two spellings of one amount can't both be choices.
import server/scenarios { CommandResult, run_command }
import ./command_helpers { with_exam }
import ./helpers { accepted, in_superscript, with_one_mistake }
import ./solution { Unfair }

fn value_of(text: Str) -> Text { spelled_number(text)?.exact_text() else "nothing" }

test "a mixed number is its whole part and its fraction" {
  expect value_of(each("1 1/2", "1½", "1 ½", " 1\u{2009}1\u{2044}2 ")) == "1.5"
  expect value_of(each("-2 3/4", "\u{2212}2¾", "- 2 ¾")) == "-2.75"
  expect value_of("1 000 ⅛") == "1000.125"
}

test "a mixed number's fraction can be improper, or have spaces around its bar" {
  expect value_of(each("1 3/2", "1 3 / 2", "2 1/ 2", "0 5/2")) == "2.5" and value_of("2 5/5") == "3"
  expect value_of("-1 3/2") == "-2.5" and value_of("-0 3/2") == "-1.5"
  expect value_of("1 500/4") == "126" and value_of("1 1/1 000") == "1.001"
}

test "other spacing makes no difference to a number" {
  expect value_of(each("½", "1 / 2", "1 /2", "0.5 ", "+ 1/2")) == "0.5"
  expect value_of("- ½") == "-0.5" and value_of("11/2") == "5.5"
  expect value_of("1 000") == "1000"
  expect value_of(each("", "half", "x 1/2", "1 -1/2", "1 1/0", "50%")) == "nothing"
}

test "a comma only groups thousands" {
  expect value_of("1,000") == "1000" and value_of("-12,345,678.5") == "-12345678.5"
  expect value_of(each("1,5", "1,0000", "1, 000", "1,")) == "nothing"
}

fn are_equal(a: Str, b: Str) -> Bool { with_plain_number(a) == with_plain_number(b) }

test "one number has its value, whatever stands beside it" {
  (a, b) = each(
    (".5", "50 %"),
    ("-0", "0"),
    ("x² ≥ −½", "x² ≥ -0.50"),
    ("£.50 each", "£0.5 each"),
    ("25% off", "1/4 off"),
    ("¹/₂ cup", "2/4 cup"),
  )
  expect are_equal(a, b)
}

test "what only looks like one number isn't read as one" {
  (a, b) = each(
    ("√2/2", "√3/3"),
    ("x^2/2", "x^3/3"),
    ("x²/2", "x³/3"),
    ("ln 2/2", "ln 3/3"),
    ("2/2³", "3/3³"),
    ("2/2ⁿ", "3/3ⁿ"),
    ("2/2^n", "3/3^n"),
    ("2/2!", "3/3!"),
    ("3²/4", "3.5"),
    ("10²", "102.0"),
    ("1/2/2027", "2/4/2027"),
    ("Figure 1.1", "Figure 1.10"),
    ("0.5 m", "1/2 km"),
    ("x < 2", "x > 2"),
    ("5%", "5"),
  )
  expect not are_equal(a, b)
}

test "any text can be read" (text: Text) { _ = with_plain_number(text) }

test "a number in quotes keeps its value beside a unit, or with commas or a percent sign" {
  (correct, mistaken) = each(
    ("1,000", "1000"),
    ("50%", "0.5"),
    ("0.5 m", "1/2 m"),
    ("$5", "$5.00"),
    ("1¹\u{2044}₂", "3/2"),
  )
  expect with_one_mistake("\"{correct}\"", "\"{mistaken}\"", `{x}`) fails Unfair {
    run: :mistaken(0),
    flaw: :same_value(:correct),
  }
}

const mixed = `
  question mixed
    ask Work out 1 3/4 + 3/4.
    step sum = "2 1/2"
      mistake not-regrouped = "1 3/2"
        reveals Didn't carry the whole.
    answer {sum}
  `

test "a mixed number with an improper fraction can't stand beside its equal" with scenarios {
  stderr = """
    in:1: `mixed` has no fair draw. Every one was tried:
      1  the mistake `not-regrouped` gives the same value as the correct solution

    """
  with_exam(each(mixed, mixed.replace("2 1/2", "3").replace("1 3/2", "2 5/5")), () => {
    expect run_command("key in -n 1") == CommandResult { exit_code: 1, stderr }
  })
}

test "a mixed number with an improper fraction isn't read with its digits run together"
    with scenarios {
  with_exam(mixed.replace("2 1/2", "6.5"), () => {
    result = run_command("key in -n 1")
    expect result.exit_code == 0 and result.stdout.contains(") 1 3/2  [mistake: not-regrouped]")
  })
}

const domain = `
  question domain
    ask Where is 1/(2x - 1) defined?
    step where = "x ≠ 1/2"
      mistake decimal = "x ≠ 0.5"
        reveals Wrote a decimal.
    answer {where}
  `

test "a fraction can't stand beside its decimal after a sign such as ≠" with scenarios {
  stderr = """
    in:1: `domain` has no fair draw. Every one was tried:
      1  the mistake `decimal` gives the same value as the correct solution

    """
  with_exam(domain.replace("≠", each("≠", "≦", "≧", "= ±")), () => {
    expect run_command("key in -n 1") == CommandResult { exit_code: 1, stderr }
  })
}

test "an amount has its value after a sign that's struck through" with scenarios {
  text = `
    question bound
      draw other from "x ≮ 1.5", "x≮1 1 / 2", "x ≮ 150%", "x < 3/2", "x ≮ 11/2", "x ≮ -1 1/2"
      ask Which says that x isn't below 3/2, unlike {other}?
      step said = "x ≮ 3/2"
        mistake misread = other
          reveals Misread it.
      answer {said}
    `
  stdout = """
    bound: 2 choices; fair draws: 3 among all 6
      3  the mistake `misread` gives the same value as the correct solution

    """
  with_exam(text, () => {
    expect run_command("check in -n 1") == CommandResult { stdout }
  })
}

type Spelling =
  | decimal
  | padded
  | with_commas
  | fraction
  | mixed
  | loosely_mixed
  | one_character
  | raised
  | percent

type Sign = plain | plus | hyphen | minus

data Amount {
  is_large: Bool,
  units: Units,
  quarters: Quarters,
  sign: Sign,
  spelling: Spelling,
  borrowed: Borrowed,  // How many of its units a mixed number writes as quarters.
}

type Units = Int where 1 <= it <= 2
type Quarters = Int where 0 <= it <= 3
type Borrowed = Int where 0 <= it <= 2

fn Amount.whole(self) -> Int {
  if @is_large { 1_000_000 * @units } else { @units }
}

fn Amount.size(self) -> Int { 4 * @whole() + @quarters }

fn Amount.value(self) -> Int {
  if @sign is :hyphen | :minus { -@size() } else { @size() }
}

fn Amount.text(self) -> Text {
  (whole, hundredths) = (@whole(), 25 * @quarters)
  borrowed = min(@borrowed, whole)
  (kept, top) = (whole - borrowed, 4 * borrowed + @quarters)
  digits = match @spelling {
    :decimal => "{whole}.{hundredths}"
    :padded => "{whole}.{hundredths}00"
    :with_commas => "{whole.with_commas()}.{hundredths}"
    :fraction => "{@size()}/4"
    :mixed => "{kept.with_commas()} {top}/4"
    :loosely_mixed => "{kept}  {top} \u{2215} 4"
    :one_character => "{whole}{["", "¼", "½", "¾"][@quarters]}"
    :raised => "{kept}{in_superscript(top)}\u{2044}₄"
    :percent => "{(25 * @size()).with_commas()}%"
  }

  ["", "+", "-", "−"][Int(@sign)] + digits
}

table Setting | before: Str | after: Str {
  bare        | ""          | ""
  unit        | ""          | " m²"
  money       | "$"         | ""
  equation    | "x₁ = "     | "."
}

test "two amounts in quotes are refused just when they're equal, however they're spelled" (
  first: Amount,
  other: Amount,
  setting: Setting,
) {
  second = each(other, Amount {
    ..first,
    spelling: other.spelling,
    sign: other.sign,
    borrowed: other.borrowed,
  })

  made = accepted(
    """
      question q
      ask ?
      step x = "{setting.before}{first.text()}{setting.after}"
        mistake m = "{setting.before}{second.text()}{setting.after}"
          reveals R
      answer \{x}
      """,
    [],
  )

  // "1¼" and "11/4" differ in value, but are refused for their look.
  is_alike = look(first.text()) == look(second.text())
  expect (made is none) == (first.value() == second.value() or is_alike)
}

// Each sign that NOTES.md lists, and some other ways to type one.
const signs = "= ≠ < > ≤ ≥ ≦ ≧ ≈ ± ≮ ≯ ≰ ≱ ≉ $ € != <= ⩽ ⩾ ＝ =\u{338} =±"

test "an amount has its value after any sign, and the sign still counts" (amount: Amount) {
  sign = each(signs.words().list())
  (other_sign, quarters, is_equal) = each(
    (sign, amount.quarters, true),
    (sign, (amount.quarters + 1) % 4, false),
    (if sign is "=" | "＝" { "≠" } else { "=" }, amount.quarters, false),
  )

  other = Amount { ..amount, quarters, spelling: :padded }
  made = accepted(
    """
      question q
      ask ?
      step x = "x {sign} {amount.text()}"
        mistake m = "x{other_sign}{other.text()}"
          reveals R
      answer \{x}
      """,
    [],
  )

  expect (made is none) == is_equal
}
