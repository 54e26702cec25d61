fn value_of(text: Str) -> Text { spelled_number(text)?.exact_text() else "nothing" }

test "a mixed number is its whole part and its fraction" {
  expect value_of(each("1 1/2", "1½", "1 ½", " 1\u{2009}1\u{2044}2 ")) == "1.5"
  expect value_of(each("-2 3/4", "\u{2212}2¾", "- 2 ¾")) == "-2.75"
  expect value_of("1 000 ⅛") == "1000.125"
}

test "a mixed number's fraction can be improper, or have spaces around its bar" {
  expect value_of(each("1 3/2", "1 3 / 2", "2 1/ 2", "0 5/2")) == "2.5" and value_of("2 5/5") == "3"
  expect value_of("-1 3/2") == "-2.5" and value_of("-0 3/2") == "-1.5"
  expect value_of("1 500/4") == "126" and value_of("1 1/1 000") == "1.001"
}

test "other spacing makes no difference to a number" {
  expect value_of(each("½", "1 / 2", "1 /2", "0.5 ", "+ 1/2")) == "0.5"
  expect value_of("- ½") == "-0.5" and value_of("11/2") == "5.5"
  expect value_of("1 000") == "1000"
  expect value_of(each("", "half", "x 1/2", "1 -1/2", "1 1/0", "50%")) == "nothing"
}

test "a comma only groups thousands" {
  expect value_of("1,000") == "1000" and value_of("-12,345,678.5") == "-12345678.5"
  expect value_of(each("1,5", "1,0000", "1, 000", "1,")) == "nothing"
}

fn are_equal(a: Str, b: Str) -> Bool { with_plain_number(a) == with_plain_number(b) }

test "one number has its value, whatever stands beside it" {
  (a, b) = each(
    (".5", "50 %"),
    ("-0", "0"),
    ("x² ≥ −½", "x² ≥ -0.50"),
    ("£.50 each", "£0.5 each"),
    ("25% off", "1/4 off"),
    ("¹/₂ cup", "2/4 cup"),
  )
  expect are_equal(a, b)
}

test "what only looks like one number isn't read as one" {
  (a, b) = each(
    ("√2/2", "√3/3"),
    ("x^2/2", "x^3/3"),
    ("x²/2", "x³/3"),
    ("ln 2/2", "ln 3/3"),
    ("2/2³", "3/3³"),
    ("2/2ⁿ", "3/3ⁿ"),
    ("2/2^n", "3/3^n"),
    ("2/2!", "3/3!"),
    ("3²/4", "3.5"),
    ("10²", "102.0"),
    ("1/2/2027", "2/4/2027"),
    ("Figure 1.1", "Figure 1.10"),
    ("0.5 m", "1/2 km"),
    ("x < 2", "x > 2"),
    ("5%", "5"),
  )
  expect not are_equal(a, b)
}

test "any text can be read" (text: Text) { _ = with_plain_number(text) }
