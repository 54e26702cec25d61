fn value_of(text: Str) -> Text { spelled_number(text)?.exact_text() else "nothing" }

test "a mixed number is its whole part and its fraction" {
  expect value_of(each("1 1/2", "1½", "1 ½", " 1\u{2009}1\u{2044}2 ")) == "1.5"
  expect value_of(each("-2 3/4", "\u{2212}2¾", "- 2 ¾")) == "-2.75"
  expect value_of("1 000 ⅛") == "1000.125"
}

test "other spacing makes no difference to a number" {
  expect value_of(each("½", "1 / 2", "1 /2", "0.5 ", "+ 1/2")) == "0.5"
  expect value_of("- ½") == "-0.5" and value_of("11/2") == "5.5"
  expect value_of("1 000") == "1000" and value_of("1 500/3") == "500"
  expect value_of(each("", "half", "x 1/2", "1 -1/2", "1 1/0", "1,000", "50%")) == "nothing"
}
