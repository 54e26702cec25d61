import ./helpers { equation, numbers, parse_question }

fn worked(text: Str, drawn: [Int], run: Run) -> Text {
  work(parse_question(text), numbers(drawn), run).map(value => value.exact_text()).join(" ")
}

test "a mistake changes its own step, and the steps below carry on correctly" {
  expect worked(equation, [3, 5, 17], :correct) == "3 5 17 12 4"
  expect worked(equation, [3, 5, 17], :mistaken(0)) == "3 5 17 22 22/3"
  expect worked(equation, [3, 5, 17], :mistaken(1)) == "3 5 17 12 36"
}

test "a mistake that's listed under two steps changes both" {
  twice = equation.replace("require", "mistake kept-sign = -moved\nrequire")
  expect worked(twice, [3, 5, 17], :mistaken(0)) == "3 5 17 22 -22"
}

test "a condition is about the correct run, unless it's for every choice" {
  expect worked(equation, [3, 5, 18], :correct) fails Unfair { run: :correct, flaw: :unmet(11) }

  strict = equation.replace("whole(x)", "whole(x) in every choice")
  expect worked(strict, [3, 5, 17], :mistaken(0)) fails Unfair {
    run: :mistaken(0),
    flaw: :unmet(11),
  }

  expect worked(strict, [3, 6, 18], :mistaken(0)) == "3 6 18 24 8"
}

test "a formula with no value is blamed on its own line" {
  upside_down = equation.replace("moved * a", "a / moved")
  expect worked(upside_down, [3, 5, 5], :mistaken(1)) fails Unfair {
    run: :mistaken(1),
    flaw: :undefined(9, :division_by_zero),
  }
}
