import ./helpers { equation, limited_question, parse_question }

fn entry(text: Str) -> Entry { Entry { line: 1, question: parse_question(text) } }

// Returns what the author is told when she asks for four versions.
fn advice(text: Str, patience: Int = 10_000) -> Text {
  asked = entry(text)
  drawn = search.versions(asked.question, "", 4, patience, survey_size: 1000) catch failure {
    return no_fair_draw(asked, failure.tally)
  }

  if drawn.tally.clash is some(clash) { return ambiguous(asked, clash) }
  warning(asked, drawn) else ""
}

const hopeless = `
  question hopeless
    draw n from 0 to 6
    ask What is {n / 2 to 0 places}, {n} times over?
    step x = 12 / n
      mistake same = if n = 2 then 6 else 12 / n + 0.01
        reveals R
    require n < 5
    answer {x to 1 place}
  `

test "a question with no fair draw has each reason counted" {
  expect advice(hopeless) == """
    `hopeless` has no fair draw. Every one was tried:
      2  line 3 would show a rounded number
      2  the condition on line 7 isn't met
      1  line 4 divides by zero
      1  the mistake `same` gives the same value as the correct solution
      1  the mistake `same` is printed the same as the correct solution
    """
}

test "choices that are equal only once they're rounded are reported as such" {
  roots = `
    question roots
      ask ?
      step x = 1.01
        mistake swapped = 1.96
          reveals R
      answer {x to 1 place} or {3 - x to 1 place}
      compare min(x, 3 - x), max(x, 3 - x)
    `
  expect advice(roots).ends_with(
    "1  the mistake `swapped` gives the same value as the correct solution, once both are rounded"
  )
}

test "a search that gave up doesn't say that there's no fair draw" {
  expect advice(equation + "\nrequire a > 9", patience: 50)
    .starts_with("`equation` had no fair draw among 50 tried of 7,560.")
}

test "a flaw that follows from a mistake names it" {
  expect advice(equation + "\nrequire moved = c - b in every choice")
    .contains("the condition on line 14 isn't met after the mistake `kept-sign`")
}

test "there's a warning if versions share numbers" {
  expect advice(equation) == ""
  expect advice(equation + "\nrequire a = 7 and b = 3 and c > 30")
    == "`equation` has only 2 different fair draws, so some versions share its numbers"
  expect advice("question q\nask ?\nstep x = 1\nmistake m = 2\nreveals R\nanswer \{x}") == ""
}

test "wording that doesn't settle the answer is explained" {
  message = advice(equation.replace(`+ {b}`, "+ b"))
  expect message.starts_with("`equation` can have the answer `x = ")
  expect message.contains("with the same wording. Does its `ask` leave out a number? ")
  expect message.ends_with("add the line `choices decide`.")
}

test "one answer that's written in two ways isn't ambiguous" {
  roots = `
    question roots
      draw p from 1 to 5
      draw q from 1 to 5
      ask Which two numbers have the sum {p + q} and the product {p * q}?
      step first = p
        mistake negated = -p
          reveals R
      answer {first} and {q}
      compare min(first, q), max(first, q)
    `
  expect advice(roots) == ""
}

test "a warning says so if the search gave up before it had tried every draw" {
  narrow = equation
    .replace("  ask", "  draw unused from 1 to 10^20\n  ask")
    .replace("1 to 9", "7")
    .replace("0 to 20", "3")
    .replace("1 to 40", "31")
  expect advice(narrow, patience: 50)
    == "`equation` has only 1 different fair draw among 51 tried of 100000000000000000000, so some versions share its numbers"

  asked = entry(narrow)
  expect summary(asked, search.versions(asked.question, "", 1, survey_size: 10).tally)
    .ends_with("9  the same question as another draw\n")
}

test "a left-out mistake that gives a wrong choice is named, with the one that's offered" {
  // Only 2/3 + 2/5 has numerators whose sum is their product.
  text = `
    question fractions
      draw a from 1, 2
      ask Work out {a}/3 + 2/5.
      step top = 5 * a + 6
        mistake kept-numerators = a + 2
          reveals R
        mistake kept-first = a
          reveals R
        mistake multiplied = a * 2
          reveals R
      answer {top / 15 as fraction}
    `
  asked = Entry { line: 1, question: limited_question(text, 2) }
  expect summary(asked, search.versions(asked.question, "", 1, survey_size: 10).tally) == """
    fractions: 2 choices; fair draws: 1 among all 2
      1  the left-out mistake `multiplied` gives the same value as the mistake `kept-numerators`

    """
}
