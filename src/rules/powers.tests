// In an `ask` or a `reveals`, a negative number or a fraction is in brackets before a power.
import server/scenarios { CommandResult, run_command }
import ../command_helpers { with_exam }
import ../helpers { accepted, in_superscript, texts, variant_of }
import ../reader { Names, Reader }

const powers = `
  question negative
    draw a from -3
    ask Work out {a}².
    step s = a^2
      mistake kept-minus = -(a^2)
        reveals Took {a}² to be negative.
    answer {s}

  question fraction
    draw f from 2/3
    draw d from 2.5
    draw b from -4
    ask Work out {f}^2 + {d}² {b with sign}².
    step s = f^2
      mistake top-only = 4 / 3
        reveals Squared only the top of {f}.
    answer {s + d^2 - b^2 as fraction}
  `

test "a negative number or a fraction is in brackets before a power" with scenarios {
  stdout = """
    Exam
    Version 1 (code BF71A5)

    Name: ________________________________________

    1. Work out (-3)².

       A) 9
       B) -9

    2. Work out (2/3)^2 + 2.5² - 4².

       A) -101/12
       B) -335/36
    \u{c}
    Exam
    Key to version 1 (code BF71A5)

    Answers: 1-A  2-B

    1. Work out (-3)².

       A) 9  [correct]
            s = a^2 = (-3)^2 = 9
       B) -9  [mistake: kept-minus]
          Took (-3)² to be negative.
            s = -(a^2) = -((-3)^2) = -9  (should be a^2)

    2. Work out (2/3)^2 + 2.5² - 4².

       A) -101/12  [mistake: top-only]
          Squared only the top of 2/3.
            s = 4 / 3 = 4/3  (should be f^2)
       B) -335/36  [correct]
            s = f^2 = (2/3)^2 = 4/9

    """
  with_exam(powers, () => {
    expect run_command("print in -n 1") == CommandResult { stdout }
  })
}

test "a superscript letter needs `in brackets`, and so does an answer's power" with scenarios {
  instructions = "instructions  Rules:\ninstructions\ninstructions\t\t\t\tNo calculators.\n"
  text = `
    question power
      draw a from -3
      draw p from "²"
      ask With n = 2, work out {a in brackets}ⁿ, which is {a}{p} and not {a}ⁿ.
      step base = -a
        mistake doubled = 2 * a
          reveals Wrote {base}² for {a}².
      answer {base in brackets}²
      compare base^2
    `
  stdout = """
    Exam
    Version 1 (code 067EF5)

    Name: ________________________________________

    Rules:

      No calculators.

    1. With n = 2, work out (-3)ⁿ, which is (-3)² and not -3ⁿ.

       A) (-6)²
       B) 3²
    \u{c}
    Exam
    Key to version 1 (code 067EF5)

    Answers: 1-B

    1. With n = 2, work out (-3)ⁿ, which is (-3)² and not -3ⁿ.

       A) (-6)²  [mistake: doubled]
          Wrote (-6)² for (-3)².
            base = 2 * a = 2 * (-3) = -6  (should be -a)
       B) 3²  [correct]
            base = -a = -(-3) = 3

    """
  with_exam(instructions + text, () => {
    expect run_command("print in -n 1") == CommandResult { stdout }
  })
}

test "only a plain number straight before a power is put in brackets, and never in an answer" {
  (written, printed) = each(
    (`{a}² {a}^2 {a to 1 place}⁻¹ {a / 2 as fraction}³`, "(-3)² (-3)^2 (-3.0)⁻¹ (-3/2)³"),
    (`{-a}² {-a / 2}² {a / 100 to 2 places}²`, "3² 1.5² (-0.03)²"),
    (`{a in brackets}² ({a})² x {a with sign}²`, "(-3)² (-3)² x - 3²"),
    (`{a} ² {a} ^ 2 {a}x² {a}{-a}² {a}₂ {a}° {a}ⁿ {a}`, "-3 ² -3 ^ 2 -3x² -33² -3₂ -3° -3ⁿ -3"),
    (`{"-3"}² 2^{a} {a}{{^}}`, `-3² 2^-3 -3{^}`),
  )

  made = variant_of(
    "question q\ndraw a from -3\nask {written}\nstep x = a\nmistake m = 2 / a\nreveals {written}\n"
      + `answer {x}²`,
    [-3],
  )

  expect made.prompt == [printed] and made.choices[1].reveals == [printed]
  expect texts(made) == ["-3²", "-2/3²"]
}

type Digit = Int where -9 <= it <= 9
type Bottom = Int where 1 <= it <= 6
type Exponent = Int where -12 <= it <= 12

// Works out a line of print as it stands, where a power comes before a minus or a fraction's bar.
fn worked_out(printed: Str, power: Str, exponent: Int) -> Text {
  no_names: Names = Map()
  source = printed.replace(power, "^{exponent}")
  var input = Reader(source, no_names)
  input.formula().expr.evaluate([]).exact_text()
}

test "a power in the wording comes to what the key says, whatever its base" (
  top: Digit,
  bottom: Bottom,
  exponent: Exponent,
) {
  plus = if exponent < 0 { "" } else { "⁺" }
  power = each("^{exponent}", in_superscript(exponent), plus + in_superscript(exponent))
  base = each(`{a}`, `{a as fraction}`, `{a to 2 places}`, `{a in brackets}`, `({a})`)

  // The power can come from braces too, as it does when it's drawn.
  written = base + each(power, `{power}`, `{""}` + power)
  made = accepted(
    """
      question q
      let a = {top} / {bottom}
      let power = "{power}"
      ask {written}
      step x = a^{exponent}
        mistake m = a^{exponent} + 1
          reveals {written}
      answer \{x}
      """,
    [],
  )

  if made is some(version) {
    expect worked_out(version.prompt[0], power, exponent) == version.choices[0].text
    expect version.choices[1].reveals == version.prompt
  } else {
    expect (top == 0 and exponent <= 0) or (base.contains("places") and 100 * top % bottom != 0)
  }
}
