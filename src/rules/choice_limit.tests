// With `--choices`, a question offers only its first mistakes, and one that's left out can't lead
// to a wrong choice.
import server/scenarios { CommandResult, run_command }
import ../command_helpers { every_command, run_on, with_exam }
import ../helpers { agreeing_mistakes, limited_question, texts }
import ../solution { Flaw, Run, Unfair }
import ../variant { Variant }

const quiz = `
  title Quiz
  versions 2
  question area
    draw w from 7 to 9
    draw h from 11 to 19
    ask A rectangle is {w} cm by {h} cm. What is its area?
    step area = w * h
      mistake perimeter = 2 * (w + h)
        reveals Found the perimeter.
      mistake halved = w * h / 2
        reveals Halved, as for a triangle.
      mistake added = w + h
        reveals Added the sides.
    require whole(area) in every choice
    answer {area} cm²
  question fractions
    draw b from 3, 5, 7
    draw d from 4, 8
    ask Work out 1/{b} + 1/{d}.
    step top = b + d
      mistake added = 2
        reveals Added the tops, and added the bottoms.
    step bottom = b * d
      mistake added = b + d
      mistake one-bottom = b
        reveals Kept the first bottom.
      mistake other-bottom = d
        reveals Kept the second bottom.
    answer {top / bottom as fraction}
  question square
    draw n from 4 to 12
    ask Work out {n}².
    step y = n * n
      mistake doubled = 2 * n
        reveals Doubled {n}.
      mistake cubed = n^3
        reveals Cubed {n}.
      mistake took-root = sqrt(n)
        reveals Took the square root of {n}.
    answer {y}
  question negative
    draw n from 2 to 9
    ask Work out 0 - (-{n}).
    step y = n
      mistake kept-sign = -n
        reveals Kept the minus.
    answer {y}
  `

test "the papers and keys have each question's first mistakes" with scenarios {
  stdout = """
    Quiz
    Version 1 (code 15C302)

    Name: ________________________________________

    1. A rectangle is 8 cm by 14 cm. What is its area?

       A) 112 cm²
       B) 56 cm²
       C) 44 cm²

    2. Work out 1/7 + 1/4.

       A) 11/28
       B) 11/7
       C) 2/11

    3. Work out 10².

       A) 20
       B) 100
       C) 1000

    4. Work out 0 - (-2).

       A) 2
       B) -2
    \u{c}
    Quiz
    Version 2 (code 9ED238)

    Name: ________________________________________

    1. A rectangle is 8 cm by 18 cm. What is its area?

       A) 52 cm²
       B) 72 cm²
       C) 144 cm²

    2. Work out 1/3 + 1/4.

       A) 2/7
       B) 7/12
       C) 7/3

    3. Work out 7².

       A) 49
       B) 14
       C) 343

    4. Work out 0 - (-4).

       A) 4
       B) -4
    \u{c}
    Quiz
    Key to version 1 (code 15C302)

    Answers: 1-A  2-A  3-B  4-A

    1. A rectangle is 8 cm by 14 cm. What is its area?

       A) 112 cm²  [correct]
            area = w * h = 8 * 14 = 112
       B) 56 cm²  [mistake: halved]
          Halved, as for a triangle.
            area = w * h / 2 = 8 * 14 / 2 = 56  (should be w * h)
       C) 44 cm²  [mistake: perimeter]
          Found the perimeter.
            area = 2 * (w + h) = 2 * (8 + 14) = 44  (should be w * h)

    2. Work out 1/7 + 1/4.

       A) 11/28  [correct]
            top = b + d = 7 + 4 = 11
            bottom = b * d = 7 * 4 = 28
       B) 11/7  [mistake: one-bottom]
          Kept the first bottom.
            bottom = b = 7  (should be b * d)
       C) 2/11  [mistake: added]
          Added the tops, and added the bottoms.
            top = 2  (should be b + d)
            bottom = b + d = 7 + 4 = 11  (should be b * d)

    3. Work out 10².

       A) 20  [mistake: doubled]
          Doubled 10.
            y = 2 * n = 2 * 10 = 20  (should be n * n)
       B) 100  [correct]
            y = n * n = 10 * 10 = 100
       C) 1000  [mistake: cubed]
          Cubed 10.
            y = n^3 = 10^3 = 1000  (should be n * n)

    4. Work out 0 - (-2).

       A) 2  [correct]
            y = n = 2
       B) -2  [mistake: kept-sign]
          Kept the minus.
            y = -n = -2  (should be n)
    \u{c}
    Quiz
    Key to version 2 (code 9ED238)

    Answers: 1-C  2-B  3-A  4-A

    1. A rectangle is 8 cm by 18 cm. What is its area?

       A) 52 cm²  [mistake: perimeter]
          Found the perimeter.
            area = 2 * (w + h) = 2 * (8 + 18) = 52  (should be w * h)
       B) 72 cm²  [mistake: halved]
          Halved, as for a triangle.
            area = w * h / 2 = 8 * 18 / 2 = 72  (should be w * h)
       C) 144 cm²  [correct]
            area = w * h = 8 * 18 = 144

    2. Work out 1/3 + 1/4.

       A) 2/7  [mistake: added]
          Added the tops, and added the bottoms.
            top = 2  (should be b + d)
            bottom = b + d = 3 + 4 = 7  (should be b * d)
       B) 7/12  [correct]
            top = b + d = 3 + 4 = 7
            bottom = b * d = 3 * 4 = 12
       C) 7/3  [mistake: one-bottom]
          Kept the first bottom.
            bottom = b = 3  (should be b * d)

    3. Work out 7².

       A) 49  [correct]
            y = n * n = 7 * 7 = 49
       B) 14  [mistake: doubled]
          Doubled 7.
            y = 2 * n = 2 * 7 = 14  (should be n * n)
       C) 343  [mistake: cubed]
          Cubed 7.
            y = n^3 = 7^3 = 343  (should be n * n)

    4. Work out 0 - (-4).

       A) 4  [correct]
            y = n = 4
       B) -4  [mistake: kept-sign]
          Kept the minus.
            y = -n = -4  (should be n)

    """
  with_exam(quiz, () => {
    expect run_command("print in --choices 3") == CommandResult { stdout }
  })
}

test "two choices are the fewest" with scenarios {
  stdout = """
    Quiz
    Version 1 (code 619B94)

    Name: ________________________________________

    1. A rectangle is 8 cm by 14 cm. What is its area?

       A) 44 cm²
       B) 112 cm²

    2. Work out 1/7 + 1/4.

       A) 11/28
       B) 2/11

    3. Work out 10².

       A) 100
       B) 20

    4. Work out 0 - (-2).

       A) 2
       B) -2
    \u{c}
    Quiz
    Version 2 (code 34350E)

    Name: ________________________________________

    1. A rectangle is 8 cm by 18 cm. What is its area?

       A) 52 cm²
       B) 144 cm²

    2. Work out 1/3 + 1/4.

       A) 7/12
       B) 2/7

    3. Work out 7².

       A) 49
       B) 14

    4. Work out 0 - (-4).

       A) 4
       B) -4
    \u{c}
    Quiz
    Version 3 (code 88FB71)

    Name: ________________________________________

    1. A rectangle is 8 cm by 15 cm. What is its area?

       A) 120 cm²
       B) 46 cm²

    2. Work out 1/5 + 1/4.

       A) 2/9
       B) 9/20

    3. Work out 12².

       A) 144
       B) 24

    4. Work out 0 - (-5).

       A) 5
       B) -5

    """
  with_exam(quiz, () => {
    expect run_command("papers in -n 3 --choices 2") == CommandResult { stdout }
  })
}

test "a question that fits is printed as it is with no limit" with scenarios {
  stdout = """
    Quiz
    Version 1 (code 263A66)

    Name: ________________________________________

    1. A rectangle is 8 cm by 14 cm. What is its area?

       A) 112 cm²
       B) 22 cm²
       C) 56 cm²
       D) 44 cm²

    2. Work out 1/7 + 1/4.

       A) 11/28
       B) 2/11
       C) 11/4
       D) 11/7

    3. Work out 9².

       A) 18
       B) 729
       C) 81
       D) 3

    4. Work out 0 - (-2).

       A) 2
       B) -2
    \u{c}
    Quiz
    Version 2 (code 18E957)

    Name: ________________________________________

    1. A rectangle is 8 cm by 18 cm. What is its area?

       A) 72 cm²
       B) 144 cm²
       C) 26 cm²
       D) 52 cm²

    2. Work out 1/3 + 1/4.

       A) 7/12
       B) 7/3
       C) 2/7
       D) 7/4

    3. Work out 4².

       A) 16
       B) 2
       C) 8
       D) 64

    4. Work out 0 - (-4).

       A) 4
       B) -4

    """
  with_exam(quiz, () => {
    expect run_command("papers in{each(" --choices 26", " --choices 4", "")}")
      == CommandResult { stdout }
  })
}

test "`check` describes the choices that are offered" with scenarios {
  stdout = """
    area: 3 choices; fair draws: 17 among all 27
      10  the condition on line 14 isn't met after the mistake `halved`

    fractions: 3 choices; fair draws: 6 among all 6

    square: 3 choices; fair draws: 9 among all 9

    negative: 2 choices; fair draws: 8 among all 8

    """
  with_exam(quiz, () => {
    expect run_command("check in --choices 3") == CommandResult { stdout }
  })
}

test "a line that's wrong is refused as ever, even in a left-out mistake" with scenarios {
  (text, line) = each(
    (quiz.replace("sqrt(n)", "sqrt(side)"), 38),
    (quiz.replace(`root of {n}`, `root of {side}`), 39),
    (quiz.replace("reveals Took", "# Took"), 38),
    (quiz.replace("step y = n\n", "step y = m\n"), 44),
  )

  with_exam(text, () => {
    for command in every_command {
      result = run_on("in", command, "--choices 3")
      expect result.exit_code == 1 and result.stdout == ""
      expect result.stderr.starts_with("in:{line}: ")
      expect result == run_on("in", command)
    }
  })
}

test "anything but a whole number from 2 to 26 exits with 2" with scenarios {
  count = each("1", "0", "-3", "27", "99999999999999999999", "3.0", "three", "")
  complaint = if count is "3.0" | "three" | "" {
    "has to be an integer"
  } else {
    "must be from 2 to 26"
  }

  stderr = "exam: --choices {complaint} (see --help)\n"
  with_exam(quiz, () => {
    for command in every_command {
      expect run_on("in", command, "--choices={count}") == CommandResult { exit_code: 2, stderr }
    }

    expect run_command("papers in --choices").exit_code == 2
    expect run_command("--help").stdout.contains("--choices N")
  })
}

const class = "Ann,1,15C302,C,C,B,A\nBo,2,9ED238,C,A,B,-\nCy,1,15C302,B,A,A,A\n"

test "`mark` lists only the mistakes that a question offered" with scenarios {
  stdout = """
    Quiz

    Students

    Ann (version 1): 2/4
      1-C perimeter: Found the perimeter.
      2-C added: Added the tops, and added the bottoms.
    Bo (version 2): 1/4
      2-A added: Added the tops, and added the bottoms.
      3-B doubled: Doubled 7.
      4 unanswered
    Cy (version 1): 2/4
      1-B halved: Halved, as for a triangle.
      3-A doubled: Doubled 10.

    Questions

    1. area: 1 correct, 0 unanswered
      perimeter: 1
      halved: 1
    2. fractions: 1 correct, 0 unanswered
      added: 2
      one-bottom: 0
    3. square: 1 correct, 0 unanswered
      doubled: 2
      cubed: 0
    4. negative: 2 correct, 1 unanswered
      kept-sign: 0

    Mistakes

    added: 2 of 3
      Ann: 1
      Bo: 1
    doubled: 2 of 3
      Bo: 1
      Cy: 1
    perimeter: 1 of 3
      Ann: 1
    halved: 1 of 3
      Cy: 1

    """
  with_exam(quiz, () => {
    scenarios.write_file("a.csv", class)
    expect run_command("mark in a.csv --choices 3") == CommandResult { stdout }
  })
}

test "`mark` needs the `--choices` that the papers were printed with" with scenarios {
  with_exam(quiz, () => {
    scenarios.write_file("a.csv", class)
    result = run_command("mark in a.csv{each("", " --choices 2", " --choices 4")}")
    expect result.exit_code == 1 and result.stdout == ""
    expect result.stderr.count("`--seed` or `--choices`") == 3
  })
}

test "a mistake is counted over just the questions that offered it" with scenarios {
  // `area` names `added` too, but leaves it out.
  with_exam(quiz, () => {
    scenarios.write_file(
      "a.csv",
      "Ann,1,15C302,A,A,B,A\nBo,1,15C302,B,C,B,A\nCy,1,15C302,C,-,B,A\n",
    )
    expect run_command("mark in a.csv --choices 3").stdout.contains("\nadded: 1 of 2\n")
    expect run_command("mark in a.csv --choices 3 --csv").stdout == """
      name,version,score,area,fractions,square,negative
      Ann,1,4,correct,correct,correct,correct
      Bo,1,2,mistake: halved,mistake: added,correct,correct
      Cy,1,2,mistake: perimeter,,correct,correct

      """

    // The sheet's fourth bubble isn't on this paper.
    scenarios.write_file("a.csv", "Ann,1,15C302,D,A,B,A\n")
    expect run_command("mark in a.csv --choices 3") == CommandResult {
      exit_code: 1,
      stderr: "a.csv:1: the answer to question 1 isn't one of its letters, A to C\n",
    }
  })
}

test "a limit keeps the mistakes that are named first, and each keeps all of its steps" {
  text = `
    question q
      ask ?
      step x = 0
        mistake zebra = 1
          reveals R
        mistake apple = 2
          reveals R
      step y = x
        mistake mango = x + 30
          reveals R
        mistake zebra = x + 40
      answer {y}
    `
  (limit, choices) = each((2, "0 41"), (3, "0 41 2"), (4, "0 41 2 30"), (26, "0 41 2 30"))
  asked = limited_question(text, limit)
  expect (asked.mistakes + asked.left_out).map(named => named.name) == ["zebra", "apple", "mango"]
  expect texts(Variant(asked, [])).join(" ") == choices
}

// A question whose correct answer is 1, with two choices. Its mistake `offered` gives 2.
fn with_left_out(lines: Str, answer: Str = `{x}`) -> Variant {
  text = "question q\nask ?\nstep x = 1\nmistake offered = 2\nreveals R\n{lines}\nanswer {answer}"
  Variant(limited_question(text, 2), [])
}

test "a left-out mistake needn't meet the conditions, have a value or change the answer" {
  lines = each(
    "mistake m = -3\nreveals R\nrequire x > 0 in every choice",
    "mistake m = 3\nreveals R\nrequire 1 / (x - 3) < 0 in every choice",
    "mistake m = 1 / 0\nreveals R",
    "mistake m = 9^9^9\nreveals R",
    "mistake m = 3\nreveals R\nstep y = 1 / (x - 3)",
    "mistake m = 3\nreveals R\ncompare 1 / (x - 3)",
    "mistake m = 3\nreveals \{1 / 0}",
    "mistake m = 1\nreveals R",
    "mistake m = 3\nreveals R\nmistake n = 3\nreveals R",
  )

  expect texts(with_left_out(lines)) == ["1", "2"]
}

test "a draw is unfair if a left-out mistake leads to a wrong choice" {
  offered: Run = :mistaken(0)
  (formula, answer, flaw) = each(
    ("2", `{x}`, Flaw.same_value(offered)),
    ("-2", `{x}` + "\ncompare x^2", Flaw.same_value(offered)),
    ("2.01", `{x to 1 place}`, Flaw.same_look(offered)),
    ("362.1", `{x to 0 places}°` + "\ncompare mod(x, 360)", Flaw.same_once_rounded(offered)),
  )

  // It may come after one that has no value.
  lines = "mistake stuck = 1 / 0\nreveals R\nmistake m = {formula}\nreveals R"
  found: Unfair? = {
    _ = with_left_out(lines, answer)
    none
  } catch unfair {
    unfair
  }

  expect found == Unfair { run: :mistaken(2), flaw }
}

test "a left-out mistake can lead to a wrong choice though it breaks a condition or its `reveals`" {
  (reveals, condition) = each(("R", "require x > 0 in every choice"), (`{1 / (x + 2)}`, ""))
  lines = "mistake m = -2\nreveals {reveals}\n{condition}"
  expect with_left_out(lines, `{abs(x)}`) fails Unfair {
    run: :mistaken(1),
    flaw: :same_value(:mistaken(0)),
  }
}

test "`check` counts the draws that a left-out mistake costs" with scenarios {
  stdout = """
    area: 3 choices; fair draws: 4 among all 6
      2  the left-out mistake `halved` gives the same value as the mistake `perimeter`

    """
  with_exam(agreeing_mistakes, () => {
    expect run_command("check in --choices 3") == CommandResult { stdout }
  })
}
