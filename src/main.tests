// These tests run the real main on a simulated machine.
import server/scenarios { CommandResult, run_command, start_command }
import ./command_helpers { with_exam }
import ./helpers { equation, quiz }

// Papers that have been handed out have to be reproducible, so these numbers must never change.
const papers = """
  Quiz
  Version 1 (code F3F806)

  Name: ________________________________________

  Circle one.

  1. Solve 8x + 2 = 26.

     A) x = 3.5
     B) x = 192
     C) x = 3
  \u{c}
  Quiz
  Version 2 (code 7720A8)

  Name: ________________________________________

  Circle one.

  1. Solve 2x + 10 = 30.

     A) x = 20
     B) x = 10
     C) x = 40

  """

test "the papers" with scenarios {
  with_exam(quiz, () => {
    expect run_command("papers in") == CommandResult { stdout: papers }
  })
}

const first_key = """
  Quiz
  Key to version 1 (code F3F806)

  Answers: 1-C

  1. Solve 8x + 2 = 26.

     A) x = 3.5  [mistake: kept-sign]
        Moved 2 across without flipping its sign.
          moved = c + b = 26 + 2 = 28  (should be c - b)
          x = moved / a = 28 / 8 = 3.5
     B) x = 192  [mistake: multiplied]
        Multiplied by 8, and didn't divide.
          x = moved * a = 24 * 8 = 192  (should be moved / a)
     C) x = 3  [correct]
          moved = c - b = 26 - 2 = 24
          x = moved / a = 24 / 8 = 3

  """

test "the key explains each choice, and `print` puts the keys after the papers" with scenarios {
  with_exam(quiz, () => {
    expect run_command("key in -n 1") == CommandResult { stdout: first_key }
    expect run_command("print in").stdout == papers + "\u{c}\n" + run_command("key in").stdout
  })
}

test "the answers go on to another line after every ten" with scenarios {
  questions = List.filled_by(21, at => equation.replace("equation", "q{at}")).join("\n")
  with_exam(questions, () => {
    page = run_command("key in -n 1").stdout
    keyed = page.lines().filter(line => line.ends_with("[correct]"))
    answers = List.filled_by(21, at => "{at + 1}-{keyed[at].trim()[..1]}")
    expect page.lines()[3..7] == [
      "Answers: " + answers[..10].join("  "),
      "         " + answers[10..20].join("  "),
      "         " + answers[20],
      "",
    ]
  })
}

test "options take the place of the file's settings" with scenarios {
  with_exam(quiz, () => {
    expect run_command("papers in -n 3").stdout.starts_with(papers + "\u{c}\nQuiz\nVersion 3")
    expect run_command("papers in --seed retake").stdout != papers
  })
}

test "the file's seed is used, unless an option gives another" with scenarios {
  with_exam("seed retake\n{quiz}", () => {
    expect run_command("papers in") == run_command("papers in --seed retake")
    expect run_command("papers in").stdout != papers
    expect run_command("papers in --seed=").stdout == papers
  })
}

test "`check` accounts for every draw" with scenarios {
  // In 3 draws c - b is odd. Of the rest, 2 have b = 0, where keeping its sign changes nothing.
  small = quiz.replace("1 to 9", "2").replace("0 to 20", "0 to 1").replace("1 to 40", "4 to 6")
  stdout = """
    equation: 3 choices; fair draws: 1 among all 6
      3  the condition on line 15 isn't met
      2  the mistake `kept-sign` gives the same value as the correct solution

    """
  with_exam(small, () => {
    expect run_command("check in -n 1") == CommandResult { stdout }
  })
}

test "`check` has a line for each kind of flaw" with scenarios {
  text = `
    question share
      draw n from 0 to 8
      ask Share 12 among twice {n / 2 to 0 places} people.
      step x = 12 / n
        mistake off = if n = 2 then 6 else if n = 4 then 3.01 else 12 * n
          reveals Slipped.
      require n != 8
      answer {x to 1 place}
    question roots
      draw k from 1.94, 1.96
      ask Give both roots, near {k}.
      step x = 1.01
        mistake swapped = k
          reveals Started from the other root.
      answer {x to 1 place} or {3 - x to 1 place}
      compare min(x, 3 - x), max(x, 3 - x)
    `
  stdout = """
    share: 2 choices; fair draws: 1 among all 9
      4  line 3 would show a rounded number
      1  line 4 divides by zero
      1  the condition on line 7 isn't met
      1  the mistake `off` gives the same value as the correct solution
      1  the mistake `off` is printed the same as the correct solution

    roots: 2 choices; fair draws: 1 among all 2
      1  the mistake `swapped` gives the same value as the correct solution, once both are rounded

    """
  with_exam(text, () => {
    expect run_command("check in -n 1") == CommandResult { stdout }
  })
}

test "a bad exam prints no papers" with scenarios {
  with_exam(quiz + "step y = 2x", () => {
    expect run_command("papers in")
      == CommandResult { exit_code: 1, stderr: "in:17: `*` is needed to multiply, as in `2 * x`\n" }
  })
}

test "a question with no fair draw stops all the papers" with scenarios {
  stuck = "question stuck\nask ?\nstep x = 1\nmistake m = 2 / 2\nreveals R\nanswer \{x}"
  stderr = """
    in:17: `stuck` has no fair draw. Every one was tried:
      1  the mistake `m` gives the same value as the correct solution

    """
  with_exam(quiz + stuck, () => {
    expect run_command("print in") == CommandResult { exit_code: 1, stderr }
  })
}

test "a warning doesn't stop the papers, and isn't on them" with scenarios {
  with_exam(quiz + "require a = 7 and b = 3 and c = 31", () => {
    result = run_command("papers in")
    expect result.exit_code == 0 and result.stdout.count("Solve 7x + 3 = 31.") == 2
    expect result.stderr.starts_with("in:4: warning: `equation` has only 1 different fair draw,")
    expect not result.stdout.contains("warning")
  })
}

test "versions that share a draw share its code, if their choices fall in the same order"
    with scenarios {
  text = `
    question square
      draw n from 2, 3, 3, 4
      ask What is {n} squared?
      step y = n^2
        mistake doubled = 2 * n
          reveals Doubled {n}.
      answer {y}
    `
  stdout = """
    Exam
    Version 1 (code C74139)

    Name: ________________________________________

    1. What is 3 squared?

       A) 9
       B) 6
    \u{c}
    Exam
    Version 2 (code 48D2B5)

    Name: ________________________________________

    1. What is 4 squared?

       A) 16
       B) 8
    \u{c}
    Exam
    Version 3 (code C74139)

    Name: ________________________________________

    1. What is 3 squared?

       A) 9
       B) 6

    """
  stderr = """
    in:1: warning: `square` has only 2 different fair draws, so some versions share its numbers

    """
  with_exam(text, () => {
    expect run_command("papers in -n 3") == CommandResult { stdout, stderr }
  })
}

test "`choices decide` can stand on any line of a question, and changes nothing that's printed"
    with scenarios {
  run_as_written()  // The tests above already damage this exam.
  var lines = quiz.lines()
  lines.insert(each(4..=lines.size), "choices decide")
  with_exam(lines.join("\n"), () => {
    expect run_command("papers in") == CommandResult { stdout: papers }
    expect run_command("key in -n 1") == CommandResult { stdout: first_key }
  })
}

test "a bad command line or a missing file exits with 2" with scenarios {
  with_exam(quiz, () => {
    expect run_command("papers x")
      == CommandResult { exit_code: 2, stderr: "exam: \"x\": no such file or folder\n" }
    expect run_command("papers in -n 0").exit_code == 2
    expect run_command("--help").stdout.contains("usage")
  })
}

test "output that's lost exits with 3" with scenarios {
  with_exam(quiz, () => {
    process = start_command("papers in")
    process.close_output()
    expect process.wait_for_exit(1m) == 3
  })
}
