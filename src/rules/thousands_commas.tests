// A comma that could mark thousands is refused in a formula, and kept in text.
import server/scenarios { CommandResult, run_command }
import ../command_helpers { with_exam }
import ../helpers { refusal }

const interest = `
  question int
    draw p from 1,500, 2,000
    ask What is 10% of ${p}?
    step x = p / 10
      mistake m = p * 10 + 1
        reveals Multiplied.
    answer ${x}
  `

const excess = `
  question int
    draw p from 1200, 1300
    ask The excess on a claim of ${p} is capped at $1,000. What is paid?
    step x = min(p, 1,000)
      mistake m = p
        reveals No cap.
    answer ${x}
  `

test "a number with a thousands comma is refused, and isn't taken apart" with scenarios {
  (text, line, spelling) = each((interest, 2, "1,500"), (excess, 4, "1,000"))
  stderr = "in:{line}: `{spelling}` could be one number or several: "
    + "drop the comma, or put a space after it\n"
  with_exam(text, () => {
    expect run_command("key in -n 1") == CommandResult { exit_code: 1, stderr }
  })
}

test "other commas are read as they're written" with scenarios {
  policy = `
    versions 1000
    question cap
      draw k from 1,2,3  # not 1,000
      draw p from 400, 600, 700
      let cap = max(5,1000)
      ask A policy costs $1,500, and pays up to {"$1,000"}. What does it pay for {k} repairs at ${p} each?
      step x = min(k * p, cap)
        mistake no-cap = k * p
          reveals Ignored the cap of $1,000.
      answer ${x}
    `
  stdout = """
    Exam
    Key to version 1 (code 313D2A)

    Answers: 1-B

    1. A policy costs $1,500, and pays up to $1,000. What does it pay for 3 repairs at $700 each?

       A) $2100  [mistake: no-cap]
          Ignored the cap of $1,000.
            x = k * p = 3 * 700 = 2100  (should be min(k * p, cap))
       B) $1000  [correct]
            x = min(k * p, cap) = min(3 * 700, 1000) = 1000

    """
  with_exam(policy, () => {
    expect run_command("key in -n 1") == CommandResult { stdout }
  })
}

// Each place where a formula can stand, with X for some numbers and the commas between them.
const formula_lines: List<Text> = [
  "draw d from X",
  "draw d from 7, -X",
  "draw d from 0 to max(X)",
  "draw d from 0 to 1 by max(1, X)",
  "let y = min(X)",
  "step y = 2^min(X)",
  "mistake n = min(X)\nreveals R",
  "require min(X) > 0",
  "compare X",
  `ask {min(X)}`,
  `reveals {min(X) to 2 places}`,
  `answer {min(X)}`,
]

// Returns what's wrong with a question that has this line.
fn complaint(line: Str) -> Text? {
  answer = if line.starts_with("answer") { "" } else { `answer {x}` }
  refusal(
    "question q\ndraw a1 from 1\nask ?\nstep x = 1\nmistake m = 2\nreveals R\n{line}\n{answer}"
  )
}

type Large = Int where 1000 <= it <= 1_000_000_000_000

test "a number that's written with commas is refused in any formula, and kept in any text" (
  number: Large,
  has_cents: Bool,
) {
  spelling = number.with_commas() + if has_cents { ".25" } else { "" }
  for line in formula_lines {
    expect (complaint(line.replace("X", spelling)) else "").starts_with("6: `{spelling}` could be")
  }

  for line in ["ask X", "reveals X", `answer X {x}`, `ask {"X"}`, `let y = "X"`, "let y = 1 # X"] {
    expect complaint(line.replace("X", spelling)) is none
  }
}

test "a comma is refused only straight after a number and straight before three digits" {
  (before, is_number) =
    each(("1", true), ("1000", true), ("0.5", true), ("1 ", false), ("(1)", false))
  (after, is_group) = each(
    ("000", true),
    ("200.5", true),
    (" 200", false),
    ("-200", false),
    ("2", false),
    ("20", false),
    ("2.5", false),
    ("2000", false),
  )

  for line in formula_lines {
    expect (complaint(line.replace("X", "{before},{after}")) is none) != (is_number and is_group)
  }

  expect complaint("let y = min(a1,{after})") is none
}
