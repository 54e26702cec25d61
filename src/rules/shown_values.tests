// No mistake changes a number that the question shows, unless it's written under that very step.
import server/scenarios { CommandResult, run_command }
import ../command_helpers { every_command, run_on, with_exam }
import ../draft { BadLine }
import ../helpers { accepted, area, refusal }
import ../question_parser

const change = `
  question change
    draw n from 3 to 9
    draw price from 45 to 95 by 5
    step cost = n * price
      mistake added = n + price
        reveals Added the number of pens to the price.
    let paid = 100 * ceil(cost / 100)
    let dollars = paid / 100
    ask Pens cost {price} cents. You buy {n} and pay ${dollars}. What is your change?
    step change = paid - cost
    answer {change} cents
  `

const change_by_step = `
  question change
    draw n from 3 to 9
    draw price from 45 to 95 by 5
    step cost = n * price
      mistake added = n + price
        reveals Added the number of pens to the price.
    step paid = 100 * ceil(cost / 100)
    ask Pens cost {price} cents. You buy {n} and pay {paid} cents. What is your change?
    answer {paid - cost} cents
  `

const budget = `
  question spend
    draw n from 3 to 9
    draw price from 45 to 95 by 5
    step cost = n * price
      mistake extra = (n + 3) * price
        reveals Counted three more pens.
    let budget = 100 * ceil(cost / 100)
    ask Pens cost {price} cents. You buy {n} with {budget} cents. What do you spend?
    require cost <= budget in every choice
    answer {cost} cents
  `

test "an `ask` is refused if it shows what's worked out from a step with a mistake" with scenarios {
  (text, line) = each(
    (change, 9),
    (change.replace(`{dollars}`, `{ceil(cost / 100)}`), 9),
    (change_by_step, 8),
    (budget, 8),
  )

  with_exam(text, () => {
    options = each("", "--choices 2", "-n 1")
    for command in every_command {
      result = run_on("in", command, options)
      expect result.exit_code == 1 and result.stdout == ""
      expect result.stderr.starts_with("in:{line}: ")
      expect result.stderr.ends_with("work it out from the drawn values\n")
    }
  })
}

const hint = `
  question hint
    draw r from 3 to 9
    step pi = 3.14
      mistake three = 3
        reveals Ignored the hint.
    ask Take π as {pi to 2 places}. What is the area of a circle of radius {r} cm?
    step area = pi * r^2
      mistake doubled = pi * r * 2
        reveals Doubled the radius, and didn't square it.
    answer {area} cm²
  `

test "an `ask` can show what's worked out from the drawn values, or a step as a hint"
    with scenarios {
  stdout = """
    Exam
    Key to version 1 (code 6EE4A0)

    Answers: 1-B  2-C

    1. Pens cost 45 cents. You buy 9 and pay $5. What is your change?

       A) 446 cents  [mistake: added]
          Added the number of pens to the price.
            cost = n + price = 9 + 45 = 54  (should be n * price)
            change = paid - cost = 500 - 54 = 446
       B) 95 cents  [correct]
            cost = n * price = 9 * 45 = 405
            change = paid - cost = 500 - 405 = 95

    2. Take π as 3.14. What is the area of a circle of radius 7 cm?

       A) 147 cm²  [mistake: three]
          Ignored the hint.
            pi = 3  (should be 3.14)
            area = pi * r^2 = 3 * 7^2 = 147
       B) 43.96 cm²  [mistake: doubled]
          Doubled the radius, and didn't square it.
            area = pi * r * 2 = 3.14 * 7 * 2 = 43.96  (should be pi * r^2)
       C) 153.86 cm²  [correct]
            pi = 3.14
            area = pi * r^2 = 3.14 * 7^2 = 153.86

    """
  with_exam(change.replace("ceil(cost", "ceil(n * price") + "\n\n" + hint, () => {
    expect run_command("key in -n 1") == CommandResult { stdout }
  })
}

const tiles = `
  question tiles
  draw w from 3 to 9
  draw rate from 2 to 9
  step area = w * w
    mistake doubled = 2 * w
      reveals Doubled the side.
  let cost = area * rate + 20
  ask A square floor of side {w} costs {cost} to tile. What's that per square meter?
  step each = cost / area
  answer {each to 2 places}
  `

test "a mistake can't change a number that the question gives" {
  expect question_parser.parse(tiles.lines()) fails BadLine { offset: 7, .. }
  expect question_parser.parse(tiles.replace("area * rate", "w * w * rate").lines()).name == "tiles"
  expect question_parser.parse(
    tiles.replace("cost / area", "rate + 20 / area").lines()
  ) fails BadLine { offset: 7, .. }
}

test "the first `ask` that shows what a mistake would change is named, and so is what it shows" {
  asks = `ask It's {area}.` + "\nask Half is \{area / 2}.\nask \{-area}\n"
  expect refusal(area.replace("answer", asks + "answer"))
    == "8: the question shows `area / 2`, but a mistake under a step that it comes from would "
      + "change it: work it out from the drawn values"
}

// Each name's value when `a` is 5 and no mistake is made.
table Origin | value: Int | is_changed: Bool {
  a          | 5          | false
  safe       | 6          | false
  slipped    | 10         | true
  later      | 11         | true
  renamed    | 11         | true
}

test "every student works from the number that the question gives" {
  origin = each(Origin.all)
  shown = each(`{given}`, `{2 * given - given}`)
  (steps, reveals, answer) = each(
    ("step x = given", "R", "x"),
    ("let kept = given\nstep x = kept", "R", "x"),
    ("step x = 0\nmistake m = given", `{x}`, "x"),
    ("step x = 0", `{given}`, "x"),
    ("step x = 0", "R", "given"),
  )

  made = accepted(
    """
      question q
      draw a from 5
      step safe = a + 1
      step slipped = 2 * a
        mistake m = 3 * a
      step later = slipped + 1
      let renamed = later
      let given = 1000 * {origin.name}
      ask {shown}
      {steps}
      step last = 0
        mistake m = 0.5
          reveals {reveals}
      answer \{{answer} + last}
      """,
    [5],
  )

  given = 1000 * origin.value
  if made is some(version) {
    wrong = version.choices[1]
    expect version.prompt == ["{given}"]
    expect wrong.text == "{given}.5" or wrong.reveals == ["{given}"]
  } else {
    expect origin.is_changed
  }
}

// A `let` or a `step` that adds two of the values above it. A mistake under a step takes any of
// those values and adds 1000, which is more than a correct one reaches, so no change cancels out.
data Link { is_step: Bool, left: Few, right: Few, slips: [Few?; 2] }
type Few = Int where 0 <= it <= 5
type Chain = List<Link> where 1 <= it.size <= 5

// Returns the position of the value that the mistake starts from, if it's under this link.
fn Link.slip(self, mistake: Int) -> Int? {
  if @is_step { @slips[mistake] } else { none }
}

fn Link.sum(self, above: [Int]) -> Int { above[@left % above.size] + above[@right % above.size] }

// The drawn value is v0, and the links are v1, v2 and so on.
fn chain_source(chain: [Link], shown: Str) -> Text {
  var text = "question q\ndraw v0 from 5\n"
  for at, link in chain {
    size = at + 1
    text.add(if link.is_step { "step" } else { "let" })
    text.add(" v{size} = v{link.left % size} + v{link.right % size}\n")
    for mistake in 0..2 {
      if link.slip(mistake) is some(from) {
        text.add("mistake m{mistake} = v{from % size} + 1000\n")
      }
    }
  }

  text
    + "ask \{{shown}}\nstep x = 0\nmistake m0 = 1\nreveals R\nmistake m1 = 2\nreveals R\nanswer \{x}"
}

fn chain_values(chain: [Link], mistake: Int?) -> List<Int> {
  var values: List<Int> = [5]
  for link in chain {
    slip = if mistake is some(made) { link.slip(made) } else { none }
    values.push(
      if slip is some(from) { values[from % values.size] + 1000 } else { link.sum(values) }
    )
  }

  values
}

test "a question is refused just when a mistake would change what it shows, from another line" (
  chain: Chain,
) {
  at = each(0..chain.size)
  (shown, is_itself) = each(
    ("X", true),
    ("(X) as fraction in brackets", true),
    ("X to 2 places with sign", true),
    ("X + v0", false),
    ("round(X)", false),
    (`if X > 999 then "large" else "small"`, false),
  )

  on_paper = chain_values(chain, none)[at + 1]
  is_changed = [0, 1].any(mistake => {
    hers = chain_values(chain, mistake)

    // She may ignore a hint, but if she does its step correctly she has to get what it says.
    (if is_itself { chain[at].sum(hers[..at + 1]) } else { hers[at + 1] }) != on_paper
  })

  made = accepted(chain_source(chain, shown.replace("X", "v{at + 1}")), [5])
  expect (made is none) == is_changed
}
