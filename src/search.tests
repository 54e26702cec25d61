import ./helpers { equation, parse_question }

type Count = Int where 1 <= it <= 8

fn prompts(made: Versions) -> List<Text> { made.variants.map(version => version.prompt[0]) }

// Of this question's draws, only n = 2 is unfair.
fn squares(pool: Str) -> Question {
  parse_question(
    "question q\ndraw n from {pool}\nask \{n}\nstep x = n^2\nmistake doubled = 2 * n\nreveals R\nanswer \{x}"
  )
}

test "versions differ, and more of them leave the earlier ones alone" (seed: Text, count: Count) {
  asked = parse_question(equation)
  all = versions(asked, seed, 8)
  expect Set.of(prompts(all)).size == 8
  expect versions(asked, seed, count).variants == all.variants[..count]
}

test "another seed or another name draws other numbers" {
  asked = parse_question(equation)
  expect prompts(versions(asked, "a", 4)) != prompts(versions(asked, "b", 4))
  expect prompts(versions(asked, "a", 4))
    != prompts(versions(Question { ..asked, name: "other" }, "a", 4))
}

test "too few fair draws are used in turn" {
  made = versions(squares("2, 3, 3, 4"), "", 5)
  shown = prompts(made)
  expect shown[..2].sorted() == ["3", "4"] and shown[2..] == shown[..3]
  expect made.different == 2 and made.tally.repeated == 1 and made.tally.has_tried_all
}

test "the one fair draw among many is found" {
  rare = equation + "\nrequire a = 7 and b = 3 and c = 31"
  expect prompts(versions(parse_question(rare), "", 1)) == ["Solve 7x + 3 = 31."]
}

test "a search with no fair draw says whether it tried them all" {
  expect versions(squares("2"), "", 1) fails NoFairDraw {
    tally: Tally { tried: 1, has_tried_all: true, .. },
  }

  expect versions(
    parse_question(equation + "\nrequire a > 9"),
    "",
    1,
    patience: 50,
  ) fails NoFairDraw { tally: Tally { tried: 50, has_tried_all: false, .. } }
}

// Papers that have been handed out have to be reproducible, so these numbers must never change.
test "a vast range gives the numbers that it always has" {
  vast = Question { ..squares("1 to 10^40"), name: "vast" }
  expect prompts(versions(vast, "", 2))
    == ["2996515466164651664758070815351208221781", "3993167911746701209792461248992022721614"]
}

test "patience counts the useless draws in a row, and not all of them" {
  made = versions(parse_question(equation), "", 100, patience: 50)
  expect made.different == 100 and made.tally.tried > 200
}

test "the correct choice is about as often in each place" {
  var places = [0; 3]
  for made in versions(parse_question(equation), "", 900).variants { places[made.correct()] += 1 }
  expect places.all(count => 250 < count < 350)
}

test "one question with its factors in the other order isn't another version" {
  factoring = parse_question(`
    question factor
      draw p from 1, 3
      draw q from 1, 3
      ask Factor x² + {p + q}x + {p * q}.
      step a = p
        mistake negated = -p
          reveals R
      answer (x {a with sign})(x {q with sign})
      compare min(a, q), max(a, q)
    `)
  made = versions(factoring, "", 4)
  expect made.different == 3 and Set.of(prompts(made)[..3]).size == 3
}

type Highest = Int where 2 <= it <= 5
type Order = as_drawn | sorted | rounded | rounded_and_noisy

test "each wording with just one answer is used once before any is used again" (
  seed: Text,
  highest: Highest,
  order: Order,
) {
  (noise, answer) = match order {
    :as_drawn => ("0", `{x} and {q}`)
    :sorted => ("0", `{min(x, q)} and {max(x, q)}`)
    :rounded => ("0", `{x to 1 place} and {q to 1 place}`)
    :rounded_and_noisy => ("0, 0.01", `{x to 1 place} and {q to 1 place}`)
  }

  asked = parse_question("""
    question roots
      draw p from 1 to {highest}
      draw q from 1 to {highest}
      draw noise from {noise}
      ask Which two numbers have the sum \{p + q} and the product \{p * q}?
      step x = p + noise
        mistake negated = -p
          reveals R
      answer {answer}
      compare min(x, q), max(x, q)
    """)

  pairs = highest * (highest + 1) / 2
  made = versions(asked, seed, pairs + 1)
  expect Set.of(made.variants[..pairs].map(version => version.prompt)).size == pairs
  expect made.different == pairs
}
