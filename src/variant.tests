import ./helpers { equation, numbers, parse_question, texts, variant_of, with_one_mistake }

const same_value_as_correct = Unfair { run: :mistaken(0), flaw: :same_value(:correct) }
const same_look_as_correct = Unfair { run: :mistaken(0), flaw: :same_look(:correct) }

test "there's a choice for the correct run and for each mistake" {
  made = variant_of(equation, [3, 5, 17])
  expect made.prompt == ["Solve 3x + 5 = 17."]
  expect texts(made) == ["x = 4", "x = 22/3", "x = 36"]
  expect made.choices[1].reveals == ["Moved 5 across without flipping its sign."]
}

test "the prompt has the correct values, and each `reveals` has those of its own mistake" {
  text = equation
    .replace(`Moved {b}`, `Got {moved}. Moved {b}`)
    .replace(`Multiplied by`, `Got {x}. Multiplied by`)
  made = variant_of(text + "\n" + `ask Hint: {a}x = {moved}.`, [3, 5, 17])
  expect made.prompt == ["Solve 3x + 5 = 17.", "Hint: 3x = 12."]
  expect made.choices.map(choice => choice.reveals.join("|")) == [
    "",
    "Got 22. Moved 5 across without flipping its sign.",
    "Got 36. Multiplied by 3, and didn't divide.",
  ]
}

test "a draw is unfair if any line that's printed or compared has no value" {
  line = each(`ask {1 / (a - 3)}`, `ask {1 / (a - 3) to 1 place}`, "compare 1 / (x - 4)")
  expect variant_of("{equation}\n{line}", [3, 5, 17]) fails Unfair {
    run: :correct,
    flaw: :undefined(13, :division_by_zero),
  }

  expect variant_of(equation.replace(`by {a}`, `by {1 / (x - 36)}`), [3, 5, 17]) fails Unfair {
    run: :mistaken(1),
    flaw: :undefined(10, :division_by_zero),
  }
}

test "a draw is unfair if a mistake makes no difference" {
  expect variant_of(equation, [3, 0, 18]) fails same_value_as_correct
}

test "a draw is unfair if two mistakes give one answer" {
  expect variant_of(equation, [2, 3, 5]) fails Unfair {
    run: :mistaken(1),
    flaw: :same_value(:mistaken(0)),
  }
}

test "different values that are printed alike are unfair" {
  expect with_one_mistake("1/3", "0.33", `{x to 2 places}`) fails same_look_as_correct
  expect with_one_mistake("0.01", "-0.01", `{x to 1 place}`) fails same_look_as_correct
  expect with_one_mistake(`"<"`, `" <"`, `{x}`) fails same_look_as_correct
  expect texts(with_one_mistake("1/3", "0.33", `{x to 3 places}`)) == ["0.333", "0.330"]
}

test "choices that differ only by a lookalike are unfair" {
  (correct, mistaken) = each(
    ("30\u{b0}", "30\u{ba}"),
    ("5\u{2033}", "5\u{201d}"),
    ("2:3", "2\u{2236}3"),
    ("type O", "type 0"),
    ("\u{eb}", "\u{451}"),
  )
  expect with_one_mistake("\"{correct}\"", "\"{mistaken}\"", `{x}`) fails Unfair {
    flaw: :same_look(_) | :same_value(_),
    ..,
  }
}

test "equal values that are printed differently are unfair" {
  expect with_one_mistake(`"1/2"`, `"0.50"`, `{x}`) fails same_value_as_correct
  expect with_one_mistake(`"1½"`, `"3/2"`, `{x}`) fails same_value_as_correct
  expect with_one_mistake(
    "1",
    "2",
    `{x}/{2 * x}` + "\ncompare x / (2 * x)",
  ) fails same_value_as_correct

  pair = `{x} and {5 - x}` + "\ncompare "
  expect with_one_mistake(
    "2",
    "3",
    pair + "min(x, 5 - x), max(x, 5 - x)",
  ) fails same_value_as_correct
  expect texts(with_one_mistake("2", "3", pair + "x, 5 - x")) == ["2 and 3", "3 and 2"]
}

test "a draw is unfair if the question would show a rounded number" {
  rounding = equation.replace(`{c}.`, `{c / 4 to 1 place}.`)
  expect variant_of(rounding, [3, 5, 17]) fails Unfair { run: :correct, flaw: :rounded_prompt(4) }
  expect variant_of(rounding, [3, 5, 14]).prompt == ["Solve 3x + 5 = 3.5."]
}

test "the correct choice is found wherever a shuffle puts it" (seed: u32) {
  var made = variant_of(equation, [3, 5, 17]), rng = random.new(seed)
  made.shuffle(edit rng)
  expect made.choices[made.correct()].text == "x = 4"
}

test "a draw is accepted just when whole-number arithmetic says that it's fair" {
  asked = parse_question(equation)
  for a in 1..=4 {
    for b in 0..=8 {
      for c in 1..=16 {
        // The three answers, each multiplied by a.
        answers = [c - b, c + b, (c - b) * a * a]
        is_fair = (c - b) % a == 0 and Set.of(answers).size == 3
        is_accepted = {
          _ = Variant(asked, numbers([a, b, c]))
          true
        } catch _ {
          false
        }

        expect is_accepted == is_fair
      }
    }
  }
}
