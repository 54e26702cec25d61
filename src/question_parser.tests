import ./helpers { area, refusal }

// Says what's wrong with `area` once `before` is replaced by `after`.
fn complaint(before: Str, after: Str) -> Text {
  refusal(area.replace(before, after)) else "nothing"
}

test "a question is read" {
  parsed = parse(area.lines())
  expect parsed.name == "area"
  expect parsed.definitions.map(each_one => each_one.name) == ["w", "h", "area"]
  expect parsed.mistakes.map(mistake => mistake.name) == ["added"]
  expect parsed.answer.compared.map(compared => compared.source) == ["area"]
}

test "one mistake can change several steps, and is explained once" {
  second = "step half = area / 2\n mistake added = area + 2\n"
  text = area.replace("answer", "{second}answer")
  expect parse(text.lines()).mistakes.size == 1
  expect complaint("answer", "{second}reveals Again.\nanswer")
    .starts_with("9: `added` is explained above")
  expect complaint("answer", "mistake added = w\nanswer")
    == "7: this step already has the mistake `added`"
}

test "each line of an explanation is kept, and goes with the mistake above it" {
  text = area.replace("answer", "reveals Twice.\nmistake halved = w / 2\nreveals Halved.\nanswer")
  explanations = parse(text.lines()).mistakes
    .map(mistake => (mistake.name, mistake.reveals.map(line => line.wording.fill([])).join(" ")))
  expect explanations == [("added", "Added the sides. Twice."), ("halved", "Halved.")]
}

test "a part that's missing is named" {
  expect complaint("ask ", "ask\n#") == "0: `area` needs an `ask` line"
  expect complaint("answer", "#") == "0: `area` needs an `answer` line"
  expect complaint("mistake added = w + h\n", "#").starts_with("0: `area` needs a `mistake`")
  expect complaint("Added the sides.", "").starts_with("5: `added` needs a `reveals` line")
  expect complaint("question area", "question").starts_with("0: expected a name for the question")
}

test "a line that's wrong is named" {
  expect complaint("question area", "question the area")
    .starts_with("0: a question's name is one word")
  expect complaint("let h", "let w") == "2: `w` is already defined"
  expect complaint("let h", "let or") == "2: `or` is a keyword, so it can't be a name"
  expect complaint("let h", each("let 2h", "let")).starts_with("2: expected a name, but found")
  expect complaint("answer", "answer \{w}\nanswer") == "8: the question already has an `answer`"
  expect complaint("answer", "compare w\ncompare h\nanswer")
    == "8: the question already has a `compare`"
  expect complaint("let h", "set h").ends_with("and not `set`")
  expect complaint("step", "let").starts_with("5: a `mistake` goes right below")
  expect complaint("mistake", "#").starts_with("6: a `reveals` goes right below")
  expect complaint("= w + h", "= -area").ends_with("so it can't use `area`")
  expect complaint("= w + h", `= "big"`) == "5: expected a number, but found text"
  expect complaint("w + 1", "(".repeat(999)) == "2: the formula is nested too deeply"
  expect complaint("answer", "require w\nanswer") == "7: expected a condition, but found a number"
  expect complaint(`{area}`, "12").starts_with("7: the answer needs a value in braces")
}

test "`choices` is followed by `decide`, and nothing else" {
  expect complaint("answer", "choices\nanswer") == "7: expected `decide`, but found nothing"
  expect complaint("answer", "choices decided\nanswer").starts_with("7: expected `decide`")
  expect complaint("answer", "choices decide it\nanswer").starts_with("7: expected the end")
  expect complaint("answer", "choices  decide  # on purpose\nanswer") == "nothing"
}

test "`choices decide` doesn't let a mistake or its explanation stray" {
  expect complaint("mistake", "let y = 1\nchoices decide\nmistake")
    .starts_with("7: a `mistake` goes right below")
  expect complaint("reveals", "let y = 1\nchoices decide\nreveals")
    .starts_with("8: a `reveals` goes right below")
}

test "an answer with several values has to say how choices are compared" {
  expect complaint(`{area}`, `{area}/{w}`)
    == "7: the answer has several values, so add a line that says when two choices are equal: "
      + "`compare x, y` for a point, `compare top / bottom` for a fraction, "
      + "or `compare min(p, q), max(p, q)` for two roots"
  expect complaint(`{area}`, `{area}/{w}` + "\ncompare area / w") == "nothing"
}
