import ./helpers { equation }

fn complaint(text: Str) -> Text {
  _ = parse(text) catch wrong { return "{wrong.line}: {wrong.message}" }
  "nothing"
}

test "settings come before the questions" {
  parsed = parse(
    "# Week 3\ntitle Quiz #3\ninstructions A\ninstructions B\nversions 6 # rows\nseed may # new\n{equation}"
  )
  expect parsed.title == "Quiz #3" and parsed.instructions == ["A", "B"]
  expect parsed.versions == 6 and parsed.seed == "may"
  expect parsed.entries.map(entry => (entry.line, entry.question.name)) == [(7, "equation")]
}

test "a byte-order mark, tabs, no-break spaces and CR LF make no difference" {
  expect parse("\u{feff}" + equation.replace("\n", "\r\n").replace(" ", each("\t", "\u{a0}")))
    == parse(equation)
}

test "an accent is the same whichever way an editor encodes it" {
  expect parse(equation.replace("moved", "de\u{301}place\u{301}"))
    == parse(equation.replace("moved", "d\u{e9}plac\u{e9}"))
}

test "no character that could hide or reorder part of a choice is let in" {
  char = each("\r ", "\u{8}", "\u{c}", "\u{7f}", "\u{85}", "\u{2028}", "\u{202e}", "\u{2066}")
  expect complaint(equation + char).starts_with("13: the control character U+")
}

test "a problem is reported with its line in the file" {
  expect complaint("") == "1: the file has no `question` line"
  expect complaint("\nversions {each("0", "-1", "two", "")}")
    == "2: expected a number of versions, from 1 to 1000"
  expect complaint("seed a\nseed b") == "2: `seed` is given twice"
  expect complaint("draw a from 1 to 2").ends_with("but found `draw`")
  expect complaint("\n\n{equation}\nlet y = z") == "16: `z` isn't defined above this line"
  expect complaint("{equation}\n{equation}") == "14: there's already a question called `equation`"
  expect complaint("{equation}\nask \u{1b}[2K")
    == "14: the control character U+001B can't be printed"
}

test "a question can't use another's names" {
  expect complaint("{equation}\nquestion next\nlet y = a")
    == "15: `a` isn't defined above this line"
}

// Each of these is some state of the rest of the file.
table Neighbor | source: Str {
  nothing      | ""
  comment      | "# A comment\n\n"
  same_names   | "question NAME\ndraw a from 1 to 9\nask ?\nstep x = a\nmistake kept-sign = -a\nreveals R\nanswer \{x}\n"
  no_draws     | "question NAME\nask ?\nstep x = 1\nmistake m = 2\nreveals R\nanswer \{x}\n"
  impossible   | "question NAME\nask ?\nstep x = 1\nmistake m = 1\nreveals R\nanswer \{x}\n"
}

test "what surrounds a question changes neither it nor its numbers" (
  above: Neighbor,
  below: Neighbor,
) {
  alone = parse(equation)
  among = parse(
    "{above.source.replace("NAME", "above")}{equation}\n{below.source.replace("NAME", "below")}"
  )
  at = try among.entries.find_where(entry => entry.question.name == "equation")
  expect among.entries[at].question == alone.entries[0].question
  expect among.draw()[at] == alone.draw()[0]
}
