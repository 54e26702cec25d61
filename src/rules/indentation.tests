// The `ask` and `instructions` lines keep their shape on the page.
import server/scenarios { CommandResult, run_command }
import ../command_helpers { with_exam }

const indented = `
  question loop
    draw n from 4 to 9
    ask What does this Python program print?
    ask
    ask total = 0
    ask for i in range({n}):
    ask     total += 1
    ask     total += 10
    ask print(total)
    step tens = 10 * n
      mistake outside = 10
        reveals Took the second addition to be outside the loop.
    answer {n + tens}

  question table
    draw a from 2 to 9
    ask           Mon  Tue
    ask    Sold   {a}    1
    ask    How many were sold?
    step sum = a + 1
      mistake monday = a
        reveals Read only Monday.
    answer {sum}
  `

test "a program and a table keep their indentation" with scenarios {
  stdout = """
    Exam
    Version 1 (code 33612E)

    Name: ________________________________________

    1. What does this Python program print?

       total = 0
       for i in range(4):
           total += 1
           total += 10
       print(total)

       A) 14
       B) 44

    2.        Mon  Tue
       Sold   7    1
       How many were sold?

       A) 8
       B) 7

    """
  with_exam(indented, () => {
    expect run_command("papers in -n 1") == CommandResult { stdout }
  })
}

table Space | text: Str {
  ordinary  | " "
  tab       | "\t"
  no_break  | "\u{a0}"
}

table Words | written: Str | printed: Str {
  nothing   | ""           | ""
  spaced    | "if  x:  "   | "if  x:"
  filled    | `{7} pens`   | "7 pens"
  hash      | "# note"     | "# note"
}

// A line of text as it's typed, with any spaces before its keyword and at least one after it.
data Typed { before: Few, after: Few, space: Space, words: Words }
type Few = Int where 0 <= it <= 5
type Block = List<Typed> where it.size <= 6 and it.any(line => line.words != :nothing)

// Instructions have no formulas.
fn typed_block(keyword: Str, block: [Typed]) -> Text {
  block
    .map(line => {
      words = if keyword == "ask" { line.words.written } else { line.words.printed }
      (before, after) =
        (line.space.text.repeat(line.before), line.space.text.repeat(line.after + 1))
      "{before}{keyword}{after}{words}\n# a comment\n"
    })
    .join("")
}

// Slides the lines to the left together, until one of them would lose some of its text.
fn printed_block(label: Str, block: [Typed]) -> Text {
  var lines = block.map(line => " ".repeat(line.after) + line.words.printed)
  while lines.all(line => line.is_empty() or line.starts_with(" ")) {
    lines = lines.map(line => Text(line.trim_prefix(" ")))
  }

  var text = ""
  for at, line in lines {
    start: Text = if at == 0 { label } else { " ".repeat(label.size) }
    text.add((start + line).trim_end() + "\n")
  }

  text
}

test "the instructions and each question line up on the page as they do in the file" (
  instructions: Block,
  first: Block,
  second: Block,
) with scenarios {
  rest = "step x = 1\nmistake m = 2\nreveals R\nanswer \{x}\n"
  text = typed_block("instructions", instructions)
    + "title Quiz\nquestion p\n{typed_block("ask", first)}{rest}"
    + "question q\n{rest}{typed_block("ask", second)}"

  with_exam(text, () => {
    (paper, key) = (run_command("papers in -n 1").stdout, run_command("key in -n 1").stdout)
    expect paper.contains("_\n\n{printed_block("", instructions)}\n1.")
    for (label, block) in [("1. ", first), ("2. ", second)] {
      question = "\n\n{printed_block(label, block)}\n   A) "
      expect paper.contains(question) and key.contains(question)
    }
  })
}
