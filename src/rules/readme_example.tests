// The example that README.md leads with runs as it's shown.
import server/scenarios
import ../command_helpers { output_of, with_files }

const readme: Str = embed "../../README.md"
const quiz: Str = embed "../../examples/quiz.exam"
const answers: Str = embed "../../examples/answers.csv"

fn is_shown(text: Str) -> Bool { readme.contains("```\n{text}```\n") }

test "the README shows the example's files, and the first page that each command prints"
    with scenarios {
  command = each(
    "papers examples/quiz.exam",
    "key examples/quiz.exam",
    "mark examples/quiz.exam examples/answers.csv",
  )

  expect is_shown(quiz) and is_shown(answers) and readme.contains("    ./exam {command}\n")
  with_files([("examples/quiz.exam", quiz), ("examples/answers.csv", answers)], () => {
    expect is_shown(output_of(command).cut('\u{c}').0)
  })
}
