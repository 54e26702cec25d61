// Marks random classes as the teacher did, from the printed keys, and compares all that `mark`
// prints. The model here shares no code with the program.
import server/scenarios { CommandResult, run_command }
import ../command_helpers { with_exam }
import ../helpers { three_questions }

const question_names: List<Text> = ["equation", "inequality", "square"]

const offered: List<List<Text>> = [
  ["kept-sign", "multiplied"],
  ["no-flip", "kept-sign"],
  ["doubled", "cubed", "added-two"],
]

// What a key has under one letter.
data Keyed { letter: Text, verdict: Text, reveals: List<Text> = [] }
data AnswerKey { code: Text, questions: List<List<Keyed>> }

fn read_key(page: Str) -> AnswerKey {
  var questions = List<List<Keyed>>()
  for line in page.lines() {
    if line.starts_with("{questions.size + 1}. ") { questions.push([]) }
    edit choices = questions.last() else continue
    if line.cut('[').1 is some(verdict) {
      choices.push(Keyed { letter: line[3..4], verdict: verdict.trim_suffix("]") })
    } else if line.skip(0, " ") == 6 {
      choices[choices.size - 1].reveals.push(line.trim())
    }
  }

  AnswerKey { code: page.lines()[1].words().list()[5].trim_suffix(")"), questions }
}

// A choice past the question's last stands for no answer.
type Circled = Int where 0 <= it <= 4
type Version = Int where 1 <= it <= 3
data Sitting { version: Version, circled: [Circled; 3], is_hasty: Bool }
type Class = List<Sitting> where 1 <= it.size <= 30

data Marked { name: Text, version: Int, answers: List<Keyed?> }

fn Marked.verdicts(self) -> List<Text> { @answers.map(answer => answer?.verdict else "") }
fn Marked.times(self, verdict: Str) -> Int { @verdicts().count(given => given == verdict) }

// Takes the largest count that's left each time, and the earliest of a tie.
fn largest_first(entries: [(Int, Text)]) -> Text {
  var text = ""
  for times in reverse 0..100 {
    for (count, lines) in entries {
      if count == times { text.add(lines) }
    }
  }

  text
}

fn students_part(class: [Marked]) -> Text {
  var text = ""
  for one in class {
    text.add("{one.name} (version {one.version}): {one.times("correct")}/3\n")
    for q, answer in one.answers {
      if answer is none { text.add("  {q + 1} unanswered\n") }
      if answer is some(keyed) and keyed.verdict.strip_prefix("mistake: ") is some(name) {
        text.add("  {q + 1}-{keyed.letter} {name}: {keyed.reveals.join(" ")}\n")
      }
    }
  }

  text
}

fn got(class: [Marked], q: Int, verdict: Str) -> Int {
  class.count(one => one.verdicts()[q] == verdict)
}

fn questions_part(class: [Marked]) -> Text {
  var text = ""
  for q, name in question_names {
    text.add(
      "{q + 1}. {name}: {got(class, q, "correct")} correct, {got(class, q, "")} unanswered\n"
    )
    text.add(largest_first(offered[q].map(mistake => {
      times = got(class, q, "mistake: {mistake}")
      (times, "  {mistake}: {times}\n")
    })))
  }

  text
}

fn mistakes_part(class: [Marked]) -> Text {
  var entries = List<(Int, Text)>()
  for name in ["kept-sign", "multiplied", "no-flip", "doubled", "cubed", "added-two"] {
    var chosen = 0, letters = 0, makers = List<(Int, Text)>()
    for one in class {
      times = one.times("mistake: {name}")
      chosen += times
      if times > 0 { makers.push((times, "  {one.name}: {times}\n")) }
      for q, answer in one.answers {
        if answer is not none and offered[q].has(name) { letters += 1 }
      }
    }

    if chosen > 0 {
      entries.push((chosen, "{name}: {chosen} of {letters}\n{largest_first(makers)}"))
    }
  }

  if entries.is_empty() { "None.\n" } else { largest_first(entries) }
}

test "the report and the table are what marking from the keys gives" (class: Class, seed: u8)
    with scenarios {
  quiz = three_questions.replace("1 to 20", "1 to 4").replace("2 to 9", "2, 3")
  with_exam(quiz, () => {
    keys =
      run_command("key in --seed {seed}").stdout.split('\u{c}').map(page => read_key(page.trim()))
    var rows = "", marked = List<Marked>()
    for at, sitting in class {
      own = keys[sitting.version - 1]
      answers: List<Keyed?> = List.filled_by(3, q => own.questions[q].get(sitting.circled[q]))
      name = "S{99 - at}"  // The rows aren't in the order of the names.
      marked.push(Marked { name, version: sitting.version, answers })

      // A hasty row is in lower case, and has nothing for a question that's unanswered.
      letters = answers.map(answer => answer?.letter else if sitting.is_hasty { "" } else { "-" })
      cells = "{sitting.version},{own.code},{letters.join(",")}"
      rows.add("{name},{if sitting.is_hasty { cells.lower_ascii() } else { cells }}\n")
    }

    scenarios.write_file("a.csv", rows)
    stdout = "Quiz\n\nStudents\n\n{students_part(marked)}"
      + "\nQuestions\n\n{questions_part(marked)}"
      + "\nMistakes\n\n{mistakes_part(marked)}"
    expect run_command("mark in a.csv --seed {seed}") == CommandResult { stdout }

    lines = marked.map(one => {
      "{one.name},{one.version},{one.times("correct")},{one.verdicts().join(",")}\n"
    })

    expect run_command("mark in a.csv --seed {seed} --csv").stdout
      == "name,version,score,equation,inequality,square\n" + lines.join("")
  })
}
