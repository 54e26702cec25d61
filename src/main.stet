// The command. It reads an exam and any answers, and writes only to standard output and error.
import cli
import io
import ./advice
import ./exam { Exam, VersionCount, are_versions, max_versions }
import ./exam_parser
import ./printout { is_printout }
import ./question { ChoiceCount, max_choices, min_choices }
import ./results { is_marking }
import ./search { Versions }
import ./sheet { Sheet }

// Makes versions of a multiple-choice exam, where each wrong choice comes from a named mistake.
data Options {
  versions: VersionCount?,  // how many versions to make, in place of the file's `versions`
  seed: Text?,              // any text, to draw other numbers than the file's `seed` does
  choices: ChoiceCount?,    // the most choices that a question offers: later mistakes are left out
  csv: Bool,                // with `mark`, print only a table for a gradebook
  command: Command,
} where not csv or command is :mark(_, _), "--csv only goes with `mark`"

type Command =
  | print(file: cli.File)  // print the papers, and then their keys
  | papers(file: cli.File)  // print only the papers
  | key(file: cli.File)  // print only the keys
  | check(file: cli.File)  // count each question's fair draws, and say what's wrong with the rest
  | mark(file: cli.File, answers: cli.File)  // mark a CSV file of answers, and count the mistakes

Options is cli.Cli {
  versions as "-n --versions N",
  seed as "--seed TEXT",
  choices as "--choices N",
  command as "COMMAND"
}

table Exit    | code: u8 {
  bad_exam    | 1
  bad_answers | 1
  unreadable  | 2
  output_lost | 3
}

data Failure { exit: Exit, message: Text }

// A form feed makes a printer start each page on a new sheet.
const page_break = "\u{c}\n"

fn at_line(file: cli.File, line: Int, message: Str) -> Text { "{file.text()}:{line}: {message}" }

fn contents(file: cli.File) -> Text {
  io.read_text(file.path()) catch e { fail Failure { exit: :unreadable, message: "exam: {e}" } }
}

fn load(file: cli.File, options: Options) -> Exam {
  claim if succeeds and options.choices is some(count) { result.fits(count) }

  text = contents(file)
  parsed = exam_parser.parse(text) catch wrong {
    fail Failure { exit: :bad_exam, message: at_line(file, wrong.line, wrong.message) }
  }

  var loaded = Exam {
    ..parsed,
    seed: options.seed else parsed.seed,
    versions: options.versions else parsed.versions,
  }

  if options.choices is some(count) { loaded.limit_choices(count) }
  loaded
}

// Draws every question, and reports on each that needs attention. It fails if any has no fair draw,
// so that no paper lacks a question, or if the wording of any doesn't settle its answer.
fn draw_questions(file: cli.File, loaded: Exam) -> List<Versions> {
  claim if succeeds { loaded.has_drawn(result) }

  var questions = List<Versions>(), problems = List<Text>()
  for at, outcome in take loaded.draw() {
    invariant if problems.is_empty() {
      questions.size == at and every q in 0..at {
        are_versions(questions[q], loaded.entries[q].question, loaded.seed, loaded.versions)
      }
    }

    entry = loaded.entries[at]
    match take outcome {
      :impossible(tally) =>
        problems.push(at_line(file, entry.line, advice.no_fair_draw(entry, tally)))
      :ambiguous(clash) => problems.push(at_line(file, entry.line, advice.ambiguous(entry, clash)))
      :drawn(drawn) => {
        if advice.warning(entry, drawn) is some(warning) {
          io.print_error(at_line(file, entry.line, "warning: {warning}"))
        }

        questions.push(drawn)
      }
    }
  }

  if not problems.is_empty() {
    fail Failure { exit: :bad_exam, message: problems.join("\n") }
  }

  questions
}

fn print_pages(pages: [Text]) {
  claim if succeeds { io.printed() == pages.join(page_break) }

  io.write_stdout(pages.join(page_break)) catch e {
    fail Failure { exit: :output_lost, message: "exam: the output is incomplete: {e.text()}" }
  }
}

fn print_exam(file: cli.File, options: Options, with_papers: Bool, with_keys: Bool) {
  claim if succeeds {
    any load(_, _) returned loaded {
      any pages: List<Text> {
        is_printout(pages, loaded, with_papers, with_keys)
          and io.printed() == pages.join(page_break)
      }
    }
  }

  loaded = load(file, options)
  questions = draw_questions(file, loaded)
  print_pages(printout.pages(loaded, questions, with_papers, with_keys))
}

fn check(file: cli.File, options: Options) {
  loaded = load(file, options)
  var summaries = List<Text>()
  for at, drawn in draw_questions(file, loaded) {
    summaries.push(advice.summary(loaded.entries[at], drawn.tally))
  }

  print_pages([summaries.join("\n")])
}

fn load_answers(answers: cli.File) -> Sheet { sheet.parse(contents(answers)) }

fn mark(file: cli.File, answers: cli.File, options: Options) {
  claim if succeeds {
    any load(_, _) returned loaded {
      any load_answers(_) returned given {
        any page: Text {
          is_marking(page, given, loaded, options.csv) and io.printed() == page
        }
      }
    }
  }

  loaded = load(file, options)
  questions = draw_questions(file, loaded)
  given = load_answers(answers)
  page = results.page(loaded, questions, given, as_table: options.csv) catch refused {
    problems = refused.rows.map(row => at_line(answers, row.line, row.message))
    fail Failure { exit: :bad_answers, message: problems.join("\n") }
  }

  print_pages([page])
}

fn run(options: Options) {
  // Nothing but the files and the options has a say in what's printed.
  claim never uses Random
  claim never uses Clock
  claim never uses Env
  claim never uses files except [load, load_answers]

  // Every command keeps to `--choices`.
  claim if options.choices is some(count) {
    every load(_, _) returned loaded { loaded.fits(count) }
  }

  // Each command prints its own pages and nothing else, so `papers` never gives a key away.
  claim if succeeds and options.command is not (:check(_) | :mark(_, _)) {
    any load(_, _) returned loaded {
      any pages: List<Text> {
        is_printout(
          pages,
          loaded,
          options.command is not :key(_),
          options.command is not :papers(_),
        ) and io.printed() == pages.join(page_break)
      }
    }
  }

  claim if succeeds and options.command is :mark(_, _) {
    any load(_, _) returned loaded {
      any load_answers(_) returned given {
        any page: Text {
          is_marking(page, given, loaded, options.csv) and io.printed() == page
        }
      }
    }
  }

  match options.command {
    :print(file) => print_exam(file, options, with_papers: true, with_keys: true)
    :papers(file) => print_exam(file, options, with_papers: true, with_keys: false)
    :key(file) => print_exam(file, options, with_papers: false, with_keys: true)
    :check(file) => check(file, options)
    :mark(file, answers) => mark(file, answers, options)
  }
}

// Of a count that's too long for an Int, cli would only say that it's out of range.
fn with_limit(take e: cli.Error) -> cli.Error {
  if e.reason != :invalid { return e }
  match e.name.unquoted() {
    "--versions" => cli.invalid("exam", "--versions must be from 1 to {max_versions}")
    "--choices" => cli.invalid("exam", "--choices must be from {min_choices} to {max_choices}")
    else => e
  }
}

fn main() -> u8 {
  options = cli.read<Options>("exam") catch e { return cli.report(with_limit(e)) }
  run(options) catch failure {
    io.print_error(failure.message)
    return failure.exit.code
  }

  0
}
