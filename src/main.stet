// The command. It reads one exam file, and writes only to standard output and standard error.
import cli
import io
import ./advice
import ./exam { Exam, VersionCount }
import ./exam_parser
import ./key
import ./paper
import ./search { Tally, Versions }

// Makes versions of a multiple-choice exam, where each wrong choice comes from a named mistake.
data Options {
  versions: VersionCount?,  // how many versions to make, in place of the file's `versions`
  seed: Text?,              // any text, to draw other numbers than the file's `seed` does
  command: Command,
}

type Command =
  | print(file: cli.File)   // print the papers, and then their keys
  | papers(file: cli.File)  // print only the papers
  | key(file: cli.File)     // print only the keys
  | check(file: cli.File)   // count each question's fair draws, and say what's wrong with the rest

Options is cli.Cli {
  versions as "-n --versions N", seed as "--seed TEXT", command as "COMMAND"
}

table Exit    | code: u8 {
  bad_exam    | 1
  unreadable  | 2
  output_lost | 3
}

data Failure { exit: Exit, message: Text }

// How many of each question's draws are looked over for trouble, when printing and when checking.
const quick_survey = 1_000
const full_survey = 10_000

data Reviewed { drawn: Versions, survey: Tally }

fn at_line(file: cli.File, line: Int, message: Str) -> Text { "{file.text()}:{line}: {message}" }

fn load(file: cli.File, options: Options) -> Exam {
  text = io.read_text(file.path()) catch e {
    fail Failure { exit: :unreadable, message: "exam: {e}" }
  }

  parsed = exam_parser.parse(text) catch wrong {
    fail Failure { exit: :bad_exam, message: at_line(file, wrong.line, wrong.message) }
  }

  Exam {
    ..parsed,
    seed: options.seed else parsed.seed,
    versions: options.versions else parsed.versions,
  }
}

// Draws every question, and reports on each that needs attention. It fails if any has no fair draw,
// so that no paper lacks a question.
fn draw_questions(file: cli.File, loaded: Exam, survey_size: Int) -> List<Reviewed> {
  var questions = List<Reviewed>(), problems = List<Text>()
  for at, outcome in take loaded.draw() {
    entry = loaded.entries[at]
    match take outcome {
      :impossible(tally) =>
        problems.push(at_line(file, entry.line, advice.no_fair_draw(entry, tally)))
      :drawn(drawn) => {
        survey = search.survey(entry.question, loaded.seed, max(survey_size, drawn.tally.tried))
        for warning in advice.warnings(entry, drawn, survey) {
          io.print_error(at_line(file, entry.line, "warning: {warning}"))
        }

        questions.push(Reviewed { drawn, survey })
      }
    }
  }

  if not problems.is_empty() {
    fail Failure { exit: :bad_exam, message: problems.join("\n") }
  }

  questions
}

// A form feed between pages makes a printer start each on a new sheet.
fn print_pages(pages: [Text]) {
  io.write_stdout(pages.join("\u{c}\n")) catch e {
    fail Failure { exit: :output_lost, message: "exam: the output is incomplete: {e.text()}" }
  }
}

fn print_exam(file: cli.File, options: Options, with_papers: Bool, with_keys: Bool) {
  loaded = load(file, options)
  questions = draw_questions(file, loaded, quick_survey)
  papers = paper.collate(questions.map(reviewed => reviewed.drawn), loaded.versions)
  var pages = List<Text>()
  if with_papers { pages.append(papers.map(one => one.text(loaded))) }
  if with_keys { pages.append(papers.map(one => key.text(one, loaded))) }
  print_pages(pages)
}

fn check(file: cli.File, options: Options) {
  loaded = load(file, options)
  var summaries = List<Text>()
  for at, reviewed in draw_questions(file, loaded, full_survey) {
    summaries.push(advice.summary(loaded.entries[at], reviewed.survey))
  }

  print_pages([summaries.join("\n")])
}

fn run(options: Options) {
  match options.command {
    :print(file) => print_exam(file, options, with_papers: true, with_keys: true)
    :papers(file) => print_exam(file, options, with_papers: true, with_keys: false)
    :key(file) => print_exam(file, options, with_papers: false, with_keys: true)
    :check(file) => check(file, options)
  }
}

fn main() -> u8 {
  options = cli.read<Options>("exam") catch e { return cli.report(e) }
  run(options) catch failure {
    io.print_error(failure.message)
    return failure.exit.code
  }

  0
}
