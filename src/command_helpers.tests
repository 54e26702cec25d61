// Helpers for tests that run the real main on a simulated machine.
import server/scenarios { CommandResult, run_command }
import ./main

// Runs a test's commands on a machine that has these files, each a name and its text.
pub fn with_files(files: [(Str, Str)], scene: fn()) {
  scenarios.run(
    main.main,
    autostart: false,
    files: files.map(file => (file.0, file.1.bytes)),
    scene,
  )
}

// Runs a test's commands on a machine where the file `in` has this text.
pub fn with_exam(text: Str, scene: fn()) { with_files([("in", text)], scene) }

// Returns what a command prints, which it has to do with no warning.
pub fn output_of(command_line: Str) -> Text {
  result = run_command(command_line)
  expect result.exit_code == 0 and result.stderr == ""
  result.stdout
}

pub const every_command: List<Text> = ["print", "papers", "key", "check", "mark"]

// Runs any command on an exam. `mark` gets answers that are good if the exam is, and bad if not.
pub fn run_on(exam_file: Str, command: Str, options: Str = "") -> CommandResult {
  if command != "mark" { return run_command("{command} {exam_file} {options}") }

  scenarios.write_file("blank.csv", blank_row(run_command("key {exam_file} {options}").stdout))
  run_command("mark {exam_file} blank.csv {options}")
}

// Returns the row of a student who had the last of these versions, and answered nothing.
fn blank_row(keys: Str) -> Text {
  page = keys.split('\u{c}').last() else ""
  heading = page.cut_text("\nKey to version ").1 else return "Ann"
  version_and_code = heading.cut(')').0.replace(" (code ", ",")
  "Ann,{version_and_code}{",-".repeat(page.count("[correct]"))}"
}
