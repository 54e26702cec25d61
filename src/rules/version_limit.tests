// An exam has from 1 to 1000 versions, whether the file or an option says how many.
import server/scenarios { CommandResult, run_command }
import ../command_helpers { every_command, run_on, with_exam, with_files }
import ../helpers { multiple, quiz }

test "more than 1000 versions are refused, even on a line that an option replaces" with scenarios {
  with_exam(quiz, () => {
    expect run_command("papers in --versions 1001") == CommandResult {
      exit_code: 2,
      stderr: "exam: --versions must be from 1 to 1000 (see --help)\n",
    }
  })

  with_exam(quiz.replace("versions 2", "versions 1001"), () => {
    expect run_command(each("papers in", "papers in -n 2")) == CommandResult {
      exit_code: 1,
      stderr: "in:3: expected a number of versions, from 1 to 1000\n",
    }
  })
}

// Gives each command the count, in the file and then as an option.
fn try_count(count: Str, is_allowed: Bool) {
  // With no fair draw, a vast count that gets through can't use up the memory.
  question = multiple + if is_allowed { "" } else { "\nrequire k > 9" }
  text = "versions {count}\n{question}"
  with_files([("in", question), ("counted", text)], () => {
    for command in every_command {
      for (file, options, exit_code) in [("counted", "", 1), ("in", "-n {count}", 2)] {
        result = run_on(file, command, options)
        if is_allowed {
          expect result.exit_code == 0
          last_version: Text = if command == "mark" {
            "Ann (version {count})"
          } else {
            "ersion {count} (code"
          }

          expect command == "check" or result.stdout.contains(last_version)
        } else {
          expect result.exit_code == exit_code and result.stdout == ""
          expect result.stderr.contains("from 1 to 1000")
        }
      }
    }
  })
}

test "a count is allowed just if it's from 1 to 1000" with scenarios {
  run_as_written()
  count = each(-1, 0, 1, 999, 1000, 1001, 9999)
  try_count("{count}", is_allowed: 1 <= count <= 1000)
}

test "a count that's too large is told the limit, however many digits it has" (more: List<u8>)
    with scenarios {
  try_count("1001" + more.map(byte => "{byte}").join(""), is_allowed: false)
}
