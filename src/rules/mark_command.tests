// What `exam mark` prints, and its exit codes. marking.tests has the rules for a single row.
import server/scenarios { CommandResult, run_command, start_command }
import ../command_helpers { every_command, run_on, with_exam, with_files }
import ../helpers { agreeing_mistakes, sample, three_questions }

const class = """
  name,version,code,1,2,3
  "Lee, Ann",1,759479,A,c,C
  Bo,2,00b05b, a ,B,-
  Cy,1,759479,B,A,D
  Dee,3,135E69,B,C,C
  Ed,3,135E69,,a,B

  """

test "the report" with scenarios {
  stdout = """
    Quiz

    Students

    Lee, Ann (version 1): 1/3
      1-A kept-sign: Moved 20 across without flipping its sign.
      2-C no-flip: Didn't flip the inequality.
    Bo (version 2): 0/3
      1-A kept-sign: Moved 3 across without flipping its sign.
      2-B kept-sign: Added 4 to 24.
      3 unanswered
    Cy (version 1): 1/3
      1-B multiplied: Multiplied by 4. She should have divided.
      3-D added-two: Added 2 to 7.
    Dee (version 3): 3/3
    Ed (version 3): 0/3
      1 unanswered
      2-A no-flip: Didn't flip the inequality.
      3-B doubled: Doubled 3.

    Questions

    1. equation: 1 correct, 1 unanswered
      kept-sign: 2
      multiplied: 1
    2. inequality: 2 correct, 0 unanswered
      no-flip: 2
      kept-sign: 1
    3. square: 2 correct, 1 unanswered
      doubled: 1
      added-two: 1
      cubed: 0

    Mistakes

    kept-sign: 3 of 9
      Bo: 2
      Lee, Ann: 1
    no-flip: 2 of 5
      Lee, Ann: 1
      Ed: 1
    multiplied: 1 of 4
      Cy: 1
    doubled: 1 of 4
      Ed: 1
    added-two: 1 of 4
      Cy: 1

    """
  with_files([("in", three_questions), ("a.csv", class)], () => {
    expect run_command("mark in a.csv") == CommandResult { stdout }
  })
}

test "the options choose the papers, as they do for `print`" with scenarios {
  stdout = """
    Quiz

    Students

    Ann (version 5): 3/3
    Bo (version 2): 0/3
      1 unanswered
      2 unanswered
      3 unanswered

    Questions

    1. equation: 1 correct, 1 unanswered
      kept-sign: 0
      multiplied: 0
    2. inequality: 1 correct, 1 unanswered
      no-flip: 0
      kept-sign: 0
    3. square: 1 correct, 1 unanswered
      doubled: 0
      cubed: 0
      added-two: 0

    Mistakes

    None.

    """
  with_files([("in", three_questions), ("a.csv", "Ann,5,3370A1,B,C,D\nBo,2,D79445,-,,")], () => {
    expect run_command("mark in a.csv --seed retake -n 5") == CommandResult { stdout }
  })
}

const exported: Text = [
  "\u{feff},,,,,",
  "Name,Version,Code,Q1,Q2,Q3",
  `"Lee, Ann",1,759479,A,C,C`,
  "",
  `"Zoë ""Z"" Roy","2","00B05B","B","","d"`,
  `"Bo",2,00B05B,-,A,A`,
  "",
].join("\r\n")

test "the table" with scenarios {
  stdout = """
    name,version,score,equation,inequality,square
    "Lee, Ann",1,1,mistake: kept-sign,mistake: no-flip,correct
    "Zoë ""Z"" Roy",2,1,correct,,mistake: cubed
    Bo,2,2,,correct,correct

    """
  with_files([("in", three_questions), ("a.csv", exported)], () => {
    expect run_command(each("mark in a.csv --csv", "--csv mark in a.csv"))
      == CommandResult { stdout }
  })
}

test "a tab is a space, a version can begin with 0, and case tells two names apart" with scenarios {
  rows = "Ann\tLee ,01,\t08f9e3,b\n \"Bo\" ,2,F84BFF,B\nbo,2,F84BFF,-\n"
  stdout = """
    name,version,score,area
    Ann Lee,1,0,mistake: halved
    Bo,2,1,correct
    bo,2,0,

    """
  with_files([("in", agreeing_mistakes), ("a.csv", rows)], () => {
    expect run_command("mark in a.csv -n 2 --csv") == CommandResult { stdout }
  })
}

test "no other command takes `--csv`" with scenarios {
  with_exam(three_questions, () => {
    expect run_on("in", each(every_command.filter(command => command != "mark")), "--csv")
      == CommandResult { exit_code: 2, stderr: "exam: --csv only goes with `mark` (see --help)\n" }
  })
}

test "a row from another printing, or with no code, refuses the whole run" with scenarios {
  (rows, start, hint) = each(
    ("Ann,1,759479,C,A,C\nBo,2,D79445,C,C,D\n", "a.csv:2: ", "--seed"),
    ("Ann,4,3638C0,B,A,B\n", "a.csv:1: ", "--versions"),
    ("Ann,1,759479,C,A,C\nBo,2,,B,A,A\n", "a.csv:2: ", "the code is empty"),
    (class.replace("759479,A", ",A").replace("135E69,,", ",,"), "a.csv:2: ", "a.csv:6: the code"),
    (exported.replace("00B05B,-", ",-"), "a.csv:6: ", "the code is empty"),
  )

  with_files([("in", three_questions), ("a.csv", rows)], () => {
    result = run_command("mark in a.csv")
    expect result.exit_code == 1 and result.stdout == ""
    expect result.stderr.starts_with(start) and result.stderr.contains(hint)
  })
}

test "a student with no code isn't marked by the key of the row above" with scenarios {
  // Bo got full marks on version 1 with `--choices 3`.
  with_files([("in", sample), ("a.csv", "Ann,1,4B6639,B,B,D,D,C\nBo,1,,A,C,C,C,B\n")], () => {
    expect run_command("mark in a.csv{each("", " --csv")}") == CommandResult {
      exit_code: 1,
      stderr: "a.csv:2: the code is empty: each row needs the one at the top of its own paper\n",
    }
  })
}

test "every bad row is reported in one run" with scenarios {
  rows = "name,version,code,1,2,3\nAnn,1,759479,C,A\n\nBo,1,759479,C,A,D\n"
    + "Bo,1,759479,C,A,C\nCy,1,759479,D,A,C\n"
  stderr = """
    a.csv:2: expected 6 cells, for a name, a version, a code and 3 answers, but found 5
    a.csv:5: the name is already on line 4
    a.csv:6: the answer to question 1 isn't one of its letters, A to C

    """
  with_files([("in", three_questions), ("a.csv", rows)], () => {
    expect run_command("mark in a.csv{each("", " --csv")}")
      == CommandResult { exit_code: 1, stderr }
  })
}

test "a name with a control character is reported below a row with broken quoting" with scenarios {
  rows = "Ann,1,08F9E3,A\nB\"o,1,08F9E3,A\nCy\u{1b},2,F84BFF,A\n"
  stderr = """
    a.csv:2: an unquoted cell contains a quote
    a.csv:3: the name has the control character U+001B

    """
  with_files([("in", agreeing_mistakes), ("a.csv", rows)], () => {
    expect run_command("mark in a.csv -n 2") == CommandResult { exit_code: 1, stderr }
  })
}

test "`mark` refuses an exam, and warns of one, as `print` does" with scenarios {
  (line, exit_code) = each(("step z = 2y", 1), ("require n > 12", 1), ("require n = 7", 0))
  with_files([("in", "{three_questions}\n{line}"), ("a.csv", "Ann,1,759479,C,A,C")], () => {
    (printed, marked) = (run_command("print in"), run_command("mark in a.csv"))
    expect printed.stderr.starts_with("in:") and marked.stderr.starts_with(printed.stderr)
    expect printed.exit_code == exit_code
    if exit_code == 1 { expect marked == printed }
  })
}

test "answers that can't be read exit with 2, and output that's lost with 3" with scenarios {
  with_files([("in", three_questions), ("a.csv", class)], () => {
    expect run_command("mark in x")
      == CommandResult { exit_code: 2, stderr: "exam: \"x\": no such file or folder\n" }
    expect run_command("mark in").exit_code == 2

    scenarios.write_file("latin.csv", concat(["Zo", [0xeb], ",1,759479,C,A,C"]))
    expect run_command("mark in latin.csv").exit_code == 2

    process = start_command("mark in a.csv")
    process.close_output()
    expect process.wait_for_exit(1m) == 3
  })
}
