# exam

`exam` is a command for teachers who need several equally fair versions of a multiple-choice test. You
write each question once, with ranges for its numbers and a worked solution that names the mistakes
students make. `exam` draws numbers for each version, and works the solution correctly and then once
for each mistake, so every wrong choice means something. It prints the papers and their keys.
Afterward it marks the students' answers, and tells you which mistakes they made.

## An example

Build the program with `stet build -o exam`. The commands below run as shown from this folder.

**1. Write a question.** This is [examples/quiz.exam](examples/quiz.exam). It draws three numbers, and
solves the equation in two steps. Under each step is what a student might do in its place.

```
title Quiz
versions 2

question equation
  draw a from 2 to 9
  draw b from 1 to 20
  draw c from 1 to 40
  ask Solve {a}x + {b} = {c}.

  step moved = c - b
    mistake kept-sign = c + b
      reveals Moved {b} across without flipping its sign.
  step x = moved / a
    mistake multiplied = moved * a
      reveals Multiplied by {a}, and didn't divide.

  require whole(x) in every choice
  answer x = {x}
```

**2. Print the papers.**

    ./exam papers examples/quiz.exam

This prints two versions as plain text, with a form feed between them. Here is the first:

```
Quiz
Version 1 (code 5FA09E)

Name: ________________________________________

1. Solve 4x + 20 = 32.

   A) x = 13
   B) x = 48
   C) x = 3
```

**3. Print the keys.**

    ./exam key examples/quiz.exam

Each key has the same code as its paper, and explains every choice. Here is the first:

```
Quiz
Key to version 1 (code 5FA09E)

Answers: 1-C

1. Solve 4x + 20 = 32.

   A) x = 13  [mistake: kept-sign]
      Moved 20 across without flipping its sign.
        moved = c + b = 32 + 20 = 52  (should be c - b)
        x = moved / a = 52 / 4 = 13
   B) x = 48  [mistake: multiplied]
      Multiplied by 4, and didn't divide.
        x = moved * a = 12 * 4 = 48  (should be moved / a)
   C) x = 3  [correct]
        moved = c - b = 32 - 20 = 12
        x = moved / a = 12 / 4 = 3
```

**4. Mark the answers.** Give each student a row with her name, her version, the code on her paper and
her letter for each question. This is [examples/answers.csv](examples/answers.csv):

```
name,version,code,1
Ann,1,5FA09E,C
Bo,2,D86DA5,A
Cy,1,5FA09E,A
```

Then run:

    ./exam mark examples/quiz.exam examples/answers.csv

The report has each student's score, and shows what to teach again:

```
Quiz

Students

Ann (version 1): 1/1
Bo (version 2): 0/1
  1-A kept-sign: Moved 3 across without flipping its sign.
Cy (version 1): 0/1
  1-A kept-sign: Moved 20 across without flipping its sign.

Questions

1. equation: 1 correct, 0 unanswered
  kept-sign: 2
  multiplied: 0

Mistakes

kept-sign: 2 of 3
  Bo: 1
  Cy: 1
```

[examples/algebra.exam](examples/algebra.exam) has five more questions to start from.

## How far you can trust it

It's proved that every question has exactly one correct choice, that each wrong choice is where its
named mistake leads, that the key matches the paper, and that each letter is marked by the student's
own version. Reading your files, evaluating formulas, deciding which choices are alike and laying out
the report are only tested. Nothing can check that your solution is right, so work one paper yourself.
[What's proved, and what's only tested](#whats-proved-and-whats-only-tested) has the details.

## Commands

| Command | What it prints |
|-|-|
| `exam papers FILE` | The papers. |
| `exam key FILE` | The keys. |
| `exam print FILE` | The papers, and then their keys. |
| `exam check FILE` | How many of each question's draws are fair, and why the others aren't. |
| `exam mark FILE ANSWERS` | Each student's score, and the mistakes that were made. |

| Option | What it does |
|-|-|
| `--versions N` or `-n N` | Makes N versions. Asking for more doesn't change the earlier ones. |
| `--seed TEXT` | Draws other numbers, as for a retake. |
| `--choices N` | Gives each question at most N choices, to fit an answer sheet. |
| `--csv` | Makes `mark` print only a table for a gradebook. |

The same file and options always give the same output. If a paper and a key have different codes, the
key is for another paper. The exit code is 1 for a problem in the exam or the answers, 2 for a bad
command line or a file that can't be read, and 3 if output was lost.

## The language

Each line begins with a keyword, and indentation before it is free. A name has to be defined above its
use, in the same question. `#` begins a comment, except within a line of TEXT, where it's printed.

The spaces between `ask` and its text are kept, less as many as all of that question's `ask` lines
share, so a program or a table keeps its shape. Lines with no text don't count toward that, and a tab
is one space. The `instructions` lines are treated the same way.

Before the first question, and all optional:

| Line | Meaning |
|-|-|
| `title TEXT` | The heading of each page. |
| `instructions TEXT` | A line for the top of each paper. Repeat it for more. |
| `versions 4` | How many versions to make, from 1 to 1000. The default is 4. `--versions` takes its place and has the same limit, but a line that's over the limit is still refused. |
| `seed any words` | Change it to draw new numbers for every question. |

In a question:

| Line | Meaning |
|-|-|
| `question NAME` | Begins a question. Its numbers depend on its name, and not on its place. |
| `draw a from 1 to 9` | Draws a value. Also `from 0.5 to 3 by 0.25`, `from 2, 3, 5` or `from "Ann", "Bo"`. |
| `let c = a * b` | Works out a value that isn't a step of the solution. |
| `ask TEXT` | A line of the question. Repeat it for more. |
| `step x = c / a` | A step of the solution. |
| `mistake NAME = c * a` | What a student might do in place of the step above. The later steps carry on from her value. If one mistake changes several steps, put its name under each. |
| `reveals TEXT` | Explains the mistake above, in the key. Its braces get the values of the student who made it. |
| `require a < b` | A condition on the drawn values or the correct solution. |
| `require x > 0 in every choice` | A condition that each mistaken solution has to meet too. |
| `answer TEXT` | How every choice is printed. |
| `compare x, y` | What an answer with several values is worth: `compare x, y` for a point, `compare top / bottom` for a fraction, or `compare min(p, q), max(p, q)` for two roots. Two choices are equal in value if all of these are. If the answer rounds, build them from the formulas in its braces. |
| `choices decide` | The student is meant to need the choices, as in "Which of these is a multiple of 7?". The line can stand anywhere in the question, and changes no number, letter or code. |

**Formulas** have `+ - * / ^`, `= != < <= > >=` (as in `1 < x <= 9`), `and`, `or`, `not`,
`if … then … else …`, text in quotes, and `abs`, `floor`, `ceil`, `round`, `sqrt`, `min`, `max`,
`gcd`, `lcm`, `mod` and `whole`. Arithmetic is exact. So `sqrt(x)` has a value only if the root is
exact, while `sqrt(x, 2)` and `round(x, 2)` round to 2 places. Powers are whole numbers. There's no
π or trigonometry, so write the value that students are told to use, such as 3.14.

Write `1500`, and not `1,500`. In a formula, even one in braces, and on a `draw` or `compare` line, a
comma is refused if it comes straight after a number and straight before exactly three digits. So a
list such as `100, 200, 300` needs its spaces. Wording, quotes and comments can have any commas.

**In the text** of `ask`, `reveals` and `answer`, a formula goes in braces. `{{` and `}}` print a brace.

| Write | To print |
|-|-|
| `{x}` | `3`, `-3.5` or `1/3`: a decimal if that's exact, and otherwise a fraction |
| `{x as fraction}` | `-7/2` |
| `{x to 2 places}` | `-3.50` |
| `{x with sign}` | `+ 3` or `- 3.5` |
| `{x in brackets}` | `3`, `(-3.5)` or `(1/3)` |

The last two can follow the others, as in `{x to 1 place with sign}`.

In an `ask` or a `reveals`, a number in braces that stands straight before `^` or a superscript digit
or sign is printed as `in brackets` prints it, unless it's `with sign`. So `{a}²` gives `(-3)²`,
`(2/3)²` or `2.5²`. **A superscript letter or bracket needs `in brackets`:** `{a}ⁿ` gives `-3ⁿ`, so write
`{a in brackets}ⁿ`.

An `answer` is printed as you write it. **A power after an answer's braces needs `in brackets` and
`compare`,** as in `answer {x in brackets}²` with `compare x^2`. Without the first, (-2)² is printed
as -2², and without the second it can stand beside 2².

[NOTES.md](NOTES.md) has the finer rules.

## Fair draws, and exams that are refused

A draw is *fair* if it meets the conditions, every formula has a value, the question shows no
rounded number, and no two choices are equal in value or look the same. Other draws are passed over.
If a question has no fair draw, nothing is printed, and `exam` counts the reasons. To show a rounded
number on purpose, write `round(x, N)` in place of `x to N places`.

The exam is also refused if two fair draws of a question have the same wording and different correct
answers. "Give a number whose square is 9" would mark 3 wrong beside -3. All five commands look for
this among a question's first 10,000 draws, or more if the versions needed more. So it can be missed
if it's rare, or if the ranges are so large that a wording seldom comes up twice. If the student is
meant to need the choices, add `choices decide` to the question. It's then up to your conditions to
keep the wrong choices wrong.

**Work out what a question shows from the drawn values.** A student reads those numbers off the paper,
so her mistake mustn't change them. The file is refused, at the `ask` line, if anything that it shows is
worked out, however indirectly, from a step that has a mistake under it. `--choices` makes no
difference. You can show such a step itself, in any format, as a hint that a student can ignore, unless
it's worked out from another such step. A number that you work out twice, once for the wording and once
from a step, can't be noticed: the solution has to use the one that's shown.

## Fitting an answer sheet

All five commands take `--choices N`, where N is from 2 to 26. Each question then offers its correct
choice and its first N - 1 mistakes, in the order that it first names them, and the rest are left out.
A name that's under several steps is one mistake. A question with N choices or fewer is unchanged.
The key, `check` and `mark` describe the choices that are offered.

A left-out mistake needn't meet `require … in every choice`, or even have a value. But its lines are
still read, and one that's wrong is refused. The numbers, letters and codes are those that you'd get
by deleting its lines, with one exception: **a draw is passed over if a left-out mistake gives one of
the wrong choices.** A student who made it would pick that choice, and be blamed for another mistake.
`check` counts those draws.

## Marking

`exam mark FILE ANSWERS` needs the same `--versions`, `--seed` and `--choices` that you printed with.
So if some students had fewer choices, mark them from a file of their own. ANSWERS is CSV in UTF-8, as
a spreadsheet saves it, with the columns of the example above.

- The heading is optional, and is known by `version` in its second cell. Empty rows are skipped.
- Spaces at the ends of a cell don't matter, and nor does the case of codes and letters.
- An empty answer or `-` is unanswered. A correct answer scores 1, and any other 0.
- Every row needs its code. Take it from that student's paper, since another printing's version 1 can
  have another key.

**Format the code column as text before you type in it.** A spreadsheet can take a code like 135E69
for a number and save it as 1.35E+71, or drop the zeros from 004512. Such a row is refused.

Nothing is marked if any row is bad, and each bad row is reported with its line. A row is bad if it
has the wrong number of cells, a name that's empty, repeated or has a line break or a control
character, a version that these options don't print, a code that's empty or wrong, or an
answer that isn't one of its question's letters. So is one with broken quoting, and a file needs at
least one student. A code covers only what the paper's questions show, so after an edit to a `reveals`
or to a mistake's name, the marks follow the new key.

The report has three parts:

| Part | A line of it | Under that line |
|-|-|-|
| Students | `Bo (version 1): 1/3` | Each answer that didn't score, with what it reveals on her own paper |
| Questions | `1. equation: 4 correct, 1 unanswered` | How often each mistake that it offered was made |
| Mistakes | `kept-sign: 3 of 7` | Who made it, and how often |

In the last part, a name that's in several questions is one mistake. `3 of 7` means that it was chosen
3 times, among the 7 letters given for questions that offered it. Mistakes that nobody made are left
out there. The largest counts come first, and ties are in the order of the exam or of the rows.

With `--csv`, it prints only a table for a gradebook. Each row has a student's name, version and
score, and then `correct`, `mistake: NAME` or nothing for each question.

## Known limits

- **Give each exam its own seed.** Exams with the same seed and question names can have the same answer
  letters. `seed Retake #1` and `seed Retake #2` are the same seed, since `#` begins a comment.
- Answers are taken in column order, whatever the heading says. "Ann Lee" with two spaces is another
  student.
- Some slips are read as something else. `from 0.1 to 0.9` is always 0.1, since it lacks a `by`.
  `from 1-9` is -8, and `round(n * 0,5)` is 0.
- A number can't have more than 10,000 digits. That can narrow a range with no warning, which `check`
  shows. Daily interest over years meets this limit, and can be slow.
- Two versions count as different even if only a person's name differs.
- A question can't be named गणित, or another word with such vowel signs.

## What's proved, and what's only tested

The proofs begin once your files have been read, and say what's true when a command succeeds. That a
command doesn't crash, or refuse good files, is only tested. Each job below has what's proved of it,
and then what's only tested.

### Reading the exam and working out its formulas

Adding, subtracting, multiplying, dividing and comparing two numbers are proved exact. The common
factor that's canceled from a fraction is checked on every call.

The rest is only tested. **The other proofs take it on trust, so a bug here could make a paper wrong:**

- Reading the file and the options, including indentation and each reason to refuse a line, and that
  editing one question doesn't change how another is read.
- Evaluating formulas, with their powers, roots and rounding, and keeping fractions in lowest terms.
- Putting values into text, with brackets before a power.
- Working out a choice's look and its value, both exact and rounded, and whether two wordings or two
  correct answers read alike.

### Making a question's choices

These are proved of every version of every question:

- **One choice is correct.** There's one more for each mistake that the question offers, and no others.
  With `--choices N`, there are no more than N.
- **The numbers are yours.** Each is one that its `draw` line allows. The correct solution meets every
  condition, and each wrong choice's meets those for every choice.
- **The wording has the correct choice's values,** and no `to N places` in it loses a digit.
- **Each choice follows your steps,** with just its own mistake or with none. A wrong choice has that
  mistake's `reveals`, filled in with that student's values.
- **No two choices are equal in value or look the same,** and no left-out mistake's answer is like a
  wrong choice in either way. The program checks this on each draw, and what's proved is that a draw
  which fails the check is never used. A left-out mistake can still give the correct answer, and it
  counts as giving none if it leaves any `step` or `let` without a value.

It's only tested that a mistaken student works from the numbers on the paper, and that `--choices`
leaves out just the right mistakes and otherwise prints what deleting them would.

### Searching for versions

These are proved:

- **Questions are independent.** With the same seed, number of versions and `--choices`, a question gets
  the same numbers and choices whatever the other questions are.
- **No fair draw is turned down.** A draw is unfair only if it breaks one of the rules above.
- **"Every one was tried" is true.** The search has then missed nothing that the `draw` lines allow. It
  never gives up before it has tried every draw, or at least 200,000.
- **Versions differ** in wording or in the value of the correct answer, unless there are too few
  different fair draws, or the search has tried 200,000 or more.
- **One wording has one answer** among the versions that are printed together. The program checks this
  as it draws, and what's proved is that the check misses no pair of versions. A question that says
  `choices decide` is exempt, and is never refused for this.

It's only tested that such a clash is noticed among the draws that aren't printed, that no other
question is refused for it, and that the five commands refuse the same exams. So is that draws and
shuffles are even, and that more versions leave the earlier ones alone.

### Printing papers and keys

These are proved of the text that `print`, `papers` and `key` write:

- **The papers come in order and then the keys,** with nothing else. `papers` prints no key, and `key`
  no paper. Version n's paper has version n of each question, in the file's order, with each choice's
  text after a letter of its own.
- **A key matches its paper.** It has the same code, and the same choices under the same letters. Each
  is marked as correct, or with its own mistake's name and what it reveals. The `Answers:` line has the
  letter of each correct choice.

The compiler also checks that no command uses the clock, the system's random numbers or the environment.

The key's lines of working, a paper's instructions and how its code is worked out are only tested. So
are errors, warnings, what `check` prints, and that a new build prints the same papers as an old one.

### Marking answers

These are proved when `mark` accepts the answers, as far as the marks and counts before they're laid out:

- **Each row is one student,** in order, with that row's name and version. Her own row has the code of
  the paper that she's marked by.
- **Each letter is marked as her version's key says.** Only an empty cell or `-` is unanswered.
- **Every answer is counted once.** Each question's counts are those of the students' marks, and add up
  to the number of students. The scores add up to the questions' correct answers.
- **Each mistake's name is counted once,** from the same marks, over just the questions that offer it.
  Its students' counts add up to its own.

Reading the CSV, just which rows are refused, each student's own score, and laying out the report and
the table are only tested.

### What nothing can check

"Correct" means the choice that your solution reaches, and a `compare` line is trusted to say what the
answer means. If your wording leaves out a number, or fits another choice too, that's only noticed when
two draws have the same wording and different answers, which is rare with large ranges. "Equal in
value", "look the same" and "different answers" go only as far as NOTES.md says.

## For programmers

`stet test` runs the tests, and `stet prove` proves the claims. `.ci/run` does both in full.

| Where | What it tests |
|-|-|
| `src/NAME.tests` | One module. Amounts in quotes are in `numeral.tests`, and wording that doesn't settle its answer is in `ambiguity.tests`. |
| `src/rules/` | A rule or a command that spans modules, in a file that's named for it. |
| `src/rules/*_model.tests` | Random exams and classes, against models that share no code with the program: one tries every draw, one deletes what `--choices` leaves out, and one marks from the printed keys. |
| `src/sample.tests` | The five-question sample. It sits 150 papers from their wording alone, and marks them by the printed keys. |
| `test/` | The built program, including on very large exams. |

Tests share their questions through `src/helpers.tests`, and run commands through
`src/command_helpers.tests`.
