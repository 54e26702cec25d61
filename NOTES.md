# Notes

## Rules that must always hold

1. Every question has exactly one correct choice, and the key names it.
2. No two choices of a question are equal in value, or look the same when printed.
3. Each wrong choice comes from exactly one named mistake, and the key names that mistake. A mistake
   that `--choices` leaves out is still a named one.
4. Every version of a question offers the same mistakes, and with `--choices N` it has no more than N
   choices.
5. Editing one question never changes the numbers drawn for another. That includes adding, removing,
   moving and renaming it.
6. The numbers on a paper come from my ranges and meet my conditions.
7. No mistake changes a number that the question shows, unless it's written under that very step.
   This goes by the names in a formula, and not by its value. So an `ask` can't show `{0 * cost}` if
   `cost` has a mistake, nor text that depends on it, nor a `let` that only renames it. For a step
   that's shown as a hint, only its correct formula counts.
8. Unless a question says `choices decide`, no two of its versions that I print together have the
   same wording and different correct answers.
9. The same file gives the same papers and key whenever I run it.
10. For the same file and options, the five commands agree on whether the exam is refused.
11. Every letter is marked as the key to that student's own version marks it, and only if her own row
    has her paper's code.
12. Every answer is counted once: each question's counts add up to the number of students, and the
    report's three parts and the table agree.

## Other rules

Drawing:
- Versions are "equally fair" in having the same questions in the same order, under the same
  conditions, with a wrong choice for each of the same mistakes.
- Each combination of drawn values is equally likely, so a range can't depend on another name.
- A search gives up after 200,000 useless draws in a row, and says that it didn't try them all.
- If there are too few different fair draws, they're used again in turn, with a warning. A question
  with no `draw` is the same in every version, apart from the order of its choices, with no warning.
- Choices are shuffled for each version. After Z, the letters go on with AA.
- Editing a question's ranges, conditions or mistakes may change its own numbers.
- Two questions can't have the same name.

Choices:
- Two choices look the same if they differ only in spacing, invisible characters, Unicode
  compatibility forms, or common lookalikes such as - and −, ° and º, O and 0, I, l and 1, or Latin
  and Cyrillic A. Case counts as a difference. The lookalikes are a list, so a rare one can be missed.
  In the other direction, "xⁿ⁺¹" can't stand beside "xⁿ + 1", nor "II" beside "11".
- Text in quotes is compared as it's written, unless it has just one number, at its start or after a
  sign that counts. That number counts by its value, so "1/2 m" equals "0.50 m", "50%" equals "½",
  and "1,000" equals "1000". So do "3/4 time" and "6/8 time".
  Text has no other value, so "10²" can stand beside "100", "1 km" beside "1000 m", "0,5" beside
  "0.5" and "(1, ½)" beside "(1, 0.5)".
- The signs that count are = ≠ < > ≤ ≥ ≦ ≧ ≈ ± and any currency sign, with their lookalikes and their
  struck-through forms, such as ⩽ and ≮. So are != <= and >=, which end in one. The sign itself is
  compared by its look, so "x ≦ 2" can stand beside "x ≤ 2".
- A whole number, a space and a fraction are worth their sum, even if the fraction is improper or has
  spaces around its bar, and a minus covers both. So "-1 3/2" equals "-2.5". That space never groups
  thousands: "1 500/4" is 126.
- An answer with more than one value in braces is refused unless it has a `compare` line.
- If an answer rounds a value, choices are also compared as they're printed, so "1.0 or 2.0" equals
  "2.0 or 1.0" whatever was rounded away. Its `compare` line is then refused unless it's built from
  the formulas in the braces and from values that no mistake changes. An answer rounds if it has
  `to N places`, or shows what `round` or `sqrt(x, N)` had a hand in. `floor` and `ceil` don't count.
- Two draws have the same wording if their `ask` lines print the same text. Their correct answers are
  different unless they're equal in value or look the same. Answers that look the same but spell
  different numbers, as "1 1/2" and "11/2" do, are different.

Mistakes:
- A question needs at least one mistake, and each mistake needs a `reveals`, in just one place.
- Mistakes are never combined, so a student who makes two could land on any choice.
- A mistake gives the same kind of value as its step, and can't use that step's own name.
- For a wrong choice, the key shows only the steps that the mistake changes or upsets.
- A mistake that `--choices` leaves out costs a draw whenever it gives a wrong choice, even if it
  breaks the conditions, and `check` names both mistakes. It may give the same answer as another
  that's left out. It gives no answer if it leaves a `step`, a `let`, the `answer` or the `compare`
  without a value.

Numbers:
- A half is rounded away from zero, and a number that rounds to zero is printed without a minus.
- `-a^2` is `-(a^2)`, `mod` has the sign of its divisor, and `0^0` has no value.
- A result with more than 10,000 digits above or below the line has no value, so that a mistake such
  as `9^9^9` can't exhaust memory. A formula can nest about 200 deep.
- The superscript signs that put a number in brackets are ⁺ and ⁻. A power counts even if it comes
  from the next braces, as in `{a}{p}` where p is "²". A number in quotes is text, and gets none.
- In the key's working, a long fraction is cut short with "…". On a paper, nothing is.

Files:
- An exam or answers that aren't UTF-8 count as a file that can't be read. In both, tabs and no-break
  spaces count as spaces.
- An exam can't have control characters, or marks that change the direction of text, since they could
  hide or reorder part of a choice.
- Lines aren't wrapped. Spaces at their ends are dropped, and so are those before the text of a
  `title`, a `reveals` or an `answer`.
- Reading an exam stops at the first line that's wrong.

Marking:
- The exam is read and drawn first, so if it's refused, the answers aren't looked at.
- Two names are the same even if an accent is typed another way. Case counts as a difference, so "Bo"
  can stand beside "bo". A name is printed as it's typed, even one that begins with = in the table.
- A version is written in digits alone, so 01 is version 1, and 1.0 is refused.
- A bad row is reported once, for the first of these that's wrong: its number of cells, its version,
  its code, its name and its answers.
- Spaces can stand around a cell's quotes. A quote in a cell that isn't quoted is broken quoting, and
  so is a CR with no LF outside quotes.
