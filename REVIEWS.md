# Reviews

## 2027-01-07, of 4d3f9e8

One bug was found. The program wasn't changed.

### Bug: a mistake can still change a number that the paper gives

    question change
      draw n from 3 to 9
      draw price from 45 to 95 by 5
      step cost = n * price
        mistake added = n + price
          reveals Added the number of pens to the price.
      let paid = 100 * ceil(cost / 100)
      let dollars = paid / 100
      ask Pens cost {price} cents. You buy {n} and pay ${dollars}. What is your change?
      step change = paid - cost
      answer {change} cents

`exam key FILE -n 1` exits with 0 and no warning, and prints:

    1. Pens cost 45 cents. You buy 9 and pay $5. What is your change?

       A) 46 cents  [mistake: added]
          Added the number of pens to the price.
            cost = n + price = 9 + 45 = 54  (should be n * price)
            change = paid - cost = 100 - 54 = 46

The paper says $5, but that choice was worked from $1. A student who makes the mistake `added` gets
500 - 54 = 446 cents, which isn't offered, and one who picks A is blamed for a mistake that doesn't
lead there. SPEC.md and rule 4 say that each wrong choice comes from exactly one named mistake.

The right answer is to refuse the file, or else to offer 446 cents. With `${paid / 100}` in the `ask`,
which is the same question, it is refused: "the question gives `paid`, but a mistake above would
change it". With `${ceil(cost / 100)}` there and no `dollars` line, it prints 46 cents too. NOTES.md
only promises a refusal when one `let` is both shown and used, but the harm is the same.

### For the owner to decide

Each of these was seen, and could hurt a user. README.md or NOTES.md allows it, so it isn't counted as
a bug. The worst come first.

1. **An `ask` that leaves out a number usually gets through if the ranges are large.** Draw a, b, c and
   d from 100 to 999, ask "Add {a}, {b} and {c}." and answer a + b + c + d. No version can be answered,
   yet 9 of 10 seeds were accepted with no warning. One key has 1768 for "Add 122, 430 and 787."
2. **A row with no code is marked by whatever paper the other rows vouch for.** In the sample,
   `Bo,1,,A,C,C,C,B` is all correct on version 1 with `--choices 3`. Below `Ann,1,4B6639,B,B,D,D,C`,
   from the full paper, it gets 0/5 with no warning. Should every row need its code?
3. **The heading's question numbers are ignored.** Under `name,version,code,5,4,3,2,1`, the row
   `Ann,1,4B6639,C,D,D,B,B` is all correct for the sample, and gets 1/5 with no warning. Should a
   heading whose numbers are out of order be refused?
4. **With `--choices`, a left-out mistake can score.** "Work out 2²." is printed though the left-out
   `doubled = 2 * a` gives 4. Without the option, that draw is passed over.
5. **With `--choices`, a left-out mistake can still give a wrong choice,** if it leaves any `let` or
   `step` without a value, even one that nothing uses. With side 3, the offered `2 * a` and a left-out
   `a + a` both give 6, and that's printed if the second also makes an unused `let` divide by zero.
6. **`--choices` can differ from a copy with the lines deleted,** which is the open question in
   NOTES.md. For the sample with 3 choices, the keys first differ at version 39. If a left-out mistake
   always gives an offered wrong choice, the exam is refused.
7. **The limit of 10,000 digits can narrow a range in silence.** With daily compounding and
   `draw years from 5 to 30 by 5`, all 30 versions had 5 years. Only `check` says why.
8. **Questions on daily interest are slow.** One on a loan, with `(1 + r)^(365 * years)` for 3 to 5
   years and three mistakes, took 73 s for `papers -n 1`, since every command tries 10,000 draws. A
   savings question took 20 s, and a monthly mortgage 2 s.
9. **Choices that a student would call equal can share a paper:** "1 km" and "1000 m" in quotes; "20%"
   and "0.2" from `answer {x}{unit}` with `compare x, unit`; and "1 or 2" and "2 or 1" from
   `answer {floor(p)} or {floor(q)}` with `compare min(p, q), max(p, q)`.
10. **A name such as `=1+1` goes into the `--csv` table as it is,** where a spreadsheet would take it
    for a formula. That matters if students type their own names.

### Also tried, with nothing wrong

- 20,000 random formulas, on numbers of up to thousands of digits, against Python's exact fractions,
  each printed in three ways.
- 6,000 files that were damaged at random or had odd numerals in quotes. None crashed.
- Wording and quotes with `#`, braces and keywords, names such as `min` and `to`, and CR LF.
- `--choices` at and past its limits, and marking with the wrong `--choices`.
- Answers with a byte-order mark, CR alone, broken quotes, a last row cut short, a Persian name, a
  student called "version", spare columns and no students.
- Files through a link or a pipe, an exam joined to itself, the program's output as its input, and a
  full disk.
- 1000 versions of a question with 302 fair draws among 12 million: 33 s, 576 MB and a warning.

## 2027-01-07, second review, of e0f1385

This one looked where the review above didn't, and found three bugs. The program wasn't changed, so
the bug above is still open.

### Bug 1: an `ask` loses its leading spaces, which can make the key wrong

    question loop
      draw n from 4 to 9
      ask What does this Python program print?
      ask total = 0
      ask for i in range({n}):
      ask     total += 1
      ask     total += 10
      ask print(total)
      step tens = 10 * n
        mistake outside = 10
          reveals Took the second addition to be outside the loop.
      answer {n + tens}

`exam papers FILE -n 1` exits with 0 and no warning, and prints:

    1. What does this Python program print?
       total = 0
       for i in range(4):
       total += 1
       total += 10
       print(total)

       A) 14
       B) 44

The key has B, and blames A on `outside`, but the paper no longer shows which lines are in the loop.
A table suffers too: in a row whose first cell is empty, the number moves under the wrong heading.

The two lines should be indented, since NOTES.md says "Lines are printed as they're written". Spaces
within a line are kept, and README.md's "indentation is free" reads as being about those before the
keyword. `{"    "}` does print the spaces, but nothing tells the teacher that she needs it.

### Bug 2: "2 1/2" is correct and "1 3/2" is wrong on the same paper

    question mixed
      ask Work out 1 3/4 + 3/4.
      step sum = "2 1/2"
        mistake not-regrouped = "1 3/2"
          reveals Didn't carry the whole.
      answer {sum}

`exam key FILE -n 1` exits with 0 and prints `A) 2 1/2  [correct]` and `B) 1 3/2  [mistake: …]`. Both
are 5/2, so by rule 2 the question should be refused, as it is with "5/2" in place of "1 3/2".
"1 7/4" beside "2 3/4", and "2 5/5" beside "3", are accepted too. In the other direction, "1 3/2"
beside "6.5" is refused for having "the same value", though they're 2.5 and 6.5.

### Bug 3: "x ≠ 1/2" is correct and "x ≠ 0.5" is wrong on the same paper

    question domain
      ask Where is 1/(2x - 1) defined?
      step where = "x ≠ 1/2"
        mistake decimal = "x ≠ 0.5"
          reveals r
      answer {where}

`exam key FILE -n 1` exits with 0 and prints both choices. It should refuse the question: NOTES.md says
that a number after "a sign such as = or <" counts by its value, and with `=`, `≤` or `!=` the pair is
refused. The same pair is also accepted after `≦` and after `= ±`.

### Another way into the open bug above

A condition also sees the changed number, even if nothing else uses that `let`:

    question spend
      draw n from 3 to 9
      draw price from 45 to 95 by 5
      step cost = n * price
        mistake extra = (n + 3) * price
          reveals r
      let budget = 100 * ceil(cost / 100)
      ask Pens cost {price} cents. You buy {n} with {budget} cents. What do you spend?
      require cost <= budget in every choice
      answer {cost} cents

It's accepted, and each of three versions has a wrong choice that's over the budget on the paper, such
as 650 cents beside "with 500 cents". The file should be refused.

### For the owner to decide

Each of these was seen, with no warning unless it says so. The worst come first.

1. **Different exams can have the same answer letters.** A copy of the sample with a new title and
   wider ranges had new numbers, and the same `Answers:` line in all three versions. So did two
   ten-question quizzes, one on adding and one on multiplying, that both had no `seed` and named their
   questions `q1` to `q10`. A student who recalls last week's letters for her version gets full marks.
   README.md mentions `seed` only as a way to get new numbers.
2. **The text around an answer's one value isn't part of its worth.** `answer {base in brackets}²` with
   a mistake that negates `base` prints `2²` as correct and `(-2)²` as wrong. `compare base^2` catches
   it, but README.md offers `compare` only for answers with several values.
3. **`seed Retake #1` and `seed Retake #2` print the same papers,** since `#` begins a comment there.
   With `--seed`, the two differ.
4. **Some slips in a range or a number are read as something else.** `draw p from 0.1 to 0.9` is always
   0.1, and `draw k from 1-9` is always -8, which goes unnoticed if another draw varies. With a decimal
   comma, `round(n * 0,5)` is always 0.
5. **Versions can differ only in a person's name,** though unused numbers are left. With six names and
   four sides for a square, versions 3 and 4 both had side 7.
6. **One student can be counted twice,** as "Ann Lee" and again with two spaces, or with a byte-order
   mark in front, as happens when two saved files are joined.
7. **A question can't be named in Hindi, Tamil or Thai** if the word has a vowel sign or a tone mark.
   `question गणित` is refused with "a question's name is one word".

### Also tried, with nothing wrong

- 1,500 random questions with mistakes under several steps, against Python trying every draw: the
  count of fair draws, each choice in six keys, and the arithmetic in 64,552 lines of the keys' working.
- The correct letters of 1000 versions are even, and follow neither the last question nor the last
  version.
- Options that are repeated, empty, joined or not UTF-8; `-`, a folder and an empty file as the exam;
  and a closed standard output.
- Names that begin with `#` or have a Unicode line break, and several kinds of bad row in one file.
  200,000 students took 1 s, and 0.2 s to refuse below a quote that isn't closed.
- 200 questions in 30 versions, 1000 keys on monthly interest, 60 mistakes, 500 steps, a passage of 200
  lines and a list of 50,000 words. None took over 6 s.
