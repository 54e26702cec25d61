# Reviews

## 2027-01-07, of 4d3f9e8

One bug was found. The program wasn't changed.

### Bug: a mistake can still change a number that the paper gives

    question change
      draw n from 3 to 9
      draw price from 45 to 95 by 5
      step cost = n * price
        mistake added = n + price
          reveals Added the number of pens to the price.
      let paid = 100 * ceil(cost / 100)
      let dollars = paid / 100
      ask Pens cost {price} cents. You buy {n} and pay ${dollars}. What is your change?
      step change = paid - cost
      answer {change} cents

`exam key FILE -n 1` exits with 0 and no warning, and prints:

    1. Pens cost 45 cents. You buy 9 and pay $5. What is your change?

       A) 46 cents  [mistake: added]
          Added the number of pens to the price.
            cost = n + price = 9 + 45 = 54  (should be n * price)
            change = paid - cost = 100 - 54 = 46

The paper says $5, but that choice was worked from $1. A student who makes the mistake `added` gets
500 - 54 = 446 cents, which isn't offered, and one who picks A is blamed for a mistake that doesn't
lead there. SPEC.md and rule 4 say that each wrong choice comes from exactly one named mistake.

The right answer is to refuse the file, or else to offer 446 cents. With `${paid / 100}` in the `ask`,
which is the same question, it is refused: "the question gives `paid`, but a mistake above would
change it". With `${ceil(cost / 100)}` there and no `dollars` line, it prints 46 cents too. NOTES.md
only promises a refusal when one `let` is both shown and used, but the harm is the same.

### For the owner to decide

Each of these was seen, and could hurt a user. README.md or NOTES.md allows it, so it isn't counted as
a bug. The worst come first.

1. **An `ask` that leaves out a number usually gets through if the ranges are large.** Draw a, b, c and
   d from 100 to 999, ask "Add {a}, {b} and {c}." and answer a + b + c + d. No version can be answered,
   yet 9 of 10 seeds were accepted with no warning. One key has 1768 for "Add 122, 430 and 787."
2. **A row with no code is marked by whatever paper the other rows vouch for.** In the sample,
   `Bo,1,,A,C,C,C,B` is all correct on version 1 with `--choices 3`. Below `Ann,1,4B6639,B,B,D,D,C`,
   from the full paper, it gets 0/5 with no warning. Should every row need its code?
3. **The heading's question numbers are ignored.** Under `name,version,code,5,4,3,2,1`, the row
   `Ann,1,4B6639,C,D,D,B,B` is all correct for the sample, and gets 1/5 with no warning. Should a
   heading whose numbers are out of order be refused?
4. **With `--choices`, a left-out mistake can score.** "Work out 2²." is printed though the left-out
   `doubled = 2 * a` gives 4. Without the option, that draw is passed over.
5. **With `--choices`, a left-out mistake can still give a wrong choice,** if it leaves any `let` or
   `step` without a value, even one that nothing uses. With side 3, the offered `2 * a` and a left-out
   `a + a` both give 6, and that's printed if the second also makes an unused `let` divide by zero.
6. **`--choices` can differ from a copy with the lines deleted,** which is the open question in
   NOTES.md. For the sample with 3 choices, the keys first differ at version 39. If a left-out mistake
   always gives an offered wrong choice, the exam is refused.
7. **The limit of 10,000 digits can narrow a range in silence.** With daily compounding and
   `draw years from 5 to 30 by 5`, all 30 versions had 5 years. Only `check` says why.
8. **Questions on daily interest are slow.** One on a loan, with `(1 + r)^(365 * years)` for 3 to 5
   years and three mistakes, took 73 s for `papers -n 1`, since every command tries 10,000 draws. A
   savings question took 20 s, and a monthly mortgage 2 s.
9. **Choices that a student would call equal can share a paper:** "1 km" and "1000 m" in quotes; "20%"
   and "0.2" from `answer {x}{unit}` with `compare x, unit`; and "1 or 2" and "2 or 1" from
   `answer {floor(p)} or {floor(q)}` with `compare min(p, q), max(p, q)`.
10. **A name such as `=1+1` goes into the `--csv` table as it is,** where a spreadsheet would take it
    for a formula. That matters if students type their own names.

### Also tried, with nothing wrong

- 20,000 random formulas, on numbers of up to thousands of digits, against Python's exact fractions,
  each printed in three ways.
- 6,000 files that were damaged at random or had odd numerals in quotes. None crashed.
- Wording and quotes with `#`, braces and keywords, names such as `min` and `to`, and CR LF.
- `--choices` at and past its limits, and marking with the wrong `--choices`.
- Answers with a byte-order mark, CR alone, broken quotes, a last row cut short, a Persian name, a
  student called "version", spare columns and no students.
- Files through a link or a pipe, an exam joined to itself, the program's output as its input, and a
  full disk.
- 1000 versions of a question with 302 fair draws among 12 million: 33 s, 576 MB and a warning.
