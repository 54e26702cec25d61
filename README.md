# exam

Makes several versions of a multiple-choice test. You write each question once, with ranges for its
numbers, conditions on them, and a worked solution in which some steps have a mistaken alternative.
`exam` draws numbers, and works the solution correctly and then once for each mistake. It prints the
papers, and a key that says what each wrong choice reveals.

## Running it

Build it with `stet build -o exam`, and then:

    ./exam print examples/algebra.exam                  # the papers, and then their keys
    ./exam papers examples/algebra.exam > papers.txt
    ./exam key examples/algebra.exam > key.txt
    ./exam check examples/algebra.exam                  # how many draws are fair, and why others aren't
    ./exam print examples/algebra.exam --versions 6 --seed retake

The output is plain text, with a form feed between papers. The same file and options always give the
same output. A paper and its key carry the same code: if the codes differ, the key is for another
paper. The exit code is 1 for a problem in the exam, 2 for a bad command line or a file that can't be
read, and 3 if output was lost.

## A question

    question equation
      draw a from 2 to 9
      draw b from 1 to 20
      draw c from 1 to 40
      ask Solve {a}x + {b} = {c}.

      step moved = c - b
        mistake kept-sign = c + b
          reveals Moved {b} across without flipping its sign.
      step x = moved / a
        mistake multiplied = moved * a
          reveals Multiplied by {a}, and didn't divide.

      require whole(x) in every choice
      answer x = {x}

Its key for version 1 has:

    1. Solve 4x + 20 = 32.

       A) x = 13  [mistake: kept-sign]
          Moved 20 across without flipping its sign.
            moved = c + b = 32 + 20 = 52  (should be c - b)
            x = moved / a = 52 / 4 = 13
       B) x = 48  [mistake: multiplied]
          Multiplied by 4, and didn't divide.
            x = moved * a = 12 * 4 = 48  (should be moved / a)
       C) x = 3  [correct]
            moved = c - b = 32 - 20 = 12
            x = moved / a = 12 / 4 = 3

A draw is *fair* if it meets the conditions, every formula has a value, the question shows no
rounded number, and no two choices are equal in value or look the same. Other draws are passed over.
If a question has no fair draw, nothing is printed, and `exam` counts the reasons.

## The language

Each line begins with a keyword, and indentation is free. A name has to be defined above its use, in
the same question. `#` begins a comment, except within a line of TEXT, where it's printed.

Before the first question, and all optional:

| Line | Meaning |
|-|-|
| `title TEXT` | The heading of each page. |
| `instructions TEXT` | A line for the top of each paper. Repeat it for more. |
| `versions 4` | How many versions to make. The default is 4. |
| `seed any words` | Change it to draw new numbers for every question. |

In a question:

| Line | Meaning |
|-|-|
| `question NAME` | Begins a question. Its numbers depend on its name, and not on its place. |
| `draw a from 1 to 9` | Draws a value. Also `from 0.5 to 3 by 0.25`, `from 2, 3, 5` or `from "Ann", "Bo"`. |
| `let c = a * b` | Works out a value that isn't a step of the solution. |
| `ask TEXT` | A line of the question. Repeat it for more. |
| `step x = c / a` | A step of the solution. |
| `mistake NAME = c * a` | What a student might do in place of the step above. The later steps carry on from her value. If one mistake changes several steps, put its name under each. |
| `reveals TEXT` | Explains the mistake above, in the key. |
| `require a < b` | A condition on the drawn values or the correct solution. |
| `require x > 0 in every choice` | A condition that each mistaken solution has to meet too. |
| `answer TEXT` | How every choice is printed. |
| `compare x, y` | What an answer with several values is worth: `compare x, y` for a point, `compare top / bottom` for a fraction, or `compare min(p, q), max(p, q)` for two roots. Two choices are equal in value if all of these are. |

**Formulas** have `+ - * / ^`, `= != < <= > >=` (as in `1 < x <= 9`), `and`, `or`, `not`,
`if … then … else …`, text in quotes, and `abs`, `floor`, `ceil`, `round`, `sqrt`, `min`, `max`,
`gcd`, `lcm`, `mod` and `whole`. Arithmetic is exact. So `sqrt(x)` has a value only if the root is
exact, while `sqrt(x, 2)` and `round(x, 2)` round to 2 places. Powers are whole numbers. There's no
π or trigonometry, so write the value that students are told to use, such as 3.14.

**In the text** of `ask`, `reveals` and `answer`, a formula goes in braces. `{{` and `}}` print a brace.

| Write | To print |
|-|-|
| `{x}` | `3`, `-3.5` or `1/3`: a decimal if that's exact, and otherwise a fraction |
| `{x as fraction}` | `-7/2` |
| `{x to 2 places}` | `-3.50` |
| `{x with sign}` | `+ 3` or `- 3.5` |
| `{x in brackets}` | `3`, `(-3.5)` or `(1/3)` |

The last two can follow the others, as in `{x to 1 place with sign}`.
[examples/algebra.exam](examples/algebra.exam) has five questions to start from, and
[NOTES.md](NOTES.md) has the finer rules.

## What's proved, and what's only tested

Proved, for any question as it has been read, and every version that's made of it:

- It has exactly one correct choice, one choice for each mistake, and no others.
- Each choice is the answer that's reached by following the steps with just that mistake, or with none.
- The correct solution meets every condition, and each mistaken one meets those for every choice.
- No two choices are equal in value, or look the same. The program checks this on each draw, and
  what's proved is that a draw which fails the check is never used. Working out the value and the
  look of a choice is only tested.
- With the same seed and number of versions, it gets the same numbers and choices whatever the other
  questions are. That editing their text doesn't change how it's read is only tested.
- Adding, subtracting, multiplying, dividing and comparing two numbers are exact. The common factor
  that's canceled from a fraction is checked on every call.

Only tested: reading the file, evaluating formulas (with powers, roots and rounding), keeping draws
within their ranges, finding a fair draw when there is one, putting numbers into text, and laying out
the papers and the key. One test sits 150 printed papers from their wording alone, and marks them
against the printed keys.

Nothing can check that your solution is right, or that a `compare` line says what the answer means.
