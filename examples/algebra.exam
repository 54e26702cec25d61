# A sample exam, which uses most of the language.
title Algebra review
instructions Circle one choice for each question. No calculators.
versions 3
seed first sitting

question two-step-equation
  draw a from 2 to 9
  draw root from -9 to 9
  draw b from -20 to 20
  let c = a * root + b
  ask Solve {a}x {b with sign} = {c}.

  step moved = c - b
    mistake kept-sign = c + b
      reveals Moved {b} to the other side without flipping its sign.
  step x = moved / a
    mistake subtracted = moved - a
      reveals Read {a}x as {a} + x, and so subtracted {a}.
    mistake divided-one-term = c / a - b
      reveals Divided by {a} first, but left {b} undivided.

  # A fraction among whole numbers would be easy to rule out.
  require whole(x) in every choice
  answer x = {x}

question inequality
  draw a from -9 to -2
  draw b from 1 to 20
  draw c from -30 to 30
  ask Solve {a}x + {b} < {c}.

  step moved = c - b
    mistake kept-sign = c + b
      reveals Moved {b} to the other side without flipping its sign.
  step bound = moved / a
    mistake lost-minus = moved / -a
      reveals Divided by {-a}, and not by {a}.
  step direction = ">"
    mistake no-flip = "<"
      reveals Didn't flip the inequality when dividing by a negative number.

  require whole(bound) in every choice
  answer x {direction} {bound}
  compare direction, bound

question adding-fractions
  draw a from 1 to 5
  draw b from 2 to 9
  draw c from 1 to 5
  draw d from 2 to 9
  require a < b and c < d and b != d
  require gcd(a, b) = 1 and gcd(c, d) = 1
  ask Work out {a}/{b} + {c}/{d}, in lowest terms.

  step top = a * d + c * b
    mistake added-across = a + c
      reveals Added the numerators, and added the denominators.
    mistake kept-numerators = a + c
      reveals Found a common denominator, but didn't scale the numerators.
    mistake multiplied = a * c
      reveals Multiplied the fractions.
  step bottom = b * d
    mistake added-across = b + d
  step sum = top / bottom

  answer {sum as fraction}

question quadratic
  draw p from -9 to 9
  draw q from -9 to 9
  let b = -(p + q)
  let c = p * q
  require abs(b) > 1 and c != 0
  ask Solve x² {b with sign}x {c with sign} = 0.

  step spread = sqrt(b^2 - 4 * c)
    mistake no-root = b^2 - 4 * c
      reveals Didn't take the square root of the discriminant.
  step start = -b
    mistake kept-sign = b
      reveals Began the formula with b, and not with -b.
  step divisor = 2
    mistake not-halved = 1
      reveals Didn't divide by 2a.
  step low = (start - spread) / divisor
  step high = (start + spread) / divisor

  require 0 < spread < 7
  answer x = {low} or x = {high}
  compare min(low, high), max(low, high)

question ladder
  draw who from "Amara", "Ben", "Chen", "Dana"
  draw length from 3 to 8 by 0.5
  draw gap from 1 to 2.5 by 0.1
  ask {who} leans a {length} m ladder against a wall, with its foot {gap} m out.
  ask How high up the wall does it reach, to the nearest 0.1 m?

  step squared = length^2 - gap^2
    mistake added-squares = length^2 + gap^2
      reveals Took the ladder for a leg, when it's the hypotenuse.
    mistake squared-difference = (length - gap)^2
      reveals Subtracted the lengths before squaring them.
  step height = sqrt(squared, 1)
    mistake no-root = squared
      reveals Stopped before taking the square root.

  answer {height to 1 place} m
