title Quiz
versions 2

question equation
  draw a from 2 to 9
  draw b from 1 to 20
  draw c from 1 to 40
  ask Solve {a}x + {b} = {c}.

  step moved = c - b
    mistake kept-sign = c + b
      reveals Moved {b} across without flipping its sign.
  step x = moved / a
    mistake multiplied = moved * a
      reveals Multiplied by {a}, and didn't divide.

  require whole(x) in every choice
  answer x = {x}
