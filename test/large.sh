#!/bin/sh
# Runs the built program, $PROGRAM, on exams far larger than a class needs.
set -eu

# 200 questions in the most versions that there can be.
for n in $(seq 200); do
  cat <<END
question q$n
  draw a from 2 to 30
  draw b from 1 to 99
  draw c from 1 to 999
  ask Solve {a}x + {b} = {c}.
  step moved = c - b
    mistake kept-sign = c + b
      reveals Kept the sign.
  step x = moved / a
    mistake multiplied = moved * a
      reveals Multiplied.
  require whole(x)
  answer x = {x}
END
done > long.exam
"$PROGRAM" print long.exam -n 1000 > out
test "$(grep -c '\[correct\]' out)" = 200000
test "$(grep -c '\[mistake: ' out)" = 400000

# Two students for each of those versions: one copies its key, and the other answers only A.
awk '
  /^Key to version/ { version = $4; code = substr($6, 1, 6); copied = guessed = "" }
  /\[correct\]/ { copied = copied "," substr($1, 1, 1); guessed = guessed ",a"; count++ }
  count == 200 {
    print "copier " version "," version "," code copied
    print "guesser " version "," version "," code guessed
    count = 0
  }
' out > class.csv
"$PROGRAM" mark long.exam class.csv -n 1000 > report
test "$(grep -c '^copier .*: 200/200$' report)" = 1000
grep -qx "kept-sign: $(grep -c ' A) .*kept-sign' out) of 400000" report
grep -qx "multiplied: $(grep -c ' A) .*multiplied' out) of 400000" report

# One question with more choices than there are letters.
{
  printf 'question wide\ndraw a from 1 to 20\nask Copy {a}.\nstep x = a\n'
  for n in $(seq 100); do printf 'mistake m%s = a + %s\nreveals Added %s.\n' "$n" "$n" "$n"; done
  echo 'answer {x}'
} > wide.exam
"$PROGRAM" papers wide.exam -n 1 > out
grep -q '^   CW) ' out

# The same question cut down to the most choices that there can be, in every version.
"$PROGRAM" key wide.exam -n 1000 --choices 26 > out 2> err
test "$(grep -c '^   [A-Z]*) ' out)" = 26000
test "$(grep -c '\[mistake: m25\]' out)" = 1000
test "$(grep -c '\[mistake: m26\]' out)" = 0
awk '
  /^Key to version/ { version = $4; code = substr($6, 1, 6) }
  /\[mistake: m25\]/ { print "student " version "," version "," code "," substr($1, 1, 1) }
' out > class.csv
"$PROGRAM" mark wide.exam class.csv -n 1000 --choices 26 > report 2> err
grep -qx 'm25: 1000 of 1000' report
test "$(grep -c '^  m[0-9]*: ' report)" = 25

# A search that can't succeed ends, even though it can't try every draw.
cat > endless.exam <<'END'
question endless
  draw a from 1 to 10^30
  ask {a}
  step x = a + 1
    mistake tower = 9^9^9
      reveals Too large.
  answer {x}
END
code=0
"$PROGRAM" papers endless.exam > out 2> err || code=$?
test "$code" = 1
test ! -s out
grep -q 'had no fair draw among 200,000 tried' err
grep -q 'needs more than 10,000 digits' err
