#!/bin/sh
# Runs the built program, $PROGRAM, in an empty folder.
set -eu

# The largest cross has every coat, and its printed fractions add up to exactly one.
unknown='Em|E|e/Em|E|e B|b/B|b D|d/D|d KB|kbr|ky/KB|kbr|ky Ay|aw|at|a/Ay|aw|at|a M|m/M|m'
"$PROGRAM" "$unknown" "$unknown" > list
python3 - <<'PYTHON'
from fractions import Fraction

rows = open("list").read().split("\n\n")[0].splitlines()
assert len(rows) == 168
assert sum(Fraction(row.split()[0]) for row in rows) == 1
assert sum(Fraction(row.split()[0]) for row in rows if "Health warning" in row) == Fraction(1, 4)
PYTHON

code=0
"$PROGRAM" 'E/e B/x' "$unknown" > list 2> error || code=$?
test "$code" = 2
test ! -s list
grep -q "mother's genotype, position 7" error
