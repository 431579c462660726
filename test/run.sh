#!/bin/sh
# Runs the built program, $PROGRAM, on large groups whose sizes and orders are in the literature.
set -eu

expect_line() {
  grep -qxE -- "$1" out || { echo "expected a line '$1', but got: $(cat out)"; exit 1; }
}

# The Mathieu group M23.
"$PROGRAM" "($(seq -s ' ' 23))" '(3 17 10 7 9)(4 13 14 19 5)(8 18 11 12 23)(15 20 22 21 16)' > out
expect_line 'Size: 10,200,960'
expect_line ' +2 +3,795'
expect_line ' +23 +887,040'

# The symmetric group on 16 points, which doesn't fit.
"$PROGRAM" --memory 64M '(1 2)' "($(seq -s ' ' 16))" > out
expect_line 'Size \(lower bound\): at least 4,194,304, .*'
