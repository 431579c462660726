#!/bin/sh
# Runs the built program, $PROGRAM, on large groups whose sizes and orders are in the literature.
set -eu

expect_line() {
  grep -qxE -- "$1" out || { echo "expected a line '$1', but got: $(cat out)"; exit 1; }
}

# The Mathieu group M23.
"$PROGRAM" "($(seq -s ' ' 23))" '(3 17 10 7 9)(4 13 14 19 5)(8 18 11 12 23)(15 20 22 21 16)' > out
expect_line 'Size: 10,200,960'
expect_line ' +2 +3,795'
expect_line ' +23 +887,040'

# The symmetric group on 16 points, which doesn't fit.
"$PROGRAM" --memory 64M '(1 2)' "($(seq -s ' ' 16))" > out
expect_line 'Size \(lower bound\): at least 4,194,304, .*'

# The 2 by 2 by 2 Rubik's cube, which never needs more than 14 quarter turns. One corner can't be
# twisted by itself.
"$PROGRAM" --inverses --target '(8 19 25)' \
  'U=(1 3 8 6)(9 33 25 17)(11 35 27 19)' \
  'F=(17 19 24 22)(6 25 43 16)(8 30 41 11)' \
  'R=(25 27 32 30)(3 38 43 19)(8 33 48 24)' > out
expect_line 'Size: 3,674,160'
expect_line 'Farthest element: 14 moves'
expect_line '  \(8 19 25\): unreachable'

# The largest symmetric group that fits the default limit at the full price. It has 10! cycles of
# length 11.
"$PROGRAM" '(1 2)' "($(seq -s ' ' 11))" > out
expect_line 'Size: 39,916,800'
expect_line 'Farthest element: 71 moves'
expect_line ' +11 +3,628,800'

# The largest that really fits it.
"$PROGRAM" '(1 2)' "($(seq -s ' ' 12))" > out
expect_line 'Size: 479,001,600'
expect_line ' +11 +43,545,600'
