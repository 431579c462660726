#!/bin/sh
# Checks the classes of large groups against the literature. slow/classes.sh has M24.
set -eu

expect_line() {
  grep -qxE -- "$1" out || { echo "expected a line '$1', but got: $(cat out)"; exit 1; }
}

# The rest of the report has to be as it is without --classes.
run() {
  "$PROGRAM" --classes "$@" > out
  "$PROGRAM" "$@" > plain
  awk -v RS= '!/^(Conjugacy classes|Classes of the targets):/ { print gap $0; gap = "\n" }' out |
    diff plain -
}

cycle() { echo "($(seq -s ' ' "$@"))"; }

# The 2 by 2 by 2 Rubik's cube.
run --inverses --target '(8 19 25)' \
  'U=(1 3 8 6)(9 33 25 17)(11 35 27 19)' \
  'F=(17 19 24 22)(6 25 43 16)(8 30 41 11)' \
  'R=(25 27 32 30)(3 38 43 19)(8 33 48 24)'
expect_line 'Conjugacy classes: 143'
expect_line 'Center: 1 element'

# In M23, a cycle of length 23 isn't conjugate to its inverse.
run "$(cycle 23)" '(3 17 10 7 9)(4 13 14 19 5)(8 18 11 12 23)(15 20 22 21 16)' -t "$(cycle 23 -1 1)"
expect_line 'Class equation: 10,200,960 = 1 \+ 3,795 \+ 56,672 \+ 318,780 \+ 2\*443,520 \+ 3\*680,064 \+ 4\*728,640 \+ 850,080 \+ 2\*927,360 \+ 1,275,120'
expect_line '  \(1 23 22 .*\): in a class of 443,520, as \(1 .*\) conjugated by .*'
if grep -qF "as $(cycle 23) conjugated" out; then echo 'two classes of M23 were merged'; exit 1; fi

# S11 has a class for each partition of 11.
run '(1 2)' "$(cycle 11)" -t '(2 3)'
expect_line 'Conjugacy classes: 56'
expect_line ' +2 +55  \(1 2\): a \(1 move\)'
expect_line ' +11 +3,628,800  .*: b \(1 move\)'
expect_line '  \(2 3\): in a class of 55, as \(1 2\) conjugated by b \(1 move\)'

# A lower bound's count doesn't change.
run --memory 64M '(1 2)' "$(cycle 16)" -t '(2 3)'
expect_line 'Conjugacy classes: unknown, since the memory limit was reached'

# Each element of an abelian group is a class, and a cyclic one has long recipes.
run $(for point in $(seq 1 2 39); do echo "($point,$((point + 1)))"; done)
expect_line 'Class equation: 1,048,576 = 1,048,576\*1'
expect_line '  and 1,048,376 more classes'
run "$(cycle 2)$(cycle 3 5)$(cycle 6 10)$(cycle 11 17)$(cycle 18 28)$(cycle 29 41)$(cycle 42 58)"
expect_line 'Center: 510,510 elements'
expect_line ' +2 +1  \(1 2\): a\^255255 \(255,255 moves\)'
