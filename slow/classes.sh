#!/bin/sh
# Times the classes of the largest groups that they're promised for. It takes about two minutes, so
# the gate leaves it out. Run it on a quiet machine, as: PROGRAM=tmp/main slow/classes.sh
set -eu

expect_classes() {
  count=$1 seconds=$2
  shift 2
  timeout "$seconds" "$PROGRAM" --classes "$@" | grep -qx "Conjugacy classes: $count" ||
    { echo "expected $count classes within $seconds seconds from $*"; exit 1; }
}

cycle() { echo "($(seq -s ' ' "$1"))"; }

mathieu='(3 17 10 7 9)(4 13 14 19 5)(8 18 11 12 23)(15 20 22 21 16)'

expect_classes 143 60 --inverses 'U=(1 3 8 6)(9 33 25 17)(11 35 27 19)' \
  'F=(17 19 24 22)(6 25 43 16)(8 30 41 11)' 'R=(25 27 32 30)(3 38 43 19)(8 33 48 24)'
expect_classes 17 60 "$(cycle 23)" "$mathieu"
expect_classes 56 60 '(1 2)' "$(cycle 11)"
expect_classes 56 60 $(for a in $(seq 10); do for b in $(seq $((a + 1)) 11); do echo "($a,$b)"; done; done)
expect_classes 26 600 "$(cycle 23)" "$mathieu" \
  '(1 24)(2 23)(3 12)(4 16)(5 18)(6 10)(7 20)(8 14)(9 21)(11 17)(13 22)(15 19)'
