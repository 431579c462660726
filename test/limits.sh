#!/bin/sh
# Groups that are far beyond the full price, but really fit, give the report of an ample limit.
set -eu

expect_report() {
  name=$1 checksum=$2
  shift 2
  "$PROGRAM" "$@" > out
  [ "$(cksum < out | cut -d ' ' -f 1)" = "$checksum" ] || { echo "$name changed: $(cat out)"; exit 1; }
}

cycle() { echo "($(seq -s ' ' "$@"))"; }

expect_report M24 2050314907 "$(cycle 23)" \
  '(3 17 10 7 9)(4 13 14 19 5)(8 18 11 12 23)(15 20 22 21 16)' \
  '(1 24)(2 23)(3 12)(4 16)(5 18)(6 10)(7 20)(8 14)(9 21)(11 17)(13 22)(15 19)' \
  -t '(1 2)' -t "$(cycle 23 -1 1)"
expect_report "the cube's U and R" 3795304014 --inverses \
  'U=(1 3 8 6)(2 5 7 4)(9 33 25 17)(10 34 26 18)(11 35 27 19)' \
  'R=(25 27 32 30)(26 29 31 28)(3 38 43 19)(5 36 45 21)(8 33 48 24)' \
  -t '(2 5 7)(34 26 18)' -t '(2 34)(5 26)'

# At the smaller limit, the levels are packed, and the widest are made in several rounds.
for memory in 96M 23M; do
  expect_report S11 4082968560 --memory $memory '(1 2)' "$(cycle 11)" \
    -t '(1 11)(2 10)' -t '[11 10 9 8 7 6 5 4 3 2 1]' -t '(11 12)'
done

expect_report 'two cycles, whose chain is large' 2652603764 --memory 128M \
  "$(cycle 600)" "$(cycle 601 1200)" -t '(1 601)'

# x goes to -1/x modulo 307, and 307 stands for infinity.
negative_reciprocal=$(awk 'BEGIN {
  printf "(0 307)"
  for (x = 1; x < 307; x++) for (y = x + 1; y < 307; y++) if (x * y % 307 == 306) printf "(%d %d)", x, y
}')
expect_report PSL307 2076795135 --memory 64M "$(cycle 0 306)" "$negative_reciprocal" -t '(1 2)'
