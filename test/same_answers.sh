#!/bin/sh
# Checks whole reports on large groups, where the work is really spread over the cores.
set -eu

# The checksums are of what earlier versions printed, with room for as many elements as are now found.
expect_report() {
  name=$1 checksum=$2
  shift 2
  "$PROGRAM" "$@" > out
  [ "$(cksum < out | cut -d ' ' -f 1)" = "$checksum" ] || { echo "$name changed: $(cat out)"; exit 1; }
}

cycle() { echo "($(seq -s ' ' "$1"))"; }

# x goes to -1/x modulo a prime p. Point x + 1 stands for x, and p + 1 for infinity.
negative_reciprocal() {
  awk -v p="$1" 'BEGIN {
    printf "[%d", p + 1
    for (x = 1; x < p; x++) for (y = 1; y < p; y++) if (x * y % p == p - 1) printf " %d", y + 1
    print " 1]"
  }'
}

mathieu='(3 17 10 7 9)(4 13 14 19 5)(8 18 11 12 23)(15 20 22 21 16)'

expect_report S11 2821467391 '(1 2)' "$(cycle 11)" -t '(1 11)(2 10)' -t '(3 5 7)'
expect_report S10 2228537086 '(1 2)' '(2 3)' '(3 4)' '(4 5)' '(5 6)' '(6 7)' '(7 8)' '(8 9)' \
  '(9 10)' -t '[10 9 8 7 6 5 4 3 2 1]'
expect_report M24 3582761195 "$(cycle 23)" "$mathieu" \
  '(1 24)(2 23)(3 12)(4 16)(5 18)(6 10)(7 20)(8 14)(9 21)(11 17)(13 22)(15 19)' \
  -t "($(seq -s ' ' 23 -1 1))" -t '(1 2)'
expect_report PSL199 292246405 "$(cycle 199)" "$(negative_reciprocal 199)" \
  -t "($(seq -s ' ' 199 -1 1))" -t '(1 2)'
expect_report PSL307 1135440419 "$(cycle 307)" "$(negative_reciprocal 307)" -t '(1 2)'
expect_report cube 425227887 --inverses -t '(8 19 25)(6 17 11)' \
  'U=(1 3 8 6)(2 5 7 4)(9 33 25 17)(10 34 26 18)(11 35 27 19)' \
  'L=(9 11 16 14)(10 13 15 12)(1 17 41 40)(4 20 44 37)(6 22 46 35)' \
  'F=(17 19 24 22)(18 21 23 20)(6 25 43 16)(7 28 42 13)(8 30 41 11)' \
  'R=(25 27 32 30)(26 29 31 28)(3 38 43 19)(5 36 45 21)(8 33 48 24)' \
  'B=(33 35 40 38)(34 37 39 36)(3 9 46 32)(2 12 47 29)(1 14 48 27)' \
  'D=(41 43 48 46)(42 45 47 44)(14 22 30 38)(15 23 31 39)(16 24 32 40)'
expect_report S100 556171064 --memory 64M '(1 2)' "$(cycle 100)" -t '(99 100)'

# A listing never moves to the ranked table, so this compares the two tables.
for memory in 200K 3M 1G; do
  set -- '(1 2)' "$(cycle 9)" -t '(1 9)(2 8)' -t '(3 5 7)'
  "$PROGRAM" --memory $memory "$@" | sed -n '/^Size/,$p' > ranked
  count=$(head -n 1 ranked | tr -cd 0-9)
  "$PROGRAM" --list --memory $((16 * count)) "$@" | sed -n '/^Size/,$p' > hashed
  [ -s ranked ]
  diff hashed ranked
done
