#!/bin/sh
# Measures the built program's peak memory, in searches that fill --memory in different ways.
set -eu

if ! env time -f %M -o peak true 2> /dev/null; then
  echo "GNU time isn't installed" > "$SKIP_FILE"
  exit 0
fi

# NOTES.md allows this many megabytes beyond the limit, for all that isn't the table.
allowance=20

# Each core has some scratch space of its own.
export STET_CORES=2

expect_within() {
  name=$1 limit=$2
  shift 2
  env time -f %M -o peak "$PROGRAM" --memory "${limit}M" "$@" > out
  [ "$(cat peak)" -le $(((limit + allowance) * 1024)) ] ||
    { echo "$name took $(cat peak) KB with --memory ${limit}M"; exit 1; }
}

# One move, with cycles of these lengths.
cycles() {
  first=1
  for length in "$@"; do
    printf '(%s)' "$(seq -s ' ' $first $((first + length - 1)))"
    first=$((first + length))
  done
}

for limit in 64 96; do
  expect_within 'wide rows' $limit "$(cycles 20000)"
  expect_within 'narrow levels' $limit "$(cycles 2 3 5 7 11 13 17 19)"
  expect_within 'wide levels' $limit '(1 2)' "$(cycles 16)"
done

expect_within 'a chain that is given up' 64 "$(cycles 2000 2001)"
expect_within 'a chain that is given up late' 100 "$(cycles 1000 1001 1003 1007)"

# These limits are on both sides of the least that lets the search move to a ranked table.
for limit in 24 32 40 48; do
  expect_within 'a ranked table' $limit '(1 2)' "$(cycles 11)"
done

# Moves that shuffle that many points, in the same way in each of several copies of them.
shuffles() {
  awk -v moves="$1" -v points="$2" -v copies="$3" 'BEGIN {
    seed = 1
    for (move = 0; move < moves; move++) {
      for (at = 1; at <= points; at++) {
        seed = seed * 16807 % 2147483647
        other = seed % at + 1
        image[at] = image[other]
        image[other] = at
      }
      printf "[%d", image[1]
      for (at = 1; at < points * copies; at++) printf ",%d", at - at % points + image[at % points + 1]
      print "]"
    }
  }'
}

set -f  # The moves below are split into words, but aren't patterns.

expect_within 'a ranked table that runs out' 200 $(shuffles 3 12 1)
expect_within 'a hash table past its capacity' 100 $(shuffles 3 22 1)
expect_within 'a hash table past its capacity, with wide rows' 100 $(shuffles 5 14 70)
expect_within 'a hash table with a brood for each element' 200 \
  $(shuffles 15 16 1 | awk '{ for (copy = 0; copy < 16; copy++) print }')
expect_within 'nearly as many orders as elements' 200 $(shuffles 30 1000 1)

# A search that peaks at P with ample memory gives the same report with 2P, and stays within that.
expect_finish() {
  name=$1
  shift
  STET_CORES=1 env time -f %M -o peak "$PROGRAM" --memory 64G "$@" > ample
  grep -q '^Size: ' ample
  expect_within "$name" $((2 * $(cat peak) / 1024)) "$@"
  cmp ample out || { echo "$name didn't finish in twice its memory"; exit 1; }
}

expect_finish 'wide levels' $(shuffles 3 11 1)
expect_finish 'many moves' $(shuffles 100 10 1)
expect_finish 'narrow levels' "$(cycles 2 3 5 7 11 13 17)"
expect_finish 'a large chain' "$(cycles 600)" "($(seq -s ' ' 601 1200))"
expect_finish 'a key that settles past the capacity' $(shuffles 60 9 200)

# The same goes for a run that gives classes.
expect_classes() {
  name=$1
  shift
  expect_finish "$name" --classes "$@"
  grep -q '^Center: ' out
}

swaps() { for point in $(seq 1 "$2" "$1"); do echo "($point,$((point + 1)))"; done; }

expect_classes 'a few classes' '(1 2)' '(1 2 3 4)' -t '(2 3)'
expect_classes 'large classes' $(shuffles 3 10 1) -t '(1 5 3 8 2 7 9 4 10 6)'
expect_classes 'many classes' $(swaps 41 2)
expect_classes 'classes with long recipes' "$(cycles 2 3 5 7 11 13 17)"
expect_classes 'classes after a listing' --list $(swaps 8 1) -t '(1 5 3 8 2 7 9 4 6)'

# The table fits each of these limits. The farthest class needs its widest levels listed again.
all_swaps=$(for a in $(seq 9); do for b in $(seq $((a + 1)) 10); do echo "($a,$b)"; done; done)
for limit in 42 48; do
  expect_within 'classes that fill the limit' $limit --classes $all_swaps '(11 12)'
  grep -q '^Size: ' out
  [ "$(grep -c '^Conjugacy classes: unknown' out)" -eq $((limit == 42)) ]
done

# Each of these targets would take 40 KB as a row.
expect_within 'many targets on many points' 4 --classes '(1 2)' "$(cycles $(yes 2 | head -n 10000))" \
  $(yes -- '--target=(1,2)' | head -n 600)
grep -q '^Classes of the targets:' out
