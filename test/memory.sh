#!/bin/sh
# Measures the built program's peak memory, in searches that fill --memory in different ways.
set -eu

if ! env time -f %M -o peak true 2> /dev/null; then
  echo "GNU time isn't installed" > "$SKIP_FILE"
  exit 0
fi

# NOTES.md allows this many megabytes beyond the limit, for all that isn't the table.
allowance=20

# Each core has some scratch space of its own.
export STET_CORES=2

expect_within() {
  name=$1 limit=$2
  shift 2
  env time -f %M -o peak "$PROGRAM" --memory "${limit}M" "$@" > out
  [ "$(cat peak)" -le $(((limit + allowance) * 1024)) ] ||
    { echo "$name took $(cat peak) KB with --memory ${limit}M"; exit 1; }
}

# One move, with cycles of these lengths.
cycles() {
  first=1
  for length in "$@"; do
    printf '(%s)' "$(seq -s ' ' $first $((first + length - 1)))"
    first=$((first + length))
  done
}

for limit in 64 96; do
  expect_within 'wide rows' $limit "$(cycles 20000)"
  expect_within 'narrow levels' $limit "$(cycles 2 3 5 7 11 13 17 19)"
  expect_within 'wide levels' $limit '(1 2)' "$(cycles 16)"
done

expect_within 'a chain that is given up' 64 "$(cycles 2000 2001)"
expect_within 'a chain that is given up late' 100 "$(cycles 1000 1001 1003 1007)"

# These limits are on both sides of the least that lets the search move to a ranked table.
for limit in 24 32 40 48; do
  expect_within 'a ranked table' $limit '(1 2)' "$(cycles 11)"
done
