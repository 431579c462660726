#!/bin/sh
# Runs the built program on large targets that are written as recipes.
set -eu

expect_line() {
  grep -qxE -- "$1" out || { echo "expected a line '$1', but got: $(tail -c 300 out)"; exit 1; }
}

cycle() { echo "($(seq -s ' ' "$1"))"; }
repeat() { yes -- "$2" | head -n "$1" | tr '\n' ' '; }

# About the longest argument that Linux allows. a b is a cycle of 10 points, so 32,001 turns are one.
"$PROGRAM" '(1 2)' "$(cycle 11)" -t "$(repeat 32001 'a b')" > out
expect_line '  (a b )+= \(1 3 4 5 6 7 8 9 10 11\): a b \(2 moves\)'

# Each pair of huge powers makes one turn, and the last word undoes all but one of those.
"$PROGRAM" --memory 4M "$(cycle 18000)" \
  -t "$(repeat 1000 'a^999999999999999999 a^-999999999999999998') a^-999" > out
expect_line '  a.* a\^-999 = \(1 2 3 .* 18000\): a \(1 move\)'

# A recipe from a report can be pasted back. With 16M, the ranked table runs out before it.
cycles='(1 11)(2 10)(3 9)(4 8)(5 7)'
"$PROGRAM" '(1 2)' "$(cycle 11)" -t "$cycles" > out
answer=$(tail -n 1 out | cut -d : -f 2)
recipe=$(echo ${answer% (*})
"$PROGRAM" '(1 2)' "$(cycle 11)" -t "$recipe" > out
[ "$(tail -n 1 out)" = "  $recipe = $cycles:$answer" ]
"$PROGRAM" --memory 16M '(1 2)' "$(cycle 11)" -t "$recipe" > out
expect_line '  .*\(5 7\): reachable, but the memory limit was reached before a shortest recipe was found'

if ! env time -f %M -o peak true 2> /dev/null; then
  echo "GNU time isn't installed, so memory wasn't measured" > "$SKIP_FILE"
  exit 0
fi

# Each of these targets would take 40 KB as a row. NOTES.md allows 20 MB beyond the limit.
swaps=$(seq 20000 | paste -d ' ' - - | sed 's/.*/(&)/' | tr -d '\n')
STET_CORES=2 env time -f %M -o peak \
  "$PROGRAM" --memory 4M --classes '(1 2)' "$swaps" $(repeat 600 --target=a) > out
expect_line '  a = \(1 2\): in a class of 1, as its nearest member'
[ "$(cat peak)" -le $((24 * 1024)) ] || { echo "many targets took $(cat peak) KB"; exit 1; }
