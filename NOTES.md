# Notes

## Open questions
- Should the memory limit count what the table really takes? It charges every element for a whole row and its slots, which keeps every report as it was before tuning. But M24 and PSL(2,307) then stop at the default limit, though all of them would take only 390 MB and 28 MB. Counting real bytes would finish those, and make groups that never fit run longer.
- Should the limit cover the moves and the recipes too? It covers neither, so `--memory 1M` with 10,000 separate swaps takes 3.2 GB, and enough of them would exhaust the machine before any report. Charging for the moves would refuse such runs, and lower every count that's cut short. Long recipes could be printed as they're worked out, but would have to be worked out twice to be checked first.
- Is undoing a given permutation one move? The spec doesn't say. Here it isn't, unless the user passes `--inverses`.
- Textbooks disagree on the order of a product. Here `a b` means a first, and then b.
- The spec says that the command lists every element, but also that the groups are too large to write out. Here it counts the elements of each order, and writes them all out only with `--list`.

## Rules that must always hold
1. Two different permutations are never counted as one, even if their keys agree.
2. A size that isn't labeled a lower bound is exact: every reachable permutation is counted, once.
3. Following a recipe gives its target, and no shorter recipe does.
4. An element's order is the fewest repetitions that put every point back.
5. If the memory limit is reached, the count is labeled a lower bound, and no target is called unreachable.
6. The table stays within the memory limit.

## Other rules
- The memory limit covers the table. Scratch space comes on top, and may take 20 MB more on two cores, or a few more than that on four. K, M and G are powers of 1,024.
- The moves and the report come on top of that, with no bound. Moves take about 16 bytes times their count times the count of points, or more if they're few: 40 MB for 1,000 separate swaps, and 70 MB for ten cycles of 18,000 points. A recipe takes 8 to 30 bytes for each of its moves while it's printed.
- The limit is only reached when a new element doesn't fit at the price that README.md gives, so a group that just fits has an exact size.
- The table holds at most 4,294,967,295 elements, which needs a limit of at least 64G. Reaching that counts as reaching the memory limit.
- After the limit, even a target that moves a point which no move touches is "unknown".
- Only adding an element can give the key a point. Looking up a target compares whole rows, and leaves the key alone.
- In cycles, a point is any whole number from 0 to 2^63 - 1. Cycles that overlap are refused, and so are `(123)` and `(01)`, which could mean one point or several.
- A name is a letter, and then letters, digits or `_`. Any visible character outside ASCII counts as a letter, as in `σ₁`. Spaces of any kind around a name are dropped.
- Moves without names are called a to z, and then g27, g28 and so on, skipping names that are taken.
- The exit code is 0 for any report, even a lower bound, 2 for bad arguments or a limit too small for one element, and 3 if the report couldn't be written, or 101 if `--help` couldn't. A closed pipe ends the command quietly, with 141.
