# Notes

## Rules that must always hold
1. Two different permutations are never counted as one, even if their keys agree.
2. A size that isn't labeled a lower bound is exact: every reachable permutation is counted, once.
3. Following a recipe gives its target, and no shorter recipe does.
4. An element's order is the fewest repetitions that put every point back.
5. If the memory limit is reached, the count is labeled a lower bound, and no target is called unreachable.
6. Apart from the moves and the report, the process's real memory stays within the limit and its scratch space. That holds at any limit, whether or not the search finishes, while the table grows or changes form, and with the work on classes. Scratch space may take 20 MB on two cores, or a few more on four. A group that fits at the full price that README.md gives finishes, even if it only just fits, and with hundreds of moves its scratch space may take about 30 MB on two cores.
7. A search that finishes under an ample limit, with the process peaking at P, gives the same report under any limit of 2P or more. So does a run that gives classes.
8. A search that's cut short has counted the nearest elements, and at least as many as fit at the full price. Its farthest element, orders and recipes are true of just those.
9. The same arguments give the same report every time, on any number of cores.
10. Two elements are in one class exactly when some element of the group conjugates one into the other. Classes are given exactly or called unknown.
11. No member of a class takes fewer moves than its nearest member. A conjugating recipe works, and no shorter one does.
12. `--classes` changes nothing else in the report, not even a lower bound's count.
13. A target that's written as a recipe stands for just the permutation that its words make, from left to right. Its line never calls it unreachable or unknown.

## Other rules
- The moves and the report have no bound on their memory, though a search only goes past the full price if there seems to be room for its table of orders. Moves take about 16 bytes times their count times the count of points, or more if they're few: 40 MB for 1,000 separate swaps, and 70 MB for ten cycles of 18,000 points. A recipe takes 8 to 30 bytes for each of its moves while it's printed, and a target that's written as one takes about 70 for each word.
- Without `--list`, a lower bound may happen to be the whole size, if memory ran out before the search could tell.
- The classes are unknown for a group that only just fits, and adding a target can make them unknown, since its class counts against the limit too. So do 16 bytes for each move of the farthest element, for the classes' recipes.
- After the limit, even a target that moves a point which no move touches is "unknown".
- Only adding an element can give the key a point. Looking up a target compares whole rows, and leaves the key alone.
- In cycles, a point is any whole number from 0 to 2^63 - 1. Cycles that overlap are refused, and so are `(123)` and `(01)`, which could mean one point or several.
- A name is a letter, and then letters, digits or `_`. Any visible character outside ASCII counts as a letter, as in `σ₁`. Spaces of any kind around a name are dropped.
- Spaces of any kind separate the words of a target. A target of only spaces is refused as empty.
- A word has at most one power, so `r^-1^2` is refused even if `--inverses` lists `r^-1` as a move. Leading zeros count toward a power's 18 digits. `do nothing` isn't a recipe: write `()` or `r^0`.
- Moves without names are called a to z, and then g27, g28 and so on, skipping names that are taken.
- The exit code is 0 for any report, even a lower bound, 2 for bad arguments or a limit too small for one element, and 3 if the report couldn't be written, or 101 if `--help` couldn't. A closed pipe ends the command quietly, with 141.
