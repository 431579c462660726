# Notes

## Open questions
- Is undoing a given permutation one move? The spec doesn't say. Here it isn't, unless the user passes `--inverses`.
- Textbooks disagree on the order of a product. Here `a b` means a first, and then b.
- The spec says that the command lists every element, but also that the groups are too large to write out. Here it counts the elements of each order, and writes them all out only with `--list`.

## Rules that must always hold
1. Two different permutations are never counted as one, even if their keys agree.
2. A size that isn't labeled a lower bound is exact: every reachable permutation is counted, once.
3. Following a recipe gives its target, and no shorter recipe does.
4. An element's order is the fewest repetitions that put every point back.
5. If the memory limit is reached, the count is labeled a lower bound, and no target is called unreachable.
6. The table stays within the memory limit.
