# Reviews

## 2027-01-08, at 4e1321a
One bug was found, in the memory limit. No wrong answer or panic was seen.

### Bug: a search that runs out goes 46 MB past the default limit
These are 29 separate swaps, on two cores, with the default limit of 1G:

    STET_CORES=2 env time -f '%M KB' tmp/main $(for i in $(seq 1 2 57); do echo "($i,$((i+1)))"; done)

- **Right:** a peak of at most 1,069,056 KB. NOTES.md keeps the table within the limit (rule 6), and allows 20 MB of scratch space on two cores. The moves and the report don't explain more: there are no targets, and the same moves with `-m 1K` peak at 2 MB.
- **Seen:** about 1,096,000 KB, which is 46 MB over, after 31 seconds. Every run was 45 to 52 MB over, on one, two or four cores. It exits with 0 and "at least 345,994,216".

30 swaps with `-m 2048M` went 55 MB over. 29 swaps with `-m 960M` or `-m 1100M` stayed within the allowance, as did 25 to 28 swaps at each limit that was tried.

### For the owner to decide
README.md or NOTES.md names each of these gaps, but they could hurt a user.
1. **A few hundred moves are already slow.** README.md says that the program is for a few permutations, but only warns of thousands. The 165 three-cycles `(a b c)` with a < b < c ≤ 11 make A11 in 2 seconds and 110 MB. With `--inverses`, they take 95 to 136 seconds and 730 MB. The jump comes all at once: with 255 of those 330 moves it takes 3 seconds, and with 256 it takes 94.
2. **The limit doesn't cover moves or recipes.** 3,000 separate swaps with `-m 1M` took 301 MB and 18 seconds. One move with cycles of the primes from 2 to 19, with `-m 400M -t 'a^3000000'`, took 430 MB.
3. **A target that's written as a recipe may get no recipe,** which is NOTES.md's open question. `-m 100 '(1 2)' '(1 2 3 4)' -t 'b^7' -t '(1 4 3 2)'` calls the first target reachable, and the second unknown, though they're the same permutation.

### What was tried
- A separate search in Python, on 1,435 drawn groups: products of symmetric, affine, projective, wreath, triangular and abelian groups, with repeated, inverse and identity moves, and points up to 2^62. That made 14,000 runs, at limits from one element to 1G, on one to seven cores. Sizes, lower bounds, orders, listings, classes, conjugating elements and recipes all matched, also for targets with 18-digit and negative powers.
- 1,095 larger drawn groups, for panics, time, memory at limits of 40M to 150M, and the rule of twice the peak.
- Deep cyclic and dihedral groups with classes, up to 18,000 points, 5,000 targets at once, A13, and S13 as far as the count of 4,294,967,295.
- Odd powers, names, spaces, bytes and sizes of memory, the group of one element, and output that's full or closed.
