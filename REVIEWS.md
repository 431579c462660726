# Reviews

## 2027-01-08, at 4e1321a
One bug was found, in the memory limit. No wrong answer or panic was seen.

### Bug: a search that runs out goes 46 MB past the default limit
These are 29 separate swaps, on two cores, with the default limit of 1G:

    STET_CORES=2 env time -f '%M KB' tmp/main $(for i in $(seq 1 2 57); do echo "($i,$((i+1)))"; done)

- **Right:** a peak of at most 1,069,056 KB. NOTES.md keeps the table within the limit (rule 6), and allows 20 MB of scratch space on two cores. The moves and the report don't explain more: there are no targets, and the same moves with `-m 1K` peak at 2 MB.
- **Seen:** about 1,096,000 KB, which is 46 MB over, after 31 seconds. Every run was 45 to 52 MB over, on one, two or four cores. It exits with 0 and "at least 345,994,216".

30 swaps with `-m 2048M` went 55 MB over. 29 swaps with `-m 960M` or `-m 1100M` stayed within the allowance, as did 25 to 28 swaps at each limit that was tried.

### For the owner to decide
README.md or NOTES.md names each of these gaps, but they could hurt a user.
1. **A few hundred moves are already slow.** README.md says that the program is for a few permutations, but only warns of thousands. The 165 three-cycles `(a b c)` with a < b < c ≤ 11 make A11 in 2 seconds and 110 MB. With `--inverses`, they take 95 to 136 seconds and 730 MB. The jump comes all at once: with 255 of those 330 moves it takes 3 seconds, and with 256 it takes 94.
2. **The limit doesn't cover moves or recipes.** 3,000 separate swaps with `-m 1M` took 301 MB and 18 seconds. One move with cycles of the primes from 2 to 19, with `-m 400M -t 'a^3000000'`, took 430 MB.
3. **A target that's written as a recipe may get no recipe,** which is NOTES.md's open question. `-m 100 '(1 2)' '(1 2 3 4)' -t 'b^7' -t '(1 4 3 2)'` calls the first target reachable, and the second unknown, though they're the same permutation.

### What was tried
- A separate search in Python, on 1,435 drawn groups: products of symmetric, affine, projective, wreath, triangular and abelian groups, with repeated, inverse and identity moves, and points up to 2^62. That made 14,000 runs, at limits from one element to 1G, on one to seven cores. Sizes, lower bounds, orders, listings, classes, conjugating elements and recipes all matched, also for targets with 18-digit and negative powers.
- 1,095 larger drawn groups, for panics, time, memory at limits of 40M to 150M, and the rule of twice the peak.
- Deep cyclic and dihedral groups with classes, up to 18,000 points, 5,000 targets at once, A13, and S13 as far as the count of 4,294,967,295.
- Odd powers, names, spaces, bytes and sizes of memory, the group of one element, and output that's full or closed.

## 2027-01-08, a second review, at e88ee0e
One bug was found, again in the memory limit, and the one above is still open. No wrong answer or panic was seen.

### Bug: a search that finishes also goes past the limit, by 48 to 77 MB
These are the 11 pancake flips of 12 points, which make S12, on two cores:

    STET_CORES=2 env time -f '%M KB' tmp/main -m 900M $(for k in $(seq 2 12); do echo "[$(seq -s, $k -1 1)]"; done)

- **Right:** a peak of at most 942,080 KB, whether it finishes or gives a lower bound. NOTES.md keeps the table within the limit (rule 6), and allows 20 MB of scratch space on two cores. There are no targets, and the same moves with `-m 1K` peak at 2 MB.
- **Seen:** 970,000 to 975,000 KB in four runs, which is 48 to 52 MB over, after 12 seconds. It exits with 0 and "Size: 479,001,600". It's 46 MB over on one core, and 48 on four.

With `--classes` it's 63 to 67 MB over. With `'(13 14)'` as one more move and `-m 1800M`, it's 77 MB over. The flips went past the allowance at each limit that was tried from 888M to 920M, and not at 880M or 1G. That's around the least limit that finishes, and they peak at only 881 MB with `-m 6G`.

This may be the same fault as the one above. But that was a search that ran out, on 29 moves, so a mend should be tried on both.

### For the owner to decide
The rules allow each of these, but they could hurt a user.
1. **Some well-known groups need far more than README.md's "byte or two for each element".** Under the default limit, these only get a lower bound:
   - x → x + 1 and x → 14x modulo 1,031 make 1,061,930 elements, and need 2.1 GB. With 10x modulo 1,021, there are nearly as many, in 31 MB.
   - GL(2,43) on its 1,848 vectors stops at 544,908 elements, while GL(2,31) finishes its 892,800 in 20 MB.
   - The Weyl group of E8, on its 240 roots, stops at 5,349,349 of 696,729,600. It stops with `-m 2G` too, and finishes with `-m 3G`.
2. **A few commuting moves can take over a minute,** on four cores with the default limit. Five separate 50-cycles take 77 seconds, and six 30-cycles take 84. No search in README.md's table takes 2.
3. **The limit can be called reached with most of it unused.** All 435 swaps of 30 points stop at 243 MB of the default 1G.

### What was tried
This looked at larger groups and limits than the first review did.
- A separate search in C++, on 39 drawn groups of up to 5 million elements and 255 moves. Each ran with 1G, at the least limit that finishes, and at two limits below that. Sizes, lower bounds, farthest elements, orders, recipes, class equations, class rows and conjugating elements all matched.
- The rule of twice the peak, on 23 drawn groups of up to 329 million elements, some with classes. It held.
- Real memory in about 250 runs, at limits from 118M to 2G, also where the classes fill what the table leaves.
- Weyl, linear, affine, Heisenberg, Sylow, card-shuffling and Lights Out groups, for time and panics.
- Classes of groups that are thousands or millions of moves deep, such as dihedral groups from two reflections.
- Moves on 65,534 to 100,000 points, on both sides of where rows get wider.
- Odd punctuation, options and spaces, and a bad word at the end of a 40,000-word target.
