# permgroup

Explores the group that a few permutations generate. It composes them breadth first, and reports the group's size, how many repetitions undo each element (its *order*), and a shortest recipe for each target that you name.

Build it with `stet build`, which writes tmp/main. These are the symmetries of a square:

    $ tmp/main 'r=(1 2 3 4)' 's=(2 4)' --target '(1 3)' --target '(1 2)'
    Moves, applied from left to right:
      r = (1 2 3 4)
      s = (2 4)

    Size: 8
    Farthest element: 3 moves
    Key points: 1 2

    Repetitions that undo each element:
      order  elements
          1         1
          2         5
          4         2

    Shortest recipes:
      (1 3): s r^2 (3 moves)
      (1 2): unreachable

Write a permutation as disjoint cycles, `(1 2 3)(4 5)`, or as where the points 1, 2, 3 and so on go, `[2 3 1 5 4]`. Commas are optional. Recipes read from left to right, so `r s` is r and then s.

| Option | What it does |
|-|-|
| `-t`, `--target PERMUTATION` | Finds a shortest recipe for it. Can be repeated. |
| `-i`, `--inverses` | Counts undoing a given permutation as one move. |
| `-l`, `--list` | Writes out every element, nearest first, with its fewest moves and its order. |
| `-m`, `--memory SIZE` | Limits the table, to 1G by default. Choose less than the machine has free. |

If the limit is reached, the size is labeled a lower bound, and a target that wasn't found is `unknown`. A recipe that was found is still a shortest one.

This finds all 3,674,160 positions of the 2×2×2 Rubik's cube, and the quickest way to twist two corners:

    $ tmp/main --inverses --target '(8 19 25)(6 17 11)' \
        'U=(1 3 8 6)(9 33 25 17)(11 35 27 19)' \
        'F=(17 19 24 22)(6 25 43 16)(8 30 41 11)' \
        'R=(25 27 32 30)(3 38 43 19)(8 33 48 24)'

## Time and memory
The limit charges each element for the most that it may need. That's 16 bytes if up to 16 points move. Beyond that it's 8 bytes, and about one more for each point, or two past 256 points. Most groups really take far less, so all of M24 needs `--memory 8G`, but is found in 0.8 seconds and 390 MB.

On four cores with AVX-512, and with the default limit:

| Group | Elements found | Seconds | MB |
|-|-|-|-|
| S11, from a swap and a cycle | 39,916,800 | 0.13 | 32 |
| S10, from swaps of neighbors | 3,628,800 | 0.04 | 11 |
| M23 | 10,200,960 | 0.03 | 20 |
| The 2×2×2 cube | 3,674,160 | 0.03 | 14 |
| PSL(2,199) | 3,940,200 | 0.04 | 11 |
| M24, to the limit | 33,554,432 | 0.28 | 151 |
| PSL(2,307), to the limit | 1,720,740 | 0.07 | 16 |
| The 3×3×3 cube, to the limit | 19,173,961 | 0.4 | 275 |

With only AVX2, the last takes 0.9 seconds, and the others are much the same.

## How it works
A search (src/search.stet) starts in a flat hash table (src/elements.stet and src/slots.stet), which finds an element by its key: where it sends the *key points* (src/key.stet). When keys agree, the whole permutations are compared. If those differ, a point at which they do joins the key, and the table is rehashed. An element is only written out as a row (src/rows.stet) when its turn to be multiplied is near (src/found.stet), and products that are sure to be repeats are skipped (src/endings.stet).

In many groups the key soon has all the points that it will ever need. Once that has been shown (src/chain.stet), no two elements can share a key, and it can be hashed perfectly. If there's room, the search then starts again in a table with a few bits for each element (src/ranked.stet), where a product is one lookup (src/blocks.stet), and few elements' orders need measuring (src/conjugates.stet). It doesn't with `--list`, or for a small group.

The report is the same from either table, and on any number of cores.

## What's proved, and what isn't
Proved:
- The hash table only calls a product a repeat if the comparison says that it's the same as an earlier one, and the comparison only says so if they're equal in full, whatever the keys are. Looking up a target there only matches an element that's equal in full. The rounds that feed the table and store what's new are only tested.
- Unless the search ended as complete, the size is labeled a lower bound and no target gets the answer "unreachable". That it ends as complete exactly when the group fits is only tested.
- Neither table ever counts more elements than its capacity, and the capacity that's worked out for a memory limit fits it, at a row and 8 bytes of slots for each element. The process's real memory was only measured by hand.

Checked on every run: each recipe is multiplied out and compared with its target before it's printed, and a lookup in the ranked table compares the whole permutation with the one that its slot stands for.

Only tested, against a slow model, a plain version of the search (src/plain.tests) and groups whose figures are known: that every element is found exactly once, that the ranked table never merges two permutations, that recipes are shortest, the orders, the multiplication itself, and reading and printing.
