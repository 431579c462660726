# permgroup

Explores the group that a few permutations generate. It composes them breadth first, and reports the group's size, how many repetitions undo each element (its *order*), and a shortest recipe for each target that you name.

Build it with `stet build`, which writes tmp/main. These are the symmetries of a square:

    $ tmp/main 'r=(1 2 3 4)' 's=(2 4)' --target '(1 3)' --target '(1 2)'
    Moves, applied from left to right:
      r = (1 2 3 4)
      s = (2 4)

    Size: 8
    Farthest element: 3 moves
    Key points: 1 2

    Repetitions that undo each element:
      order  elements
          1         1
          2         5
          4         2

    Shortest recipes:
      (1 3): s r^2 (3 moves)
      (1 2): unreachable

Write a permutation as disjoint cycles, `(1 2 3)(4 5)`, or as where the points 1, 2, 3 and so on go, `[2 3 1 5 4]`. Commas are optional. Recipes read from left to right, so `r s` is r and then s.

| Option | What it does |
|-|-|
| `-t`, `--target PERMUTATION` | Finds a shortest recipe for it. Can be repeated. |
| `-i`, `--inverses` | Counts undoing a given permutation as one move. |
| `-l`, `--list` | Writes out every element, nearest first, with its fewest moves and its order. |
| `-m`, `--memory SIZE` | Limits the table, to 1G by default. Choose less than the machine has free. |

If the limit is reached, the size is labeled a lower bound, and a target that wasn't found is `unknown`. A recipe that was found is still a shortest one.

This finds all 3,674,160 positions of the 2×2×2 Rubik's cube, and the quickest way to twist two corners:

    $ tmp/main --inverses --target '(8 19 25)(6 17 11)' \
        'U=(1 3 8 6)(9 33 25 17)(11 35 27 19)' \
        'F=(17 19 24 22)(6 25 43 16)(8 30 41 11)' \
        'R=(25 27 32 30)(3 38 43 19)(8 33 48 24)'

## How it works
Each element is a row of packed words (src/rows.stet) in one flat list (src/elements.stet). A hash table (src/slots.stet) finds it by its key, which is where it sends the *key points* (src/key.stet). When keys agree, the whole rows are compared. If those differ, a point at which they do joins the key, and the table is rehashed. The list is also the search's queue (src/search.stet), and its order is enough to recover recipes (src/recipes.stet).

An element takes 16 bytes if up to 16 points move. Beyond that it takes 8 bytes, and about one more for each point, or two past 256 points. On four cores, the 40 million permutations of 11 points take 6 seconds, and the 479 million of 12 points take 71 seconds with `--memory 8G`.

## What's proved, and what isn't
Proved:
- A lookup in the table only ever matches an element that's equal in full, whatever the keys are. Adding a permutation stores it unless such a match is found or the table is full, and changes no other element. The batches that feed the table are only tested.
- Unless the search ended as complete, the size is labeled a lower bound and no target gets the answer "unreachable". That it ends as complete exactly when the group fits is only tested.
- The table never holds more elements than its capacity, and the capacity that's worked out for a memory limit fits it, counting rows and slots. The process's real memory was only measured by hand.

Checked on every run: each recipe is multiplied out and compared with its target before it's printed.

Only tested, against a slow model and against groups whose figures are known: that every element is found exactly once, that recipes are shortest, the orders, the multiplication itself, and reading and printing.
