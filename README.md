# permgroup

permgroup is a command for students of abstract algebra who want to experiment with groups that are too large to write out.

A *permutation* is a rearrangement of numbered points. You give the program a few permutations, which it calls *moves*. It finds every permutation that can be made by doing those moves one after another. Together these are the *group*, and each of them is an *element*. The program tells you how large the group is, and how many repetitions undo each element, which is that element's *order*. If you name a permutation as a *target*, it also finds a shortest *recipe* for it, which is a list of moves that makes it.

It's proved that a size is exact unless it's labeled as a lower bound, and that no recipe is shorter than the one that's given. The orders and the memory that it takes are only tested. [What is proved, and what is only tested](#what-is-proved-and-what-is-only-tested) has the whole list.

## Running it
Build the program with `stet build`, which writes tmp/main.

Number the corners of a square from 1 to 4. A quarter turn is then the *cycle* `(1 2 3 4)`, which sends each of its points to the next, and the last to the first. A flip over a diagonal is `(2 4)`. This command calls those moves r and s, and asks about two targets:

    $ tmp/main 'r=(1 2 3 4)' 's=(2 4)' --target '(1 3)' --target '(1 2)'
    Moves, applied from left to right:
      r = (1 2 3 4)
      s = (2 4)

    Size: 8
    Farthest element: 3 moves
    Key points: 1 2

    Repetitions that undo each element:
      order  elements
          1         1
          2         5
          4         2

    Shortest recipes:
      (1 3): s r^2 (3 moves)
      (1 2): unreachable

The square has 8 symmetries, and none takes more than 3 moves. Five of them are undone by doing them twice. Recipes read from left to right, so `s r^2` means that you do s, and then do r twice. No symmetry swaps just the corners 1 and 2, so that target is unreachable. The *key points* are enough to tell the elements apart: no two of those that were found send all of them to the same places.

Write a permutation as cycles that share no point, such as `(1 2 3)(4 5)`, or as a list of where the points 1, 2, 3 and so on go, such as `[2 3 1 5 4]`. Commas are optional, and so are the moves' names.

| Option | What it does |
|-|-|
| `-t`, `--target TARGET` | It finds a shortest recipe for a permutation, which may itself be written as a recipe. You can repeat it. |
| `-i`, `--inverses` | It counts undoing one of your permutations as one move. |
| `-l`, `--list` | It writes out every element, with its fewest moves and its order. Those that take fewer moves are *nearer*, and come first. |
| `-c`, `--classes` | It sorts the elements into conjugacy classes, which are explained below. |
| `-m`, `--memory SIZE` | It sets the *memory limit*, which is 1G by default. K, M and G are powers of 1,024. |

This command finds all 3,674,160 positions of the 2×2×2 Rubik's cube, and the quickest way to twist two corners:

    $ tmp/main --inverses --target '(8 19 25)(6 17 11)' \
        'U=(1 3 8 6)(9 33 25 17)(11 35 27 19)' \
        'F=(17 19 24 22)(6 25 43 16)(8 30 41 11)' \
        'R=(25 27 32 30)(3 38 43 19)(8 33 48 24)'

## Groups that don't fit
If the search reaches the memory limit, it stops, and labels the size as a *lower bound*: the group has at least that many elements. A target that wasn't found is then `unknown`, unless it was written as a recipe. A recipe that was found is still a shortest one.

To get further, give as large a limit as the machine can spare, leaving a few tens of MB for the program's scratch space. A search only takes what it needs. A group that never fits runs longer with a larger limit, so give it a small one for a quick look. No search counts more than 4,294,967,295 elements, and going past that is reported as reaching the limit.

An element's *full price* is the most memory that it may need, which is 16 bytes if up to 16 points move. A search always finds as many elements as fit at that price, or the whole group. With `--list` it stops there. Without it, most large groups take only a byte or two for each element.

## Targets that are recipes
If you only know an element as a product, write it as the report would: moves' names with spaces between them, done from left to right. For the square, `-t 'r s r^-1 s' -t 'r^4'` gives:

    Shortest recipes:
      r s r^-1 s = (1 3)(2 4): r^2 (2 moves)
      r^4 = (): do nothing (0 moves)

Any move's name will do, including one that the program chose, such as `a`. A name may have a power, which is `^`, an optional minus sign and 1 to 18 digits. A negative power undoes the move, with or without `--inverses`, and doesn't add to the moves that answers are made of. Any other word is refused, so `rs` isn't `r s`, and names can't be mixed with cycles.

Such a target is never unreachable or `unknown`. If the search stops before it gets there, the line gives no recipe, since yours may not be a shortest one:

      b^7 = (1 4 3 2): reachable, but the memory limit was reached before a shortest recipe was found

## Conjugacy classes
To *conjugate* an element x by an element g, you undo g, do x, and then do g. The *class* of x is all that it becomes as g runs through the group, and the class's *nearest member* is the one that `--list` would print first. With `--classes`, the square's report has this after the table of orders:

    Conjugacy classes: 5
    Center: 2 elements
    Class equation: 8 = 2*1 + 3*2
      order  elements  nearest member
          1         1  (): do nothing (0 moves)
          2         1  (1 3)(2 4): r^2 (2 moves)
          2         2  (2 4): s (1 move)
          2         2  (1 4)(2 3): r s (2 moves)
          4         2  (1 2 3 4): r (1 move)

Two elements *commute* if it doesn't matter which is done first, and the *center* is the elements that commute with all others. The equation gives every class's size, and `3*2` is three classes of 2. Rows go by order, then by size, and then by where `--list` would print the nearest member. Only the first 200 are shown, unless you add `--list`.

The report then ends with each target's class, and a shortest recipe that conjugates the nearest member into it. Of the elements that do so, it's for the one that `--list` would print first.

    Classes of the targets:
      (1 3): in a class of 2, as (2 4) conjugated by r (1 move)
      (1 2): unreachable

If the size is a lower bound, or this work doesn't fit in what the search leaves of the limit, the classes are `unknown`, and the targets' classes are left out. The rest of the report is the same with or without `--classes`.

## What is proved, and what is only tested
The Stet compiler checks the proofs, which cover every input. A test only covers the cases that it tries.

The search keeps its elements in a *table*. Every search starts in the same kind of table, and most large ones then move to a smaller kind.

### Proved
These hold for any moves and any limit, and in either table.

**The size**
- A size that isn't labeled a lower bound is exact: it's the count of different permutations that the moves can make. So none was merged with another, missed or counted twice.
- A lower bound is true: the moves can make at least that many permutations.
- A group that fits at the full price gets an exact size, if it has at most 4,294,967,295 elements. For a larger group, the count is at least as many as fit. With `--list`, it's no more than that.

**Targets**
- No recipe for a target is shorter than the one that's given. That the one given makes the target is checked on every run.
- A target is only called unreachable if the search was complete and no recipe makes it. If it moves a point that no move touches, that it's out of reach is only tested.
- A target is only `unknown` if the limit was reached. That it isn't one of the elements that were counted is proved for the first table, but only tested for the smaller one.
- A target that's written as a recipe stands for just the permutation that its words make, from left to right, whatever their powers. It's never unreachable or `unknown`. It gets a shortest recipe, unless the limit was reached, when it may only be called reachable.

**Classes**
- Each class that's found has just the elements that the group conjugates its nearest member into, each of them once. No element is in two classes. The counts and sizes that are printed are only tested.
- No member of a class takes fewer moves than its nearest member. That the recipe in its row makes that member, in the fewest moves, is only tested.
- No shorter recipe conjugates the nearest member into a target than the one that's given. That the one given does so is checked on every run.

**The moves**
- Once a permutation has been read, the form that the search keeps it in does just what it does.
- `--inverses` keeps the given moves, lets each be undone in one move, and adds nothing else.

### Checked on every run
The program stops with an error if one of these checks fails, so the proofs may take them as given.
- Each move and target that's been read is a permutation.
- Each step of a target's recipe leads to an earlier element, and the recipe, multiplied out, equals the target.
- The counts of the orders add up to the size.
- Each class's size divides the group's. A target's conjugating element, multiplied out, turns the nearest member into the target.
- A permutation that's looked up in the smaller table equals, in full, the one that its place stands for. That table's lookups have no gaps, and it never counts more elements than it may.
- Numbers fit the bits that they're packed into.

### Only tested
- The orders, the farthest element, the choice of key points and what `--list` prints are only tested.
- So are the count of classes, the center, the class equation, and each row's order, size and place. So is the choice among members, or conjugating elements, that take equally few moves.
- Reading the arguments, including a target's names and powers, is only tested. So is writing the report, apart from the size's line, and so is the code that hands each argument and answer from one proved step to the next.
- Staying within the memory limit is only tested, and so is finishing in twice the memory that a run takes when it has plenty. The proofs cover parts of the program's own bookkeeping, and not the memory that it really takes.
- Which groups move to the smaller table is only tested, and so is which elements that table has kept when it reaches the limit.
- It's only tested that the report is the same from either table, and on any number of cores. The proofs take a parallel loop to give what a plain loop would.
- The proofs are about runs that finish. It's only tested that the program never stops with an internal error or runs forever, and how its time and memory grow with the moves.

## Time and memory
This section gives groups their usual names. For example, S12 is all permutations of 12 points, and A11 is the even permutations of 11.

If a search takes some amount of memory when it has plenty, it's sure to finish with a limit of twice that, and usually with about that much.

Past 16 points, an element's full price is 8 bytes, and about one more for each point, or two past 256 points, or four past 65,536. Most large groups pay far less, since the search moves to the smaller table. Groups on thousands of points take more than a byte or two for each element, but still far less than the full price. GL(2,p) and the affine groups modulo p take about 30 bytes for each.

These kinds of group still need about the full price:
- Groups on more than 4,096 points, such as GL(2,67) or the affine group modulo 4,099.
- Groups whose elements take a thousand moves or more on average, with few at each distance. Examples are one move of a large order, a dihedral group, and two separate cycles of 1,500 points.
- Groups whose last key point is only found late in the search.
- Groups that are too large for the smaller table, which sets aside a place for every element at the start, as with the 3×3×3 cube. With several moves, such a search often counts a few times as many as fit at the full price.

**A large group whose moves commute is slow.** Five separate 50-cycles may take a minute, though S12 is larger and takes seconds.

Up to 1,000 moves, time and memory grow about in step with the moves. That's so while the smaller table fits, and each move adds 8 bytes to it for every few hundred elements. Under a limit that's too low for that, hundreds of moves can take minutes.

The limit covers neither the moves nor the targets' recipes. Thousands of moves are slow, and take memory beyond the limit: 3,000 separate swaps take 24 seconds, and 10,000 take 3.2 GB. Each word of a target takes time for every point, however large its power is: 5,000 words on 18,000 points take 2.5 seconds.

These times are from four cores with AVX-512, and with the default limit:

| Group | Elements found | Seconds | MB | Least limit that finishes |
|-|-|-|-|-|
| The affine group modulo 1,031 | 1,061,930 | 0.15 | 35 | 26M |
| GL(2,43), on its 1,848 vectors | 3,337,488 | 0.2 | 80 | 69M |
| S10, from swaps of neighbors | 3,628,800 | 0.05 | 11 | 4M |
| The 2×2×2 cube | 3,674,160 | 0.04 | 13 | 8M |
| PSL(2,199) | 3,940,200 | 0.05 | 11 | 6M |
| M23 | 10,200,960 | 0.04 | 22 | 14M |
| PSL(2,307) | 14,467,068 | 0.13 | 24 | 17M |
| A11, from all 330 three-cycles | 19,958,400 | 2 | 192 | 238M |
| S11, from a swap and a cycle | 39,916,800 | 0.16 | 31 | 23M |
| The 3×3×3 cube's U and R | 73,483,200 | 0.5 | 125 | 117M |
| M24 | 244,823,040 | 1.0 | 390 | 382M |
| S12, from a swap and a cycle | 479,001,600 | 1.8 | 262 | 252M |
| The 3×3×3 cube, to the limit | 52,554,425 | 1.8 | 707 | |

With only AVX2, the last is slower, and the others are much the same.

Classes take far longer than the search. If they're unknown though the size is exact, try a larger limit. Twice what a run takes when it has plenty is enough for them too.

| Group, with `--classes` | Classes | Seconds | MB |
|-|-|-|-|
| The 2×2×2 cube | 143 | 0.6 | 23 |
| M23 | 17 | 1.1 | 23 |
| S11, from a swap and a cycle | 56 | 8 | 45 |
| S11, from all 55 swaps | 56 | 21 | 196 |
| 24 separate swaps | 16,777,216 | 9 | 57 |
| M24 | 26 | 37 | 396 |
| S12, from a swap and a cycle | 77 | 115 | 375 |

Each row that's shown takes about as long as a target does. So `--list` is slow for a group with very many classes: the 524,288 rows of 19 separate swaps take 50 seconds.

## For programmers
The rest of this page is for someone who will change the program. NOTES.md has the rules that it has to keep. `stet prove --thorough` checks the proofs, and `stet test --thorough --scripts` runs the tests.

### The search
The search (src/search.stet) goes breadth first, a *level* at a time. A level is all the elements whose shortest recipes have the same length. An element's *key* is where it sends the key points (src/key.stet).

Every search starts in a flat *hash table* (src/elements.stet and src/slots.stet), which finds an element by its key. When keys agree, the whole permutations are compared. If those differ, a point at which they do joins the key, and the table is rehashed. An element is only written out in full, as a *row* (src/rows.stet), when its turn to be multiplied is near (src/found.stet and src/litters.stet). Products that are sure to be repeats are skipped (src/endings.stet).

In many groups the key soon has all the points that it will ever need. A *chain* (src/chain.stet), which is made by the Schreier-Sims method, shows that no two elements can then share a key, and gives each element a number of its own, called its *rank*. If there's room (src/plans.stet), the search starts again in the *ranked table* (src/ranked.stet), which is the smaller table above. It doesn't with `--list`, or for a small group.

The ranked table has a *mark* of a few bits for each rank, which gives the first move of that element's recipe (src/marks.stet). Elements that agree on the first few key points make a *block*, so that a product is one lookup (src/blocks.stet). A *pass* (src/passes.stet) marks what some moves make of the last level (src/levels.stet), and lists the new elements of each block in a *roster* (src/rosters.stet). Few elements' orders need measuring (src/families.stet). At 4,294,967,295 elements, the last level is cut short (src/cuts.stet).

Recipes are worked out afterward, from either table (src/recipes.stet and src/targets.stet). src/report.stet has the words that are printed.

### The classes
Classes are found once the search is complete (src/classes.stet). Each element has an index (src/indexes.stet), and a *tour* goes through them in the order that `--list` would (src/tours.stet). Each one that's in no class yet is the nearest member of a new one. That class is gathered (src/gatherers.stet) by conjugating its members by a few elements that make the group (src/conjugators.stet). Another tour finds each target's conjugating element.

### The memory limit
src/limits.stet has the limit and the full price, and src/overheads.stet has what the runtime adds to lists.

The hash table is charged for its rows, for 8 bytes for each element that it has room for, and for 8 more for each that has no row yet. Past the full price, a group that's sure not to finish also sets memory aside for its orders, since nearly every element may have another.

The ranked table is charged (src/estimates.stet) for its marks, its lookups, its chain, and the rosters of its last two levels. Near the limit it *packs* each roster into two large lists, since the runtime takes more than it's asked for when there are many smaller ones. If it runs out before it has as many elements as fit at the full price, the search goes back to the hash table.

The work on classes is charged (src/allowance.stet) for a bit for each element, 4 bytes for each member of the largest class, and the nearest members that it keeps. From a ranked table, it also pays for lookups that undo the moves, and 4 bytes for each element of the two widest levels that a tour reaches. So whether the classes fit may depend on the table.

### The proofs
src/groups.stet says what the claims mean by "reachable", "shortest" and "conjugate". The main claims are those of `size_is_right` in src/search.stet, `answer` in src/recipes.stet, `look_up` in src/targets.stet, `gather` in src/gatherers.stet and `find` in src/classes.stet. The lemmas are in src/proofs/.

The proofs go down to the bits of the rows and of both tables. They show that the hash table holds just the elements of a plain breadth-first search (src/turns.stet), in its order, that no two of those share a key, and that each skipped product is a repeat. They show that the ranked table has one place for each element of the group, that its lookups give the real products, that its marks give shortest recipes (src/graphs.stet), and that packing a roster keeps its elements.

Of the memory limit, they show how many elements fit at the full price, that a ranked table is only started if its marks and lookups fit, and that the work on classes is refused any charge that's more than what's left.

### The tests
Each module's tests are beside it, and src/command_*.tests run the whole command on a simulated machine. They compare the program with a slow model (src/model.tests), a plain version of the search (src/plain.tests), and groups whose figures are known. Orders are checked by repeating each element, or by prime factors where they're too large for that. Classes are checked by conjugating by every element of a small group.

The scripts in test/ run the built program on large groups, and share the helpers in test/checks.py and test/moves.py. test/drawn_groups.py compares it with a search in Python. test/peak_memory.py measures its real memory and checks that twice that is enough, and test/drawn_limits.py measures it at limits of hundreds of MB. The scripts in slow/ take minutes, so run them by hand: slow/memory.py tries still larger limits, and slow/classes.py times the classes of large groups.
