#!/usr/bin/env python3
"""Large groups have the sizes and orders that are in the literature."""
from checks import expect_lines, run
from moves import M23, SMALL_CUBE, swap_and_cycle, targets

expect_lines(run(M23), "Size: 10,200,960", " +2 +3,795", " +23 +887,040")

# The symmetric group on 16 points doesn't fit.
expect_lines(run(["--memory", "64M"] + swap_and_cycle(16)),
             r"Size \(lower bound\): at least 4,194,304, .*")

# The cube never needs more than 14 quarter turns. One corner can't be twisted by itself.
expect_lines(run(["--inverses"] + SMALL_CUBE + targets("(8 19 25)")),
             "Size: 3,674,160", "Farthest element: 14 moves", r"  \(8 19 25\): unreachable")

# The largest symmetric group that fits the default limit at the full price. It has 10! cycles of
# length 11.
expect_lines(run(swap_and_cycle(11)),
             "Size: 39,916,800", "Farthest element: 71 moves", " +11 +3,628,800")

# The largest that really fits it.
expect_lines(run(swap_and_cycle(12)), "Size: 479,001,600", " +11 +43,545,600")
