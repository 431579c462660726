#!/usr/bin/env python3
"""Checks the classes of large groups against the literature. slow/classes.py has M24."""
import re

from checks import expect, expect_lines, run
from moves import M23, SMALL_CUBE, separate_cycles, separate_swaps, swap_and_cycle, targets, turn


def run_classes(arguments):
    """The rest of the report has to be as it is without --classes."""
    result = run(["--classes"] + arguments)
    rest = re.sub(r"\n(Conjugacy classes|Classes of the targets):.*\n(.+\n)*", "", result.report)
    expect(rest == run(arguments).report, f"--classes changed the rest of the report: {rest}")
    return result


expect_lines(run_classes(["--inverses"] + SMALL_CUBE + targets("(8 19 25)")),
             "Conjugacy classes: 143", "Center: 1 element")

# In M23, a cycle of length 23 isn't conjugate to its inverse.
m23 = run_classes(M23 + targets(turn(23, 1)))
expect_lines(
    m23,
    re.escape("Class equation: 10,200,960 = 1 + 3,795 + 56,672 + 318,780 + 2*443,520 + 3*680,064"
              " + 4*728,640 + 850,080 + 2*927,360 + 1,275,120"),
    r"  \(1 23 22 .*\): in a class of 443,520, as \(1 .*\) conjugated by .*",
)
expect(f"as {turn(1, 23)} conjugated" not in m23.report, "two classes of M23 were merged")

# S11 has a class for each partition of 11.
expect_lines(
    run_classes(swap_and_cycle(11) + targets("(2 3)")),
    "Conjugacy classes: 56",
    r" +2 +55  \(1 2\): a \(1 move\)",
    r" +11 +3,628,800  .*: b \(1 move\)",
    r"  \(2 3\): in a class of 55, as \(1 2\) conjugated by b \(1 move\)",
)

# A lower bound's count doesn't change.
expect_lines(run_classes(["--memory", "64M"] + swap_and_cycle(16) + targets("(2 3)")),
             "Conjugacy classes: unknown, since the memory limit was reached")

# Each element of an abelian group is a class, and a cyclic one has long recipes.
expect_lines(run_classes(separate_swaps(20)),
             r"Class equation: 1,048,576 = 1,048,576\*1", "  and 1,048,376 more classes")
expect_lines(run_classes([separate_cycles(2, 3, 5, 7, 11, 13, 17)]),
             "Center: 510,510 elements", r" +2 +1  \(1 2\): a\^255255 \(255,255 moves\)")
