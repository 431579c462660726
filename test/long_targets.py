#!/usr/bin/env python3
"""Runs the built program on large targets that are written as recipes."""
import re

from checks import expect_lines, run
from moves import swap_and_cycle, targets, turn

S11 = swap_and_cycle(11)

# This is about the longest argument that Linux allows. a b is a cycle of 10 points, so 32,001 turns
# are one.
expect_lines(run(S11 + targets("a b " * 32_001)),
             r"  (a b )+= \(1 3 4 5 6 7 8 9 10 11\): a b \(2 moves\)")

# Each pair of huge powers makes one turn, and the last word undoes all but one of those.
powers = "a^999999999999999999 a^-999999999999999998 " * 1000 + "a^-999"
expect_lines(run(["--memory", "4M", turn(1, 18_000)] + targets(powers)),
             r"  a.* a\^-999 = \(1 2 3 .* 18000\): a \(1 move\)")

# A recipe from a report can be pasted back. With 16M, the ranked table runs out before it.
cycles = "(1 11)(2 10)(3 9)(4 8)(5 7)"
answer = run(S11 + targets(cycles)).report.splitlines()[-1].partition(": ")[2]
recipe = answer.partition(" (")[0]
start = re.escape(f"  {recipe} = {cycles}: ")
expect_lines(run(S11 + targets(recipe)), start + re.escape(answer))
too_far = "reachable, but the memory limit was reached before a shortest recipe was found"
expect_lines(run(["--memory", "16M"] + S11 + targets(recipe)), start + too_far)
