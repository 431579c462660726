#!/usr/bin/env python3
"""Groups that are far beyond the full price, but really fit, give the report of an ample limit."""
from checks import expect_report, run
from moves import CUBE, M24, projective_moves, swap_and_cycle, targets, turn

expect_report("M24", run(M24 + targets("(1 2)", turn(23, 1))), 2748515260)

faces = [move for move in CUBE if move[0] in "UR"]
wanted = targets("(2 5 7)(34 26 18)", "(2 34)(5 26)")
expect_report("the cube's U and R", run(["--inverses"] + faces + wanted), 2485910419)

# At the smaller limit, the levels are packed, and the widest are made in several rounds.
wanted = targets("(1 11)(2 10)", "[11 10 9 8 7 6 5 4 3 2 1]", "(11 12)")
for memory in ["96M", "23M"]:
    expect_report("S11", run(["--memory", memory] + swap_and_cycle(11) + wanted), 2804629535)

cycles = run(["--memory", "128M", turn(1, 600), turn(601, 1200)] + targets("(1 601)"))
expect_report("two cycles, whose chain is large", cycles, 668148840)

projective = run(["--memory", "64M"] + projective_moves(307, zero=0) + targets("(1 2)"))
expect_report("PSL(2,307)", projective, 4034246212)
