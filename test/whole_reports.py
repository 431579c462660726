#!/usr/bin/env python3
"""Checks whole reports on large groups, where the work is really spread over the cores."""
from checks import expect, expect_report, run
from moves import (
    CUBE, M24, neighbor_swaps, projective_moves, sending, swap_and_cycle, targets, turn,
)

# The checksums are of what earlier versions printed, with room for as many elements as now fit.
for name, checksum, arguments in [
    ("S11", 3138740665, swap_and_cycle(11) + targets("(1 11)(2 10)", "(3 5 7)")),
    ("S10", 3333548011, neighbor_swaps(10) + targets(sending(reversed(range(10))))),
    ("M24", 1791160393, M24 + targets(turn(23, 1), "(1 2)")),
    ("PSL(2,199)", 4005033792, projective_moves(199, zero=1) + targets(turn(199, 1), "(1 2)")),
    ("PSL(2,307)", 642766774, projective_moves(307, zero=1) + targets("(1 2)")),
    ("the cube", 1382242773, ["--inverses"] + CUBE + targets("(8 19 25)(6 17 11)")),
    ("S100", 3633018144, ["--memory", "64M"] + swap_and_cycle(100) + targets("(99 100)")),
]:
    expect_report(name, run(arguments), checksum)


def report_from_size(arguments):
    report = run(arguments + swap_and_cycle(9) + targets("(1 9)(2 8)", "(3 5 7)")).report
    return report[report.index("\nSize") + 1:]


# A listing never moves to the ranked table, so this compares the two tables.
for memory in ["200K", "3M", "1G"]:
    ranked = report_from_size(["--memory", memory])
    count = int("".join(filter(str.isdigit, ranked.splitlines()[0])))
    hashed = report_from_size(["--list", "--memory", str(16 * count)])
    expect(hashed == ranked, f"with {memory}, one table gave:\n{hashed}\nand the other:\n{ranked}")
