#!/usr/bin/env python3
"""Measures the built program's peak memory, in searches that fill --memory in different ways."""
from checks import expect, expect_lines, expect_twice_is_enough, run, run_within
from moves import (
    all_cycles, neighbor_swaps, sending, separate_cycles, separate_swaps, swap_and_cycle, targets,
    turn,
)


def shuffles(count, points, copies=1):
    """Returns moves that shuffle that many points, in the same way in each of several copies."""
    seed, moves = 1, []
    for _ in range(count):
        images = list(range(points))
        for at in range(points):
            seed = seed * 16807 % 2147483647
            other = seed % (at + 1)
            images[at], images[other] = images[other], at
        moves.append(sending(copy * points + image for copy in range(copies) for image in images))
    return moves


for limit in [64, 96]:
    run_within("wide rows", limit, [turn(1, 20_000)])
    run_within("narrow levels", limit, [separate_cycles(2, 3, 5, 7, 11, 13, 17, 19)])
    run_within("wide levels", limit, swap_and_cycle(16))

run_within("a chain that is given up", 64, [separate_cycles(2000, 2001)])
run_within("a chain that is given up late", 100, [separate_cycles(1000, 1001, 1003, 1007)])

# These limits are on both sides of the least that lets the search move to a ranked table.
for limit in [24, 32, 40, 48]:
    run_within("a ranked table", limit, swap_and_cycle(11))

run_within("a ranked table that runs out", 200, shuffles(3, 12))
run_within("a hash table past its capacity", 100, shuffles(3, 22))
run_within("a hash table past its capacity, with wide rows", 100, shuffles(5, 14, copies=70))
run_within("a hash table with a brood for each element", 200,
           [move for move in shuffles(15, 16) for _ in range(16)])
run_within("nearly as many orders as elements", 200, shuffles(30, 1000))

# A search that peaks at P with ample memory gives the same report with 2P, and stays within that.
# So does a run that gives classes.
long_recipes = [separate_cycles(2, 3, 5, 7, 11, 13, 17)]
for name, arguments in [
    ("wide levels", shuffles(3, 11)),
    ("many moves", shuffles(100, 10)),
    ("narrow levels", long_recipes),
    ("a large chain", [turn(1, 600), turn(601, 1200)]),
    ("a key that settles past the capacity", shuffles(60, 9, copies=200)),
    ("a few classes", ["--classes"] + swap_and_cycle(4) + targets("(2 3)")),
    ("large classes", ["--classes"] + shuffles(3, 10) + targets("(1 5 3 8 2 7 9 4 10 6)")),
    ("many classes", ["--classes"] + separate_swaps(21)),
    ("classes with long recipes", ["--classes"] + long_recipes),
    ("classes after a listing",
     ["--classes", "--list"] + neighbor_swaps(9) + targets("(1 5 3 8 2 7 9 4 6)")),
]:
    ample = run(["--memory", "64G"] + arguments, cores=1)
    expect_lines(ample, "Size: .*")
    if "--classes" in arguments:
        expect_lines(ample, "Center: .*")
    expect_twice_is_enough(name, ample, arguments)

# The table fits each of these limits. The farthest class needs its widest levels listed again.
for limit, is_unknown in [(42, True), (48, False)]:
    name = f"classes that fill {limit}M"
    result = run_within(name, limit, ["--classes"] + all_cycles(10, 2) + ["(11 12)"])
    expect_lines(result, "Size: .*")
    expect(("\nConjugacy classes: unknown" in result.report) == is_unknown, f"{name} changed")

# Each of these targets would take 40 KB as a row, whether it's written out or as a recipe.
for target, start in [("(1,2)", r"\(1 2\)"), ("a", r"a = \(1 2\)")]:
    arguments = ["--classes", "(1 2)", "".join(separate_swaps(10_000))] + targets(*[target] * 600)
    expect_lines(run_within("many targets on many points", 4, arguments),
                 "Classes of the targets:", f"  {start}: in a class of 1, as its nearest member")
