#!/usr/bin/env python3
"""Checks the process's real memory, on drawn groups that fill drawn limits.

The limits are so large that scratch space can't hide a waste of a tenth. Each seed draws a group of
each kind. To try others, give this a first seed and a count.
"""
import random
import re
import sys

from checks import expect, run, run_within
from moves import sending, swap_and_cycle


def shuffles(rng, count, points):
    return [sending(rng.sample(range(points), points)) for _ in range(count)]


def wide_levels(rng):
    """The ranked table is fullest where it only just finishes, and makes a level in many sheets."""
    starts = [rng.randrange(end - 1) for end in range(2, 13)]
    moves = [sending([*range(start), *reversed(range(start, end))])
             for end, start in enumerate(starts, 2)]
    peak = run(["--memory", "8G", *moves], cores=4).megabytes
    return 12, moves, int(peak * rng.uniform(1, 1.05))


def growing_levels(rng):
    """The ranked table runs out."""
    return 12, shuffles(rng, rng.randrange(2, 4), 12), rng.randrange(200, 400)


def waiting_elements(rng):
    """Most of the hash table has no rows. Repeated moves leave few new elements in each brood."""
    points, repeats = rng.choice([15, 16, 16, 20]), rng.choice([8, 16, 16, 24])
    moves = [move for move in shuffles(rng, rng.randrange(4, 40), points) for _ in range(repeats)]
    return points, moves, rng.randrange(250, 450)


def wide_rows(rng):
    points = rng.randrange(17, 200)
    return points, swap_and_cycle(points), rng.randrange(100, 300)


def full_price(points):
    return 16 if points <= 16 else 8 + 8 * -(-points // 8)


first, count = map(int, sys.argv[1:] or [0, 1])
for seed in range(first, first + count):
    for kind in [wide_levels, growing_levels, waiting_elements, wide_rows]:
        name = f"{kind.__name__} with seed {seed}"
        points, moves, limit = kind(random.Random(seed))
        report = run_within(name, limit, moves).report
        if bound := re.search(r"at least ([\d,]+), since", report):
            found = int(bound[1].replace(",", ""))
            expect(found >= (limit << 20) // full_price(points), f"{name} only found {found}")
