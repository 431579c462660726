#!/usr/bin/env python3
"""Hundreds of moves take seconds."""
import math
import random

from checks import expect, expect_report, finish
from moves import all_cycles, four_cycles, sending, targets

MAX_SECONDS = 60

a11 = finish("A11", 19_958_400, ["--inverses"] + all_cycles(11, 3), MAX_SECONDS)
expect(a11.megabytes < 300, f"A11 took {a11.megabytes:.0f} MB")

# The checksums are of the reports that the hash table gives.
wanted = targets("(7 10 9 8)", "(9 10)", "(1 2)(3 4)(5 6)(7 8)(9 10)", "(10 11)")
s10 = finish("S10", 3_628_800, ["-i"] + all_cycles(10, 4) + wanted, MAX_SECONDS)
expect_report("S10", s10, 3751189610)

wanted = targets("(5 8 7 6)", "(1 8)(2 7 3 6 4)")
s8 = finish("S8", 40_320, ["-c"] + four_cycles(8) + wanted, MAX_SECONDS)
expect_report("S8", s8, 195003946)

# Up to 1,000 moves, each costs about what it did among the first 100. Here they're drawn from those
# that shuffle each of some orbits, so they make the whole product.
rng = random.Random(0)
for orbits in [[11], [6, 6, 4]]:
    starts = [sum(orbits[:at]) for at in range(len(orbits))]
    moves = [sending(start + point for start, length in zip(starts, orbits)
                     for point in rng.sample(range(length), length)) for _ in range(1000)]
    size = math.prod(map(math.factorial, orbits))
    few = finish(f"100 moves on {orbits}", size, moves[:100], MAX_SECONDS)
    for count in [rng.randrange(101, 1000), 1000]:
        name = f"{count} moves on {orbits}"
        many = finish(name, size, moves[:count], MAX_SECONDS)
        expect(many.megabytes < 2 * count / 100 * few.megabytes, f"{name} took too much memory")
        expect(many.cpu_seconds < 4 * count / 100 * few.cpu_seconds, f"{name} took too long")
