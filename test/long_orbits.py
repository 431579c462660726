#!/usr/bin/env python3
"""Groups on a thousand points or more, with a few million elements, finish in seconds.

To draw other groups, give this a first seed and a count.
"""
import random
import sys

from checks import expect_report, expect_twice_is_enough, finish, run_within
from moves import affine_moves, linear_moves, primitive_root, sending, targets

MAX_SECONDS = 20

# The checksums are of the reports that the hash table gives, with several gigabytes.
wanted = targets(sending((5 - x) % 1031 for x in range(1031)), "(1 2)")
affine = finish("the affine group", 1_061_930, affine_moves(1031, 14) + wanted, MAX_SECONDS)
expect_report("the affine group", affine, 4153210378)
expect_report("GL(2,37)", finish("GL(2,37)", 1_822_176, linear_moves(37), MAX_SECONDS), 3549718810)
finish("GL(2,41)", 2_755_200, linear_moves(41), MAX_SECONDS)
finish("GL(2,43)", 3_337_488, linear_moves(43), MAX_SECONDS)

# So does every such group on up to 4,096 points. At twice its peak it gives the same report, and it
# stays within any smaller limit, whichever table that leaves it in.
first, count = map(int, sys.argv[1:] or [0, 6])
primes = [number for number in range(2, 4096) if all(number % low for low in range(2, number))]
for seed in range(first, first + count):
    rng = random.Random(seed)
    if seed % 2 == 0:
        prime = rng.choice([prime for prime in primes if prime > 900])
        name, size = f"the affine group modulo {prime}", prime * (prime - 1)
        moves = affine_moves(prime, primitive_root(prime))
    else:
        prime = rng.choice([prime for prime in primes if 900 < prime**2 < 4096])
        name, size = f"GL(2,{prime})", (prime**2 - 1) * (prime**2 - prime)
        moves = linear_moves(prime)
    ample = finish(name, size, moves, MAX_SECONDS)
    expect_twice_is_enough(name, ample, moves)
    for _ in range(2):
        run_within(name, int(ample.megabytes * rng.uniform(0.5, 1.1)), moves)
