#!/usr/bin/env python3
"""Times the classes of the largest groups that they're promised for. It takes about two minutes, so
the gate leaves it out. Run it on a quiet machine, as: PROGRAM=tmp/main slow/classes.py
"""
import sys
import time
from pathlib import Path

sys.path.insert(0, str(Path(__file__).parent.parent / "test"))
from checks import expect, expect_lines, run
from moves import M23, M24, SMALL_CUBE, all_cycles, swap_and_cycle

for name, count, max_seconds, arguments in [
    ("the cube", 143, 60, ["--inverses"] + SMALL_CUBE),
    ("M23", 17, 60, M23),
    ("S11", 56, 60, swap_and_cycle(11)),
    ("S11 from all swaps", 56, 60, all_cycles(11, 2)),
    ("M24", 26, 600, M24),
]:
    start = time.monotonic()
    result = run(["--classes"] + arguments)
    seconds = time.monotonic() - start
    expect_lines(result, f"Conjugacy classes: {count}")
    expect(seconds < max_seconds, f"the classes of {name} took {seconds:.0f} seconds")
