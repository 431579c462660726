#!/usr/bin/env python3
"""Measures the real memory of the largest searches that fill their limits. It takes about five
minutes, so the gate leaves it out. Run it as: PROGRAM=tmp/main slow/memory.py
"""
import sys
from pathlib import Path

sys.path.insert(0, str(Path(__file__).parent.parent / "test"))
from checks import MANY_MOVES_SCRATCH, expect, expect_lines, run_within
from moves import four_cycles, pancake_flips, separate_swaps

for name, limit, arguments, cores, line in [
    ("29 swaps", 1024, separate_swaps(29), 2, "Size (lower bound): at least 345,994,216"),
    ("30 swaps", 2048, separate_swaps(30), 2, "Size (lower bound): "),
    ("the flips and a swap", 1800, pancake_flips(12) + ["(13 14)"], 2, "Size: 958,003,200"),
    ("the flips' classes", 900, ["--classes"] + pancake_flips(12), 4, "Size: 479,001,600"),
]:
    report = run_within(name, limit, arguments, cores).report
    expect(f"\n{line}" in report, report)

# This stays in the hash table, where it just fits, and nearly every product is a repeat.
result = run_within("2,000 four-cycles", 56, four_cycles(10)[:2000], scratch=MANY_MOVES_SCRATCH)
expect_lines(result, "Size: 3,628,800")
