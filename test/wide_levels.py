#!/usr/bin/env python3
"""A search whose levels fill the limit finishes within it. slow/memory.py has larger ones."""
from checks import expect, run_within
from moves import pancake_flips

report = run_within("the flips", 900, pancake_flips(12)).report
expect("\nSize: 479,001,600\nFarthest element: 14 moves\n" in report, report)
