#!/usr/bin/env python3
"""Groups on a thousand points or more, with a few million elements, finish in seconds."""
from runs import affine_moves, expect, expect_report, linear_moves, run, sending


def finish(name, size, arguments):
    result = run(arguments)
    expect(f"\nSize: {size:,}\n" in result.report, f"{name} didn't finish")
    expect(result.cpu_seconds < 20, f"{name} took {result.cpu_seconds:.0f} seconds")
    return result


# The checksums are of the reports that the hash table gives, with several gigabytes.
targets = ["-t", sending((5 - x) % 1031 for x in range(1031)), "-t", "(1 2)"]
affine = finish("the affine group modulo 1,031", 1_061_930, affine_moves(1031, 14) + targets)
expect_report("the affine group", affine, 4153210378)
expect_report("GL(2,37)", finish("GL(2,37)", 1_822_176, linear_moves(37)), 3549718810)
finish("GL(2,41)", 2_755_200, linear_moves(41))
finish("GL(2,43)", 3_337_488, linear_moves(43))
