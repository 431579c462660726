"""Writes moves, and runs the built program on them, for the scripts beside this file."""
import os
import subprocess
import sys
import zlib
from itertools import combinations, permutations
from typing import NamedTuple

# NOTES.md allows this many megabytes beyond the limit on two cores, and a few more on four.
SCRATCH = {2: 20, 4: 25}


class Run(NamedTuple):
    report: str
    megabytes: float
    cpu_seconds: float


def run(arguments, cores=2):
    command = [os.environ["PROGRAM"], *arguments]
    environment = {**os.environ, "STET_CORES": str(cores)}
    with subprocess.Popen(command, env=environment, stdout=subprocess.PIPE, text=True) as child:
        report = child.stdout.read()
        _, status, usage = os.wait4(child.pid, 0)
    expect(status == 0, f"the program ended with status {status}")
    peak_bytes = usage.ru_maxrss * (1 if sys.platform == "darwin" else 1024)
    return Run(report, peak_bytes / 2**20, usage.ru_utime + usage.ru_stime)


def run_within(name, limit, arguments, cores=2):
    """Runs with a limit of that many megabytes, and checks the process's real memory."""
    result = run(["--memory", f"{limit}M", *arguments], cores)
    expect(result.megabytes <= limit + SCRATCH[cores],
           f"{name} took {result.megabytes:.0f} MB with --memory {limit}M")
    return result


def expect(is_right, problem):
    if not is_right:
        sys.exit(problem)


def cycle(points):
    return "(" + " ".join(map(str, points)) + ")"


def sending(images):
    """Writes the permutation that sends the points 0, 1, 2 and so on to these."""
    return "[" + " ".join(str(image + 1) for image in images) + "]"


def pancake_flips(points):
    return [sending(reversed(range(count))) for count in range(2, points + 1)]


def four_cycles(points):
    return [cycle((first, *order)) for first, *rest in combinations(range(1, points + 1), 4)
            for order in permutations(rest)]


def affine_moves(prime, multiplier):
    """x goes to x + 1, and to a multiple of x."""
    return [sending((x + 1) % prime for x in range(prime)),
            sending(x * multiplier % prime for x in range(prime))]


def primitive_root(prime):
    return next(root for root in range(2, prime)
                if len({pow(root, power, prime) for power in range(prime - 1)}) == prime - 1)


def linear_moves(prime):
    """These make GL(2, prime). Point prime * x + y stands for the vector (x, y)."""
    vectors = [divmod(point, prime) for point in range(1, prime * prime)]
    return [sending(prime * ((a * x + c * y) % prime) + (b * x + d * y) % prime - 1
                    for x, y in vectors)
            for a, b, c, d in [(primitive_root(prime), 0, 0, 1), (-1, 1, -1, 0)]]


def expect_report(name, result, checksum):
    expect(zlib.crc32(result.report.encode()) == checksum,
           f"{name} changed: {result.report[result.report.find('Size'):][:2000]}")
