"""Runs the built program, $PROGRAM, and checks its reports and its memory, for the scripts."""
import os
import re
import subprocess
import sys
import zlib
from typing import NamedTuple

# NOTES.md allows this many megabytes beyond the limit on two cores, and a few more on four.
SCRATCH = {2: 20, 4: 25}

# It allows this many on two cores if a group fits at the full price, and has hundreds of moves.
MANY_MOVES_SCRATCH = 30

# A child's peak memory starts at its parent's, and Python's is larger than a small search's. So a
# shell starts the program, and only turns into Python afterward, to say what its child took.
MEASURE = """"$@" && exec "$0" -c '
import resource, sys
usage = resource.getrusage(resource.RUSAGE_CHILDREN)
print(usage.ru_maxrss, usage.ru_utime + usage.ru_stime, file=sys.stderr)'"""
PEAK_UNIT_BYTES = 1 if sys.platform == "darwin" else 1024


class Run(NamedTuple):
    report: str
    megabytes: float
    cpu_seconds: float


def expect(is_right, problem):
    if not is_right:
        sys.exit(problem)


def run(arguments, cores=None):
    """Uses all of the machine's cores, unless it's given a count."""
    command = ["sh", "-c", MEASURE, sys.executable, os.environ["PROGRAM"], *arguments]
    environment = {**os.environ, **({"STET_CORES": str(cores)} if cores else {})}
    child = subprocess.run(command, env=environment, capture_output=True, text=True)
    expect(child.returncode == 0, f"the program exited with {child.returncode}: {child.stderr}")
    peak, cpu_seconds = map(float, child.stderr.split())
    return Run(child.stdout, peak * PEAK_UNIT_BYTES / 2**20, cpu_seconds)


def run_within(name, limit, arguments, cores=2, scratch=None):
    """Runs with a limit of that many megabytes, and checks the process's real memory."""
    result = run(["--memory", f"{limit}M", *arguments], cores)
    expect(result.megabytes <= limit + (scratch or SCRATCH[cores]),
           f"{name} took {result.megabytes:.0f} MB with --memory {limit}M")
    return result


def finish(name, size, arguments, max_cpu_seconds):
    """Runs a search on two cores, which has to give that exact size in time."""
    result = run(arguments, cores=2)
    expect(f"\nSize: {size:,}\n" in result.report, f"{name} didn't finish")
    expect(result.cpu_seconds < max_cpu_seconds, f"{name} took {result.cpu_seconds:.0f} seconds")
    return result


def expect_twice_is_enough(name, ample, arguments):
    """A run gives the same report in twice the memory that it took when that was ample."""
    twice = run_within(name, int(2 * ample.megabytes), arguments)
    expect(twice.report == ample.report, f"{name} didn't finish in twice its memory")


def expect_lines(result, *patterns):
    """Each regular expression has to match a whole line of the report."""
    for pattern in patterns:
        expect(any(re.fullmatch(pattern, line) for line in result.report.splitlines()),
               f"expected a line '{pattern}', but got: {excerpt(result)}")


def expect_report(name, result, checksum):
    expect(zlib.crc32(result.report.encode()) == checksum, f"{name} changed: {excerpt(result)}")


def excerpt(result):
    return result.report[result.report.find("Size"):][:2000]
