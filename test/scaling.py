#!/usr/bin/env python3
"""Checks that ten times the workers take about ten times as long."""
import os
import subprocess

from options import exempting, leaving

# It's 100 if each worker costs as much as all of them. This leaves room for the processor's cache.
MOST_GROWTH = 22

with open("one", "w") as file:
    file.write("1\n")


# Each row of a piece takes a simulated second.
def cpu_seconds(workers, rows, options, exit_code):
    with open("speeds", "w") as file:
        file.write("1000000 " * workers)
    with open("column", "w") as file:
        file.write("7\n" * rows)
    command = [os.environ["PROGRAM"], "column", "one", "--speeds=speeds", "--blocks=1", *options]
    run = subprocess.Popen(command, stdout=subprocess.DEVNULL, stderr=subprocess.DEVNULL)
    _, status, usage = os.wait4(run.pid, 0)
    assert os.waitstatus_to_exitcode(status) == exit_code
    return usage.ru_utime + usage.ru_stime


def check(name, workers, rows, options_for, exit_code=0):
    # Other work on the machine can slow a run, so it has three tries.
    for _ in range(3):
        few, many = (cpu_seconds(n, rows, options_for(n), exit_code) for n in (workers, 10 * workers))
        if many < MOST_GROWTH * few:
            return
    raise SystemExit(f"{name}: {few:.2f} s on {workers} workers, and {many:.2f} s on ten times as many")


check("all is well", 10_000, 1, lambda n: [])
check("nothing is late", 5000, 1, lambda n: ["--late=0"])
check("all are late", 5000, 1, lambda n: ["--late=100"])
check("most are lost", 5000, 1, lambda n: ["--loss=70"])
check("half leave", 3000, 1, lambda n: leaving(1, n // 2))
check("one remains", 3000, 2, lambda n: ["--blocks=2"] + leaving(1, n - 1))
check("ten may stand in", 3000, 2, lambda n: ["--blocks=2"] + leaving(1, n // 2) + exempting(1, n - 10))
check("half are silent for over 1,000 polls", 500, 70, lambda n: leaving(1, n // 2))
check("all leave", 500, 1, lambda n: leaving(1, n), exit_code=1)
