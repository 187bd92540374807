#!/usr/bin/env python3
"""Checks that a run spends no memory on keeping products that it doesn't print."""
import os
import random
import subprocess

SIDE = 200
MB = 1_000_000

rng = random.Random(1)


def write_matrix(name, height, width):
    with open(name, "w") as file:
        for _ in range(height):
            print(*(rng.randint(1000, 9999) for _ in range(width)), file=file)


def peak_bytes(arguments, exit_code=0):
    run = subprocess.Popen([os.environ["PROGRAM"], *arguments.split()], stdout=subprocess.DEVNULL)
    _, status, usage = os.wait4(run.pid, 0)
    assert os.waitstatus_to_exitcode(status) == exit_code, arguments
    return usage.ru_maxrss * 1024


write_matrix("square", SIDE, SIDE)
peak = peak_bytes("square square --summary --rounds 200")
assert peak < 100 * MB, f"200 rounds took {peak // MB} MB"
