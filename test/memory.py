#!/usr/bin/env python3
"""Checks that a run or a sweep spends no memory on keeping products that it doesn't print."""
import os
import random
import subprocess

SIDE = 200
MB = 1_000_000

rng = random.Random(1)


def write_matrix(name, height, width):
    with open(name, "w") as file:
        for _ in range(height):
            print(*(rng.randint(1000, 9999) for _ in range(width)), file=file)


def peak_bytes(arguments, exit_code=0):
    run = subprocess.Popen([os.environ["PROGRAM"], *arguments.split()], stdout=subprocess.DEVNULL)
    _, status, usage = os.wait4(run.pid, 0)
    assert os.waitstatus_to_exitcode(status) == exit_code, arguments
    return usage.ru_maxrss * 1024


write_matrix("square", SIDE, SIDE)
peak = peak_bytes("square square --summary --rounds 200")
assert peak < 100 * MB, f"200 rounds took {peak // MB} MB"

# A column times a row is a large product that's quick to work out. Its entries need 4 bytes each
# however they're packed, so the allowance is a third of one product for each extra round.
write_matrix("column", SIDE, 1)
write_matrix("row", 1, SIDE)
FEW, MANY = 30, 330
ALLOWANCE = (MANY - FEW) * SIDE * SIDE * 4 // 3


def check_growth(options, exit_code=0):
    few, many = (
        peak_bytes(f"column row --summary --rounds {rounds} {options.format(last=rounds)}", exit_code)
        for rounds in (FEW, MANY)
    )
    assert many - few < ALLOWANCE, f"with {options!r}, {few // MB} MB grew to {many // MB} MB"


check_growth("--timeline")
check_growth("--workers 1")
check_growth("--loss 60 --repeat 60 --late 60")
check_growth("--slow 50 --slowdown 1000")
check_growth("--workers 4 --leave 1=2 --leave 2=3 --leave 3=4")
check_growth("--workers 2 --leave 1={last} --leave 2={last}", exit_code=1)


def check_sweep(arguments, workers):
    write_matrix("speeds", 5, workers)
    arguments += " --speeds speeds"
    largest = max(peak_bytes(f"{arguments} --summary --blocks {n + 1}") for n in range(workers))
    sweep = peak_bytes(f"{arguments} --sweep")
    assert sweep < 1.5 * largest, f"{arguments}: {sweep // MB} MB against {largest // MB} MB"


# These would show a sweep that held on to its runs' products, their pieces and their logs, in turn.
check_sweep("column row --rounds 60", workers=4)
write_matrix("large", 3 * SIDE, 3 * SIDE)
write_matrix("vector", 3 * SIDE, 1)
check_sweep("large vector --rounds 1", workers=12)
write_matrix("one", 1, 1)
write_matrix("short", 8, 1)
check_sweep("short one --rounds 20000", workers=8)
