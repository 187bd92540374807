#!/usr/bin/env python3
"""Checks that trouble among a thousand workers takes seconds to simulate, and not minutes."""
import os
import subprocess

from options import exempting, leaving

WORKERS = 1000
SECONDS = 30  # Each run takes about a tenth of this, or less.

with open("matrix", "w") as file:
    file.writelines(f"{row} 1\n" for row in range(WORKERS))
with open("input", "w") as file:
    file.write("2\n1\n")

PRODUCT = "Product 1\n" + "".join(f"{2 * row + 1}\n" for row in range(WORKERS))


def check(name, blocks, options, finishes):
    command = [os.environ["PROGRAM"], "matrix", "input", f"--workers={WORKERS}", f"--blocks={blocks}"]
    try:
        run = subprocess.run(command + options, capture_output=True, text=True, timeout=SECONDS)
    except subprocess.TimeoutExpired:
        raise SystemExit(f"{name}, {blocks} blocks: still running after {SECONDS} s")

    assert run.returncode == (0 if finishes else 1), name
    assert run.stdout.startswith(PRODUCT if finishes else f"{WORKERS:,} workers"), name


# There are few blocks, or few extra pieces, so that solving doesn't take up the time.
for blocks in (10, WORKERS - 10, WORKERS):
    for loss in (0, 50, 90, 99, 100):
        check(f"{loss}% are lost", blocks, [f"--loss={loss}"], finishes=loss < 100)
    for count in (WORKERS // 2, WORKERS - 1, WORKERS):
        check(f"{count} leave", blocks, leaving(1, count), finishes=count < WORKERS)
    for count in (WORKERS // 2 - 1, WORKERS // 2):
        options = leaving(1, WORKERS // 2) + exempting(WORKERS - count + 1, WORKERS)
        check(f"half leave, and {count} of the rest are exempt", blocks, options, finishes=True)
    check("all are late", blocks, ["--late=100", "--repeat=100"], finishes=True)
    check("some are very slow", blocks, ["--slowdown=1000"], finishes=True)
