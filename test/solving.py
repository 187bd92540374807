#!/usr/bin/env python3
"""Checks that solving for hundreds of blocks takes seconds, whichever pieces are answered first."""
import operator
import os
import subprocess

WORKERS = 1000
SECONDS = 30  # Each run takes about a tenth of this, or less.


def as_text(rows):
    return "".join(" ".join(map(str, row)) + "\n" for row in rows)


def check(name, matrix, right, speeds, options=()):
    for path, rows in (("matrix", matrix), ("right", right), ("speeds", [speeds])):
        with open(path, "w") as file:
            file.write(as_text(rows))
    command = [os.environ["PROGRAM"], "matrix", "right", "--speeds=speeds", *options]
    try:
        run = subprocess.run(command, check=True, capture_output=True, text=True, timeout=SECONDS)
    except subprocess.TimeoutExpired:
        raise SystemExit(f"{name}: still running after {SECONDS} s")

    product = [[sum(map(operator.mul, row, column)) for column in zip(*right)] for row in matrix]
    assert run.stdout.startswith(f"Product 1\n{as_text(product)}\n"), name


COLUMN = [[row + 1] for row in range(WORKERS)]
RISING = [10_000 + 10 * worker for worker in range(WORKERS)]

check("slowest first", COLUMN, [[1]], RISING[::-1])
