#!/usr/bin/env python3
"""Checks that solving for hundreds of blocks takes seconds, whichever pieces are answered first."""
import operator
import os
import random
import subprocess

WORKERS = 1000
SECONDS = 30  # Each run takes about a tenth of this, or less.


def as_text(rows):
    return "".join(" ".join(map(str, row)) + "\n" for row in rows)


def check(name, matrix, right, speeds, options=()):
    for path, rows in (("matrix", matrix), ("right", right), ("speeds", [speeds])):
        with open(path, "w") as file:
            file.write(as_text(rows))
    command = [os.environ["PROGRAM"], "matrix", "right", "--speeds=speeds", *options]
    try:
        run = subprocess.run(command, check=True, capture_output=True, text=True, timeout=SECONDS)
    except subprocess.TimeoutExpired:
        raise SystemExit(f"{name}: still running after {SECONDS} s")

    product = [[sum(map(operator.mul, row, column)) for column in zip(*right)] for row in matrix]
    assert run.stdout.startswith(f"Product 1\n{as_text(product)}\n"), name


COLUMN = [[row + 1] for row in range(WORKERS)]
RISING = [10_000 + 10 * worker for worker in range(WORKERS)]

check("slowest first", COLUMN, [[1]], RISING[::-1])
check("quickest first", COLUMN, [[1]], RISING)
check("only extra pieces", COLUMN, [[1]], [10**6] * 500 + [10_000] * 500)
check("all but one extra piece, and then blocks", COLUMN, [[1]], [500_000] * 501 + [10_000] * 499)

rng = random.Random(1)


def drawn(height, width, most):
    return [[rng.randint(-most, most) for _ in range(width)] for _ in range(height)]


# Any share of the blocks may be slow, and the numbers may have any length.
for digits in (0, 1, 4, 9, 10, 19, 20, 100, 300):
    blocks = rng.randint(100, 900)
    slow = set(rng.sample(range(blocks), rng.randint(0, blocks)))
    speeds = [rng.randint(10_000, 20_000) * (40 if at in slow else 1) for at in range(WORKERS)]
    matrix = drawn(rng.randint(blocks, 2 * blocks), 2, 10**digits)
    name = f"{len(slow)} of {blocks} blocks are slow, with {digits} digits"
    check(name, matrix, drawn(2, rng.randint(1, 3), 99), speeds, [f"--blocks={blocks}"])
