#!/usr/bin/env python3
"""Runs large matrices through the built program, and checks its products with Python's integers."""
import operator
import os
import random
import subprocess

rng = random.Random(1)


def write_matrix(name, height, width, most):
    rows = [[rng.randint(-most, most) for _ in range(width)] for _ in range(height)]
    with open(name, "w") as file:
        file.writelines(" ".join(map(str, row)) + "\n" for row in rows)
    return rows


def check(height, depth, width, most, options):
    matrix = write_matrix("matrix", height, depth, most)
    inputs = [write_matrix(name, depth, width, most) for name in ("first", "second")]
    command = [os.environ["PROGRAM"], "matrix", "first", "second", *options.split()]
    sections = subprocess.run(command, check=True, capture_output=True, text=True).stdout.split("\n\n")

    for number, (right, section) in enumerate(zip(inputs, sections), 1):
        title, *lines = section.splitlines()
        columns = list(zip(*right))
        expected = [[sum(map(operator.mul, row, column)) for column in columns] for row in matrix]
        assert title == f"Product {number}", options
        assert [list(map(int, line.split())) for line in lines] == expected, options


check(1001, 1000, 4, 9999, "--leave 1=1 --leave 2=2")
check(200, 200, 200, 2**31, "--workers 30 --blocks 24 --slow 50 --loss 30 --late 30")
check(50, 40, 3, 10**200, "--workers 16 --slow 50")
check(500, 50, 1, 9999, "--workers 300 --blocks 250")
check(60, 60, 2, 9999, "--workers 20 --loss 60 " + " ".join(f"--leave {n}=2" for n in range(1, 20)))
