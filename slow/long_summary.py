#!/usr/bin/env python3
"""Checks the memory of 2,000 large rounds, which take about a minute on four cores.

Run it after `stet build`, as `PROGRAM=tmp/main slow/long_summary.py`.
"""
import os
import random
import resource
import subprocess
import tempfile

rng = random.Random(1)

with tempfile.NamedTemporaryFile("w") as file:
    for _ in range(200):
        print(*(rng.randint(1000, 9999) for _ in range(200)), file=file, flush=True)
    command = [os.environ["PROGRAM"], file.name, file.name, "--summary", "--rounds=2000"]
    subprocess.run(command, check=True, stdout=subprocess.DEVNULL)

megabytes = resource.getrusage(resource.RUSAGE_CHILDREN).ru_maxrss * 1024 // 1_000_000
assert megabytes < 100, f"2,000 rounds took {megabytes} MB"
