#!/usr/bin/env python3
"""Tries both ends of every range that --help gives, and the numbers just outside it."""
import os
import re
import subprocess

with open("one", "w") as file:
    file.write("1\n")


def run(*arguments):
    return subprocess.run([os.environ["PROGRAM"], *arguments], capture_output=True, text=True)


# The rest of the run is as small as can be. If the option is --workers, its last use wins.
def run_with(option, value):
    return run("one", "one", "--summary", "--workers=1", f"{option}={value}")


def is_refusal(result, option):
    return result.returncode == 2 and result.stdout == "" and option in result.stderr


ranges = {}
for entry in re.split(r"\n  (?=-)", run("--help").stdout):
    if found := re.search(r"\((\d+) to (\d+)\)(?!:)", " ".join(entry.split())):
        ranges[entry.split()[0]] = (int(found[1]), int(found[2]))
assert {"--workers", "--rounds"} <= ranges.keys(), ranges

for option, (least, most) in ranges.items():
    for value in (least - 1, most + 1):
        assert is_refusal(run_with(option, value), option), f"{option} {value} isn't refused"
    for value in (least, most):
        result = run_with(option, value)
        if option == "--exempt" and value > 1:
            assert is_refusal(result, option), f"there's no worker {value} to exempt"
        else:
            expected = 1 if (option, value) == ("--loss", 100) else 0
            assert result.returncode == expected, f"{option} {value} exits with {result.returncode}"

# A count that comes from a file of speeds has no such limit.
with open("speeds", "w") as file:
    file.write("1 " * (ranges["--workers"][1] + 1))
assert run("one", "one", "--summary", "--speeds=speeds").stdout.startswith("100,001 workers")
