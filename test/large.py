#!/usr/bin/env python3
"""Runs the program on a wide tree and on a very deep one, and compares its totals with du's."""
import os
import subprocess

PROGRAM = os.environ["PROGRAM"]


def lines(*command):
    return subprocess.run(command, capture_output=True, text=True, check=True).stdout.splitlines()


def du(folder):
    return int(lines("du", "-sB1", folder)[0].split()[0])


# Five backups of the same 20,000 files.
os.makedirs("wide/0")
for folder in range(100):
    os.mkdir(f"wide/0/{folder}")
    for file in range(200):
        with open(f"wide/0/{folder}/{file}", "w") as out:
            out.write("x" if file == 0 else "")
for backup in range(1, 5):
    lines("cp", "-al", "wide/0", f"wide/{backup}")

rows = lines(PROGRAM, "survey", "-b", "wide")
assert len(rows) == 2 + 5 * 101 and rows[1].split() == [str(du("wide")), "0", str(du("wide")), "wide"]
report = lines(PROGRAM, "free", "-b", "wide/0", "wide/1", "wide/2", "--search", "wide")
assert sum("kept by wide/" in line for line in report) == 2 * 20_000

# A chain of folders whose paths are far longer than the 4,096 bytes that one call can take.
DEPTH = 3000
os.mkdir("deep")
with open("deep/data", "w") as out:
    out.write("x" * 10_000)
here = os.open("deep", os.O_RDONLY)
for _ in range(DEPTH):
    os.mkdir("level", dir_fd=here)
    below = os.open("level", os.O_RDONLY, dir_fd=here)
    os.close(here)
    here = below
os.link("deep/data", "data", dst_dir_fd=here)

try:
    rows = lines(PROGRAM, "survey", "-b", "deep")
    assert len(rows) == 2 + DEPTH and rows[1].split()[:2] == [str(du("deep")), "0"]
    assert rows[-1].split()[1] == str(du("deep/data"))
    assert lines("sh", "-c", 'ulimit -n 20 && exec "$PROGRAM" survey -b deep') == rows
    report = lines(PROGRAM, "free", "-b", "deep/level", "--search", "deep")
    assert report[0] == f"Would be freed: {du('deep/level') - du('deep/data')}"
    assert report[-1].split() == ["kept", "by", "deep/data"]
finally:
    lines("rm", "-rf", "deep")
