#!/usr/bin/env python3
"""Runs the program on a wide tree and on a very deep one, and compares its totals with du's."""
import os
import subprocess

from helpers import du, remove_deep, run, write_file

# Five backups of the same 20,000 files.
os.makedirs("wide/0")
for folder in range(100):
    os.mkdir(f"wide/0/{folder}")
    write_file(f"wide/0/{folder}/0", b"x")
    for file in range(1, 200):
        os.mknod(f"wide/0/{folder}/{file}")
for backup in range(1, 5):
    subprocess.run(["cp", "-al", "wide/0", f"wide/{backup}"], check=True)

rows = run("survey", "-b", "wide").lines
assert len(rows) == 2 + 5 * 101 and rows[1].split() == [str(du("wide")), "0", str(du("wide")), "wide"]
report = run("free", "-b", "wide/0", "wide/1", "wide/2", "--search", "wide").lines
assert sum("kept by wide/" in line for line in report) == 2 * 20_000

# A chain of folders whose paths are far longer than the 4,096 bytes that one call can take.
DEPTH = 3000
os.mkdir("deep")
write_file("deep/data", b"x" * 10_000)
here = os.open("deep", os.O_RDONLY)
for _ in range(DEPTH):
    os.mkdir("level", dir_fd=here)
    below = os.open("level", os.O_RDONLY, dir_fd=here)
    os.close(here)
    here = below
os.link("deep/data", "data", dst_dir_fd=here)

try:
    rows = run("survey", "-b", "deep").lines
    assert len(rows) == 2 + DEPTH and rows[1].split()[:2] == [str(du("deep")), "0"]
    assert rows[-1].split()[1] == str(du("deep/data"))
    with_few_files = ["sh", "-c", 'ulimit -n 20 && exec "$0" "$@"']
    assert run("survey", "-b", "deep", through=with_few_files).lines == rows
    report = run("free", "-b", "deep/level", "--search", "deep").lines
    assert report[0] == f"Would be freed: {du('deep/level') - du('deep/data')}"
    assert report[-1].split() == ["kept", "by", "deep/data"]
finally:
    remove_deep("deep")
