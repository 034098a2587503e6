#!/usr/bin/env python3
"""Checks that a plan for 10,000 folders costs about what one `free` on them does, and that
10,000 files cost about as much as those folders."""
import os

from helpers import allocated, run_timed, write_file

COUNT = 10_000


def expect_plan(folders, need, removed):
    """`removed` has to free just `need`."""
    _, free_time = run_timed("free", *folders, "--search", "empty")
    result, plan_time = run_timed("plan", "--bytes", *folders, "--need", str(need))
    lines = result.lines
    assert lines[-1].split() == ["Remove:", *removed], lines[-1][:200]
    assert lines[-3].split()[1] == str(need) and len(lines) == len(removed) + 3
    assert plan_time <= 3 * free_time + 1, f"{plan_time:.2f} s, but {free_time:.2f} s for free"


# Each folder shares a file with the next. Only the last pair's file takes any space.
os.mkdir("empty")
folders = [f"t/{number}" for number in range(COUNT)]
for folder in folders:
    os.makedirs(folder)
for folder, following in zip(folders, folders[1:]):
    os.mknod(f"{folder}/own")
    os.link(f"{folder}/own", f"{following}/link")
size = write_file(f"{folders[-2]}/own", os.urandom(4096 * COUNT))

whole = sum(map(allocated, folders)) + size
last_pair = sum(map(allocated, folders[-2:])) + size
expect_plan(folders, last_pair, folders[-2:])

# Where a folder takes no space itself, as on tmpfs, the others are never needed.
if allocated("t") > 0:
    expect_plan(folders, whole, folders)
    expect_plan(folders + ["t"], whole + allocated("t"), ["t"])

# These are all one file, so it's freed only if each name is told from the rest.
os.mkdir("dumps")
files = [f"dumps/{number}" for number in range(COUNT)]
for file in files:
    os.link(f"{folders[-2]}/own", file)
files += [f"{folders[-2]}/own", f"{folders[-1]}/link"]
expect_plan(files, size, files)
if allocated("dumps") > 0:
    expect_plan(files + ["dumps"], size + allocated("dumps"), files[-2:] + ["dumps"])

_, folders_time = run_timed("free", *folders, "--search", "empty")
result, files_time = run_timed("free", "--bytes", *files[1:], "--search", "dumps")
lines = result.lines
assert lines[1] == f"Would be kept:  {size}" and lines[-1].split() == ["kept", "by", files[0]]
assert files_time <= 3 * folders_time + 1, f"{files_time:.2f} s, against {folders_time:.2f} s"
