#!/usr/bin/env python3
"""Checks what can be named on the command line, under the limits in package.stet."""
import os
import socket

from helpers import du, run, write_file

TOP = os.getcwd()


def expect_lines(result, *expected):
    assert set(expected) <= set(result.plain_lines), (expected, result)


for folder in ["t/old", "t/new", "away", "raw"]:
    os.makedirs(folder)
size = write_file("t/old/data", os.urandom(100_000))
os.link("t/old/data", "t/new/data")

# The folder to survey may itself be a symbolic link.
os.symlink("t", "alias")
expect_lines(run("survey", "--bytes", "alias"), f"{du('t')} 0 {du('t')} alias")

# But removing one would free nothing behind it, so it can't be selected.
assert "symbolic link" in run("free", "alias", code=2).err

# The folders may be anywhere, and --search may be repeated.
result = run("free", "../t/old", "-s", f"{TOP}/t/new", "-s", ".", cwd="away")
expect_lines(result, f"kept by {TOP}/t/new/data")

# So may a file, though package.stet doesn't let its folder be read. It's one link by any path.
result = run("free", "-b", "../t/old/data", f"{TOP}/alias/old/data", "-s", "../t/new", cwd="away")
expect_lines(result, f"Would be kept: {size}", f"{size} ../t/old/data")
result = run("free", "-b", "../t/old/data", f"{TOP}/t/new/data", cwd="away")
expect_lines(result, f"Would be freed: {size}")

# Its name needn't be UTF-8.
raw = os.fsdecode(b"raw/\xff")
size = write_file(raw, b"x\n")
os.link(raw, "outside")
expect_lines(run("free", "-b", raw, "raw"), f"Would be kept: {size}")

# Nothing else can be named, and a pipe isn't waited for.
os.symlink("outside", "latest")
os.mkfifo("away/pipe")
socket.socket(socket.AF_UNIX).bind("socket")
for refused in ["latest", "away/pipe", "socket", "/dev/null", "outside/"]:
    for command in ["free", "plan"]:
        result = run(command, "outside", refused, code=2)
        assert result.out == "" and f"wouldfree: {refused}: " in result.err, result

run("survey", "missing", code=2)
run("--help")
