#!/usr/bin/env python3
"""Checks that sizes on a real disk are allocated blocks, and that odd entries do no harm."""
import os

from helpers import allocated, du, run, write_file

# A sparse file takes the blocks that it has, and not its length.
os.makedirs("t/old")
os.makedirs("t/new")
write_file("t/old/sparse", b"")
os.truncate("t/old/sparse", 1 << 30)
shared = write_file("t/old/data", os.urandom(100_000))
os.link("t/old/data", "t/new/data")
private = allocated("t/old") + allocated("t/old/sparse")

lines = run("survey", "--bytes", "t").plain_lines
assert f"{private} {shared} {private + shared} t/old" in lines, lines
assert f"{du('t')} 0 {du('t')} t" in lines, lines

lines = run("free", "--bytes", "t/old", "t/old/../old").plain_lines
assert lines[:2] == [f"Would be freed: {private}", f"Would be kept: {shared}"], lines
assert "kept by ./t/new/data" in lines, lines

# A pipe isn't opened, a loop of symbolic links isn't followed, and odd names are escaped.
os.makedirs(b"odd/two\nlines\xff")
os.mkfifo("odd/pipe")
os.symlink("loop", "odd/loop")
report = run("survey", "odd").out
assert r"$'odd/two\nlines\xff'" in report, report
