#!/usr/bin/env python3
"""Appends to a file every 10 ms while each command goes through its 5,000 links."""
import os
import threading
import time

from helpers import run, write_file

for folder in ["old", "t", "z"]:
    os.mkdir(folder)
for name in ["old/v", "t/0"]:
    write_file(name, b"x")
os.link("old/v", "z/v")
for number in range(1, 5000):
    os.link("t/0", f"t/{number}")


def append():
    with open("t/0", "ab", buffering=0) as file:
        while True:
            file.write(b"x")
            time.sleep(0.01)


def expect_quick(*arguments):
    """The exact answers depend on when the writer gets to run, so src/races.tests has those."""
    result = run(*arguments, code=None, timeout=2)
    assert result.code == int("changed during the walk" in result.err), result
    assert result.code == int("incomplete" in result.out), result
    return result


usual = expect_quick("free", "old")
assert usual.out.endswith("kept by ./z/v\n") and usual.err == ""

threading.Thread(target=append, daemon=True).start()
expect_quick("survey", "t")
expect_quick("plan", "t")
busy = expect_quick("free", "old")
assert (busy.out, busy.err) == (usual.out, "")
