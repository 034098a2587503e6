#!/usr/bin/env python3
"""Appends to a file every 10 ms while each command goes through its 5,000 links."""
import os
import subprocess
import threading
import time

PROGRAM = os.environ["PROGRAM"]

for folder in ["old", "t", "z"]:
    os.mkdir(folder)
for name in ["old/v", "t/0"]:
    with open(name, "wb") as file:
        file.write(b"x")
        os.fsync(file.fileno())
os.link("old/v", "z/v")
for number in range(1, 5000):
    os.link("t/0", f"t/{number}")


def append():
    with open("t/0", "ab", buffering=0) as file:
        while True:
            file.write(b"x")
            time.sleep(0.01)


def run(*arguments):
    """The exact answers depend on when the writer gets to run, so src/races.tests has those."""
    done = subprocess.run([PROGRAM, *arguments], capture_output=True, text=True, timeout=2)
    assert done.returncode == int("changed during the walk" in done.stderr), done
    assert done.returncode == int("incomplete" in done.stdout), done
    return done


usual = run("free", "old")
assert usual.stdout.endswith("kept by ./z/v\n") and usual.stderr == ""

threading.Thread(target=append, daemon=True).start()
run("survey", "t")
run("plan", "t")
busy = run("free", "old")
assert (busy.stdout, busy.stderr) == (usual.stdout, "")
