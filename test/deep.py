#!/usr/bin/env python3
"""Checks that a deep tree costs no more than a flat one, when the report is just as short."""
import os
import resource
import subprocess

PROGRAM = os.environ["PROGRAM"]
FOLDERS = 1500


def build(top, is_deep):
    """Makes folders with the longest names, either in a chain or side by side."""
    os.mkdir(top)
    here = os.open(top, os.O_RDONLY)
    for number in range(FOLDERS):
        name = f"{number:0255}"
        os.mkdir(name, dir_fd=here)
        if is_deep:
            below = os.open(name, os.O_RDONLY, dir_fd=here)
            os.close(here)
            here = below
    os.close(here)


def cpu_seconds(*arguments):
    before = resource.getrusage(resource.RUSAGE_CHILDREN)
    subprocess.run([PROGRAM, *arguments], stdout=subprocess.DEVNULL, check=True)
    after = resource.getrusage(resource.RUSAGE_CHILDREN)
    return after.ru_utime + after.ru_stime - before.ru_utime - before.ru_stime


try:
    build("flat", is_deep=False)
    build("deep", is_deep=True)
    flat, deep = cpu_seconds("free", "flat"), cpu_seconds("free", "deep")
    assert deep <= 5 * flat + 0.25, f"{deep:.2f} s, against {flat:.2f} s when flat"
finally:
    subprocess.run(["rm", "-rf", "flat", "deep"], check=True)
