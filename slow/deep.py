#!/usr/bin/env python3
"""Checks that a deep tree costs no more than a flat one, when the report is just as short.

This fails, in about 100 s, while package.stet lists what may be read: see NOTES.md's questions.
Run it in an empty folder, with PROGRAM set to the built program.
"""
import os
import resource
import subprocess

PROGRAM = os.environ["PROGRAM"]
FOLDERS = 1500
ENTRIES = 1500


def make_file(name, folder):
    os.close(os.open(name, os.O_CREAT, dir_fd=folder))


# The first links all come before the second ones, so each file is shared for a while.
def make_linked_file(name, folder):
    make_file(f"a{name}", folder)
    os.link(f"a{name}", f"z{name}", src_dir_fd=folder, dst_dir_fd=folder)


KINDS = {
    "nothing": lambda name, folder: None,
    "files": make_file,
    "linked files": make_linked_file,
    "folders": lambda name, folder: os.mkdir(name, dir_fd=folder),
}


def build(top, is_deep, make_entry):
    """Makes folders with the longest names, in a chain or side by side, and then the entries."""
    os.mkdir(top)
    here = os.open(top, os.O_RDONLY)
    for number in range(FOLDERS):
        name = f"{number:0255}"
        os.mkdir(name, dir_fd=here)
        if is_deep:
            below = os.open(name, os.O_RDONLY, dir_fd=here)
            os.close(here)
            here = below
    for number in range(ENTRIES):
        make_entry(f"entry{number}", here)
    os.close(here)


def cpu_seconds(*arguments):
    before = resource.getrusage(resource.RUSAGE_CHILDREN)
    subprocess.run([PROGRAM, *arguments], stdout=subprocess.DEVNULL, check=True)
    after = resource.getrusage(resource.RUSAGE_CHILDREN)
    return after.ru_utime + after.ru_stime - before.ru_utime - before.ru_stime


# The search has to go through the whole tree before it gets to this file's other link.
os.mkdir("old")
os.mkdir("new")
make_file("old/f", None)
os.link("old/f", "new/f")

too_slow = []
for kind, make_entry in KINDS.items():
    try:
        build("flat", False, make_entry)
        build("deep", True, make_entry)
        for command in ["survey --depth 0 {}", "free {}", "free old --search {} --search new"]:
            flat, deep = (cpu_seconds(*command.format(top).split()) for top in ["flat", "deep"])
            if deep > 5 * flat + 0.25:
                too_slow.append(f"{command}, with {kind}: {deep:.2f} s, but {flat:.2f} s if flat")
    finally:
        subprocess.run(["rm", "-rf", "flat", "deep"], check=True)

assert not too_slow, "\n".join(too_slow)
