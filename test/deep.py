#!/usr/bin/env python3
"""Checks the walk's limit of 4,096 levels and 32,768 bytes of path, on a real disk."""
import os
import subprocess
from collections import namedtuple

PROGRAM = os.environ["PROGRAM"]
LONG_NAME = "n" * 255
HINT = "wouldfree: some links weren't found. To look in more of the disk, use --search FOLDER\n"

Result = namedtuple("Result", "code out err")


def run(command):
    """Returns the result, with single spaces in its lines, and the resources that it used."""
    with open("out", "w+") as out, open("err", "w+") as err:
        child = subprocess.Popen([PROGRAM, *command.split()], stdout=out, stderr=err)
        _, status, usage = os.wait4(child.pid, 0)
        out.seek(0)
        err.seek(0)
        lines = [" ".join(line.split()) for line in out]
        return Result(os.waitstatus_to_exitcode(status), lines, err.read()), usage


def expect(command, code, out, err=""):
    result, usage = run(command)
    assert result == (code, out, err), f"{command}: {result.code} {result.out} {result.err[-200:]}"
    return usage


def allocated(file):
    return os.stat(file).st_blocks * 512


class Chain:
    """Nested folders. `sizes` has the space that each level takes, starting with the top."""

    def __init__(self, top):
        os.mkdir(top)
        self.bottom = os.open(top, os.O_RDONLY)
        self.names = [top]
        self.sizes = [allocated(top)]

    def grow_to(self, levels, name):
        while len(self.names) <= levels:
            os.mkdir(name, dir_fd=self.bottom)
            self.sizes[-1] = allocated(self.bottom)
            below = os.open(name, os.O_RDONLY, dir_fd=self.bottom)
            os.close(self.bottom)
            self.bottom = below
            self.names.append(name)
            self.sizes.append(allocated(below))

    def size_to(self, level):
        return sum(self.sizes[: level + 1])

    def too_deep(self, level):
        return f"wouldfree: can't read {'/'.join(self.names[: level + 1])}: it's too deep\n"


def freed(size, mark=""):
    return [f"Would be freed: {size}{mark}", f"Would be kept: 0{mark}"]


def check_levels():
    chain = Chain("t")
    chain.grow_to(4096, "d")
    expect("free --bytes t", 0, freed(chain.size_to(4096)))

    usages = []
    for levels in [4097, 100_000]:
        chain.grow_to(levels, "d")
        report = freed(chain.size_to(4097), " (incomplete)")
        usages.append(expect("free --bytes t", 1, report, chain.too_deep(4097)))

    # Going to the end would take several hundred times as long.
    short, long = (usage.ru_utime + usage.ru_stime for usage in usages)
    assert long <= 3 * short + 1, f"{long:.2f} s, but {short:.2f} s if just past the limit"


def check_bytes():
    chain = Chain("long")
    chain.grow_to(128, LONG_NAME)
    with open(os.open("f", os.O_CREAT | os.O_WRONLY, dir_fd=chain.bottom), "w") as file:
        print("x", file=file, flush=True)
        file_size = allocated(file.fileno())

    size = chain.size_to(127) + allocated(chain.bottom) + file_size
    expect("survey --bytes --depth 0 long", 0, ["PRIVATE SHARED TOTAL FOLDER", f"{size} 0 {size} long"])

    chain.grow_to(129, "d")
    for levels in [129, 4000]:
        chain.grow_to(levels, LONG_NAME)
        size = chain.size_to(129) + file_size
        rows = ["PRIVATE SHARED TOTAL FOLDER", f"{size} 0 {size} incomplete long"]
        expect("survey --bytes --depth 0 long", 1, rows, chain.too_deep(129))
        rows = ["ADDS FREED KEPT FOLDER", f"{size} {size} 0 incomplete long", "", "Remove: long"]
        expect("plan --bytes long --need 1", 1, rows, chain.too_deep(129))


def check_search():
    os.mkdir("old")
    os.mkdir("new")
    with open("old/f", "w") as file:
        print("x", file=file)
    os.link("old/f", "new/f")
    chain = Chain("deep")
    chain.grow_to(5000, "d")

    kept = allocated("old/f")
    report = [f"Would be freed: {allocated('old')}", f"Would be kept: {kept}", ""]
    report += ["Other links keep 1 file alive:", f"{kept} old/f"]
    expect("free --bytes old --search deep --search new", 0, report + ["kept by new/f"])
    report += ["kept by 1 link that the search didn't find"]
    expect("free --bytes old --search deep", 1, report, chain.too_deep(4097) + HINT)


try:
    check_levels()
    check_bytes()
    check_search()
finally:
    subprocess.run(["rm", "-rf", "t", "long", "deep"], check=True)
