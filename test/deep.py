#!/usr/bin/env python3
"""Checks the walk's limit of 4,096 levels and 32,768 bytes of path, on a real disk."""
import os

from helpers import allocated, remove_deep, run_timed, write_file

LONG_NAME = "n" * 255
HINT = "wouldfree: some links weren't found. To look in more of the disk, use --search FOLDER\n"


def expect(command, code, out, err=""):
    """Returns the processor time that the command took."""
    result, seconds = run_timed(*command.split(), code=code)
    assert (result.plain_lines, result.err) == (out, err), (command, result.out, result.err[-200:])
    return seconds


class Chain:
    """Nested folders. `sizes` has the space that each level takes, starting with the top."""

    def __init__(self, top):
        os.mkdir(top)
        self.bottom = os.open(top, os.O_RDONLY)
        self.names = [top]
        self.sizes = [allocated(top)]

    def grow_to(self, levels, name):
        while len(self.names) <= levels:
            os.mkdir(name, dir_fd=self.bottom)
            self.sizes[-1] = allocated(self.bottom)
            below = os.open(name, os.O_RDONLY, dir_fd=self.bottom)
            os.close(self.bottom)
            self.bottom = below
            self.names.append(name)
            self.sizes.append(allocated(below))

    def size_to(self, level):
        return sum(self.sizes[: level + 1])

    def too_deep(self, level):
        return f"wouldfree: can't read {'/'.join(self.names[: level + 1])}: it's too deep\n"


def freed(size, mark=""):
    return [f"Would be freed: {size}{mark}", f"Would be kept: 0{mark}"]


def check_levels():
    chain = Chain("t")
    chain.grow_to(4096, "d")
    expect("free --bytes t", 0, freed(chain.size_to(4096)))

    times = []
    for levels in [4097, 100_000]:
        chain.grow_to(levels, "d")
        report = freed(chain.size_to(4097), " (incomplete)")
        times.append(expect("free --bytes t", 1, report, chain.too_deep(4097)))

    # Going to the end would take several hundred times as long.
    short, long = times
    assert long <= 3 * short + 1, f"{long:.2f} s, but {short:.2f} s if just past the limit"


def check_bytes():
    chain = Chain("long")
    chain.grow_to(128, LONG_NAME)
    file_size = write_file("f", b"x\n", dir_fd=chain.bottom)

    size = chain.size_to(127) + allocated(chain.bottom) + file_size
    expect("survey --bytes --depth 0 long", 0, ["PRIVATE SHARED TOTAL FOLDER", f"{size} 0 {size} long"])

    chain.grow_to(129, "d")
    for levels in [129, 4000]:
        chain.grow_to(levels, LONG_NAME)
        size = chain.size_to(129) + file_size
        rows = ["PRIVATE SHARED TOTAL FOLDER", f"{size} 0 {size} incomplete long"]
        expect("survey --bytes --depth 0 long", 1, rows, chain.too_deep(129))
        rows = ["ADDS FREED KEPT FOLDER", f"{size} {size} 0 incomplete long", "", "Remove: long"]
        expect("plan --bytes long --need 1", 1, rows, chain.too_deep(129))


def check_search():
    os.mkdir("old")
    os.mkdir("new")
    kept = write_file("old/f", b"x\n")
    os.link("old/f", "new/f")
    chain = Chain("deep")
    chain.grow_to(5000, "d")

    report = [f"Would be freed: {allocated('old')}", f"Would be kept: {kept}", ""]
    report += ["Other links keep 1 file alive:", f"{kept} old/f"]
    expect("free --bytes old --search deep --search new", 0, report + ["kept by new/f"])
    report += ["kept by 1 link that the search didn't find"]
    expect("free --bytes old --search deep", 1, report, chain.too_deep(4097) + HINT)


try:
    check_levels()
    check_bytes()
    check_search()
finally:
    remove_deep("t", "long", "deep")
