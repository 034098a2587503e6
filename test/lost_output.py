#!/usr/bin/env python3
"""Checks that a report which can't be written is an error, at its end or on the way."""
import os

from helpers import run, write_file


def expect_lost_output(*arguments):
    with open("/dev/full", "w") as full:
        errors = run(*arguments, code=3, stdout=full).err.splitlines()
    assert any(line.startswith("wouldfree: the report was cut short: ") for line in errors), errors


os.makedirs("t/old")
os.makedirs("t/new")
write_file("t/old/data", os.urandom(100_000))
os.link("t/old/data", "t/new/data")
long_names = [f"long/{number:0200}" for number in range(1, 2001)]
for name in long_names:
    os.makedirs(name)

expect_lost_output("survey", "t")
expect_lost_output("survey", "long")
expect_lost_output("free", "t/old", "--search", "t")
expect_lost_output("free", "t/old", "--search", "missing")  # This would otherwise exit with 1.
expect_lost_output("plan", *long_names)
expect_lost_output("plan", "t", "--need", "1T")  # And this with 4.
