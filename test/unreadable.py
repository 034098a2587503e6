#!/usr/bin/env python3
"""Checks that the real kernel's refusals mark the totals that they affect."""
import atexit
import os
import re
import subprocess

from helpers import run, skip, write_file

# Root can read any folder, unless it gives up the capabilities for that.
SETPRIV = ["setpriv", "--bounding-set=-dac_override,-dac_read_search"]
RESTRICTED = SETPRIV if os.getuid() == 0 else []
if subprocess.run(["env", *RESTRICTED, "true"]).returncode != 0:
    skip("root can't give up its capabilities here")


def restricted(command, code=0):
    return run(*command.split(), code=code, through=RESTRICTED)


def marked_rows(result):
    return [line.split(" incomplete  ")[1] for line in result.lines if " incomplete  " in line]


for folder in ["t/a/closed", "t/listed", "t/open"]:
    os.makedirs(folder)
    write_file(f"{folder}/f", b"")
    atexit.register(os.chmod, folder, 0o700)
os.chmod("t/a/closed", 0)
os.chmod("t/listed", 0o400)  # Its names can be listed, but not examined.

result = restricted("survey t", code=1)
assert sorted(marked_rows(result)) == ["t", "t/a", "t/a/closed", "t/listed"], result
assert "wouldfree: can't read t/a/closed: access is denied" in result.err.splitlines(), result

for folder in ["t/a", "t/a/closed", "t/listed"]:
    result = restricted(f"free t/open {folder} --search t", code=1)
    assert re.fullmatch(r"Would be freed: .* \(incomplete\)", result.lines[0]), result

restricted("free t/open --search t")

# A plan is marked from the unreadable folder on, and never looks at one that it doesn't need.
result = restricted("plan t/open t/a t/open", code=1)
assert marked_rows(result) == ["t/a", "t/open"], result
write_file("t/open/f", b"x\n")
restricted("plan t/open t/a --need 1")

# A file that may not be read is refused if it's named, but counts as usual inside a folder.
write_file("t/open/secret", b"x\n")
os.chmod("t/open/secret", 0)
result = restricted("plan t/open/f t/open/secret --need 1", code=2)
assert result.out == "", result
assert "wouldfree: t/open/secret: access is denied" in result.err.splitlines(), result
restricted("free t/open")

# A named file's folder needn't be listable.
os.chmod("t/a/closed", 0o100)
restricted("free t/a/closed/f")
