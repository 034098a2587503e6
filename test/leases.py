#!/usr/bin/env python3
"""Holds write leases as a file server does, and checks that no command disturbs them."""
import fcntl
import os
import signal

from helpers import run, skip, write_file

signal.signal(signal.SIGIO, signal.SIG_IGN)  # This is how the kernel asks for a lease back.
os.mkdir("share")
os.mkdir("old")
handles = []
for name in "abc":
    write_file(f"share/{name}", os.urandom(8192))
    handles.append(os.open(f"share/{name}", os.O_RDWR))
    try:
        fcntl.fcntl(handles[-1], fcntl.F_SETLEASE, fcntl.F_WRLCK)
    except OSError as error:
        skip(f"this disk gives no leases: {error}")
os.link("share/c", "old/c")
os.symlink("share", "alias")

for command, code, last_line in [
    ("plan share/a share/b share/c --need 1", 0, "Remove: share/a"),
    ("plan share --need 1", 0, "Remove: share"),
    ("plan alias/a old/../share/b --need 16K", 0, "Remove: share/a share/b"),
    ("free share/c", 0, "kept by ./old/c"),
    ("free old", 0, "kept by ./share/c"),
    ("free old --search share/c", 1, "kept by 1 link that the search didn't find"),
    ("survey share", 0, "share"),
    ("survey share/a", 2, ""),
]:
    # The kernel waits 45 s for a lease that isn't given back.
    result = run(*command.split(), code=code, timeout=20)
    assert result.out.rstrip().endswith(last_line), result
    leases = [fcntl.fcntl(handle, fcntl.F_GETLEASE) for handle in handles]
    assert leases == [fcntl.F_WRLCK] * 3, (command, leases)
