#!/usr/bin/env python3
"""Holds write leases as a file server does, and checks that no command disturbs them."""
import fcntl
import os
import signal
import subprocess
import sys

PROGRAM = os.environ["PROGRAM"]

signal.signal(signal.SIGIO, signal.SIG_IGN)  # This is how the kernel asks for a lease back.
os.mkdir("share")
os.mkdir("old")
handles = []
for name in "abc":
    handles.append(os.open(f"share/{name}", os.O_RDWR | os.O_CREAT))
    os.write(handles[-1], os.urandom(8192))
    os.fsync(handles[-1])
    try:
        fcntl.fcntl(handles[-1], fcntl.F_SETLEASE, fcntl.F_WRLCK)
    except OSError as error:
        with open(os.environ["SKIP_FILE"], "w") as reason:
            reason.write(f"this disk gives no leases: {error}")
        sys.exit()
os.link("share/c", "old/c")
os.symlink("share", "alias")

for command, code, last_line in [
    ("plan share/a share/b share/c --need 1", 0, "Remove: share/a"),
    ("plan share --need 1", 0, "Remove: share"),
    ("plan alias/a old/../share/b --need 16K", 0, "Remove: share/a share/b"),
    ("free share/c", 0, "kept by ./old/c"),
    ("free old", 0, "kept by ./share/c"),
    ("free old --search share/c", 1, "kept by 1 link that the search didn't find"),
    ("survey share", 0, "share"),
    ("survey share/a", 2, ""),
]:
    # The kernel waits 45 s for a lease that isn't given back.
    done = subprocess.run([PROGRAM, *command.split()], capture_output=True, text=True, timeout=20)
    assert done.returncode == code and done.stdout.rstrip().endswith(last_line), done
    leases = [fcntl.fcntl(handle, fcntl.F_GETLEASE) for handle in handles]
    assert leases == [fcntl.F_WRLCK] * 3, (command, leases)
