#!/usr/bin/env python3
"""Changes what was named while the program is walking `big`, a folder of 100,000 empty files."""
import os
import shutil
import signal
import subprocess
import time

from helpers import PROGRAM, Result, write_file

MIB = 1 << 20
TOP = os.getcwd()

os.mkdir("big")
for number in range(100_000):
    os.mknod(f"big/{number}")


def has_open(pid, folder):
    """Whether the process is walking the folder, which it doesn't do by an O_PATH handle."""
    for handle in os.listdir(f"/proc/{pid}/fd"):
        try:
            if os.readlink(f"/proc/{pid}/fd/{handle}") == folder:
                with open(f"/proc/{pid}/fdinfo/{handle}") as info:
                    flags = int(info.read().split("flags:")[1].split()[0], 8)
                if not flags & os.O_PATH:
                    return True
        except FileNotFoundError:
            pass
    return False


def stopped_inside(folder, command):
    """Runs the command a moment at a time, and starts again if it wasn't seen in the folder."""
    pipes = {"stdout": subprocess.PIPE, "stderr": subprocess.PIPE, "text": True}
    for _ in range(10):
        child = subprocess.Popen([PROGRAM, *command.split()], cwd="t", **pipes)
        while True:
            os.kill(child.pid, signal.SIGSTOP)
            state = os.waitid(os.P_PID, child.pid, os.WSTOPPED | os.WEXITED | os.WNOWAIT)
            if state.si_code != os.CLD_STOPPED:
                break
            if has_open(child.pid, folder):
                return child
            os.kill(child.pid, signal.SIGCONT)
            time.sleep(0.001)
        printed = child.communicate()
    raise AssertionError(f"{command} never walked {folder}: {printed}")


def run_with_change(command, change, sizes, big="big"):
    """Starts from a tree with files of these sizes in MiB."""
    os.mkdir("t")
    for name, size in sizes.items():
        os.makedirs(os.path.dirname(f"t/{name}"), exist_ok=True)
        write_file(f"t/{name}", os.urandom(size * MIB))
    os.rename("big", f"t/{big}")
    handle = os.open(f"t/{big}", os.O_RDONLY)

    child = stopped_inside(f"{TOP}/t/{big}", command)
    try:
        subprocess.run(["sh", "-ec", change], cwd="t", check=True)
    finally:
        child.send_signal(signal.SIGCONT)
    output, errors = child.communicate()

    os.rename(os.readlink(f"/proc/self/fd/{handle}"), "big")
    os.close(handle)
    shutil.rmtree("t")
    return Result(child.returncode, output, errors)


def expect_refusal(name, *arguments):
    code, output, errors = run_with_change(*arguments)
    is_named = errors.startswith(f"wouldfree: {name}: ")
    assert code == 2 and output == "" and is_named, (arguments, code, output, errors)


BACKUPS = {"d0/f": 1, "d1/f": 2, "d2/f": 32}
ROTATE = "mv d2 d3; mv d1 d2; mv d0 d1"
expect_refusal("d1", "plan d2 d1 --need 35M", ROTATE, BACKUPS, "d2/big")
expect_refusal("d2", "free d1 d2", ROTATE, BACKUPS, "d1/big")

LOOSE = {"z/f": 8, "img": 8}
expect_refusal("z", "plan big z --need 8M", "mv z moved; ln -s moved z", LOOSE)
expect_refusal("z", "free z big", "mv z moved; mkdir z", LOOSE)
expect_refusal("img", "plan big img --need 8M", "mv img img.1; touch img", LOOSE)

# The link may well get the folder's inode number.
expect_refusal("z", "free z big", "rm -r z; ln -s big z", LOOSE)

# A path that the plan drops still matters, but one whose turn never comes doesn't.
expect_refusal("small", "plan small big z --need 8M", "rm small", {**LOOSE, "small": 1})
code, output, errors = run_with_change("plan big z --need 1", "mv z moved", LOOSE)
assert (code, errors) == (0, "") and output.endswith("\nRemove: big\n"), (code, output, errors)

# A named file counts as it is at its turn.
LINK = "mkdir keep; ln img keep/img"
result = run_with_change("free big img", LINK, LOOSE)
assert (result.code, result.err) == (0, ""), result
kept = ["Would be kept: 8.0 MiB", "", "Other links keep 1 file alive:", "8.0 MiB img"]
assert result.plain_lines[1:] == kept + ["kept by ./keep/img"], result

code, output, errors = run_with_change("plan big img --need 8M", LINK, LOOSE)
assert (code, errors) == (4, ""), (code, output, errors)
row = output.splitlines()[2].split()
assert row[:2] == ["0", "B"] and row[4:] == ["8.0", "MiB", "img"], output
