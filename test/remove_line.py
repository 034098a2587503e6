#!/usr/bin/env python3
"""Checks the Remove line on a real disk: how it spells a path, and that `rm -r` can use it."""
import os
import random
import shutil
import subprocess

from helpers import allocated, answer_to, run, write_file

TOP = os.path.realpath("t")
NAMES = ["-f", "-r", "--", "-x y", "a", "b c", "..d", "e.", "~", "*", "it's", "$x", "\n", "\udcff"]


def space():
    """The bytes that are allocated below TOP."""
    paths = [f"{at}/{name}" for at, folders, files in os.walk(TOP) for name in folders + files]
    return sum({os.lstat(path).st_ino: allocated(path) for path in paths}.values())


def build(rng):
    """Returns the folders below TOP, the regular files, and the symbolic links to folders."""
    folders, files, links = [], [], []
    os.mkdir(TOP)
    for kind in ["folder"] * 8 + ["file"] * 10 + ["hard link"] * 6 + ["symbolic link"] * 8:
        path = f"{rng.choice([TOP] + folders)}/{rng.choice(NAMES)}"
        if os.path.lexists(path):
            continue
        if kind == "folder":
            os.mkdir(path)
            folders.append(path)
        elif kind == "symbolic link":
            os.symlink(os.path.relpath(rng.choice(folders), os.path.dirname(path)), path)
            links.append(path)
        elif kind == "hard link":
            os.link(rng.choice(files), path)
            files.append(path)
        else:
            write_file(path, rng.randbytes(rng.randrange(4096, 20_000)))
            files.append(path)
    return folders, files, links


def spell(rng, path, here, stops):
    """A path from `here` that calls at up to two of `stops` on the way."""
    parts = []
    for stop in rng.sample(stops, rng.choice([0, 0, 1, 2])) + [path]:
        is_absolute = not parts and rng.random() < 0.2
        parts.append(stop if is_absolute else os.path.relpath(stop, here))
        here = os.path.realpath(stop)
    ending = rng.choice(["", "", "/", "/.", "/./", "/.//"]) if os.path.isdir(path) else ""

    # A folder that's reached by a link has to be named from inside, or it's the link that's named.
    if parts[-1] == "." and len(parts) > 1:
        ending = ""
    return rng.choice(["/", "//"]).join(parts) + ending


def check_with_rm(seed):
    """Names random paths by random routes, and gives the line to a real shell and `rm -r`."""
    rng = random.Random(seed)
    folders, files, links = build(rng)
    here = rng.choice([TOP, rng.choice(folders)])
    named = [spell(rng, path, here, folders + links) for path in rng.sample(folders + files, 6)]
    most = int(answer_to("plan", "-b", "--", *named, cwd=here)[-1].split()[1])
    if most > 0:
        need = rng.choice([most, rng.randint(1, most)])
        *_, last_row, _, line = answer_to("plan", "-b", "--need", str(need), "--", *named, cwd=here)
        before = space()
        command = line.replace("Remove:", "rm -r", 1)
        subprocess.run(["bash", "-c", command], cwd=here, check=True, stdin=subprocess.DEVNULL)
        assert before - space() == int(last_row.split()[1]) >= need, line
    shutil.rmtree(TOP)


def expect_removed(arguments, removed, **options):
    result = run("plan", *arguments.split(), **options)
    assert result.lines[-1] == f"Remove: {removed}", result


def check_real_paths():
    """The line has real paths where it needs them, from the root unless they're below here."""
    os.mkdir("mon")
    os.mkdir("store")
    write_file("mon/img", os.urandom(40_960))
    os.link("mon/img", "store/img")
    os.symlink("../store", "mon/store")
    expect_removed("mon mon/store/img --need 40K", "mon store/img")
    expect_removed("../store img --need 40K", f"{os.path.realpath('store')} img", cwd="mon")
    expect_removed(". --need 1", os.path.realpath("mon"), cwd="mon")


def check_long_real_path():
    """One of over 4,096 bytes can't be worked out, which matters only if the line needs it."""
    name = "0" * 200
    below = f"/{name}" * 19
    os.mkdir(name)
    subprocess.run(["mkdir", "-p", name + below], cwd=name, check=True)
    os.symlink(name, f"{name}/link")
    result = run("plan", f"link{below}", "--need", "1", code=2, cwd=name)
    assert result.out == "" and f"link{below}: " in result.err, result
    expect_removed(f"{name}{below} --need 1", name + below, code=1, cwd=name)


check_real_paths()
check_long_real_path()
for seed in range(150):
    print("seed", seed)
    check_with_rm(seed)
