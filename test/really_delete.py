#!/usr/bin/env python3
"""Builds random trees on a real disk, and checks the program against deleting for real."""
import os
import random
import shutil

from helpers import allocated, answer_to, write_file


def entries(top):
    """Maps each path at or below top to its inode and its allocated bytes."""
    paths = [top]
    for folder, subfolders, files in os.walk(top):
        paths += [f"{folder}/{name}" for name in subfolders + files]
    return {path: (os.lstat(path).st_ino, allocated(path)) for path in paths}


def space(inodes):
    return sum(size for _, size in inodes)


def build(rng):
    folders, files = ["t"], []
    os.mkdir("t")
    for number in range(12):
        folders.append(f"{rng.choice(folders)}/d{number}")
        os.mkdir(folders[-1])
    for number in range(80):
        path = f"{rng.choice(folders)}/f{number}"
        kind = rng.choice(["link", "link", "link", "data", "sparse", "symlink"]) if files else "data"
        if kind == "link":
            os.link(rng.choice(files), path, follow_symlinks=False)
        elif kind == "symlink":
            os.symlink("x" * rng.choice([5, 200]), path)
        else:
            offset = 1 << 30 if kind == "sparse" else 0
            write_file(path, rng.randbytes(rng.randrange(40_000)), offset)
        files.append(path)
    return folders


def remove(path):
    if os.path.isdir(path):
        shutil.rmtree(path)
    else:
        os.unlink(path)


def check_survey(folders, before):
    rows = {row[3]: row[:3] for row in map(str.split, answer_to("survey", "-b", "t")[1:])}
    assert sorted(rows) == sorted(folders)
    for folder in folders:
        inside = entries(folder)
        mine = set(inside.values())
        others = {inode for path, inode in before.items() if path not in inside}
        expected = [space(mine - others), space(mine & others), space(mine)]
        assert rows[folder] == [str(size) for size in expected], folder


def check_removal(selection, before):
    lines = answer_to("free", "-b", "--search", "t", *selection)
    for folder in selection:
        if os.path.exists(folder):
            remove(folder)

    survivors = {path: before[path] for path in entries("t")}
    touched = {inode for path, inode in before.items() if path not in survivors}
    alive = set(survivors.values())
    assert lines[0] == f"Would be freed: {space(touched - alive)}", lines[0]
    assert lines[1] == f"Would be kept:  {space(touched & alive)}", lines[1]
    named = [line.split()[-1] for line in lines if "kept by" in line]
    assert sorted(named) == sorted(path for path, inode in survivors.items() if inode in touched)


def freed_by(selection, before):
    tops = tuple(f"{folder}/" for folder in selection)
    survivors = {inode for path, inode in before.items() if not f"{path}/".startswith(tops)}
    return space(set(before.values()) - survivors)


def check_plan(rng, folders, before):
    rows = [row.split() for row in answer_to("plan", "-b", *folders)[1:]]
    assert [int(row[1]) for row in rows] == [
        freed_by(folders[: count + 1], before) for count in range(len(folders))
    ]

    need = rng.randint(1, int(rows[-1][1]))
    lines = answer_to("plan", "-b", "--need", str(need), *folders)
    chosen = lines[-1].split()[1:]
    assert lines[:-2] == answer_to("plan", "-b", *chosen)
    for folder in chosen:
        assert freed_by([other for other in chosen if other != folder], before) < need, folder

    # This fails if one is named twice, or after a folder that it's in.
    for folder in chosen:
        remove(folder)
    alive = {before[path] for path in entries("t")}
    assert space(set(before.values()) - alive) == int(lines[-3].split()[1]) >= need


for seed in range(20):
    print("seed", seed)
    rng = random.Random(seed)
    folders = build(rng)
    before = entries("t")
    check_survey(folders, before)
    check_removal(rng.choices(folders[1:], k=rng.randint(1, 6)), before)
    shutil.rmtree("t")

    folders = build(rng)
    check_plan(rng, rng.choices(folders[1:], k=rng.randint(1, 12)), entries("t"))
    shutil.rmtree("t")

    for is_plan in [False, True]:
        folders = build(rng)
        before = entries("t")
        files = [path for path in sorted(before) if os.path.isfile(path)]
        selection = rng.choices(folders[1:], k=3) + rng.choices(files, k=rng.randint(1, 60))
        rng.shuffle(selection)
        if is_plan:
            check_plan(rng, selection, before)
        else:
            check_removal(selection, before)
        shutil.rmtree("t")
