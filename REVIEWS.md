# Reviews

## 2027-01-06, at 320fd96, after files could be named
Two bugs, both in unusual settings. On a tree that held still, no unmarked total was wrong.

### What I tried
All with the built program, on ext4 and tmpfs:
- 1,500 random trees with hard links and sparse files, against a model of my own. Files and folders
  were mixed, repeated, nested, and spelled through `..`, `//` and symbolic links. Every total, kept
  link, row and `Remove:` line agreed, also for a need of exactly all, and of one byte more.
- TICKET.md's two cases, the refusals, odd names and invalid UTF-8, the edges of SIZE, folders that
  can't be listed or can't be searched, two devices, a removed working folder and a full output.
- 10,000 files in one folder or in many: under a second, as for 10,000 folders. They also worked
  with room for just 16 open files. Naming all 65,000 links of one file took 1.4 s.
- Linking and moving files during a run, files with leases, and paths near 4,096 bytes.

I didn't try bind mounts, a missing /proc, snapshots, reflinks or a disk that ignores case, since
each would have needed a mount.

### Bugs
1. **Naming a file on which another program has a lease breaks the lease, and can take 45 s for each
   file.** File servers take such leases for their clients.
   - Input: `share/a`, `share/b` and `share/c` are 1 MiB each. Another process has called
     `fcntl(fd, F_SETLEASE, F_WRLCK)` on each, and ignores SIGIO, to stand for a client that has gone
     away. Run `plan share/a share/b share/c --need 1`.
   - Right answer: `Remove: share/a` at once, with the leases left alone. README.md says that it
     "only looks", and the ticket wants files about as quick as folders. `plan share --need 1` does
     answer at once, and leaves them.
   - What it did: gave that answer after 135 s of silence, and all three leases were gone, even on
     the two files that it didn't need. `free` on one such file took 45 s.
2. **A readable file or folder isn't counted if its path from the root is over 4,096 bytes,** though
   the argument and the working folder's path are each shorter. The total is marked.
   - Input: work in a folder whose name has 200 bytes. `D` is a name of 200 bytes, `P` is a chain of
     20 folders `D/D/…/D`, and `P/f` is a file of 1 MiB. Run `free P/f`.
   - Right answer: 1.0 MiB freed, and exit code 0. `du P/f` reads it, and it's within the limits in
     README.md, on depth and on the working folder.
   - What it did: `Would be freed: 0 B (incomplete)`, exit code 1, and "the disk or system doesn't
     support that". `plan P/f --need 1M` says `Not enough`. `free P` and `survey P` miss the file
     too. `free D` counts it and is complete, but `free D P/f`, the same selection, is marked.

### For the owner to decide
The first three promise space that doesn't come back, with exit code 0 and no warning.
1. **A `Remove:` line may not work in the order given.** `backups/mon/img` and `store/img` are the
   two links of a 1 MiB file, and `backups/mon/store` is a symbolic link to `../../store`.
   `plan backups/mon backups/mon/store/img --need 1M` says to remove both. `rm -rf` with that line
   removes the symbolic link first, and silently leaves `store/img`. Likewise it prints
   `Remove: a/. b/.`, which `rm` refuses. Keeping your order and spelling conflicts here with rule 9
   in NOTES.md. Should it warn?
2. **A named file is measured before all the walks, however long they take.** In `plan big img`, I
   ran `ln img keep/img` while `big` was being walked, and `img` still counted as freed. A file in a
   folder named in its place was rightly kept. README.md names this gap. Should a file be looked at
   again when its turn comes?
3. **A file that a program holds open counts as freed,** as README.md says. That's likelier now that
   a disk image or a log can be named. Should it warn?
4. **A file that's moved into a folder that was already walked is in no total.** In `plan p big q`, I
   moved `q/v` to `p` while `big` was being walked. No row had its 1 MiB, or a mark. README.md names
   this gap too.
5. **A wrong `--search` isn't refused.** If it's a file or is missing, and no link has to be found,
   nothing is said and the exit code is 0. `free mon/v --search tue/v` names it only after the walk,
   with exit code 1. README.md gives 2 for a wrong argument. Should it be refused before the walk?

## 2027-01-06, at b0686e1, a second look at the same code
Three more bugs. Each needs a tree that changes during the run, and the first two give a wrong answer
with no warning. I found no wrong unmarked total on a tree that held still.

### What I tried
All with the built program, on ext4 or tmpfs:
- Renaming, rotating, removing and replacing the named folders during a run, and renaming the working
  folder. Writing to a file with many links during a walk and a search.
- Each spelling of `--search`, from outside the tree. Paths through /proc and /dev/fd. Working folders
  with odd names or no permissions. Names that look like options, end in ` (deleted)` or are 255
  invalid bytes. Extreme file times, the edges of `--depth`, closed outputs, and a report written
  into the selection.
- A million kept files in one folder (4 s), 50,000 arguments (1.5 s), 10,000 `--search` folders
  (0.3 s), and 40,000 entries at the foot of 4,000 levels (5 s).

Like the last review, I tried nothing that needs a mount.

### Bugs
In 1 and 2, `big` is a folder of 100,000 empty files, which takes 2.1 MiB. To time each change, I
stopped the program with SIGSTOP while it was walking `big`, and let it go on afterwards.

1. **If backups rotate during a run, a named folder is left out of the total, with no mark.**
   - Input: `d0/f` is 16 MiB, `d1/f` is 8 MiB, `d2/f` is 32 MiB, and `big` is in `d1`. Run
     `free d1 d2`, and meanwhile `mv d2 d3; mv d1 d2; mv d0 d1`.
   - Right answer: `d2` named on standard error, with a marked total or a refusal. README.md promises
     that for a folder that's renamed between being listed and being reached, and NOTES.md adds "even
     if something else has taken its name". They speak of subfolders, but a named folder that's
     renamed before its turn isn't among the changes that README.md says can go unnoticed. `free .`
     does name `./d2` and mark its totals, and a named folder that's simply gone is refused.
   - What it did: `Would be freed: 10.1 MiB`, with no mark, nothing on standard error and exit code 0.
     That was true at no moment: it's 42.1 MiB before the rotation and 26.1 MiB after.
     `plan d1 d2 --need 20M` says that `d2` adds `0 B`, and `Not enough: short by 9.9 MiB`, also
     unmarked, though there's enough both before and after.
   - Another input: `a` is empty, and `z/f` is 1 MiB. During `free a big z`, run
     `mv z y; rmdir a; mkdir z`, and put 4 MiB in the new `z`, to which ext4 gave the inode number of
     `a`. It said 2.1 MiB, unmarked, which counts neither `z`.
2. **A named folder that's replaced by a symbolic link before its turn is followed, and the plan
   promises the space behind the link.** That's how an administrator moves a folder out of the way.
   - Input: `z/f` is 8 MiB. Run `plan big z --need 8M`, and meanwhile `mv z moved; ln -s moved z`.
   - Right answer: a refusal or a mark that names `z`. NOTES.md says that a symbolic link can't be
     selected, and its rule 9 that removing what's after `Remove:` frees the size. The change came
     before the walk reached `z`, so README.md's gap for later changes doesn't cover it.
   - What it did: a row of 8.0 MiB and `Remove: z`, with no warning and exit code 0. Removing `z`
     frees none of that. `free` counts the space too. Run again, the plan refuses `z`.
3. **One busy file with many links turns a run of 0.01 s into 96 s,** even if it isn't selected.
   - Input: `t` holds the 5,000 links of one short file, and another process appends a byte to it
     every 10 ms. `old/v` and `z/v` are the two links of another file. Run `survey t`, or `free old`,
     whose search passes through `t`.
   - Right answer: the same output within seconds. `du -s t` took 0.01 s with the writer running, and
     so did both commands without it. NOTES.md allows a wait of "up to 25 ms at a file".
   - What it did: each took 96 s, in silence. For `free old`, that file has no bearing on the answer.

### For the owner to decide
1. **A rotation can also make a `Remove:` line name other data than was measured.** `d0/f` is 1 MiB,
   `d1/f` is 2 MiB, `d2/f` is 32 MiB, and `big` is in `d2`. With the rotation of bug 1,
   `plan d2 d1 --need 35M` says `Remove: d2 d1`, with exit code 0. By then those are two newer
   backups, which free 3 MiB. README.md names the gap, for changes after the walk has passed. Should
   each name be looked at again before it's printed?
2. **A name that begins with a dash is printed bare after `Remove:`.** With 1 MiB in the file `-f` and
   in the folder `old`, `plan --need 2M -- -f old` says `Remove: -f old`. Pasted after `rm -r`, that
   leaves `-f` and succeeds. Should it print `./-f`, though that isn't your spelling?
3. **What you may not remove counts as freed.** With 1 MiB in `ro/sub`, whose mode is 555,
   `plan ro --need 1M` says `Remove: ro`, and `rm -rf ro` with the same rights fails. Should README.md
   list that under "What it can't see"?
4. **A folder that's named by a link in /proc can't be surveyed or searched.** `survey /proc/PID/cwd/`
   and `--search /dev/fd/7` say "access is denied" even to root, with exit code 1. `du` reads the
   first, and a path below such a link works. NOTES.md says that a symbolic link can name the folder
   to survey or search. Should these work too?
