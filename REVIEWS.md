# Reviews

## 2027-01-06, at 320fd96, after files could be named
Two bugs, both in unusual settings. On a tree that held still, no unmarked total was wrong.

### What I tried
All with the built program, on ext4 and tmpfs:
- 1,500 random trees with hard links and sparse files, against a model of my own. Files and folders
  were mixed, repeated, nested, and spelled through `..`, `//` and symbolic links. Every total, kept
  link, row and `Remove:` line agreed, also for a need of exactly all, and of one byte more.
- TICKET.md's two cases, the refusals, odd names and invalid UTF-8, the edges of SIZE, folders that
  can't be listed or can't be searched, two devices, a removed working folder and a full output.
- 10,000 files in one folder or in many: under a second, as for 10,000 folders. They also worked
  with room for just 16 open files. Naming all 65,000 links of one file took 1.4 s.
- Linking and moving files during a run, files with leases, and paths near 4,096 bytes.

I didn't try bind mounts, a missing /proc, snapshots, reflinks or a disk that ignores case, since
each would have needed a mount.

### Bugs
1. **Naming a file on which another program has a lease breaks the lease, and can take 45 s for each
   file.** File servers take such leases for their clients.
   - Input: `share/a`, `share/b` and `share/c` are 1 MiB each. Another process has called
     `fcntl(fd, F_SETLEASE, F_WRLCK)` on each, and ignores SIGIO, to stand for a client that has gone
     away. Run `plan share/a share/b share/c --need 1`.
   - Right answer: `Remove: share/a` at once, with the leases left alone. README.md says that it
     "only looks", and the ticket wants files about as quick as folders. `plan share --need 1` does
     answer at once, and leaves them.
   - What it did: gave that answer after 135 s of silence, and all three leases were gone, even on
     the two files that it didn't need. `free` on one such file took 45 s.
2. **A readable file or folder isn't counted if its path from the root is over 4,096 bytes,** though
   the argument and the working folder's path are each shorter. The total is marked.
   - Input: work in a folder whose name has 200 bytes. `D` is a name of 200 bytes, `P` is a chain of
     20 folders `D/D/…/D`, and `P/f` is a file of 1 MiB. Run `free P/f`.
   - Right answer: 1.0 MiB freed, and exit code 0. `du P/f` reads it, and it's within the limits in
     README.md, on depth and on the working folder.
   - What it did: `Would be freed: 0 B (incomplete)`, exit code 1, and "the disk or system doesn't
     support that". `plan P/f --need 1M` says `Not enough`. `free P` and `survey P` miss the file
     too. `free D` counts it and is complete, but `free D P/f`, the same selection, is marked.

### For the owner to decide
The first three promise space that doesn't come back, with exit code 0 and no warning.
1. **A `Remove:` line may not work in the order given.** `backups/mon/img` and `store/img` are the
   two links of a 1 MiB file, and `backups/mon/store` is a symbolic link to `../../store`.
   `plan backups/mon backups/mon/store/img --need 1M` says to remove both. `rm -rf` with that line
   removes the symbolic link first, and silently leaves `store/img`. Likewise it prints
   `Remove: a/. b/.`, which `rm` refuses. Keeping your order and spelling conflicts here with rule 9
   in NOTES.md. Should it warn?
2. **A named file is measured before all the walks, however long they take.** In `plan big img`, I
   ran `ln img keep/img` while `big` was being walked, and `img` still counted as freed. A file in a
   folder named in its place was rightly kept. README.md names this gap. Should a file be looked at
   again when its turn comes?
3. **A file that a program holds open counts as freed,** as README.md says. That's likelier now that
   a disk image or a log can be named. Should it warn?
4. **A file that's moved into a folder that was already walked is in no total.** In `plan p big q`, I
   moved `q/v` to `p` while `big` was being walked. No row had its 1 MiB, or a mark. README.md names
   this gap too.
5. **A wrong `--search` isn't refused.** If it's a file or is missing, and no link has to be found,
   nothing is said and the exit code is 0. `free mon/v --search tue/v` names it only after the walk,
   with exit code 1. README.md gives 2 for a wrong argument. Should it be refused before the walk?
