# wouldfree

Shows what deleting folders would free, on Linux. A file with hard links keeps its space until its
last link goes, so this separates the space that a folder holds alone (private) from the space that
it shares. Sizes are allocated blocks. It only looks, and never deletes anything.

Build it with `stet build -o wouldfree`, and put that on your PATH. For something to try it on:

    mkdir -p backups/mon backups/tue backups/wed
    head -c 50M /dev/urandom > backups/mon/video
    head -c 8M /dev/urandom > backups/mon/db
    ln backups/mon/video backups/mon/db backups/tue
    ln backups/mon/video backups/wed

`survey [FOLDER]` lists every folder, with the most private space first. `--depth N` shortens the
list.

    $ wouldfree survey backups
       PRIVATE      SHARED       TOTAL  FOLDER
      58.0 MiB         0 B    58.0 MiB  backups
       4.0 KiB    58.0 MiB    58.0 MiB  backups/mon
       4.0 KiB    58.0 MiB    58.0 MiB  backups/tue
       4.0 KiB    50.0 MiB    50.0 MiB  backups/wed

`free FOLDER...` works out what removing those folders together would free, and names the links
that would keep the rest alive.

    $ wouldfree free backups/mon backups/tue --search backups
    Would be freed: 8.0 MiB
    Would be kept:  50.0 MiB

    Other links keep 1 file alive:
      50.0 MiB  backups/mon/video
                  kept by backups/wed/video

It looks for those links under each `--search FOLDER`, or else under the current folder, and stops
when it has them all. It says how many it didn't find. The totals don't depend on the search.

Both commands take `--bytes`, for exact sizes. A total that includes an unreadable folder is marked
`incomplete`. The exit code is 0 for a full answer, 1 if a total is incomplete, a kept file changed
during the search or the search couldn't read somewhere that a missing link may be, 2 for a wrong
argument, and 3 if output was lost.

## What it can't see
- Space that's held by something other than a hard link: a snapshot, a reflink, or a program that
  has the file open.
- One instant of a tree that's changing. It notices a file that changes between two of its links,
  but not every change.

On a million files with three links each, either command took 10 to 12 s, where `du` took 8 s. It
needs about 160 bytes of memory for each file, and more for each link that it names.

## What's proved, and what's tested
Proved, for whatever links the walk reports (src/tally.stet):
- A file is private, or freed, exactly when as many of its links were met as the system says it
  has, and it looked the same through each.
- Each file's blocks enter a total exactly once, as either private or shared.
- Adding a subfolder's tally to its parent's loses no link and makes none up, and if either was
  incomplete, so is the result.

It's also proved that the search counts as done only when no kept file has a link left to name, and
the compiler checks that the program uses no call that changes a file.

The rest is only tested: that the walk meets each link once, reads its blocks, notices what's
unreadable and leaves out mounts, that the right tallies are added together, that the right links
are named, and the printing. The tests compare both commands with a plain model on generated trees,
fail each of a walk's calls in turn, and delete random selections from a real disk to see what
survives. Bind mounts are tested only against a made-up mount table.
