# wouldfree

Shows what deleting folders or files would free, on Linux. A file with hard links keeps its space
until its last link goes, so this separates the space that a folder holds alone (private) from the
space that it shares. Sizes are allocated blocks. It only looks, and never deletes anything.

Build it with `stet build -o wouldfree`, and put that on your PATH. For something to try it on:

    mkdir -p backups/mon backups/tue backups/wed
    head -c 50M /dev/urandom > backups/mon/video
    head -c 8M /dev/urandom > backups/mon/db
    ln backups/mon/video backups/mon/db backups/tue
    ln backups/mon/video backups/wed

`survey [FOLDER]` lists every folder, with the most private space first. `--depth N` shortens the
list.

    $ wouldfree survey backups
       PRIVATE      SHARED       TOTAL  FOLDER
      58.0 MiB         0 B    58.0 MiB  backups
       4.0 KiB    58.0 MiB    58.0 MiB  backups/mon
       4.0 KiB    58.0 MiB    58.0 MiB  backups/tue
       4.0 KiB    50.0 MiB    50.0 MiB  backups/wed

`free PATH...` works out what removing those folders and files together would free, and names the
links that would keep the rest alive.

    $ wouldfree free backups/mon backups/tue --search backups
    Would be freed: 8.0 MiB
    Would be kept:  50.0 MiB

    Other links keep 1 file alive:
      50.0 MiB  backups/mon/video
                  kept by backups/wed/video

It looks for those links under each `--search FOLDER`, or else under the current folder, and stops
when it has them all. It says how many it didn't find. The totals don't depend on the search.

`plan PATH...` takes folders and files in order, the most dispensable first. FREED and KEPT are what
`free` would say of each together with those above it, and ADDS is how much more that frees.

    $ wouldfree plan backups/mon backups/wed backups/tue
          ADDS       FREED        KEPT  FOLDER
       4.0 KiB     4.0 KiB    58.0 MiB  backups/mon
       4.0 KiB     8.0 KiB    58.0 MiB  backups/wed
      58.0 MiB    58.0 MiB         0 B  backups/tue

With `--need SIZE` it takes folders until they free that much, and never walks the rest. Then it
goes back from the last to the first, and drops each one that it can do without.

    $ wouldfree plan backups/mon backups/wed backups/tue --need 5M
          ADDS       FREED        KEPT  FOLDER
       4.0 KiB     4.0 KiB    58.0 MiB  backups/mon
       8.0 MiB     8.0 MiB    50.0 MiB  backups/tue

    Remove: backups/mon backups/tue

If they all free too little, it shows every row and ends with `Not enough: short by X`. SIZE is
bytes, or ends in K, M, G or T for powers of 1,024, as in `500m` or `1.5GiB`. It's rounded up to a
whole byte, and is at most `1000000T`. A plan goes by what could be counted. Standard error names
any trouble, even in a folder that was dropped, and says if several devices are added together.

The `Remove:` line can be pasted after `rm -r`. There, a path that goes through a symbolic link, has
a `..` part or ends in a `.` part is printed as its real path: from the working folder if it's below
that, and otherwise from the root. If that can't be worked out, the plan is refused with exit code
2. A path that begins with a dash gets `./` before it. The table keeps your spelling.

Naming a file, to `free` or `plan`, stands for removing that name, as `rm` would. The folder that
it's in stays, so that folder's own blocks don't count, and only the search may walk it.

    $ wouldfree plan backups/mon/db backups/wed backups/tue/db --need 5M
          ADDS       FREED        KEPT  FOLDER
           0 B         0 B     8.0 MiB  backups/mon/db
       8.0 MiB     8.0 MiB         0 B  backups/tue/db

    Remove: backups/mon/db backups/tue/db

It has to be a regular file that you may read, with no slash after its name. A symbolic link, a
pipe, a socket or a device is refused, before any walk. The file counts as it is at its turn, or
when a folder's walk first meets it. `survey` and `--search` take only folders.

`free` and `plan` look at each named path again at its turn, and when the selection's last walk
ends. If it's gone, or isn't the folder or file that it was at the start, as when backups rotate,
they name it on standard error and give no answer. That covers the paths that a plan dropped, but
not those whose turn never came.

Every command takes `--bytes`, for exact sizes. A total that includes an unreadable folder is marked
`incomplete`. The exit code is 0 for a full answer, 2 for a wrong argument or a named path that has
changed, and 3 if output was lost. Otherwise it's 4 if a plan frees too little. It's 1 if a total is
incomplete, a plan met trouble in a folder that it dropped, a kept file changed during the search or
the search couldn't read somewhere that a missing link may be. A closed pipe, as with `| head`, ends
it quietly with 141.

A subfolder that's renamed or removed after it was listed, and before the walk reaches it, gets no
row. Standard error names it, and every total above it is marked.

A folder is too deep if it's more than 4,096 levels below the folder where the walk began, or if its
path from there is over 32,768 bytes. It's treated as unreadable, even if it's empty: its own blocks
count, nothing in it is looked at, and standard error names it. The limit is only on folders, so
every file in a folder that's within it counts.

## What it can't see
- Space that's held by something other than a hard link: a snapshot, a reflink, or a program that
  has the file open. It counts as freed, though it won't come back until that lets go.
- What you may not remove. It counts as freed.
- One instant of a tree that's changing. It notices a file that changes between two of its links,
  and a listed folder that's gone when the walk reaches it. These changes can go unnoticed:
  - A file is renamed, moved or removed after its folder was listed. That link is left out.
  - A file or a folder is made in, or moved into, a folder that's already been listed. If it came
    from one that hadn't been listed yet, the walk never hears of it.
  - A file or a folder is renamed or replaced just as the folder that it's in is being listed.
  - Anything changes after it was counted. Only the named paths themselves are looked at again.
  - A name is swapped and put back, or is remade with the same inode number.
- Bind mounts, if the mount table in /proc is missing or may not be read. The commands still run,
  and warn on standard error that what's mounted inside the folders may be counted.
- Whether you may read a named file, if /proc is missing. It's then counted, and not refused.
- Real paths, if /proc is missing. A plan whose `Remove:` line needs one is refused. But a path from
  the root is printed as it is if its symbolic links are outside the named and working folders.
- That two spellings are one name, on a disk that ignores case, unless Linux gives the stored
  spelling in its real path. Spell a file as `ls` does there, or its one link may count as two.
- Anything by a relative path, from a working folder whose own path is over 4,096 bytes.
- A named path whose real path is over 4,096 bytes. It isn't counted, but for a folder's own blocks,
  and the totals are marked.
- A folder that's named by a link in /proc, such as /proc/PID/cwd. The link can't itself be surveyed
  or searched, though a path below it can.

On a million files with three links each, `survey` or `free` took 6 to 8 s, where `du` took 5 s. It
needs about 170 bytes of memory for each file, and more for each link that it names. An entry costs
more the deeper it is, up to the limit: a chain of 100,000 folders took under a second.

A plan takes about as long as `free` without its search, for 30 backups of 100,000 files or for
10,000 small folders. It needs about 270 bytes for each file, and 16 for each link. Naming 10,000
files takes about as long as naming 10,000 small folders: 0.4 to 0.6 s.

## What's proved, and what's tested
The walk (src/walk.stet) turns the disk into steps: a folder entered or left, a link met, or
something unreadable. Most proofs start from those steps, and hold whatever they are. They stop at
the numbers and lists, before those are printed.

Proved of every total of `survey` and `free` (src/tally.stet):
- A file is private, or freed, exactly when as many of its links were met as the system says it
  has, and it looked the same through each.
- Each file's blocks enter the total exactly once, as either private or shared.
- The total is incomplete exactly when it includes something unreadable, or a file that changed
  between two links or was met more often than it has links.

In those, a link that's met just after a busy file's latest change is taken to look different from
its others. That the walk marks the right ones is only tested.

Proved of `survey` (src/survey.stet):
- Each row is the total of just the steps from entering its folder to leaving it. So what's
  unreadable marks every row above it. That each folder gets one row, and the order of the rows, are
  only tested.

Proved of `free` (src/removal.stet):
- The totals are those of the selection's steps, and the search can't alter them.
- Each file that "Would be kept" counts is listed once, with its size, or is reported as changed. No
  other file is listed. If none is reported as changed, the listed sizes add up to "Would be kept".
- For each listed file, the links that are named and those counted as not found add up to the number
  that it has outside the selection. That the search looks everywhere it should, and that the names
  are the right ones, are only tested.

Proved of how `plan --need` chooses among the folders and files that it took (src/choice.stet):
- Those that it chooses free at least SIZE, and without any one of them they'd free less.
- One that was found inside a chosen folder counts as part of that folder, and isn't chosen too.
  Nothing else that's dropped counts.

The rest of `plan` is only tested:
- what the choice is given: SIZE, the links in each folder or file, and which is inside which
- that it stops as soon as it has enough, and drops from the last one back
- the rows, with their totals and marks, and that the `Remove:` line names just what was chosen, in
  a way that `rm` can use

That no path which is spelled for that line begins with a dash is proved (src/spelling.stet).

Proved of parts of the walk:
- A size is the allocated blocks that the system reported. That it was asked about the right file is
  only tested.
- The walk keeps a record of the folders and named files that it has met. It doesn't count one again
  that it finds there, and it never forgets what it recorded for an earlier argument.

That's only part of counting overlapping arguments once. It's only tested that all the arguments
share one record with nothing missing, that a folder or a file is found there however it's spelled
or reached, and that what's in a folder is skipped the second time. So is which arguments are
refused, at the start or once they've changed (src/target.stet).

The compiler also checks that the program uses no call that changes a file, and none that opens one
other than the mount table. That the calls which it does use leave a lease alone is only tested.

Proved of the limit (src/descent.stet): the walk never goes into a folder that's too deep, by its
own count of levels and bytes. That it counts those rightly, goes into every other folder and marks
the one that it stops at are only tested.

Checked at run time: that a survey's walk never leaves more folders than it entered, that a
folder which the walk has closed is opened again before it's used, that the walk was told of each
named file that it meets, and that a plan's folder or file is only ever found inside a later one.

The rest is only tested: that the walk meets each link once and in the right folder, notices what's
unreadable or gone and leaves out mounts, that all its steps are passed on, and the spelling of
paths, the printing, warnings and exit codes. The tests:
- compare each command with a plain model, on generated trees, also when listings repeat names
- fail each call of a survey, of a selection's walk, of the search and of a plan in turn
- move or add a link, or move a folder, before each of a command's file operations in turn
- give a named path to something else at any moment, and expect a true answer or a refusal
- change a file's links during a walk, even within one tick of the disk's clock
- keep changing files during a walk, and expect at most one short wait for each
- rename, remove and replace folders during a walk, and expect each subfolder or a mark
- try every layout of three nested mounts
- try chains of folders that end on either side of the limit, and far past it
- delete random selections and plans from a real disk to see what survives, and write to a full
  device
- name paths by random routes, and give the `Remove:` line to a real shell and `rm -r`
- hold write leases on files while each command looks at them
- time a plan for 10,000 folders against `free`, and 10,000 files against those folders

Bind mounts and containers are tested only against a made-up mount table. A coarse clock, a repeated
name, a disk that ignores case, an automounter, a missing /proc and most changes during a walk are
tested only on a simulated disk.
