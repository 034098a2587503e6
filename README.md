# wouldfree

wouldfree tells you how much space you'd get back by deleting some folders or files, on Linux.

That's often less than `du` suggests. A hard link is an extra name for a file, and the file keeps
its space until its last link goes, so deleting one of several linked backups may free almost
nothing. wouldfree counts a file as freed only if you'd remove every one of its links. It counts the
blocks that are really allocated, and it never changes or deletes anything.

## Getting started
Build it with `stet build -o wouldfree`, and put that file on your PATH. The examples below use
three backups that share their data, which you can make in an empty folder:

    mkdir -p backups/mon backups/tue backups/wed
    head -c 50M /dev/urandom > backups/mon/video
    head -c 8M /dev/urandom > backups/mon/db
    ln backups/mon/video backups/mon/db backups/tue
    ln backups/mon/video backups/wed

Every command takes `--bytes` for exact sizes, and `--help`.

### What would deleting these free?
`free PATH...` works out what removing those folders and files together would free. It also names
the links that would keep the rest alive.

    $ wouldfree free backups/mon backups/tue --search backups
    Would be freed: 8.0 MiB
    Would be kept:  50.0 MiB

    Other links keep 1 file alive:
      50.0 MiB  backups/mon/video
                  kept by backups/wed/video

It looks for those links under each `--search FOLDER`, or else under the current folder. It stops
when it has them all, and otherwise says how many it didn't find. The search never alters the
totals.

### Where is the space?
`survey [FOLDER]` lists every folder, with the most private space first. Private space is what a
folder holds alone, and shared space also has links outside it. `--depth N` shortens the list.

    $ wouldfree survey backups
       PRIVATE      SHARED       TOTAL  FOLDER
      58.0 MiB         0 B    58.0 MiB  backups
       4.0 KiB    58.0 MiB    58.0 MiB  backups/mon
       4.0 KiB    58.0 MiB    58.0 MiB  backups/tue
       4.0 KiB    50.0 MiB    50.0 MiB  backups/wed

### What must go to make room?
`plan PATH...` takes folders and files in order, with the most dispensable first. FREED and KEPT are
what `free` would say of each one together with those above it, and ADDS is how much more that
frees.

    $ wouldfree plan backups/mon backups/wed backups/tue
          ADDS       FREED        KEPT  FOLDER
       4.0 KiB     4.0 KiB    58.0 MiB  backups/mon
       4.0 KiB     8.0 KiB    58.0 MiB  backups/wed
      58.0 MiB    58.0 MiB         0 B  backups/tue

With `--need SIZE`, it takes paths until they free that much, and never walks the rest. Then it goes
back from the last to the first, and drops each one that it can do without.

    $ wouldfree plan backups/mon backups/wed backups/tue --need 5M
          ADDS       FREED        KEPT  FOLDER
       4.0 KiB     4.0 KiB    58.0 MiB  backups/mon
       8.0 MiB     8.0 MiB    50.0 MiB  backups/tue

    Remove: backups/mon backups/tue

You can paste the paths on the last line after `rm -r`. If all the paths together free too little,
the plan shows every row and ends with `Not enough: short by X`.

## Exit codes
| Code | Meaning |
|-|-|
| 0 | The answer is full. |
| 1 | A total is incomplete, or a plan met trouble in a folder that it dropped. |
| 1 | The search found that a kept file had changed, or couldn't read where a missing link may be. |
| 2 | An argument is wrong, or a named path has changed. There's no answer. |
| 3 | Output was lost. This outranks 1 and 4. |
| 4 | A plan frees too little. This outranks 1. |
| 141 | The output's pipe was closed, as by `head`. Nothing is said. |

## Finer rules
### Incomplete totals
A total that includes an unreadable folder is marked `incomplete`. A subfolder that's renamed or
removed after it was listed, and before the walk reaches it, gets no row. Standard error names it,
and every total above it is marked.

A plan goes by what could be counted. Standard error names any trouble, even in a folder that was
dropped, and says if several devices are added together.

### Naming a file
Naming a file to `free` or `plan` stands for removing that one name, as `rm` would. The folder that
it's in stays, so that folder's own blocks don't count. The file counts as it is at its turn, or
when a folder's walk first meets it.

It has to be a regular file that you may read, with no slash after its name. A symbolic link, a
pipe, a socket or a device is refused before any walk. `survey` and `--search` take only folders.

### Named paths that change
`free` and `plan` look at each named path again at its turn, and when the last path has been walked.
If it's gone or has become something else, as when backups rotate, they name it on standard error
and give no answer. That covers the paths that a plan dropped, but not those whose turn never came.

### Sizes for `--need`
SIZE is a number of bytes, or ends in K, M, G or T for powers of 1,024, as in `500m` or `1.5GiB`.
It's rounded up to a whole byte, and is at most `1000000T`.

### The `Remove:` line
The table keeps your spelling of each path, but this line has one that `rm` can use.
- A path that goes through a symbolic link, has a `..` part or ends in a `.` part is printed as its
  real path. That's from the working folder if it's below there, and otherwise from the root. If it
  can't be worked out, the plan is refused with exit code 2.
- A path that begins with a dash gets `./` before it.

NOTES.md has the remaining rules, such as how mount points are left out.

## Limits
### Space that may not come back
- Space counts as freed even if a snapshot, a reflink or a program that has the file open still
  holds it. It won't come back until that lets go.
- What you may not remove counts as freed too.

### Trees that are changing
A walk doesn't see a tree at one instant. It notices a file that changes between two of its links,
and a listed folder that's gone when the walk reaches it. These changes can go unnoticed:
- A file is renamed, moved or removed after its folder was listed. That link is left out.
- A file or a folder is made in, or moved into, a folder that's already been listed. If it came from
  one that hadn't been listed yet, the walk never hears of it.
- A file or a folder is renamed or replaced just as the folder that it's in is being listed.
- Anything changes after it was counted. Only the named paths themselves are looked at again.
- A name is swapped and put back, or is remade with the same inode number.

### Deep folders and long paths
- A folder is too deep if it's more than 4,096 levels below the folder where the walk began, or if
  its path from there is over 32,768 bytes. It's treated as unreadable, even if it's empty: its own
  blocks count, nothing in it is looked at, and standard error names it. The limit is only on
  folders, so every file in a folder that's within it counts.
- A named path isn't counted if its real path is over 4,096 bytes, apart from a folder's own blocks.
  The totals are marked.
- No relative path works from a working folder whose own path is over 4,096 bytes.

### Without /proc
- Bind mounts can't be seen if the mount table in /proc is missing or may not be read. The commands
  still run, with their usual exit codes, and warn once that what's mounted may be counted.
- A named file that you may not read is counted, and isn't refused.
- Real paths can't be worked out, so a plan whose `Remove:` line needs one is refused.
- A path from the root in which no symbolic link can be seen is printed on that line as you gave it.
  A link can be seen only inside the working folder or a named one.

### Unusual names
- On a disk that ignores case, two spellings of one name may count as two links, unless Linux gives
  the stored spelling in its real path. There, spell a file as `ls` does.
- A link in /proc, such as /proc/PID/cwd, can't itself be surveyed or searched, though a path below
  it can.

### Time and memory
- On a million files with three links each, `survey` or `free` took 6 to 8 s, where `du` took 5 s.
  They need about 170 bytes of memory for each file, and more for each link that they name.
- A plan takes about as long as `free` without its search, for 30 backups of 100,000 files or for
  10,000 small folders. It needs about 270 bytes for each file, and 16 for each link.
- Naming 10,000 files takes 0.4 to 0.6 s, which is about as long as naming 10,000 small folders.
- An entry costs more the deeper it is, up to the limit. A chain of 100,000 folders took under a
  second.

## What's proved, and what's only tested
The walk (src/walk.stet) turns the disk into steps: a folder is entered or left, a link is met, or
something is unreadable. Most proofs start from those steps, hold whatever they are, and stop before
the results are printed. `stet prove` checks them, and `stet test --scripts` runs the tests.

### Proved
These hold of every total of `survey` and `free` (src/tally.stet):
- A file is private, or freed, exactly when as many of its links were met as the system says it has,
  and it looked the same through each.
- Each file's blocks enter the total exactly once, as either private or shared.
- The total is incomplete exactly when it includes something unreadable, or a file that changed
  between two links or was met more often than it has links.

Each row of a survey is the total of just the steps from entering its folder to leaving it. So
what's unreadable marks every row above it (src/survey.stet).

These hold of `free` (src/removal.stet):
- The totals are those of the selection's steps, and the search can't alter them.
- Each file that "Would be kept" counts is listed once, with its size, or is reported as changed. No
  other file is listed. If none is reported as changed, the listed sizes add up to "Would be kept".
- For each listed file, the links that are named and those counted as not found add up to the number
  that it has outside the selection.

These hold of how `plan --need` chooses among the paths that it took (src/choice.stet):
- Those that it chooses free at least SIZE, and without any one of them they'd free less.
- One that was found inside a chosen folder counts as part of that folder, and isn't chosen too.
  Nothing else that's dropped counts.

A few smaller things are proved too:
- A size is the allocated blocks that the system reported (src/links.stet).
- The walk keeps a record of the folders and named files that it has met. It doesn't count one again
  that it finds there, and it never forgets what it recorded for an earlier argument.
- The walk never goes into a folder that's too deep, by its own count of levels and bytes
  (src/descent.stet).
- No path that's spelled for the `Remove:` line begins with a dash (src/spelling.stet).
- The program uses no call that changes a file, and none that opens a file other than the mount
  table.

### Checked as it runs
The program stops if a survey's walk leaves more folders than it entered, if the walk uses a folder
that it has closed or meets a named file that it wasn't told of, or if a plan's path is found inside
any but a later one.

### Only tested
Everything else is only tested, and these jobs in particular:
- The walk meets each link once and in the right folder, however the arguments overlap or are
  spelled. It notices what's unreadable, gone, too deep or still changing, leaves out mounts, and
  breaks no lease.
- The right arguments are refused, at the start or once they've changed.
- A survey gives each folder one row, in the right order.
- The search looks everywhere that it should, and gives the right names.
- A plan's choice is given the right SIZE, the right links, and which path is inside which. The plan
  stops as soon as it has enough, and drops from the last path back. Its rows have the right totals
  and marks, and its `Remove:` line names just what was chosen, in a way that `rm` can use.
- The output, the warnings and the exit codes are right.

The tests in src/ compare each command with a plain model on a simulated disk, where they also fail
each call in turn and change the tree during a run. The scripts in test/ use a real disk, where they
delete random selections to see what survives, and give random `Remove:` lines to a real `rm -r`.

Bind mounts and containers are tested only against a made-up mount table. A coarse clock, a name
that's listed twice, a disk that ignores case, an automounter, a missing /proc and most changes
during a walk are tested only on the simulated disk.
