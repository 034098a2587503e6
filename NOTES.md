# Notes

## Open questions
- Without /proc, the program can't ask whether I may read a named file, short of opening it, which
  would break a lease. There it counts the file, and doesn't refuse it. Is that right?
- Nor can it work out real paths there, so a plan whose `Remove:` line needs one is refused. In a
  path from the root, it then sees a symbolic link only inside the working folder or one that I
  named. If it sees none, it prints the path as I gave it. Should it refuse instead?

## Rules that must always hold
1. I'm never promised space that a link would keep: a file counts as freed, or as private, only when
   every one of its links is inside the selection, or the folder.
2. Each file's blocks enter a total exactly once, however many names it has, and however the folders
   and files that I select overlap or are spelled.
3. Sizes are the blocks that are really allocated, and not the lengths of files.
4. A total that includes an unreadable folder is marked as incomplete.
5. Every link that would keep a file alive is named, or else I'm told that it wasn't found.
6. Nothing on my disk is changed or deleted, and reads stay confined to what I name, as package.stet
   has it. Apart from the search, naming a file doesn't walk the folder that it's in.
7. No total passes for complete if it leaves out a subfolder that the walk listed, unless that's a
   mount.
8. However far a chain of folders goes past the walk's limit, it costs no more time or memory.
9. On a tree that holds still and that I may remove, `rm -r` with the `Remove:` line, as printed,
   frees what was promised, which is at least the size that I need. If all could be read, leaving
   out any one of its paths frees less than that size.
10. On a readable tree that holds still, every row of a plan agrees with `free`.
11. A plan walks no folder twice, and none after it has enough. It takes about as long as one `free`
    without its search, however many folders or files I name.
12. A file that's seen to change is freed in no row of a plan, and ADDS is never negative.
13. Naming a file stands for removing that one name. Its other links stay, and so does its folder.
14. No answer stands for a named path that was found to have become something else.
15. Looking at a file never breaks a lease on it.

## Other rules
- A folder's own blocks are private to it. Symbolic links, pipes and devices count as files.
- Symbolic links in a tree aren't followed. One can name the folder to survey or search, but can't
  be selected for `free` or `plan`, since removing it would free nothing behind it.
- Every named file is looked at before any walk. So one that I may not read is refused even if a
  plan wouldn't have needed it, and so is one that's removed just as it's looked at. One that I may
  no longer read when its turn comes still counts.
- A named file has also become something else if its path now leads to another of its links, as when
  backups that share it rotate. If several named paths have changed, the first that's found is
  named. One that can no longer be looked up is refused too.
- A mount point inside a folder is left out of its totals, with a line on standard error, and
  doesn't make them incomplete, even if it can't be examined. That covers bind mounts of files, and
  folders on another device, such as Btrfs subvolumes. To count a folder, name it too.
- A file that's a mount point is left out even if I name it, since `rm` can't remove it and the link
  that was mounted would keep it. It gets the same line on standard error, and in a plan it adds 0.
- If the mount table is missing or may not be read, only a folder on another device shows as a
  mount. One line on standard error warns of that, and that leaves the output and exit code alone.
  If the table is damaged, or fails in another way, the command is refused with exit code 2.
- The search does go into a mounted folder, if it's on the disk of a file that's being looked for.
  It gets there even through other disks or the selection, if /proc lists the mount.
- An entry that can't be examined is named on standard error, gets no row, and makes totals
  incomplete. That includes a listed folder that's gone when the walk reaches it, even if something
  else has taken its name. Anything else that vanishes is left out quietly, unless the disk lists no
  kinds and it went before the walk could tell that it wasn't a folder.
- In a tree over 64 levels deep, a folder that's moved while the walk is far below it may be given
  up on halfway. It's named and marked.
- A mount point that's too deep is left out like any other, with no mark.
- Where the folders that I name overlap, depth counts from the first whose walk gets there. So to
  reach further down, name the deeper one first.
- A file that changes between two of its links, or is met more often than it has links, counts as
  shared, and makes the totals that include both meetings incomplete.
- The walk waits up to 25 ms at a file with several links that has only just changed, or a second on
  a disk whose times are whole seconds, so that a further change would show. It doesn't wait
  again for a later change. A link that it meets so soon after one is taken to differ from all the
  file's others, so the totals that include it and another are incomplete.
- If a kept file has changed by the time the search meets it, the totals stand and it's still
  listed, but standard error says that it may have other links.
- Kept files are listed largest first, each under the first of its names in the selection. A name
  that I gave is spelled as I first gave it, even if it's inside a folder that I named before it.
- What the search can't read is reported only if a link is still missing at the end. A link that's
  just outside the searched folders gets a hint on standard error, and the exit code stays 0.
- In a plan, a folder or a file is inside a folder only if that one's walk gets to it. So one that's
  behind a mount point or an unreadable folder can stay beside the folder above it. What the inner
  one's walk counted still counts when it's dropped, even if that's too deep from the outer one.
- A plan warns of a mount point in any folder that it walked, unless it's a folder with a row of its
  own. So it does warn of one that I named and it dropped.
- When a plan counts its devices, a named file is on that of the folder that it's in.
- If a folder is moved from one that a plan has walked to one that it hasn't yet, it counts where it
  was first met. It's named on standard error, and marks the rows that include its new place.
- The working folder isn't below itself, so on the `Remove:` line `.` is spelled from the root.
- A path that leads through /proc into a container has no real path here. A plan that would have to
  print one from the root is refused.
- `/./` in an argument is read as `/`. So `a/./` is `a/` everywhere, which `rm` takes as it is.
- Each letter of a SIZE's unit may be in either case. It may have any number of digits.
- Paths are quoted as a shell reads them, with `$'…'` for control characters and invalid UTF-8.
