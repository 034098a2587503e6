# Notes

## Rules that must always hold
1. I'm never promised space that a link would keep: a file counts as freed, or as private, only when
   every one of its links is inside the selection, or the folder.
2. Each file's blocks enter a total exactly once, however many names it has, and however the folders
   and files that I select overlap or are spelled.
3. Sizes are the blocks that are really allocated, and not the lengths of files.
4. A total is marked as incomplete if it includes an unreadable folder, or leaves out a subfolder
   that the walk listed and that isn't a mount.
5. Every link that would keep a file alive is named, or else I'm told that it wasn't found.
6. The program only looks. It changes and deletes nothing, never breaks a lease on a file, and its
   reads stay confined to what I name, as package.stet has it.
7. Naming a file stands for removing that one name. Its other links stay, and so does its folder,
   which only the search may walk.
8. No answer stands for a named path that was found to have become something else.
9. However far a chain of folders goes past the walk's limit, it costs no more time or memory.
10. On a tree that holds still and that I may remove, `rm -r` with the `Remove:` line, as printed,
    frees what was promised, which is at least the size that I need. If all could be read, leaving
    out any one of its paths frees less than that size.
11. On a readable tree that holds still, every row of a plan agrees with `free`. On any tree, a file
    that's seen to change is freed in no row, and ADDS is never negative.
12. A plan walks no folder twice, and none after it has enough. It takes about as long as one `free`
    without its search, however many folders or files I name.

## Other rules
- **What counts.** A folder's own blocks are private to it. Symbolic links, pipes and devices count
  as files, and no symbolic link in a tree is followed. One can name the folder to survey or search.
- **Mounts.** A mount point is left out of the totals, with a line on standard error and no mark,
  even if it's too deep or can't be examined. That covers bind mounts of files, and folders on
  another device, such as Btrfs subvolumes. A mounted folder counts if I name it too, though a plan
  that drops it still prints the line. A mounted file never counts, even if I name it, since `rm`
  can't remove it. The search does go into a mounted folder on the disk of a file that it's looking
  for, even by way of other disks or the selection, if /proc lists the mount. Without the mount
  table, only a folder on another device shows as a mount. A table that's damaged, or fails for
  another reason than that it's missing or may not be read, gets the command refused with exit code
  2.
- **Entries that can't be examined.** One is named on standard error, gets no row, and makes totals
  incomplete. So does a listed folder that something else has replaced. A file that vanishes is left
  out quietly, unless the disk lists no kinds and it went before the walk could tell what it was.
- **Folders that move.** In a tree over 64 levels deep, a folder that's moved while the walk is far
  below it may be given up on halfway. One that's moved from a folder that a plan has walked to one
  that it hasn't counts where it was first met. Either is named on standard error, and marks the
  totals that include it, which in the plan's case are those of its new place.
- **Files that change.** A file that changes between two of its links, or is met more often than it
  has links, counts as shared, and makes the totals that include both meetings incomplete. So that a
  further change would show, the walk waits up to 25 ms at a file with several links that has only
  just changed, or a second on a disk whose times are whole seconds. It doesn't wait again for a
  later change, and takes a link that it meets so soon after one to differ from all the others.
- **Named paths.** Every one is looked at before any walk. So a file that I may not read then, or
  that's removed just then, is refused even if a plan wouldn't have needed it. Whether I may read it
  isn't asked again. A path has also become something else if it can no longer be looked up, or now
  leads to another link of the same file. If several have changed, the first that's found is named.
- **Overlapping paths.** Depth counts from the first named folder whose walk gets there, so to reach
  further down, name the deeper one first. In a plan, a path is inside a folder only if that one's
  walk gets to it, so one behind a mount point or an unreadable folder can stay beside the folder
  above it. What an inner one's walk counted still counts when it's dropped for the outer one, even
  if that's too deep from there.
- **Kept files.** They're listed largest first, each under the first of its names in the selection.
  A name that I gave is spelled as I first gave it, even inside a folder that I named before it. One
  that has changed by the time the search meets it is still listed and alters no total, but standard
  error says that it may have other links.
- **The search.** What it can't read is reported only if a link is still missing at the end. A link
  that's just outside the searched folders gets a hint on standard error, and the exit code stays 0.
- **Devices.** When a plan counts its devices, a named file is on that of the folder that it's in.
- **Spelling.** Paths are quoted as a shell reads them, with `$'…'` for control characters and
  invalid UTF-8. `/./` in an argument is read as `/`, so `a/./` is `a/` everywhere. On the `Remove:`
  line the working folder itself is spelled from the root, and a plan is refused if it would have to
  spell from the root a path that leads through /proc into a container.
- **SIZE.** Each letter of its unit may be in either case, and it may have any number of digits.
