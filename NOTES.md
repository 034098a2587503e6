# Notes

## Open questions
- **May package.stet say `may read anything`?** While it lists places, the runtime checks each
  entry's whole path, so time grows with the square of a tree's depth, and anyone who can make
  folders can stall a run. A chain of 4,000 with long names takes about a minute, and 0.3 s with that
  line. But reads would no longer be confined to the named folders. Widening a limit is for the
  owner to approve, so it's unchanged, and slow/deep.py fails until then.
- **Where should the other links be looked for?** Linux can't list a file's names, so they take a
  search, and SPEC.md doesn't say how far. The user chooses, and the default is the current folder.
  Links that aren't found are still counted, so the totals never depend on the search.
- **Does a folder include what's mounted inside it?** SPEC.md doesn't say. Here it doesn't, since
  that space is on another disk or has another name.
- **Should it refuse to run without /proc?** Here it runs, with no warning. It then can't tell a
  bind-mounted file from a link, and may count it as freed.
- **Should an entry that vanishes during the walk mark the total?** Here it doesn't, or few totals
  of a busy disk would be complete. But a folder that's renamed just before the walk gets to it looks
  the same, so all that's in it is missed, with no mark.
- **Should space that something else holds count as freed?** SPEC.md speaks only of links, so a file
  that's open, reflinked or in a snapshot does, though its space won't come back yet. The
  alternative is to look at each file's extents and at every process, which needs far more access.

## Rules that must always hold
1. I'm never promised space that a link would keep: a file counts as freed, or as private, only when
   every one of its links is inside the selection, or the folder.
2. Each file's blocks enter a total exactly once, however many names it has, and however the folders
   that I select overlap.
3. Sizes are the blocks that are really allocated, and not the lengths of files.
4. A total that includes an unreadable folder is marked as incomplete.
5. Every link that would keep a file alive is named, or else I'm told that it wasn't found.
6. Nothing on my disk is changed or deleted.

## Other rules
- A folder's own blocks are private to it. Symbolic links, pipes and devices count as files.
- Symbolic links in a tree aren't followed. One can name the folder to survey or search, but can't
  be selected for `free`, since removing it would free nothing behind it.
- A mount point inside a folder is left out of its totals, with a line on standard error, and
  doesn't make them incomplete, even if it can't be examined. That covers bind mounts of files, and
  folders on another device, such as Btrfs subvolumes. To count one, name it too. Without /proc,
  only a folder on another device shows.
- The search does go into a mounted folder, if it's on the disk of a file that's being looked for.
  It gets there even through other disks or the selection, if /proc lists the mount.
- An entry that can't be examined makes totals incomplete, as an unreadable folder does. One that
  was removed after its folder was listed is simply left out.
- A file that changes between two of its links, or is met more often than it has links, counts as
  shared, and makes the totals that include both meetings incomplete.
- The walk waits up to 25 ms at a file with several links that has only just changed, or a second on
  a disk whose times are whole seconds, so that a further change would show.
- If a kept file has changed by the time the search meets it, the totals stand and it's still listed,
  but standard error says that it may have other links.
- Kept files are listed largest first, each under the first of its names in the selection.
- What the search can't read is reported only if a link is still missing at the end. A link that's
  just outside the searched folders gets a hint on standard error, and the exit code stays 0.
- Paths are quoted as a shell reads them, with `$'…'` for control characters and invalid UTF-8.
