# Notes

## Open questions
- **Where should the other links be looked for?** Linux can't list a file's names, so they take a
  search, and SPEC.md doesn't say how far. The user chooses, and the default is the current folder.
  Links that aren't found are still counted, so the totals never depend on the search.
- **Does a folder include what's mounted inside it?** SPEC.md doesn't say. Here it doesn't, since
  that space is on another disk or has another name.

## Rules that must always hold
1. I'm never promised space that won't come back: a file counts as freed, or as private, only when
   every one of its links is inside the selection, or the folder.
2. Each file's blocks enter a total exactly once, however many names it has, and however the folders
   that I select overlap.
3. Sizes are the blocks that are really allocated, and not the lengths of files.
4. A total that includes an unreadable folder is marked as incomplete.
5. Every link that would keep a file alive is named, or else I'm told that it wasn't found.
6. Nothing on my disk is changed or deleted.
