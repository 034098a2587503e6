// Decides which of the folders that were taken can be spared, from what their walks met.
import ./tally { FileId, Tally }

// What the walk of one named folder met. That leaves out the folders that earlier walks entered.
pub data Part {
  path: Text,
  files: List<FileId> = [],  // one for each link, and for each folder's own blocks
  is_all_read: Bool = true,
  outer: Size? = none,  // the later part whose walk came to this one's folder
}

// Returns none if an earlier walk had entered the folder, so that this one met nothing.
pub fn Part.top(self) -> FileId? { @files.first() }

// For each part, the number of the folder that it's removed with, or none if it's spared. That's
// its own number if its folder is still to be named.
pub type Choice = List<Size?>

pub fn all_of(parts: [Part]) -> Choice { List.filled_by(parts.size, number => number) }

// Goes from the last part to the first, and drops each that `need` can do without. `whole` is the
// tally of them all.
//
// The parts inside a folder come before it. So dropping it spares only its own part, and no part's
// files have to be looked at twice.
pub fn drop_spare(parts: [Part], whole: Tally, need: Int) -> Choice {
  var choice = all_of(parts), freed = whole.totals.private, spared = Set<FileId>()
  for number, part in reverse parts {
    if part.outer is some(outer) and choice[outer] is some(named) {
      choice[number] = named
      continue
    }

    (files, bytes) = freed_among(part.files, whole, spared)
    if freed - bytes >= need {
      choice[number] = none
      freed -= bytes
      spared.add_all(files)
    }
  }

  choice
}

// Returns those of the files that would still be freed, and their space.
fn freed_among(files: [FileId], whole: Tally, spared: Set<FileId>) -> (Set<FileId>, i128) {
  var freed = Set<FileId>(), bytes: i128 = 0
  for file in files {
    held = whole.files[file]
    if held.is_private() and not spared.has(file) and freed.add(file) { bytes += held.status.bytes }
  }

  (freed, bytes)
}
