// Decides which of the folders and files that were taken can be spared, from what their walks met.
part lemmas/choice

import ./links { FileId }
import ./tally { Tally }
import ./target { TargetId }

// What the walk of one target met. That leaves out what earlier walks had met. A named file's part
// has at most its one link, and only a folder's part can have others inside it.
pub data Part {
  path: Text,
  target: TargetId? = none,  // none if its walk met nothing
  files: List<FileId> = [],  // one for each link, and for each folder's own blocks
  is_all_read: Bool = true,
  outer: Size? = none,  // the later part whose walk came to this one's target
}

// For each part, the number of the part that it's removed with, or none if it's spared. That's its
// own number if its target is to be named on the Remove line.
pub type Choice = List<Size?>

// Whether a part that's spared has a link to the file.
spec fn survives(file: FileId, parts: [Part], choice: [Size?]) -> Bool {
  any number in 0..parts.size {
    number < choice.size and choice[number] is none and parts[number].files.has(file)
  }
}

// The space of the files that all the parts together would free, and that no spared part keeps.
pub spec fn freed_by(choice: [Size?], parts: [Part], whole: Tally) -> Int {
  whole.files.entry_list().sum(entry => {
    is_freed = entry.value.is_private() and not survives(entry.key, parts, choice)
    if is_freed { entry.value.status.bytes } else { 0 }
  })
}

// Whether the part goes with its outer one, if that's removed. If not, it's named or spared.
pub spec fn follows_outer(number: Int, parts: [Part], choice: [Size?]) -> Bool {
  if not (0 <= number < parts.size and choice.size == parts.size) { return false }
  if parts[number].outer is some(outer) and outer < choice.size and choice[outer] is not none {
    choice[number] == choice[outer]
  } else {
    choice[number] is none or choice[number] == number
  }
}

pub fn all_of(parts: [Part]) -> Choice {
  claim result.size == parts.size and every number in 0..parts.size { result[number] == number }

  List.filled_by(parts.size, number => number)
}

// Goes from the last part to the first, and drops each that `need` can do without. `whole` is the
// tally of them all.
//
// Inner parts come before their outer one. So dropping that spares only its own files, and no
// part's files have to be looked at twice.
pub fn drop_spare(parts: [Part], whole: Tally, need: Int) -> Choice {
  proved require whole.totals.private >= need
  require every number, part in parts {
    if part.outer is some(outer) { number < outer < parts.size }
  }

  // What's removed frees enough, and wouldn't without any one of the parts that are named.
  claim result.size == parts.size and freed_by(result, parts, whole) >= need
  claim every number in 0..parts.size {
    if result[number] == number {
      freed_by(result.with_item_at(number, none), parts, whole) < need
    }
  }

  // A part counts only if it's named, or is inside one that counts, and is then not named.
  claim every number in 0..parts.size { follows_outer(number, parts, result) }

  var choice = all_of(parts), freed = whole.totals.private, spared = Set<FileId>()
  for number, part in reverse parts {
    invariant choice.size == parts.size and every i in 0..number { choice[i] == i }
    invariant every i, removed_with in choice {
      if removed_with is some(named) { named >= i }
    }

    invariant freed == freed_by(choice, parts, whole) and freed >= need
    invariant is_spared_by(spared, choice, parts, whole)
    invariant every i in number..parts.size {
      if choice[i] == i { freed_by(choice.with_item_at(i, none), parts, whole) < need }
    }

    if part.outer is some(outer) and choice[outer] is some(named) {
      proof counted_elsewhere(choice, number, named, spared, parts, whole)
      choice[number] = named
      continue
    }

    (files, bytes) = freed_among(part.files, whole, spared)
    proof cost_of_sparing(choice, number, spared, files, parts, whole)
    if freed - bytes >= need {
      proof sparing_never_frees_more(choice, number, parts, whole)
      choice[number] = none
      freed -= bytes
      spared.add_all(files)
    }
  }

  choice
}

// Returns those of the files that would still be freed, and their space.
fn freed_among(files: [FileId], whole: Tally, spared: Set<FileId>) -> (Set<FileId>, i128) {
  claim is_freed_among(result.0, files, whole, spared) and result.1 == space_of(result.0, whole)

  var freed = Set<FileId>(), bytes: i128 = 0
  for at, file in files {
    invariant is_freed_among(freed, files[..at], whole, spared) and bytes == space_of(freed, whole)

    held = whole.files[file]
    spec before = freed
    if held.is_private() and not spared.has(file) and freed.add(file) {
      proof one_more_file(before, freed, file, whole)
      bytes += held.status.bytes
    }
  }

  (freed, bytes)
}
