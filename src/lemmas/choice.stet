// Lemmas about what's freed as one part after another is spared.
part of choice

spec fn space_of(files: Set<FileId>, whole: Tally) -> Int {
  whole.files.entry_list()
    .sum(entry => if files.has(entry.key) { entry.value.status.bytes } else { 0 })
}

spec fn is_freed_among(
  freed: Set<FileId>,
  files: [FileId],
  whole: Tally,
  spared: Set<FileId>,
) -> Bool {
  every file, held in whole.files {
    freed.has(file) == (files.has(file) and held.is_private() and not spared.has(file))
  }
}

spec fn is_spared_by(spared: Set<FileId>, choice: [Size?], parts: [Part], whole: Tally) -> Bool {
  every file, held in whole.files {
    if held.is_private() { spared.has(file) == survives(file, parts, choice) }
  }
}

proof fn one_more_file(before: Set<FileId>, after: Set<FileId>, file: FileId, whole: Tally) {
  require whole.files.has(file), not before.has(file)
  require every other: FileId { after.has(other) == (other == file or before.has(other)) }
  claim space_of(after, whole) == space_of(before, whole) + whole.files[file].status.bytes
}

proof fn sparing_never_frees_more(choice: [Size?], number: Int, parts: [Part], whole: Tally) {
  require 0 <= number < choice.size
  claim every i in 0..choice.size {
    freed_by(choice.with_item_at(number, none).with_item_at(i, none), parts, whole)
      <= freed_by(choice.with_item_at(i, none), parts, whole)
  }
}

// It makes no difference which part another is removed with.
proof fn counted_elsewhere(
  choice: [Size?],
  number: Int,
  named: Size,
  spared: Set<FileId>,
  parts: [Part],
  whole: Tally,
) {
  require 0 <= number < choice.size, choice[number] is not none
  require is_spared_by(spared, choice, parts, whole)
  claim is_spared_by(spared, choice.with_item_at(number, named), parts, whole)
  claim freed_by(choice.with_item_at(number, named), parts, whole) == freed_by(choice, parts, whole)
  claim every i in 0..choice.size {
    freed_by(choice.with_item_at(number, named).with_item_at(i, none), parts, whole)
      <= freed_by(choice.with_item_at(i, none), parts, whole)
  }
}

proof fn cost_of_sparing(
  choice: [Size?],
  number: Int,
  spared: Set<FileId>,
  files: Set<FileId>,
  parts: [Part],
  whole: Tally,
) {
  require 0 <= number < parts.size, choice.size == parts.size
  require is_spared_by(spared, choice, parts, whole)
  require is_freed_among(files, parts[number].files, whole, spared)
  claim freed_by(choice.with_item_at(number, none), parts, whole)
    == freed_by(choice, parts, whole) - space_of(files, whole)
  claim every file: FileId {
    survives(file, parts, choice.with_item_at(number, none))
      == (survives(file, parts, choice) or parts[number].files.has(file))
  }
}
