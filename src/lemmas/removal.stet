// Lemmas that add up the sizes of the kept files.
part of removal

proof fn kept_files_add_up(kept: Map<FileId, KeptFile>, tally: Tally) {
  require lists_shared_files(kept, tally)
  claim if every _, held in tally.files { held.is_trusted() } {
    kept.values().sum(file => file.bytes) == tally.totals.shared
  }

  first_kept_files_add_up(kept, tally, kept.size)
  if every _, held in tally.files { held.is_trusted() } {
    sum_same(
      tally.files.entry_list(),
      entry => bytes_among(kept.keys()[..kept.size], entry),
      entry => if entry.value.is_private() { 0 } else { entry.value.status.bytes },
    )
  }
}

spec fn bytes_among(files: [FileId], entry: MapEntry<FileId, Holding>) -> Int {
  if files.has(entry.key) { entry.value.status.bytes } else { 0 }
}

// The two maps are in different orders, so this matches their files one at a time.
proof fn first_kept_files_add_up(kept: Map<FileId, KeptFile>, tally: Tally, count: Int) {
  require lists_shared_files(kept, tally), 0 <= count <= kept.size
  claim kept.values()[..count].sum(file => file.bytes)
    == tally.files.entry_list().sum(entry => bytes_among(kept.keys()[..count], entry))

  if count == 0 { return }
  first_kept_files_add_up(kept, tally, count - 1)
  file = kept.keys()[count - 1]
  prove kept.has(file) and tally.files.has(file)
  at = tally.files.keys().find(file) else 0
  prove tally.files.entry_list()[at].key == file
  sum_differs_at(
    tally.files.entry_list(),
    at,
    entry => bytes_among(kept.keys()[..count - 1], entry),
    entry => bytes_among(kept.keys()[..count], entry),
  )
}
