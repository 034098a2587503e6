import file_details
import io
import system { FakeDisk }
import tasks
import ./disks { at, folder_bytes, make_file }
import ./skipped { Problem }

with Fs, Disk, FileInfo, FileControl = FakeDisk.new()

fn listings_for(folders: [Path], needed: Need?) -> Int {
  before = FileInfo.read_names.calls.size
  _ = plan(folders, needed)
  FileInfo.read_names.calls.size - before
}

test "no folder is walked twice, and none once there's enough" {
  for name in ["t/a/f", "t/b/f", "u/f"] { make_file(512, [name]) }
  once = listings_for(["t"], none)
  expect listings_for(["t/a", "t/a", "t", "t/b", "t"], none) == once
  expect listings_for(["t/a", "t", "u"], 3 * folder_bytes) == once
}

test "a named file's folder isn't walked" {
  make_file(512, ["t/f", "t/g"])
  expect listings_for(["t/f", "t/g"], 512) == 0
}

test "a file that may not be read is refused before any walk, even if it isn't needed" {
  for name in ["a/f", "secret"] { make_file(512, [name]) }
  file_details.chmod("secret", 0)
  expect plan(["a", "secret"], 1) fails io.Error { reason: :denied, .. }
  expect FileInfo.read_names.calls.is_empty()
}

test "each named link goes with its own folder, though they're one file" {
  make_file(40_960, ["a/v", "b/v"])
  found = plan(["a/v", "b/v", "a"], 40_960 + folder_bytes)
  expect found.rows.map(row => (row.path, row.adds)) == [("b/v", 0), ("a", 40_960 + folder_bytes)]
  expect found.is_complete
}

test "every path is examined before any is walked" {
  make_file(512, ["a/f"])
  file_details.make_symlink("a", "alias")
  expect plan(["a", "alias"], 1) fails io.Error { reason: :link, .. }
  expect FileInfo.read_names.calls.is_empty()
}

test "a folder that the walk above it can't reach is named beside it" {
  make_file(512, ["t/closed/a/f"])
  file_details.chmod("t/closed", 0o100)
  found = plan(["t/closed/a", "t"], 3 * folder_bytes)
  expect found.rows.map(row => (row.path, row.totals.is_complete))
    == [("t/closed/a", true), ("t", false)]
}

// Walks each folder in turn, and makes the change after the first.
fn taken_with_change(folders: [Path], change: fn() fails io.Error) -> (Selector, Taken) {
  select(folders, (edit selector) => {
    var taken = Taken {}
    taken.add_next(edit selector)
    _ = tasks.sleep(1s)  // so that a change gets a later time
    change()
    while selector.has_next() { taken.add_next(edit selector) }
    taken
  })
}

test "a file that a later walk finds changed isn't freed in the rows above, and marks them" {
  make_file(1024, ["a/f"])
  for name in ["b", "c"] { io.make_folders(at(name)) }
  (selector, taken) = taken_with_change(["a", "b", "c"], () => io.rename("a/f", "c/f"))
  whole = selector.selection.tally
  rows = rows_of(taken.parts, all_of(taken.parts), whole)
  expect rows.map(row => row.adds) == [folder_bytes, folder_bytes, folder_bytes]
  expect rows.all(row => row.totals.shared == 1024 and not row.totals.is_complete)
  expect selector.selection.changed_files() == ["c/f"]

  // The folder that showed the change is dropped, and the file still doesn't count.
  expect rows_of(taken.parts, drop_spare(taken.parts, whole, folder_bytes + 1), whole) == rows[..2]
}

test "a folder that's moved from one walk into a later one is named, and marks its new place" {
  make_file(1024, ["a/sub/f"])
  make_file(20_480, ["b/f"])
  (selector, taken) = taken_with_change(["a", "b"], () => io.rename("a/sub", "b/sub"))
  expect selector.walker.skipped.problems == [Problem { path: "b/sub", reason: :failed(:changed) }]

  whole = selector.selection.tally
  expect rows_of(taken.parts, drop_spare(taken.parts, whole, 20_480), whole)
    == [Row { path: "b", adds: 24_576, totals: Totals { private: 24_576, is_complete: false } }]
}
