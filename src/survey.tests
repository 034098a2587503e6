import file_details
import system { FakeDisk, FileTime }
import ./disks { folder_bytes, make_file }
import ./links { FileId, Link, Status }

with Fs, Disk, FileInfo, FileControl = FakeDisk.new()

fn row(path: Str, private: Int, shared: Int = 0, is_complete: Bool = true) -> Row {
  Row { path, totals: Totals { private, shared, is_complete } }
}

test "a file is private to the nearest folder that has all its links, and those above" {
  make_file(512, ["t/a/x/one", "t/a/y/one", "t/a/y/again"])
  make_file(1024, ["t/b/two", "elsewhere/two"])
  expect survey("t").rows == [
    row("t", 5 * folder_bytes + 512, shared: 1024),
    row("t/a", 3 * folder_bytes + 512),
    row("t/a/x", folder_bytes, shared: 512),
    row("t/a/y", folder_bytes, shared: 512),
    row("t/b", folder_bytes, shared: 1024),
  ]
}

test "the folder with the most private space comes first" {
  make_file(512, ["t/a/f"])
  make_file(1024, ["t/b/f"])
  make_file(512, ["t/c/f"])
  expect survey("t").rows.map(each_row => each_row.path) == ["t", "t/b", "t/a", "t/c"]
}

test "an unreadable folder marks every total that includes it, and no other" {
  make_file(512, ["t/a/closed/f"])
  make_file(512, ["t/b/f"])
  file_details.chmod("t/a/closed", 0)
  expect survey("t").rows == [
    row("t", 4 * folder_bytes + 512, is_complete: false),
    row("t/a", 2 * folder_bytes, is_complete: false),
    row("t/a/closed", folder_bytes, is_complete: false),
    row("t/b", folder_bytes + 512),
  ]
}

test "a limit on depth hides rows, and changes no total" {
  make_file(512, ["t/a/x/f", "t/b/y/f"])
  file_details.chmod("t/b/y", 0)
  all_rows = survey("t").rows
  depth = each(0..4)
  expect survey("t", depth).rows == all_rows.filter(shown => shown.path.count("/") <= depth)
}

// Spelling each of these paths would take 300 GB.
test "a path that gets no row costs only its last name" {
  status = Status { bytes: folder_bytes, link_count: 1, changed: FileTime.from_seconds(0) }
  var builder = Builder { max_depth: 0 }, path = Trail.top("t")
  for inode in 0..50_000 {
    builder.take_step(:enter(path, Link { file: FileId { device: 1, inode }, status }))
    path = Trail.inside(Frozen.of(path), "x".repeat(255))
  }

  for _ in 0..50_000 { builder.take_step(:leave) }
  expect builder.rows_in_order() == [row("t", 50_000 * folder_bytes)]
}
