import file_details
import io
import system { FakeDisk, FileTime }
import tasks
import ./disks { folder_bytes, make_file }
import ./links { Link, Status }
import ./search { kept_files }
import ./tally { Totals }
import ./target { examine }
import ./walk { Walker }

with Fs, Disk, FileInfo, FileControl = FakeDisk.new()

test "a named file that's renamed within one tick of the disk's clock isn't taken for two links" {
  make_file(1024, ["outside/f", "a/g"])
  second = examine(each("a", "a/g"))
  _ = tasks.sleep(1ms * each(0..10))
  io.rename("a/g", "a/f", durable: false)
  first = examine("a/f")
  var walker = Walker.new([first, second]), selection = Selection {}
  walker.walk_target(first, step => selection.take_step(step))
  io.rename("a/f", "a/g", durable: false)
  walker.walk_target(second, step => selection.take_step(step))
  expect selection.tally.totals.shared == 1024 and selection.changed_files() == ["a/f"]
}

test "a link that's renamed ahead of the walk isn't taken for the file's other link" {
  make_file(1024, ["a/f", "outside/f"])
  make_file(0, ["a/later/g"])
  var walker = Walker.new(), selection = Selection {}
  walker.walk("a", step => {
    selection.take_step(step)
    if step is :file(path, _) and path.text() == "a/f" {
      _ = tasks.sleep(1s)
      io.rename("a/f", "a/later/f")
    }
  })

  expect selection.tally.totals
    == Totals { private: 2 * folder_bytes, shared: 1024, is_complete: false }
  expect selection.changed_files() == ["a/f"] and kept_files(selection).is_empty()
}

test "a link that's renamed within one tick of the disk's clock isn't taken for the other link" {
  make_file(1024, ["outside/f"])
  io.make_folders("a/later")
  file_details.make_hard_link("outside/f", "a/new")
  _ = tasks.sleep(1ms * each(0..10))  // The fake disk's clock ticks every 10 ms.
  io.rename("a/new", "a/f", durable: false)
  var walker = Walker.new(), selection = Selection {}
  walker.walk("a", step => {
    selection.take_step(step)
    if step is :file(path, _) and path.text() == "a/f" {
      io.rename("a/f", "a/later/f", durable: false)
    }
  })

  expect selection.tally.totals
    == Totals { private: 2 * folder_bytes, shared: 1024, is_complete: false }
}

test "a new folder that reuses the inode of a removed file is reported as changed" {
  file = FileId { device: 1, inode: 7 }
  status = Status { bytes: 512, link_count: 1, changed: FileTime.from_seconds(0) }
  later = Status { bytes: folder_bytes, link_count: 1, changed: FileTime.from_seconds(1) }
  var selection = Selection {}
  selection.take_step(:file(Trail.top("a/f"), Link { file, status }))
  selection.take_step(:enter(Trail.top("a/later/new"), Link { file, status: later }))
  expect selection.tally.totals == Totals { shared: 512, is_complete: false }
  expect selection.changed_files() == ["a/later/new"]
}

// Spelling each of these paths would take 300 GB.
test "a file that's only shared until its last link is met costs only its last name" {
  status = Status { bytes: 512, link_count: 2, changed: FileTime.from_seconds(0) }
  var selection = Selection {}, path = Trail.top("t")
  for step in 0..100_000 {
    path = Trail.inside(Frozen.of(path), "x".repeat(255))
    file = FileId { device: 1, inode: step % 50_000 }
    selection.take_step(:file(path, Link { file, status }))
  }

  expect selection.tally.totals == Totals { private: 50_000 * 512 }
  expect kept_files(selection).is_empty() and selection.changed_files().is_empty()
}
