import system { FakeDisk }
import tasks
import ./disks { make_file }

with Fs, Disk, FileInfo, FileControl = FakeDisk.new()

test "the search stops at the last link" {
  make_file(512, ["old/a", "t/a"])
  make_file(512, ["t/closed/b"])
  file_details.chmod("t/closed", 0)
  var walker = Walker.new(), selection = Selection.new()
  walker.walk("old", step => selection.take_step(step))
  var search = Search.new(kept_files(selection))
  search.run(edit walker, ["t"], selection.tally)
  expect search.is_done() and search.unread.is_empty()
}

test "a link that's renamed ahead of the search doesn't silently stand in for another" {
  make_file(512, ["old/f", "t/a/f", "t/c/f"])
  io.make_folders("t/b")
  var walker = Walker.new(), selection = Selection.new()
  walker.walk("old", step => selection.take_step(step))
  var search = Search.new(kept_files(selection))
  search.run(edit walker, ["t/a"], selection.tally)
  _ = tasks.sleep(1s)
  io.rename("t/a/f", "t/b/f")
  search.run(edit walker, ["t"], selection.tally)
  expect search.kept.values().map(file => (file.other_links, file.has_changed))
    == [(["t/a/f", "t/b/f"], true)]
}

test "a file is reported if the search meets more links than it has" {
  make_file(512, ["old/f", "t/f"])
  var walker = Walker.new(), selection = Selection.new()
  walker.walk("old", step => selection.take_step(step))
  var search = Search.new(kept_files(selection))
  walker.walk("t", step => if step is :file(path, link) {
    for _ in 0..2 { search.record(link, path, selection.tally) }
  })

  expect search.kept.values() == [
    KeptFile {
      path: "old/f",
      bytes: 512,
      other_links: ["t/f"],
      unfound_links: 0,
      has_changed: true,
    },
  ]
}
