import file_details
import io
import system { FakeDisk }
import ./disks { folder_bytes, list_next, make_file }

with Fs, Disk, FileInfo, FileControl = FakeDisk.new()

test "two folders together free what neither would alone" {
  make_file(1024, ["a/f", "b/f"])
  alone = forecast(["a"], [])
  expect alone.totals == Totals { private: folder_bytes, shared: 1024 }
  expect alone.kept == [KeptFile { path: "a/f", bytes: 1024, unfound_links: 1 }]

  together = forecast(["a", "b"], [])
  expect together.totals == Totals { private: 2 * folder_bytes + 1024 } and together.kept.is_empty()
}

test "selecting a folder twice doesn't make its link count as two" {
  make_file(1024, ["a/sub/f", "b/f"])
  file_details.make_symlink("a", "alias")
  expected = Totals { private: 2 * folder_bytes, shared: 1024 }
  expect forecast(["a", "a"], []).totals == expected
  expect forecast(["a", "a/sub"], []).totals == expected
  expect forecast(["a/sub", "a/"], []).totals == expected
  expect forecast(["alias/sub", "b/../a"], []).totals == expected
}

test "an unreadable folder makes the total incomplete, and its links don't count as inside" {
  make_file(1024, ["a/f", "a/closed/f"])
  file_details.chmod("a/closed", 0)
  result = forecast(["a"], [])
  expect result.totals == Totals { private: 2 * folder_bytes, shared: 1024, is_complete: false }
  expect result.warnings.problems == [Problem { path: "a/closed", reason: :failed(:denied) }]
}

test "only real folders and files can be selected" {
  make_file(1, ["a/f"])
  file_details.make_symlink("a", "alias")
  expect forecast(["a", "alias"], []) fails io.Error { reason: :link, .. }
  expect forecast(["alias/"], []) fails io.Error { reason: :link, .. }
  expect forecast(["a/f/"], []) fails io.Error { reason: :not_folder, .. }
  expect forecast(["gone"], []) fails io.Error { reason: :missing, .. }
}

test "naming a file twice, or with its folder, doesn't make its link count as two" {
  make_file(1024, ["a/f", "b/f"])
  file_details.make_symlink("a", "alias")
  expect forecast(["a/f", "a/f", "alias/f", "b/../a/f"], []).totals == Totals { shared: 1024 }
  expect forecast(each(["a", "alias/f"], ["alias/f", "a"]), []).totals
    == Totals { private: folder_bytes, shared: 1024 }
}

test "the search names a named file's other links in its own folder, and never the file itself" {
  make_file(512, ["a/e", "a/f", "a/g"])
  expect forecast(["a/f"], ["."]).kept
    == [KeptFile { path: "a/f", bytes: 512, other_links: ["./a/e", "./a/g"], unfound_links: 0 }]
}

test "no folder is listed for a named file, unless there's a link to search for" {
  make_file(512, ["a/f", "a/g"])
  expect forecast(["a/f", "a/g"], ["."]).totals == Totals { private: 512 }
  expect forecast(["a/f"], []).totals == Totals { shared: 512 }
  expect FileInfo.read_names.calls.is_empty()
}

// A name that's replaced while its folder is being listed may be given both early and late.
test "a name that's listed twice isn't taken for the file's other link" {
  make_file(1024, ["a/f", "outside/f"])
  list_next([("f", :file), ("f", :file)])
  expect forecast(["a"], []).totals == Totals { private: folder_bytes, shared: 1024 }
}

test "the other links are named, for the largest file first" {
  make_file(512, ["t/old/a", "t/old/again", "t/new/a", "t/z/a"])
  make_file(1024, ["t/old/b", "t/new/b", "far/b"])
  make_file(2048, ["t/new/unrelated", "t/z/unrelated"])
  expect forecast(["t/old"], ["t"]).kept == [
    KeptFile { path: "t/old/b", bytes: 1024, other_links: ["t/new/b"], unfound_links: 1 },
    KeptFile { path: "t/old/a", bytes: 512, other_links: ["t/new/a", "t/z/a"], unfound_links: 0 },
  ]
}

test "searches that overlap each other or the selection name each link once" {
  make_file(512, ["t/old/sub/a", "t/new/a", "far/a"])
  expect forecast(["t/old"], ["t/old/sub", "t/new", "t", "t", "far"]).kept[0].other_links
    == ["t/new/a", "far/a"]
}

test "what the search can't read matters only if a link is missing, and never to the totals" {
  make_file(512, ["t/old/a", "t/new/a"])
  make_file(512, ["t/older/b", "t/closed/b"])
  file_details.chmod("t/closed", 0)
  expect forecast(["t/old"], ["gone", "t"]).search_problems.is_empty()

  result = forecast(["t/older"], ["t", "gone"])
  expect result.totals == Totals { private: folder_bytes, shared: 512 }
    and result.warnings.problems.is_empty()
  expect result.search_problems == [
    Problem { path: "t/closed", reason: :failed(:denied) },
    Problem { path: "gone", reason: :failed(:missing) },
  ]
}

test "the search goes down into the disk that the selection is on" {
  for name in ["disk/old/other", "disk/new/other"] { make_file(0, [name]) }
  Fs.mount("disk")
  make_file(512, ["disk/old/a", "disk/new/a"])
  expect forecast(["disk/old"], ["."]).kept[0].other_links == ["./disk/new/a"]
}

// A plugged-in disk is mounted like this, under /run.
test "the search gets to the selection's disk when that's mounted on another" {
  for name in ["run/usb/old/other", "run/usb/new/other"] { make_file(0, [name]) }
  for point in ["run", "run/usb"] { Fs.mount(point) }
  Fs.write_file("/proc/self/mountinfo", "2 1 0:5 / /here/run rw\n3 2 8:2 / /here/run/usb rw\n")
  make_file(512, ["run/usb/old/a", "run/usb/new/a"])
  expect forecast(["run/usb/old"], ["."]).kept[0].other_links == ["./run/usb/new/a"]
}

test "a folder that vanishes ahead of the search matters only if a link is missing" {
  make_file(512, ["old/f", "new/f"])
  io.make_folders("t")
  searched: List<Path> = each(["t"], ["t", "new"])
  list_next([("f", :file)])    // in old
  list_next([("z", :folder)])  // in t
  result = forecast(["old"], searched)
  expect result.totals == Totals { private: folder_bytes, shared: 512 }
    and result.warnings.problems.is_empty()
  expect result.search_problems
    == if searched.size == 1 { [Problem { path: "t/z", reason: :failed(:missing) }] } else { [] }
}
