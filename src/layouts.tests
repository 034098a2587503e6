// Tries every way of mounting disks on the folders that lead to a tree.
import file_details
import io
import system { FakeDisk }
import ./disks { at, folder_bytes, make_file }
import ./removal
import ./skipped { Problem }
import ./survey
import ./tally { Totals }

with Fs, Disk, FileInfo, FileControl = FakeDisk.new()

const nested = ["a", "a/b", "a/b/c"]

// Returns the folders that it mounted.
fn mount_some() -> List<Text> {
  var points = List<Text>(), mountinfo = ""
  for folder in nested {
    io.make_folders(at(folder))
    if each(false, true) {
      Fs.mount(folder)
      points.push(folder)
      mountinfo.add("{points.size + 1} {points.size} 8:{points.size} / /here/{folder} rw\n")
    }
  }

  Fs.write_file("/proc/self/mountinfo", mountinfo)
  points
}

test "a search from above names every link that survives, whatever is mounted on the way" {
  points = mount_some()
  make_file(512, ["a/b/c/old/f", "a/b/c/new/f"])

  // Selecting a folder further up takes the other link too, unless a mount is in between.
  also = each("a/b/c/old", "a", "a/b")
  survives = also == "a/b/c/old" or points.any(point => point.size > also.size)
  forecast = removal.forecast(["a/b/c/old", at(also)], ["."])
  expect forecast.kept.flat_map(file => file.other_links)
    == if survives { ["./a/b/c/new/f"] } else { [] }
  expect forecast.search_problems.is_empty()
}

test "what's mounted never changes a total, whether or not it can be examined" {
  points = mount_some()
  [first, ..] = points else return
  if each(false, true) { Fs.denied = [points[each(0..points.size)]] }

  // These are "." and the folders down to the first mount point. /proc is outside them.
  expected = Totals { private: folder_bytes * (first.count("/") + 1) }
  found = survey.survey(".")
  expect found.rows[0].totals == expected and found.warnings.mounts_left_out == ["./{first}"]
  expect removal.forecast(["."], []).totals == expected
}

test "a mount point that can't be examined is reported once, if a link may be there" {
  points = mount_some()
  [.., last] = points else return
  make_file(512, ["old/f", "elsewhere/f"])
  Fs.denied = [last]
  expect removal.forecast(["old"], ["a"]).search_problems
    == [Problem { path: last, reason: :failed(:denied) }]
}

test "a wanted disk that can't be listed is reported, wherever it's mounted" {
  _ = mount_some()
  make_file(512, ["a/b/c/old/f", "a/b/c/new/f"])
  file_details.chmod("a/b/c", 0o100)
  expect removal.forecast(["a/b/c/old"], ["."]).search_problems
    == [Problem { path: "./a/b/c", reason: :failed(:denied) }]
}
