// Draws chains of folders that end on either side of the walk's limit, which is 4,096 levels and
// 32,768 bytes of path.
import io
import system { FakeDisk }
import ./disks { folder_bytes }
import ./removal
import ./report { problem_text }
import ./survey
import ./tally { Totals }

with Fs, Disk, FileInfo, FileControl = FakeDisk.new()

type NameSize = Int where 1 <= it <= 255

// What counts is a name's bytes on the disk, and not its characters or how they're shown.
type Name = plain(NameSize) | accented(NameSize) | not_utf8(NameSize)

// The fake disk is slow on long paths. test/deep.py has the chains that go far past the limit.
type FewNames = List<Name> where it.size <= 6

fn Name.bytes(self) -> List<u8> {
  match self {
    :plain(size) => List.filled(size, u8('n'))
    :accented(size) => concat(["é".repeat(size / 2), "n".repeat(size % 2)])
    :not_utf8(size) => List.filled(size, u8(0xff))
  }
}

// These take 32,511 bytes, so there's room for one more.
fn long_names() -> List<Name> { List.filled(127, Name.plain(255)) }

// Returns the last folder that it made.
fn add_folders(take top: io.Folder, names: [Name], has_files: Bool = true) -> io.Folder {
  var folder = top
  for name in names {
    text = system.decode_file_name(name.bytes())
    folder.make_folders(text, durable: false)
    folder = folder.subfolder(text)
    if has_files { folder.save("z", "x", durable: false) }
  }

  folder
}

// Nests the long names below t, and then these, which each have a file of 512 bytes.
fn make_chain(last_names: [Name]) -> io.Folder {
  add_folders(
    add_folders(io.Folder.open_or_create("t"), long_names(), has_files: false),
    last_names,
  )
}

// Returns the level of the first folder that's too deep.
fn first_too_deep(names: [Name]) -> Int? {
  var path = List<u8>()
  for index, name in names {
    path = if index == 0 { name.bytes() } else { concat([path, "/", name.bytes()]) }
    if index + 1 > 4096 or path.size > 32_768 { return index + 1 }
  }

  none
}

fn expected_totals(levels: Int, cut: Int?, level: Int) -> Totals {
  folders = (cut else levels) + 1 - level
  files = (cut else levels + 1) - max(level, 128)
  Totals { private: folder_bytes * folders + 512 * files, is_complete: cut is none }
}

test "every folder counts up to the first that's too deep, and nothing in that does" (
  last_names: FewNames,
  is_spelled_longer: Bool,
) {
  _ = make_chain(last_names)
  names = long_names() + last_names
  top: Path = if is_spelled_longer { "./t" } else { "t" }
  found = survey.survey(top)
  cut = first_too_deep(names)
  expect found.rows.map(row => row.totals)
    == List.filled_by((cut else names.size) + 1, level => expected_totals(names.size, cut, level))
  expect found.warnings.problems.map(problem => problem.path)
    == if cut is some(level) { [found.rows[level].path] } else { [] }
  expect found.warnings.problems.all(problem => problem_text(problem).ends_with("too deep"))
  expect removal.forecast([top], []).totals == expected_totals(names.size, cut, 0)
}

test "a path of exactly 32,768 bytes is within the limit, and one more isn't" {
  (size, is_complete) = each((254, true), (255, false))
  last: Name = each(:plain(size), :accented(size), :not_utf8(size))
  _ = make_chain([:plain(1), last])
  expect survey.survey("t", 0).rows[0].totals.is_complete == is_complete
}

// Returns how many times a survey of t examined or listed something.
fn survey_cost() -> Int {
  before = FileInfo.stat.calls.size + FileInfo.read_names.calls.size
  _ = survey.survey("t", 0)
  FileInfo.stat.calls.size + FileInfo.read_names.calls.size - before
}

test "what lies past the limit costs nothing" (beyond: FewNames) {
  too_deep = make_chain([:plain(255), :plain(1)])
  just_past = survey_cost()
  _ = add_folders(too_deep, beyond)
  expect survey_cost() == just_past
}

test "a mount point that's too deep is left out like any other" {
  _ = make_chain([:plain(255), :plain(1)])
  point = "t/{"{"n".repeat(255)}/".repeat(128)}n"
  Fs.write_file("/proc/self/mountinfo", "2 1 8:1 /x /here/{point} rw\n")
  found = survey.survey("t", 0)
  expect found.rows[0].totals.is_complete and found.warnings.mounts_left_out == [point]
}
