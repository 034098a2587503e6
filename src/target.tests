import system { FakeDisk }
import ./disks { make_file }

with Fs, Disk, FileInfo, FileControl = FakeDisk.new()

fn named(path: Path) -> NamedFile {
  :file(file) = examine(path) else panic("the test names a file")
  file
}

test "a file has its blocks, its count of links and my spelling, and its folder isn't listed" {
  make_file(513, ["a/f", "b/f"])
  file_details.chmod("a", 0o100)
  file = named("b/../a/f")
  expect file.path.display() == "b/../a/f"
  expect file.look_up().blocks == 2 and file.look_up().links == 2
  expect examine("b") is :folder(_)
  expect FileInfo.read_names.calls.is_empty() and FileInfo.read_folder.calls.is_empty()
}

test "every path to one name has the same slot, and each other link has its own" {
  make_file(1, ["a/f", "a/F", "b/f"])
  file_details.make_symlink("a", "alias")
  paths: [Path] = ["./a/f", "a//f", "b/../a/f", "alias/f", "/here/a/f"]
  for path in paths { expect named(path).slot == named("a/f").slot }
  expect named("a/F").slot != named("a/f").slot and named("b/f").slot != named("a/f").slot
}

test "on a disk that ignores case, two spellings of one name have the same slot" {
  Fs.ignores_case = true
  make_file(1, ["a/f", "a/g"])
  expect named("A/F").slot == named("a/f").slot and named("a/G").slot != named("a/f").slot
}

test "a file has the same slot without /proc" {
  make_file(1, ["a/f"])
  usual = named("a/f").slot
  FileInfo.real_path_of.answer_next(:failed(:unsupported))
  expect named("a/f").slot == usual
}

test "a file isn't refused if the system can't say whether I may read it" {
  make_file(1, ["a/f"])
  FileInfo.check_access.answer_next(:unsupported)
  expect examine("a/f") is :file(_)
}

test "anything but a folder or a regular file that may be read is refused, by its name" {
  for name in ["a/f", "secret", "closed/f"] { make_file(1, [name]) }
  file_details.make_symlink("a/f", "latest")
  file_details.make_symlink("nowhere", "dangling")
  file_details.make_pipe("p", 0o600)
  file_details.chmod("secret", 0o200)
  file_details.chmod("closed", 0o400)
  refusals: [(Path, system.FsError)] = [
    ("latest", :link),
    ("dangling", :link),
    ("p", :not_file),
    ("/dev/null", :not_file),
    ("secret", :denied),
    ("closed/f", :denied),
    ("a/f/", :not_folder),
    ("a/f//", :not_folder),
    ("a/f/.", :missing),
    ("a/gone", :missing),
  ]

  for (path, reason) in refusals {
    _ = examine(path) catch e {
      expect e == io.error(path, reason)
      continue
    }

    panic("{path} was taken")
  }
}

test "a folder that's mounted by being looked into isn't taken for another" {
  make_file(1, ["disk/f"])
  unmounted = file_details.metadata("disk", follow: false) else panic("it was just made")
  Fs.mount("disk")
  FileInfo.stat.answer_next(:ok(unmounted))
  examine("disk").confirm()
}

test "something of another kind doesn't pass for what had its inode number" {
  make_file(1, ["a/f"])
  path = each<Path>("a", "a/f")
  target = examine(path)
  var metadata = file_details.metadata(path, follow: false) else panic("it was just made")
  metadata.kind = :link
  FileInfo.stat.answer_next(:ok(metadata))
  expect target.confirm() fails io.Error { reason: :changed, .. }
}
