import system { FakeDisk }
import unix { FileIdentity }
import ./disks { make_file }

with Fs, Disk, FileInfo, FileControl = FakeDisk.new()

fn build() {
  make_file(1, ["a/b/f"])
  io.make_folders("/hereafter/x")
  file_details.make_symlink("a", "alias")
  file_details.make_symlink("/hereafter", "a/away")
}

fn spelled(path: Path) -> Text { for_rm(path, MountTable.read()) }

test "a direct path is left as it is" {
  build()
  path = each<Path>("a", "a/", "./a//b/f", "/here/a/b/", "//here//a", "/here", "/")
  expect spelled(path) == path.display()
}

test "an indirect path is made real, and is from the root unless it's below the working folder" {
  build()
  spellings: [(Path, Str)] = [
    ("alias/b/f", "a/b/f"),
    ("/here/alias/b/", "a/b"),
    ("/here/a/.", "a"),
    ("../here/a", "a"),
    ("a/away/x", "/hereafter/x"),
    (".", "/here"),
    ("./", "/here"),
    ("a/..", "/here"),
    ("..", "/"),
  ]

  for (path, real) in spellings { expect spelled(path) == real }
}

test "the root can be the working folder" {
  build()
  real = each("/", "/a")
  Disk.real_path.answer_next(:ok(real))
  Disk.real_path.answer_next(:ok("/"))
  expect spelled("a/.") == if real == "/" { "/" } else { "a" }
}

test "nothing is below a working folder that has gone" {
  build()
  Disk.real_path.answer_next(:ok("/here/a"))
  Disk.real_path.answer_next(:failed(:missing))
  expect spelled("a/.") == "/here/a"
}

test "a real path that can't be worked out matters only where it's needed" {
  build()
  Disk.real_path.answer_next(:failed(:invalid))
  expect spelled("a/b/f") == "a/b/f"
  expect spelled("alias/b/f") fails io.Error { path: "alias/b/f", reason: :invalid, .. }
}

test "a path into a container is refused, even if its real path there is in use here" {
  build()
  Fs.write_file("/proc/self/mountinfo", "2 1 0:5 / /proc rw\n")
  for mount in [1, 2, 9] {
    FileInfo.id_of.answer_next(:ok(FileIdentity { mount, created: none }))
  }

  expect spelled("a/away/x") == "/hereafter/x" and spelled("a/away/x") == "/hereafter/x"

  Disk.real_path.answer_next(:ok(each("/hereafter", "/here/a")))
  expect spelled("a/away/x") fails io.Error { reason: :unsupported, .. }
}

test "without /proc a direct path from the root is left as it is, and one by a link is refused" {
  build()
  for _ in 0..3 { Disk.real_path.answer_next(:failed(:missing)) }
  FileInfo.stat.answer_next(:failed(:denied))  // as package.stet has it for the first folder
  expect spelled("/here/a/b/f") == "/here/a/b/f"
  expect spelled("/here/alias/b/f") fails io.Error { path: "/here/alias/b/f", .. }
}
