// Builds trees on a fake disk, which allocates 512-byte blocks, and 4,096 bytes for a folder.
import file_details
import io

pub fn at(name: Str) -> Path {
  here: Path = "."
  here.inside(name) else panic("a test's paths are relative")
}

fn make_parent(name: Str) {
  if name.cut_last('/') is (folder, some(_)) { io.make_folders(at(folder)) }
}

// Makes one file, with a hard link for each name.
pub fn make_file(bytes: Size, names: [Str]) {
  for name in names { make_parent(name) }
  io.save(at(names[0]), List.filled(bytes, u8('x')))
  for name in names[1..] { file_details.make_hard_link(at(names[0]), at(name)) }
}

pub fn device_of(path: Path) -> Int {
  file_details.metadata(path, follow: false)?.device else panic("the test made this path")
}
