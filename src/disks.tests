// Builds trees on a fake disk, which allocates files in 512-byte blocks.
import file_details
import io
import system { FileKind }
import unix { Entry, FileInfo }

pub const folder_bytes = 4096  // what the fake disk allocates for a folder

pub fn at(name: Str) -> Path {
  here: Path = "."
  here.inside(name) else panic("a test's paths are relative")
}

fn make_parent(name: Str) {
  if name.cut_last('/') is (folder, some(_)) { io.make_folders(at(folder)) }
}

// Makes one file, with a hard link for each name.
pub fn make_file(bytes: Size, names: [Str]) {
  for name in names { make_parent(name) }
  io.save(at(names[0]), List.filled(bytes, u8('x')))
  for name in names[1..] { file_details.make_hard_link(at(names[0]), at(name)) }
}

pub fn device_of(path: Path) -> Int {
  file_details.metadata(path, follow: false)?.device else panic("the test made this path")
}

// Makes this the next listing, whatever is on the disk.
pub fn list_next(entries: [(Str, FileKind)]) {
  listing = entries.map(((name, kind)) => Entry { name: copy name.bytes, kind })
  FileInfo.read_names.answer_next(:ok(listing))
  FileInfo.read_names.answer_next(:ok([]))
}
