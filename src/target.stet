// Finds out what an argument of `free` or `plan` stands for, or refuses it.
import file_details
import io
import system { OpenFile }
import unix { FileInfo, Metadata }
import ./links { FileId, id_of }
import ./mounts { Location, locate_file }

// Something to remove, as it was at the start.
pub type Target = folder(NamedFolder) | file(NamedFile)

pub fn Target.path(self) -> Path {
  match self {
    :folder(folder) => folder.path
    :file(file) => file.path
  }
}

// Tells a target from every other, however its path is spelled.
pub type TargetId = folder(FileId) | file(Slot)

pub fn Target.id(self) -> TargetId {
  match self {
    :folder(folder) => :folder(folder.id)
    :file(file) => :file(file.slot)
  }
}

// A file's own device may be that of a layer in an overlay, so this gives its folder's.
pub fn TargetId.device(self) -> Int {
  match self {
    :folder(id) => id.device
    :file(slot) => slot.folder.device
  }
}

pub data NamedFolder { path: Path, id: FileId }

// Its size and its links aren't kept, since they may change before its turn.
pub data NamedFile { path: Path, id: FileId, slot: Slot, location: Location }

// One name in one folder, which is what `rm` removes. A path can't stand for that, since many lead
// to it, and nor can the file's identity, which its other links share.
pub data Slot { folder: FileId, name: List<u8> }

pub fn examine(path: Path) -> Target {
  metadata = file_details.metadata(path, follow: false) else fail io.error(path, :missing)
  match metadata.kind {
    :folder => :folder(examine_folder(path, metadata))

    // Some calls spell the path in their own way when they fail.
    :file => :file(examine_file(path) catch e { fail io.error(path, e.reason) })

    // Removing a symbolic link frees nothing of what it leads to, so it can't stand for that.
    :link => fail io.error(path, :link)
    else => fail io.error(path, :not_file)
  }
}

// An automounter puts its disk there only when something looks inside. If that were left to the
// walk, the folder would seem to have been replaced. The walk reports one that can't be looked in.
fn examine_folder(path: Path, outside: Metadata) -> NamedFolder {
  inside = file_details.metadata("{path}/.", follow: false) catch _ { none }
  NamedFolder { path, id: id_of(inside else outside) }
}

fn examine_file(path: Path) -> NamedFile {
  if path.display().ends_with("/") { fail io.error(path, :not_folder) }
  given_name = path.name() else fail io.error(path, :changed)  // It ends in . or .. after all.

  parent = open_parent(path)
  folder = file_details.metadata_of(parent)
  id = id_of(metadata_in(parent, path))

  // Without /proc the system can't be asked. Nothing is read, so the totals are right either way.
  if FileInfo.check_access(path, :read) is :failed(reason) { fail io.error(path, reason) }

  // A disk that ignores case has several spellings of one name.
  location = locate_file(path, parent)
  name = if location is :known(real_path, _) and real_path.cut_last('/') is (_, some(last)) {
    copy last
  } else {
    given_name.bytes
  }

  NamedFile { path, id, slot: Slot { folder: id_of(folder), name }, location }
}

// Fails if the path is gone, or has come to stand for something else.
pub fn Target.confirm(self) {
  match self {
    :folder(folder) => folder.confirm()
    :file(file) => _ = file.look_up()
  }
}

// The kind matters too, since what's made next often gets the inode number of what was removed.
pub fn NamedFolder.confirm(self) {
  metadata = file_details.metadata(@path, follow: false) else fail io.error(@path, :missing)
  if metadata.kind is not :folder or id_of(metadata) != @id { fail io.error(@path, :changed) }
}

// Returns the file as it is now, or fails if something else has its path. Another of its links
// won't do, since removing that wouldn't remove the one that counted.
pub fn NamedFile.look_up(self) -> Metadata {
  parent = open_parent(@path)
  folder = file_details.metadata_of(parent) catch e { fail io.error(@path, e.reason) }
  metadata = metadata_in(parent, @path)
  is_same = metadata.kind is :file and id_of(metadata) == @id and id_of(folder) == @slot.folder
  if not is_same { fail io.error(@path, :changed) }
  metadata
}

// The handle is good for the one name, and can't list the folder.
pub fn open_parent(path: Path) -> OpenFile {
  match FileInfo.open_parent(path, :read) {
    :ok(handle) => handle
    :failed(reason) => fail io.error(path, reason)
  }
}

// Looks up the path's last name in `parent`, whatever has become of the folders above it.
fn metadata_in(parent: OpenFile, path: Path) -> Metadata {
  match FileInfo.stat(:in_parent(parent.id(), path), follow: false) {
    :ok(metadata) => metadata
    :failed(reason) => fail io.error(path, reason)
  }
}
