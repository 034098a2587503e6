// Finds mount points from the kernel's table. A device number can't show them all: a bind mount may
// be on the same device, and one of a file looks just like a link that the file doesn't have.
import io
import system { FsError, OpenFile }
import unix { FileInfo }

// `parent` is the id of the mount that this one is attached to.
data Mount { id: Int, parent: Int, point: List<u8> }

pub type MountTable {
  mounts: List<Mount>,
  pub readonly failure: io.Error? = none,  // why it couldn't be read
}

// The table is empty where there's no /proc to read, as in a bare chroot.
pub fn MountTable.read() -> MountTable {
  path: Path = "/proc/self/mountinfo"
  text = io.read(path) catch e {
    if e.reason is not :missing | :not_folder | :denied { fail e }
    return MountTable { mounts: [], failure: e }
  }

  parse(text) else fail io.error(path, :invalid)
}

// Where the kernel says that a file or a folder is, in the table's terms. A file has the mount of
// the folder that it's in.
pub type Location = known(real_path: List<u8>, mount_id: Int?) | unknown(FsError)

pub fn locate(handle: OpenFile) -> Location {
  real_path = match FileInfo.real_path_of(handle) {
    :ok(path) => system.raw_name_bytes(path)
    :failed(reason) => return :unknown(reason)
  }

  :known(real_path, if FileInfo.id_of(handle) is :ok(identity) { identity.mount } else { none })
}

// `parent` is the folder that the file is in. The file itself isn't opened.
pub fn locate_file(path: Path, parent: OpenFile) -> Location {
  match locate(parent) {
    :known(_, mount_id) => {
      real_path = io.real_path(path) catch e { return :unknown(e.reason) }
      :known(system.raw_name_bytes(real_path), mount_id)
    }
    :unknown(reason) => :unknown(reason)
  }
}

// Returns the mount points below `top`, as paths from there.
pub fn MountTable.points_below(self, top: io.Folder) -> Set<List<u8>> {
  if @mounts.is_empty() { return Set() }
  match locate(top.handle) {
    :known(real_path, mount_id) => @points_inside(real_path, mount_id)
    :unknown(reason) => fail top.error("", reason)
  }
}

// Whether the file at `location` is mounted there. Fails with the reason if that can't be told.
pub fn MountTable.has_point(self, location: Location) -> Bool {
  if @mounts.is_empty() { return false }
  match location {
    :known(real_path, mount_id) => @mounts.any(
      mount => mount.point == real_path and (mount_id is none or mount_id == mount.parent)
    )
    :unknown(reason) => fail reason
  }
}

// Whether `location` is on a mount that this process doesn't have. In a chroot, the table has the
// root's mount only as the parent of others.
pub fn MountTable.is_foreign(self, location: Location) -> Bool {
  :known(_, some(id)) = location else return false
  not @mounts.is_empty() and not @mounts.any(mount => mount.id == id or mount.parent == id)
}

// The table also has mounts that later ones have covered. The folder's own mount tells them apart,
// if the kernel is new enough to give it.
fn MountTable.points_inside(self, folder: [u8], mount_id: Int?) -> Set<List<u8>> {
  prefix = if folder.ends_with("/") { copy folder } else { concat([folder, "/"]) }
  var below = @mounts.filter(mount => mount.point.starts_with(prefix))
  if mount_id is some(id) { below = attached_to(id, below) }

  Set.of(below.map(mount => copy mount.point[prefix.size..]))
}

// Those that are attached to the mount `id`, or to one another from there, since a search goes into
// some of them. The table may list a mount before its parent.
fn attached_to(id: Int, mounts: [Mount]) -> List<Mount> {
  var reached = Set.of([id]), size_before = 0
  while reached.size > size_before {
    size_before = reached.size
    for mount in mounts {
      if reached.has(mount.parent) { reached.add(mount.id) }
    }
  }

  mounts.filter(mount => reached.has(mount.parent))
}

// Each line begins "ID PARENT DEVICE ROOT POINT". See proc_pid_mountinfo(5).
fn parse(text: [u8]) -> MountTable? {
  var mounts = List<Mount>()
  for line in text.split('\n') {
    if line.is_empty() { continue }
    [id, parent, _, _, point, ..] = line.split(' ').list() else return none
    mounts.push(Mount { id: try id.to_int(), parent: try parent.to_int(), point: unescape(point) })
  }

  MountTable { mounts }
}

// The kernel escapes just these four. The backslash is last, so that it can't start a new escape.
fn unescape(field: [u8]) -> List<u8> {
  field.replace(`\040`, " ").replace(`\011`, "\t").replace(`\012`, "\n").replace(`\134`, `\`)
}
