// A walk's place in a tree: the folders from the top down to the current one, and the entries that
// each has left. Every entry that was listed is given once, or else `next_entry` fails.
//
// std's file_trees can't do this job, since it silently leaves out a folder that has gone.
import file_details
import io
import system { FsError }
import unix { FileInfo, Metadata }
import ./links { FileId, id_of }
import ./trail { Trail }

// Each level costs more than the last, since the runtime checks whole paths against package.stet.
const max_levels = 4096
const max_path_bytes = 32_768

// A tree can be deeper than the number of files that a process may have open. So only the nearest
// folders stay open, and a few above them from which to find the others again.
const nearest_kept = 64
const kept_interval = 512

// What an entry was when its folder was listed.
pub type Listed =
  | folder(FileId)
  | other
  | lost(FsError)  // a folder, or possibly one, that couldn't be examined

pub data Entry { name: List<u8>, listed: Listed }

type Level {
  path: Frozen<Trail>,
  path_size: Size,  // of its path from the top
  id: FileId,
  handle: io.Folder?,
  entries: List<Entry>,  // those still to come, with the next one last
}

pub type Descent {
  levels: List<Level> where it.size > 0,
  pub readonly relative_path: List<u8> = [],  // of the latest entry, from the top
}
  // No folder that's too deep is ever the current one, so nothing in it is examined.
  claim @levels.size - 1 <= 4096
  claim every level in @levels { level.path_size <= 32_768 }

pub fn Descent.new(take top: io.Folder, take path: Trail, id: FileId) -> Descent {
  entries = list(top)
  Descent { levels: [Level { path: Frozen.of(path), path_size: 0, id, handle: top, entries }] }
}

// How many levels the current folder is below the top.
pub fn Descent.depth(self) -> Size { @levels.size - 1 }

pub fn Descent.path(self) -> Frozen<Trail> { @levels[@depth()].path }

pub fn Descent.folder_id(self) -> FileId { @levels[@depth()].id }

// Returns none when the current folder has no more. Fails if the folder can't be found again, and
// then its other entries are dropped.
pub fn Descent.next_entry(edit self) -> Entry? {
  depth = @depth()
  entry = try @levels[depth].entries.pop()
  if @levels[depth].handle is none {
    @reopen() catch e {
      @levels[depth].entries.clear()
      fail e
    }
  }

  @relative_path.truncate(@levels[depth].path_size)
  if depth > 0 { @relative_path.push('/') }
  @relative_path.extend(entry.name)
  entry
}

// Returns none if the current folder has no such entry any more.
pub fn Descent.metadata_of(self, name: Str) -> Metadata? {
  file_details.metadata_in(@handle_at(@depth()), name)
}

// Opens a subfolder of the current folder. Fails if something else now has its name.
pub fn Descent.open(edit self, name: Str, id: FileId) -> (io.Folder, Metadata) {
  claim if succeeds { id_of(result.1) == id }

  @open_in(@depth(), name, id)
}

// Whether the latest entry, if it's a folder, is past the limit.
pub fn Descent.is_too_deep(self) -> Bool {
  @depth() + 1 > max_levels or @relative_path.size > max_path_bytes
}

// Lists the latest entry, which is open as `folder`, and makes it the current folder.
pub fn Descent.go_down(edit self, take folder: io.Folder, take path: Trail, id: FileId) {
  proved require not @is_too_deep()

  entries = list(folder)
  path_size = @relative_path.size
  @levels.push(Level { path: Frozen.of(path), path_size, id, handle: folder, entries })
  if @depth() > nearest_kept { @close_if_spare(@depth() - nearest_kept) }
}

// Returns false at the top.
pub fn Descent.go_up(edit self) -> Bool {
  if @levels.size == 1 { return false }
  _ = @levels.pop()
  true
}

fn Descent.handle_at(self, depth: Size) -> read io.Folder {
  @levels[depth].handle else panic("a folder is reopened before its entries are used")
}

fn Descent.close_if_spare(edit self, depth: Size) {
  if depth <= @depth() - nearest_kept and depth % kept_interval != 0 {
    @levels[depth].handle = none
  }
}

fn Descent.reopen(edit self) {
  nearest =
    @levels.find_last_where(level => level.handle is not none) else panic("the top stays open")
  for depth in nearest + 1..@levels.size {
    (folder, _) = @open_in(depth - 1, @levels[depth].path.name, @levels[depth].id)
    @levels[depth].handle = folder
    @close_if_spare(depth - 1)
  }
}

fn Descent.open_in(edit self, depth: Size, name: Str, id: FileId) -> (io.Folder, Metadata) {
  claim if succeeds { id_of(result.1) == id }

  folder = @handle_at(depth).subfolder(name) catch e {
    // If the process may open no more, the highest folder that can be spared makes room.
    if e.reason is not :too_many or depth == 0 { fail e }
    spare = @levels[1..depth].find_where(level => level.handle is not none) else fail e
    @levels[1 + spare].handle = none
    return @open_in(depth, name, id)
  }

  metadata = file_details.metadata_of(folder)
  if id_of(metadata) != id { fail folder.error("", :changed) }
  (folder, metadata)
}

// Returns the entries in reverse order of their names.
fn list(folder: io.Folder) -> List<Entry> {
  var entries = List<Entry>()
  loop {
    // `read_folder` would refuse a folder that may be read but not searched, even an empty one.
    batch = match FileInfo.read_names(folder.handle, start: false) {
      :ok([]) => break
      :ok(found) => found
      :failed(reason) => fail folder.error("", reason)
    }

    for found in take batch {
      listed = identify(folder, found)
      entries.push(Entry { name: take found.name, listed })
    }
  }

  entries.sort_by(entry => entry.name[..])

  // A listing may repeat a name that was replaced meanwhile. The first folder to have it stays.
  for i in reverse 1..entries.size {
    is_ahead_of_folder = entries[i - 1].listed is :other and entries[i].listed is not :other
    if is_ahead_of_folder and entries[i - 1].name == entries[i].name { entries.swap(i - 1, i) }
  }

  entries.dedup_by(entry => entry.name[..])
  entries.reverse()
  entries
}

// A subfolder is identified at once, so that another can't pass for it by taking its name. Some
// disks list no kinds, and there any entry may be a folder.
fn identify(folder: io.Folder, entry: unix.Entry) -> Listed {
  if entry.kind is not :folder | :unknown { return :other }

  name = system.decode_file_name(entry.name)
  found = file_details.metadata_in(folder, name) catch e { return :lost(e.reason) }
  metadata = found else return :lost(:missing)
  if metadata.kind is :folder { return :folder(id_of(metadata)) }
  if entry.kind is :folder { :lost(:changed) } else { :other }
}
