// Walks folders on the disk, and reports each link in them once, even if the folders overlap.
// Symbolic links aren't followed, and mount points are left out.
import file_details
import file_trees
import io
import system { FileTime, FsError }
import tasks
import unix { Metadata }
import ./mounts { MountTable }
import ./tally { ByteCount, FileId, Link, Status, Tally }
import ./trail { Trail }

const block_bytes = 512   // the unit of st_blocks, on every file system
const kernel_tick = 25ms  // The clock for file times moves every 10 ms at worst, and may be late.

// Each `enter` is matched by a `leave`, and the steps between them belong to that folder. A path
// begins with the top folder, spelled as the user gave it.
pub type Step =
  | enter(path: Trail, own_blocks: Link)
  | file(path: Trail, link: Link)  // anything that isn't a folder
  | unreadable                     // the folder itself, or an entry in it
  | leave

pub spec fn links_in(steps: [Step]) -> [Link] {
  steps.flat_map(step => match step {
    :enter(_, link) | :file(_, link) => [link]
    :unreadable | :leave => []
  })
}

pub spec fn is_all_read(steps: [Step]) -> Bool {
  every step in steps { step is not :unreadable }
}

// Whether the tally has the links of these steps and no others, and knows if any was unreadable.
pub spec fn is_tally_of(tally: Tally, steps: [Step]) -> Bool {
  tally.links == links_in(steps) and tally.is_all_read == is_all_read(steps)
}

pub data Problem { path: Text, reason: FsError }

pub type Walker {
  pub readonly problems: List<Problem> = [],
  pub wanted_devices: Set<Int> = Set(),  // a mounted folder on one of these is entered after all
  mounts: MountTable,
  mount_points: List<(FileId?, Text)> = [],  // those left out. Some can't be examined.
  tops: Set<FileId> = Set(),
  walk_number: Int = 0,
  visited: Map<FileId, Int> = Map(),  // the number of the walk that entered each folder
  open_folders: List<OpenFolder> = [],
}

type OpenFolder { path: Frozen<Trail>, last_found: Text = "" }

pub fn Walker.new() -> Walker { Walker { mounts: MountTable.read() } }

// The mount points that walks have passed by, unless they had a walk of their own.
pub fn Walker.mounts_left_out(self) -> List<Text> {
  @mount_points.filter_map(((id, path)) => if id is some(top) and @tops.has(top) {
    none
  } else {
    path
  })
}

// The mount points below `top` that have a wanted disk. A walk of `top` misses those that lie
// behind another disk, or in a folder that an earlier walk went through. What can't be told is a
// problem.
pub fn Walker.wanted_disks_below(edit self, top: Path) -> List<Path> {
  points = @mounts.points_below(io.Folder.open_to_read(top)) catch e {
    @problems.push(Problem { path: top.display(), reason: e.reason })
    return []
  }

  var disks = List<Path>()
  for point in points {
    path = top.inside(system.decode_file_name(point)) else continue  // It's mounted on / itself.
    found = file_details.metadata(path, follow: false) catch e {
      @problems.push(Problem { path: path.display(), reason: e.reason })
      continue
    }

    if found is some(metadata) and @is_wanted(metadata) { disks.push(path) }
  }

  disks
}

fn Walker.is_wanted(self, metadata: Metadata) -> Bool {
  metadata.kind is :folder and @wanted_devices.has(metadata.device)
}

// Returns the problems so far, and forgets them.
pub fn Walker.take_problems(edit self) -> List<Problem> { replace(edit @problems, []) }

// Walks `top`, apart from the folders that this walker has already been through. Fails if `top`
// isn't a folder. What can't be read is a step and a problem, and not a failure.
pub fn Walker.walk<E>(edit self, top: Path, visit: fn(Step) fails E) {
  // A later walk still knows every folder that an earlier one entered.
  claim every folder, _ in old @visited { @visited.has(folder) }

  trail = Trail.top(top.display())
  (metadata, opened) = open_top(top)
  if @visited.has(id_of(metadata)) { return }

  own_blocks = link_of(metadata) else fail io.error(top, :too_large)
  @tops.add(own_blocks.file)
  @walk_number += 1
  @open_folders.clear()  // `visit` may have ended the last walk by failing.
  @enter(trail, own_blocks, visit)
  match opened {
    :open(folder) => @walk_below(folder, metadata.device, visit) catch io.Error(e) {
      @leave_until(1, visit)
      @report(trail, e.reason, visit)
    }
    :unreadable(reason) => @report(trail, reason, visit)
  }

  @leave_until(0, visit)
}

type Opened = open(io.Folder) | unreadable(FsError)

// The metadata is that of the folder that was opened, if one was. Its name may have just passed to
// a folder whose links were already counted, or opening it may have mounted a disk there.
fn open_top(top: Path) -> (Metadata, Opened) {
  named = file_details.metadata(top, follow: true) else fail io.error(top, :missing)
  if named.kind is not :folder { fail io.error(top, :not_folder) }

  folder = io.Folder.open_to_read(top) catch e { return (named, :unreadable(e.reason)) }
  metadata = file_details.metadata_of(folder) catch e { return (named, :unreadable(e.reason)) }
  (metadata, :open(folder))
}

fn Walker.walk_below<E>(edit self, top: io.Folder, device: Int, visit: fn(Step) fails E) {
  bounds = Bounds.new(device, @mounts.points_below(top))

  file_trees.walk_in(top, entry => {
    // The library has no :leaving for a folder that fails, so depths say when a folder is done.
    if entry.event is :leaving(_) { return :enter }

    edit folder = @open_folders[entry.depth - 1]
    path = Trail.inside(folder.path, system.decode_file_name(entry.name))

    // A listing may repeat a name that was replaced meanwhile. Names come in order.
    if entry.event is :found(_) {
      if path.name == folder.last_found { return :skip }
      folder.last_found = path.name
    }

    // A folder that fails after it was entered stays open, so that it's the one that's marked.
    is_open = entry.event is :failed(_) and @open_folders.get(entry.depth)?.path.name == path.name
    @leave_until(if is_open { entry.depth + 1 } else { entry.depth }, visit)
    @examine(entry, path, bounds, visit) catch io.Error(e) {
      if bounds.is_in_table(entry.relative_path) and not is_open {
        @mount_points.push((none, path.text()))
      } else {
        @report(path, e.reason, visit)
      }

      :skip
    }
  })
}

fn Walker.examine<E>(
  edit self,
  entry: file_trees.WalkEntry,
  path: Trail,
  bounds: Bounds,
  visit: fn(Step) fails E,
) -> file_trees.WalkAction {
  if entry.event is :failed(reason) { fail file_trees.error_at(entry, reason) }

  // An entry that was removed since the listing holds no space.
  metadata = settled_metadata_of(entry) else return :skip
  is_folder = metadata.kind is :folder
  if is_folder != (entry.event is :found(:folder)) { fail file_trees.error_at(entry, :changed) }

  if bounds.is_mount_point(entry.relative_path, metadata) and not @is_wanted(metadata) {
    @mount_points.push((id_of(metadata), path.text()))
    return :skip
  }

  link = link_of(metadata) else fail file_trees.error_at(entry, :too_large)
  if not is_folder {
    visit(:file(path, link))
    return :skip
  }

  if @visited.get(link.file) is some(earlier_walk) {
    // One walk meets a folder twice if it was moved meanwhile, or by a bind mount of a wanted disk.
    // A search has seen its links either way.
    if earlier_walk == @walk_number and not @is_wanted(metadata) {
      fail file_trees.error_at(entry, :changed)
    }

    return :skip
  }

  @enter(path, link, visit)
  :enter
}

// A link that's renamed and met again is noticed by its file's time of change. But a second change
// in the same tick leaves that time alone. So this waits out the tick, and sees that the link is
// still here. It returns the first metadata, which then differs from any later if the file changed.
fn settled_metadata_of(entry: file_trees.WalkEntry) -> Metadata? {
  asked_at = Clock.now()
  metadata = try file_trees.metadata_of(entry)
  if metadata.kind is :folder or metadata.links <= 1 { return metadata }

  wait = wait_to_settle(metadata.changed, asked_at) else return metadata
  _ = tasks.sleep(wait)
  if id_of(try file_trees.metadata_of(entry)) == id_of(metadata) { metadata } else { none }
}

// Returns none if the tick of `changed` is over. So it does for a time far ahead, which is by some
// other clock.
fn wait_to_settle(changed: FileTime, now: Moment) -> Duration? {
  // A file never holds up the walk for long, whatever its time.
  claim if result is some(wait) { wait <= 3s }

  // Some disks keep only whole seconds.
  tick = if changed.subsecond_nanos == 0 { 1s + kernel_tick } else { kernel_tick }
  wait = tick - (now - changed.moment())
  if 0s < wait <= tick + 1s { wait } else { none }
}

fn Walker.enter<E>(edit self, path: Trail, own_blocks: Link, visit: fn(Step) fails E) {
  // No folder is entered twice, however the folders that are walked overlap.
  proved require not @visited.has(own_blocks.file)
  claim every folder: FileId {
    @visited.has(folder) == (folder == own_blocks.file or (old @visited).has(folder))
  }

  @visited[own_blocks.file] = @walk_number
  @open_folders.push(OpenFolder { path: Frozen.of(path) })
  visit(:enter(path, own_blocks))
}

// Leaves folders until just `open_count` are open.
fn Walker.leave_until<E>(edit self, open_count: Size, visit: fn(Step) fails E) {
  while @open_folders.size > open_count {
    _ = @open_folders.pop()
    visit(:leave)
  }
}

fn Walker.report<E>(edit self, path: Trail, reason: FsError, visit: fn(Step) fails E) {
  @problems.push(Problem { path: path.text(), reason })
  visit(:unreadable)
}

// Where one walk's file system ends.
data Bounds { device: Int, mount_points: Set<List<u8>>, longest_point: Size }

fn Bounds.new(device: Int, take mount_points: Set<List<u8>>) -> Bounds {
  longest_point = mount_points.map(point => point.size).max() else 0
  Bounds { device, mount_points, longest_point }
}

// Testing the size first saves hashing the whole of a deep path.
fn Bounds.is_in_table(self, relative_path: [u8]) -> Bool {
  relative_path.size <= @longest_point and @mount_points.has(relative_path)
}

// Only a folder's device counts, since an overlay gives each file that of the layer it's in.
fn Bounds.is_mount_point(self, relative_path: [u8], metadata: Metadata) -> Bool {
  @is_in_table(relative_path) or (metadata.kind is :folder and metadata.device != @device)
}

fn id_of(metadata: Metadata) -> FileId { FileId { device: metadata.device, inode: metadata.inode } }

// Returns none if the file system reports an impossible number of blocks.
fn link_of(metadata: Metadata) -> Link? {
  // A size is the blocks that are allocated, whatever the file's length.
  claim (result is not none) == (0 <= metadata.blocks * 512 <= Int.max_value())
  claim if result is some(link) { link.status.bytes == metadata.blocks * 512 }

  // A file's identity, links and time of change are those that the system gave.
  claim if result is some(link) {
    link.file == FileId { device: metadata.device, inode: metadata.inode }
      and link.status.changed == metadata.changed
      and link.status.link_count == if metadata.kind is :folder { 1 } else { metadata.links }
  }

  bytes = try ByteCount.of(try metadata.blocks.checked_mul(block_bytes))

  // A folder's count includes `.` and its subfolders' `..`, which don't keep it alive.
  link_count = if metadata.kind is :folder { 1 } else { metadata.links }
  Link { file: id_of(metadata), status: Status { bytes, link_count, changed: metadata.changed } }
}
