// Walks folders and named files, and reports each link among them once, even if they overlap.
// Symbolic links aren't followed, and mount points are left out.
import file_details
import io
import system { FsError }
import unix { Metadata }
import ./bounds { Bounds }
import ./descent { Descent, Entry }
import ./links { FileId, Link, id_of, link_of }
import ./mounts { MountTable }
import ./named_files { NamedFiles }
import ./settler { Settler }
import ./skipped { Reason, Skipped }
import ./step { Step }
import ./target { NamedFile, Target }
import ./trail { Trail }

pub type Walker {
  pub readonly mounts: MountTable,
  pub readonly starting_folders: List<FileId> = [],  // where each walk began, in order
  visited: Map<FileId, Size> = Map(),  // the number of the walk that entered each folder
  named_files: NamedFiles,
  settler: Settler = Settler.new(),
  pub skipped: Skipped = Skipped {},  // The walker only adds to this, for its caller to read.
}

// It has to know the named files from the start, since a folder's walk may get to one first. That a
// folder was entered wouldn't tell, as it may have been unreadable.
pub fn Walker.new(targets: [Target] = []) -> Walker {
  Walker { mounts: MountTable.read(), named_files: NamedFiles.new(targets) }
}

fn Walker.walk_number(self) -> Size { @starting_folders.size }

// Walks one of the targets that this walker was made with. Fails if it isn't what it was.
pub fn Walker.walk_target<E>(edit self, target: Target, visit: fn(Step) fails E) {
  claim every folder, _ in old @visited { @visited.has(folder) }
  claim every slot in old @named_files.met { @named_files.met.has(slot) }

  match target {
    :folder(folder) => {
      folder.confirm()
      @walk(folder.path, visit, expected: folder.id)
    }
    :file(file) => @meet_named_file(file, visit)
  }
}

fn Walker.meet_named_file<E>(edit self, file: NamedFile, visit: fn(Step) fails E) {
  (metadata, unsettled) =
    @settler.look(() => file.look_up()) else fail io.error(file.path, :changed)
  link = link_of(metadata, unsettled) else fail io.error(file.path, :too_large)
  trail = Trail.top(file.path.display())
  is_mount_point = @mounts.has_point(file.location) catch reason {
    return @report(trail, :failed(reason), visit)
  }

  if is_mount_point {
    @skipped.add_mount_point(trail, file.id)
  } else if not @named_files.met.has(file.slot) {
    @named_files.meet(file.slot, link, visit)
  }
}

// Walks `top`, apart from the folders and named files that this walker has already met. Fails if
// `top` isn't a folder, or isn't the expected one. What can't be read is a step and a problem, and
// not a failure. A mounted folder is left out, unless it's on one of `wanted_devices`.
pub fn Walker.walk<E>(
  edit self,
  top: Path,
  visit: fn(Step) fails E,
  expected: FileId? = none,
  wanted_devices: Set<Int> = Set(),
) {
  // A later walk still knows every folder and named file that an earlier one met.
  claim every folder, _ in old @visited { @visited.has(folder) }
  claim every slot in old @named_files.met { @named_files.met.has(slot) }

  trail = Trail.top(top.display())
  (metadata, opened) = open_top(top)
  if expected is some(id) and id_of(metadata) != id { fail io.error(top, :changed) }
  if @visited.has(id_of(metadata)) { return }

  own_blocks = link_of(metadata) else fail io.error(top, :too_large)
  @starting_folders.push(own_blocks.file)
  @enter(trail, own_blocks, visit)
  match take opened {
    :open(folder) => {
      bounds = Bounds.new(own_blocks.file.device, @mounts.points_below(folder), wanted_devices)
      @walk_below(Descent.new(folder, trail, own_blocks.file), bounds, visit)
    }
    :unreadable(reason) => fail failure_at(trail, reason)
  } catch io.Error(e) {
    @report(trail, :failed(e.reason), visit)
  }

  visit(:leave)
}

type Opened = open(io.Folder) | unreadable(FsError)

// The metadata is that of the folder that was opened, if one was. Its name may have just passed to
// a folder whose links were already counted, or opening it may have mounted a disk there.
fn open_top(top: Path) -> (Metadata, Opened) {
  named = file_details.metadata(top, follow: true) else fail io.error(top, :missing)
  if named.kind is not :folder { fail io.error(top, :not_folder) }

  folder = io.Folder.open_to_read(top) catch e { return (named, :unreadable(e.reason)) }
  metadata = file_details.metadata_of(folder) catch e { return (named, :unreadable(e.reason)) }
  (metadata, :open(folder))
}

fn Walker.walk_below<E>(edit self, take descent: Descent, bounds: Bounds, visit: fn(Step) fails E) {
  loop {
    next = descent.next_entry() catch e {
      @report(descent.path(), :failed(e.reason), visit)
      none
    }

    Entry { name, listed } = next else {
      if not descent.go_up() { return }
      visit(:leave)
      continue
    }

    path = Trail.inside(descent.path(), system.decode_file_name(name))
    match listed {
      :folder(id) => @meet_folder(edit descent, path, id, bounds, visit)
      :other => @meet_file(descent, path, bounds, visit)
      :lost(reason) => fail failure_at(path, reason)
    } catch io.Error(e) {
      if bounds.is_in_table(descent.relative_path) {
        @skipped.add_mount_point(path, none)
      } else {
        @report(path, :failed(e.reason), visit)
      }
    }
  }
}

fn Walker.meet_file<E>(
  edit self,
  descent: Descent,
  path: Trail,
  bounds: Bounds,
  visit: fn(Step) fails E,
) {
  // A file that was removed since the listing holds no space.
  (metadata, unsettled) = @settler.look(() => descent.metadata_of(path.name)) else return
  if metadata.kind is :folder { fail failure_at(path, :changed) }

  // Its device says nothing, since an overlay gives each file that of the layer it's in.
  if bounds.is_in_table(descent.relative_path) {
    return @skipped.add_mount_point(path, id_of(metadata))
  }

  link = link_of(metadata, unsettled) else fail failure_at(path, :too_large)
  slot = @named_files.find(descent.folder_id(), path.name) else return visit(:file(path, link))
  if @named_files.met.has(slot) {
    @skipped.add_overlap(path, :file(slot))
  } else {
    @named_files.meet(slot, link, visit)
  }
}

// Enters the folder that was listed as `id`. Fails if that has gone, since it may have been renamed
// with all that's in it.
fn Walker.meet_folder<E>(
  edit self,
  edit descent: Descent,
  path: Trail,
  id: FileId,
  bounds: Bounds,
  visit: fn(Step) fails E,
) {
  if bounds.leaves_out(id, descent.relative_path) { return @skipped.add_mount_point(path, id) }

  if @visited.get(id) is some(entered_by) {
    if entered_by != @walk_number() { return @skipped.add_overlap(path, :folder(id)) }

    // One walk meets a folder twice if it was moved meanwhile, or by a bind mount of a wanted disk.
    // A search has seen its links either way.
    if not bounds.is_wanted(id) { fail failure_at(path, :changed) }
    return
  }

  (metadata, opened) = open_subfolder(edit descent, path, id)
  own_blocks = link_of(metadata) else fail failure_at(path, :too_large)
  @enter(path, own_blocks, visit)
  if descent.is_too_deep() { return @pass_by(path, :too_deep, visit) }

  match take opened {
    :open(folder) => descent.go_down(folder, path, id) catch e {
      @pass_by(path, :failed(e.reason), visit)
    }
    :unreadable(reason) => @pass_by(path, :failed(reason), visit)
  }
}

// Leaves a folder that was just entered, with nothing in it seen.
fn Walker.pass_by<E>(edit self, path: Trail, reason: Reason, visit: fn(Step) fails E) {
  @report(path, reason, visit)
  visit(:leave)
}

fn open_subfolder(edit descent: Descent, path: Trail, id: FileId) -> (Metadata, Opened) {
  claim if succeeds { id_of(result.0) == id }

  (folder, metadata) = descent.open(path.name, id) catch e {
    if e.reason is :missing { fail e }

    // One that can't be opened has its own blocks, if it's still there.
    named = descent.metadata_of(path.name) else fail failure_at(path, :missing)
    if id_of(named) != id { fail failure_at(path, :changed) }
    return (named, :unreadable(e.reason))
  }

  (metadata, :open(folder))
}

// Only the reason is shown, with the whole path.
fn failure_at(path: Trail, reason: FsError) -> io.Error { io.Error { path: path.name, reason } }

fn Walker.enter<E>(edit self, path: Trail, own_blocks: Link, visit: fn(Step) fails E) {
  // No folder is entered twice, however the folders that are walked overlap.
  proved require not @visited.has(own_blocks.file)
  claim every folder: FileId {
    @visited.has(folder) == (folder == own_blocks.file or (old @visited).has(folder))
  }

  @visited[own_blocks.file] = @walk_number()
  visit(:enter(path, own_blocks))
}

fn Walker.report<E>(edit self, path: Trail, reason: Reason, visit: fn(Step) fails E) {
  @skipped.add_problem(path, reason)
  visit(:unreadable)
}
