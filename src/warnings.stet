// What every command warns of after its walks.
import io
import ./links { FileId }
import ./skipped { Problem }
import ./walk { Walker }

pub data Warnings {
  mount_table_failure: io.Error?,  // If so, only a folder on another device showed as a mount.
  problems: List<Problem>,
  mounts_left_out: List<Text>,
}

// The walker forgets these problems. `dropped` has the folders whose walks go into no total.
pub fn take_warnings(edit walker: Walker, dropped: Set<FileId> = Set()) -> Warnings {
  Warnings {
    mount_table_failure: walker.mounts.failure,
    problems: walker.skipped.take_problems(),
    mounts_left_out: mounts_left_out(walker, dropped),
  }
}

// The mount points that walks have passed by, unless they had a walk of their own that counts.
pub fn mounts_left_out(walker: Walker, dropped: Set<FileId> = Set()) -> List<Text> {
  counted = Set.of(walker.starting_folders).difference(dropped)
  paths = walker.skipped.mount_points.filter_map(point => {
    if point.id is some(id) and counted.has(id) { none } else { point.path }
  })

  // A file may have been both named and passed by.
  Set.of(paths).map(path => copy path)
}
