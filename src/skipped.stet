// Keeps a list of what walks have passed over: what they couldn't read, mount points, and what an
// earlier walk had met.
import system { FsError }
import ./links { FileId }
import ./target { TargetId }
import ./trail { Trail }

pub type Reason = failed(FsError) | too_deep
pub data Problem { path: Text, reason: Reason }

pub data MountPoint { path: Text, id: FileId? }  // It has no id if it couldn't be examined.

// A subfolder or a named file that an earlier walk had met. On a tree that holds still, it's an
// earlier target.
pub data Overlap { path: Trail, inner: TargetId }

pub data Skipped {
  problems: List<Problem> = [],
  mount_points: List<MountPoint> = [],
  overlaps: List<Overlap> = [],
}

pub fn Skipped.add_problem(edit self, path: Trail, reason: Reason) {
  @problems.push(Problem { path: path.text(), reason })
}

pub fn Skipped.add_mount_point(edit self, path: Trail, id: FileId?) {
  @mount_points.push(MountPoint { path: path.text(), id })
}

pub fn Skipped.add_overlap(edit self, path: Trail, take inner: TargetId) {
  @overlaps.push(Overlap { path, inner })
}

// Returns the problems so far, and forgets them.
pub fn Skipped.take_problems(edit self) -> List<Problem> { replace(edit @problems, []) }

// Returns the overlaps so far, and forgets them.
pub fn Skipped.take_overlaps(edit self) -> List<Overlap> { replace(edit @overlaps, []) }
