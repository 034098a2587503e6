// What the program needs to know about a link, and how that's read from the system's metadata.
import system { FileTime }
import unix { Metadata }

const block_bytes = 512  // the unit of st_blocks, on every file system

pub type ByteCount = Int where it >= 0

// Inode numbers repeat from one disk to another.
pub data FileId { device: Int, inode: Int }

// What the system reported about a file, when it was asked through one of the file's links.
pub data Status {
  bytes: ByteCount,  // allocated, which a sparse file's length isn't
  link_count: Int,
  changed: FileTime,  // moves on when a link is made, renamed or removed

  // If `changed` was too recent to show a further change, a number that no other look at the file
  // has. So this status differs from every other, as it might have.
  unsettled: Size? = none,
}

// One name of a file.
pub data Link { file: FileId, status: Status }

pub fn id_of(metadata: Metadata) -> FileId {
  FileId { device: metadata.device, inode: metadata.inode }
}

// Returns none if the file system reports an impossible number of blocks.
pub fn link_of(metadata: Metadata, unsettled: Size? = none) -> Link? {
  // A size is the blocks that are allocated, whatever the file's length.
  claim (result is not none) == (0 <= metadata.blocks * 512 <= Int.max_value())
  claim if result is some(link) { link.status.bytes == metadata.blocks * 512 }

  // A file's identity, links and time of change are those that the system gave.
  claim if result is some(link) {
    link.file == FileId { device: metadata.device, inode: metadata.inode }
      and link.status.changed == metadata.changed
      and link.status.link_count == if metadata.kind is :folder { 1 } else { metadata.links }
  }

  bytes = try ByteCount.of(try metadata.blocks.checked_mul(block_bytes))

  // A folder's count includes `.` and its subfolders' `..`, which don't keep it alive.
  link_count = if metadata.kind is :folder { 1 } else { metadata.links }
  status = Status { bytes, link_count, changed: metadata.changed, unsettled }
  Link { file: id_of(metadata), status }
}
