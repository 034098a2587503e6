// Tells one walk where its file system ends, and which mounted folders it goes into all the same.
import ./links { FileId }

pub type Bounds {
  device: Int,                  // of the folder where the walk began
  mount_points: Set<List<u8>>,  // as paths from there
  longest_point: Size,
  wanted_devices: Set<Int>,
}

pub fn Bounds.new(
  device: Int,
  take mount_points: Set<List<u8>>,
  take wanted_devices: Set<Int>,
) -> Bounds {
  longest_point = mount_points.map(point => point.size).max() else 0
  Bounds { device, mount_points, longest_point, wanted_devices }
}

// Testing the size first saves hashing the whole of a deep path.
pub fn Bounds.is_in_table(self, relative_path: [u8]) -> Bool {
  relative_path.size <= @longest_point and @mount_points.has(relative_path)
}

pub fn Bounds.is_wanted(self, folder: FileId) -> Bool { @wanted_devices.has(folder.device) }

pub fn Bounds.leaves_out(self, folder: FileId, relative_path: [u8]) -> Bool {
  is_mount_point = @is_in_table(relative_path) or folder.device != @device
  is_mount_point and not @is_wanted(folder)
}
