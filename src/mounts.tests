const sample = """
  20 1 8:1 / / rw - ext4 /dev/sda1 rw
  21 20 8:1 /etc/hosts /srv/jail/hosts rw - ext4 /dev/sda1 rw
  22 20 0:5 / /srv/my\\040disk\\134040 rw shared:3 - tmpfs tmpfs rw
  23 20 0:6 / /srv2/covered rw - tmpfs tmpfs rw
  24 20 0:7 / /srv2 rw - tmpfs tmpfs rw

  """

fn points(folder: Str, mount_id: Int?) -> List<Text> {
  mounts = parse(sample) else panic("the sample is well formed")
  mounts.points_inside(folder, mount_id).keys().map(point => point.utf8_lossy())
}

test "mount points are found below a folder, and unescaped" {
  expect points("/srv", 20) == ["jail/hosts", `my disk\040`]
  expect points("/", 20).has("srv/jail/hosts")
  expect points("/srv/jail/empty", 20).is_empty()
}

test "a covered mount is ignored, if the folder's own mount is known" {
  expect points("/srv2", 24).is_empty()
  expect points("/srv2", none) == ["covered"]
}

test "a file is a mount point only if the table has its path, on its folder's mount if known" {
  mounts = parse(sample) else panic("the sample is well formed")
  expect mounts.has_point(:known(copy "/srv/jail/hosts".bytes, each<Int?>(20, none)))
  expect not mounts.has_point(:known(copy "/etc/hosts".bytes, 20))
  expect not mounts.has_point(:known(copy "/srv2/covered".bytes, 24))
}

test "a damaged table is refused" {
  expect parse("20 1 8:1 /\n") is none and parse("20 x 8:1 / / rw\n") is none
}
