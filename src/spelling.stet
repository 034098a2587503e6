// Spells a named path so that `rm -r` removes it, whatever that has removed just before.
import file_details
import io
import ./mounts { MountTable, locate }
import ./target { open_parent }

// The result isn't quoted. Fails if it has to be the real path, and that can't be worked out.
pub fn for_rm(path: Path, mounts: MountTable) -> Text {
  // `rm` never takes it for an option.
  claim if succeeds { not result.starts_with("-") }

  spelled = (if is_direct(path) { path.display() } else { direct_path_to(path, mounts) }) catch e {
    fail io.error(path, e.reason)
  }

  if spelled.starts_with("-") { "./{spelled}" } else { spelled }
}

// Any other path may go through something that has been removed by then. And `rm` refuses one that
// ends in a dot.
fn is_direct(path: Path) -> Bool {
  given = path.display()
  parts = given.split('/').filter(part => not part.is_empty())
  if parts.has("..") or parts.last() == "." { return false }
  not goes_through_link(path, parts.filter(part => part != "."))
}

// `names` are the path's parts, without dots. A path from the root is compared with its real path,
// since package.stet may hide the folders on its way. Otherwise each folder is looked at, which
// works without /proc, and for a relative path whose real one is too long to work out.
fn goes_through_link(path: Path, names: [Str]) -> Bool {
  is_from_root = path.display().starts_with("/")
  if is_from_root and real_path_if_any(path) is some(real) { return real != "/{names.join("/")}" }

  folders = List.filled_by(max(names.size - 1, 0), last => names[..last + 1].join("/"))
  folders.any(folder => is_visible_link(folder, is_from_root))
}

// There are no real paths without /proc.
fn real_path_if_any(path: Path) -> Text? {
  io.real_path(path) catch io.Error { reason: :missing, .. } { none }
}

// On the way from the root, package.stet lets a link be seen only in the working folder or in one
// that was named, which is where `rm` could remove it.
fn is_visible_link(folder: Str, is_from_root: Bool) -> Bool {
  path = inside(if is_from_root { "/" } else { "." }, folder)
  found = file_details.metadata(path, follow: false) catch e {
    if is_from_root and e.reason is :denied { return false }
    fail e
  }

  found?.kind == :link
}

// Returns a direct path to the same thing: from the working folder if it's below that, and
// otherwise from the root.
fn direct_path_to(path: Path, mounts: MountTable) -> Text {
  from_root = io.real_path(path)
  if below_here(from_root) is some(below) and io.is_same_file(path, inside(".", below)) {
    return below
  }

  // A link in /proc can lead into a container, whose paths stand for other things out here.
  if mounts.is_foreign(locate(open_parent(path))) { fail io.error(path, :unsupported) }
  from_root
}

fn below_here(from_root: Str) -> Text? {
  // Nothing is below a working folder that has been removed, or whose own path is too long.
  here = io.real_path(".") catch io.Error { reason: :missing | :invalid, .. } { return none }
  below = try from_root.strip_prefix("{here.trim_suffix("/")}/")
  if below.is_empty() { none } else { below }
}

fn inside(folder: Path, names: Str) -> Path {
  folder.inside(names) else panic("the path is relative, and has no dots or empty names")
}
