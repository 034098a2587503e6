// Spells a named path so that `rm -r` removes it, whatever that has removed just before.
import file_details
import io
import ./mounts { MountTable, locate }
import ./target { open_parent }

// The result isn't quoted. Fails if it has to be the real path, and that can't be worked out.
pub fn for_rm(path: Path, mounts: MountTable) -> Text {
  // `rm` never takes it for an option.
  claim if succeeds { not result.starts_with("-") }

  spelled = (if is_direct(path) { path.display() } else { real_path(path, mounts) }) catch e {
    fail io.error(path, e.reason)
  }

  if spelled.starts_with("-") { "./{spelled}" } else { spelled }
}

// Any other path may go through something that has been removed by then. And `rm` refuses one that
// ends in a dot.
fn is_direct(path: Path) -> Bool {
  given = path.display()
  parts = given.split('/').filter(part => not part.is_empty())
  if parts.has("..") or parts.last() == "." { return false }

  // A relative path may be direct though its real path is too long to work out.
  names = parts.filter(part => part != ".")
  if not given.starts_with("/") {
    return not folders_on_the_way(names).any(folder => is_link(inside(".", folder)))
  }

  // There are no real paths without /proc. Then package.stet still lets a link be seen if it's in a
  // folder that was named, which is where `rm` could remove it.
  from_root = io.real_path(path) catch io.Error { reason: :missing, .. } {
    return not folders_on_the_way(names).any(folder => {
      is_link(inside("/", folder)) catch io.Error { reason: :denied, .. } { false }
    })
  }

  from_root == "/{names.join("/")}"
}

fn folders_on_the_way(names: [Str]) -> List<Text> {
  List.filled_by(max(names.size - 1, 0), last => names[..last + 1].join("/"))
}

fn is_link(path: Path) -> Bool { file_details.metadata(path, follow: false)?.kind == :link }

// From the working folder if it's below that, and otherwise from the root.
fn real_path(path: Path, mounts: MountTable) -> Text {
  from_root = io.real_path(path)
  if below_here(from_root) is some(below) and io.is_same_file(path, inside(".", below)) {
    return below
  }

  // A link in /proc can lead into a container, whose paths stand for other things out here.
  if mounts.is_foreign(locate(open_parent(path))) { fail io.error(path, :unsupported) }
  from_root
}

fn below_here(from_root: Str) -> Text? {
  // Nothing is below a working folder that has been removed, or whose own path is too long.
  here = io.real_path(".") catch io.Error { reason: :missing | :invalid, .. } { return none }
  below = try from_root.strip_prefix("{here.trim_suffix("/")}/")
  if below.is_empty() { none } else { below }
}

fn inside(folder: Path, names: Str) -> Path {
  folder.inside(names) else panic("the path is relative, and has no dots or empty names")
}
