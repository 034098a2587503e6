// Moves, removes and replaces what's in a tree while it's walked, and checks the walk's steps
// against what each folder held when it was entered.
import file_details
import io
import system { FakeDisk }
import tasks
import ./disks { at, make_file }
import ./walk { Walker }

with Fs, Disk, FileInfo, FileControl = FakeDisk.new()

// Each has a file f, which the walk meets after the subfolders a and b, and before z.
table Place | path: Str {
  a         | "t/a"
  a_a       | "t/a/a"
  a_z       | "t/a/z"
  b         | "t/b"
  z         | "t/z"
  z_z       | "t/z/z"
}

type Change =
  | rename(Place)
  | move_out(Place)
  | remove(Place)
  | replace_with_file(Place)
  | replace_with_folder(Place)
  | remove_file(Place)

// A walk can't keep every folder above a long chain open, so it has to find them again.
fn build(has_chain: Bool) {
  for place in Place.all { make_file(1, ["{place.path}/f"]) }
  make_file(1, ["t/0"])
  if has_chain { make_file(1, ["t/a/a/{"d/".repeat(100)}f"]) }
}

fn move_out(place: Place) {
  io.rename(at(place.path), at("out-{place.name}"), durable: false)
}

// A change that the tree doesn't allow at the time is skipped.
fn make(change: Change) {
  match change {
    :rename(place) => io.rename(at(place.path), at("{place.path}2"), durable: false)
    :move_out(place) => move_out(place)
    :remove(place) => io.remove_tree(at(place.path), durable: false)
    :replace_with_file(place) => {
      move_out(place)
      make_file(1, [place.path])
    }
    :replace_with_folder(place) => {
      move_out(place)
      io.make_folders(at(place.path))
    }
    :remove_file(place) => io.remove(at("{place.path}/f"), durable: false)
  } catch io.Error { reason: :missing | :not_folder | :is_folder | :not_empty, .. } {}
}

// The inodes of the subfolders of every folder in t, by its own.
fn subfolders_now() -> Map<Int, List<Int>> {
  var subfolders = Map<Int, List<Int>>()
  for entry in io.walk("t", _ => true) {
    if entry.stat.kind is not :folder { continue }
    parent = "t/{entry.name}".cut_last('/').0
    subfolders.get_or_insert(inode_of(at(parent)), []).push(inode_of(entry.path))
  }

  subfolders
}

fn inode_of(path: Path) -> Int {
  file_details.metadata(path, follow: false)?.inode else panic("it was just listed")
}

data Visit { not_entered: List<Int>, is_marked: Bool = false }

// Makes the changes after the walk has met `files_before` files. Returns how many problems it had.
fn expect_none_missed(files_before: Int, changes: [Change]) -> Size {
  var walker = Walker.new(), subfolders = subfolders_now(), open = List<Visit>(), files = 0
  walker.walk("t", step => match step {
    :enter(_, link) => {
      if not open.is_empty() {
        open[open.size - 1].not_entered.retain(inode => inode != link.file.inode)
      }

      open.push(Visit { not_entered: subfolders.get(link.file.inode) else [] })
    }
    :file(_, _) => {
      files += 1
      if files == files_before {
        _ = tasks.sleep(1s)  // so that a change gets a later time
        for change in changes { make(change) }
        subfolders = subfolders_now()
      }
    }
    :unreadable => open[open.size - 1].is_marked = true
    :leave => {
      visit = open.remove(open.size - 1)
      expect visit.not_entered.is_empty() or visit.is_marked
    }
  })

  walker.skipped.problems.size
}

type FileCount = Int where 1 <= it <= 8

test "a folder is marked, or the walk enters all its subfolders" (
  has_chain: Bool,
  files_before: FileCount,
  changes: List<Change>,
) {
  build(has_chain)
  _ = expect_none_missed(files_before, changes)
}

test "after any one change above a long chain, a folder is marked or no subfolder is missed" {
  build(has_chain: true)
  place = each(Place.all)
  change: Change =
    each(:rename(place), :remove(place), :replace_with_file(place), :replace_with_folder(place))
  _ = expect_none_missed(files_before: 2, [change])
}

test "files that vanish mark nothing" (
  has_chain: Bool,
  files_before: FileCount,
  gone: List<Place>,
) {
  build(has_chain)
  expect expect_none_missed(files_before, gone.map(place => Change.remove_file(place))) == 0
}

test "a file that vanishes above a long chain marks nothing" {
  build(has_chain: true)
  expect expect_none_missed(files_before: 2, [:remove_file(each(Place.all))]) == 0
}
