import system { FakeDisk }
import tasks
import unix { FileIdentity }
import ./disks { at, device_of, list_next, make_file }
import ./skipped { Problem }
import ./target { examine }
import ./warnings { mounts_left_out }

with Fs, Disk, FileInfo, FileControl = FakeDisk.new()

fn describe(step: Step) -> Text {
  match step {
    :enter(path, _) => "{path.text()}("
    :file(path, link) => "{path.text()}={link.status.bytes}x{link.status.link_count}"
    :unreadable => "?"
    :leave => ")"
  }
}

fn Walker.steps(edit self, top: Path, wanted_devices: [Int] = []) -> Text {
  var steps = List<Text>()
  @walk(top, step => steps.push(describe(step)), wanted_devices: Set.of(wanted_devices))
  steps.join(" ")
}

test "a walk nests folders, and gives each link's blocks and count" {
  make_file(513, ["t/a/f", "t/ab/g"])
  make_file(0, ["t/z"])
  var walker = Walker.new()
  expect walker.steps("t") == "t( t/a( t/a/f=1024x2 ) t/ab( t/ab/g=1024x2 ) t/z=0x1 )"
  expect walker.skipped.problems.is_empty()
}

test "a symbolic link is counted itself, and isn't followed" {
  make_file(5000, ["elsewhere/f"])
  io.make_folders("t")
  file_details.make_symlink("../elsewhere", "t/link")
  var walker = Walker.new()
  expect walker.steps("t/") == "t/( t/link=512x1 )"
}

test "folders that overlap are walked once, in either order" {
  make_file(1, ["t/a/f"])
  var outer_first = Walker.new(), inner_first = Walker.new()
  expect outer_first.steps("t") == "t( t/a( t/a/f=512x1 ) )"
  expect outer_first.steps("t/a") == "" and outer_first.steps("t/a/..") == ""
  expect inner_first.steps("t/a") == "t/a( t/a/f=512x1 )"
  expect inner_first.steps("t") == "t( )"
  expect outer_first.skipped.problems.is_empty() and inner_first.skipped.problems.is_empty()
}

test "a walk tells which folders of earlier walks it passed over" {
  for name in ["t/a/x/f", "t/b/f", "u/f"] { make_file(1, [name]) }
  var walker = Walker.new()
  passed_over = ["t/a/x", "u", "t/a", "t", "t/b"].map(top => {
    _ = walker.steps(at(top))
    walker.skipped.take_overlaps().map(overlap => overlap.path.text())
  })

  expect passed_over == [[], [], ["./t/a/x"], ["./t/a"], []]
}

test "what can't be read belongs to the nearest folder, and the walk goes on" {
  for name in ["t/closed/f", "t/listed/f", "t/listed/sub/f", "t/open/f"] { make_file(1, [name]) }
  file_details.chmod("t/closed", 0)
  file_details.chmod("t/listed", 0o400)
  var walker = Walker.new()
  expect walker.steps("t") == "t( t/closed( ? ) t/listed( ? ? ) t/open( t/open/f=512x1 ) )"
  expect walker.skipped.problems == ["t/closed", "t/listed/f", "t/listed/sub"].map(path => Problem {
    path,
    reason: :failed(:denied),
  })
}

test "a top folder that can't be read is a problem, and one that isn't there is a failure" {
  make_file(1, ["t/f", "plain"])
  file_details.chmod("t", 0)
  var walker = Walker.new()
  expect walker.steps("t") == "t( ? )"
  expect walker.steps("gone") fails io.Error { reason: :missing, .. }
  expect walker.steps("plain") fails io.Error { reason: :not_folder, .. }
}

// Walks t, and makes a change just after the walk has met the file at `trigger`.
fn steps_with_change(trigger: Str, change: fn() fails io.Error) -> Text {
  var walker = Walker.new(), steps = List<Text>()
  walker.walk("t", step => {
    steps.push(describe(step))
    if step is :file(path, _) and path.text() == trigger { change() }
  })

  steps.join(" ")
}

test "a folder that's moved ahead of the walk isn't walked again" {
  for name in ["t/a/f", "t/b", "t/c/g"] { make_file(1, [name]) }
  expect steps_with_change("t/b", () => io.rename("t/a", "t/c/a"))
    == "t( t/a( t/a/f=512x1 ) t/b=512x1 t/c( ? t/c/g=512x1 ) )"
}

test "a file that's removed after the listing is left out, and one that became a folder is unread" {
  for name in ["t/a", "t/b", "t/c"] { make_file(1, [name]) }
  steps = steps_with_change("t/a", () => {
    io.remove("t/b")
    io.remove("t/c")
    io.make_folders("t/c")
  })

  expect steps == "t( t/a=512x1 ? )"
}

test "a listed folder that has gone is named and isn't entered, whatever has taken its name" {
  for name in ["t/a", "t/b/f", "t/c"] { make_file(1, [name]) }
  (newcomer, reason) = each(("other", FsError.missing), ("t/b", :changed), ("t/b/f", :changed))
  var walker = Walker.new(), steps = List<Text>()
  walker.walk("t", step => {
    steps.push(describe(step))
    if steps.size == 2 {
      io.rename("t/b", "elsewhere")
      make_file(1, [newcomer])
    }
  })

  expect steps.join(" ") == "t( t/a=512x1 ? t/c=512x1 )"
  expect walker.skipped.problems == [Problem { path: "t/b", reason: :failed(reason) }]
}

test "a folder that a file has replaced is marked, even if both were listed" {
  make_file(1, ["t/a"])
  list_next(each([("a", :folder)], [("a", :file), ("a", :folder)], [("a", :folder), ("a", :file)]))
  var walker = Walker.new()
  expect walker.steps("t") == "t( ? )"
}

test "where a disk lists no kinds, an entry that goes before its kind is known may be a folder" {
  for name in ["t/a", "t/b", "t/c/f", "t/d/f"] { make_file(1, [name]) }
  list_next(["a", "b", "c", "d", "gone"].map(name => (name, system.FileKind.unknown)))
  steps = steps_with_change("t/a", () => {
    io.remove("t/b")
    io.remove_tree("t/d")
  })

  expect steps == "t( t/a=512x1 t/c( t/c/f=512x1 ) ? ? )"
}

test "an empty folder that can be listed but not searched is fully read" {
  io.make_folders("t/listed")
  file_details.chmod("t/listed", 0o400)
  var walker = Walker.new()
  expect walker.steps("t") == "t( t/listed( ) )"
}

test "another disk is left out, unless it has a walk of its own or is wanted" {
  make_file(1, ["t/disk/f"])
  Fs.mount("t/disk")
  var walker = Walker.new()
  expect walker.steps("t") == "t( )" and mounts_left_out(walker) == ["t/disk"]
  expect walker.steps("t/disk") == "t/disk( t/disk/f=512x1 )" and mounts_left_out(walker).is_empty()

  var seeker = Walker.new()
  expect seeker.steps("t", [device_of("t/disk")]) == "t( t/disk( t/disk/f=512x1 ) )"
}

test "bind mounts on the same disk are left out, of files as well as folders" {
  for name in ["t/bound/f", "t/hosts", "t/own"] { make_file(1, [name]) }
  Fs.write_file(
    "/proc/self/mountinfo",
    "2 1 8:1 /srv /here/t/bound rw\n3 1 8:1 /etc/hosts /here/t/hosts rw\n",
  )

  var walker = Walker.new()
  expect walker.steps("t") == "t( t/own=512x1 )"
  expect mounts_left_out(walker) == ["t/bound", "t/hosts"]
}

// Not even root may examine another user's FUSE mount.
test "a mount point that can't be examined is left out like any other" {
  for name in ["t/fuse/f", "t/own"] { make_file(1, [name]) }
  Fs.write_file("/proc/self/mountinfo", "2 1 0:50 / /here/t/fuse rw\n")
  Fs.denied = ["t/fuse"]
  var walker = Walker.new()
  expect walker.steps("t") == "t( t/own=512x1 )" and mounts_left_out(walker) == ["t/fuse"]
}

// Otherwise a search would name it as one of the file's links, and stop short of a real one.
test "a bind mount of a file is left out inside a wanted disk too" {
  for name in ["t/disk/bound", "t/disk/own"] { make_file(1, [name]) }
  Fs.mount("t/disk")
  Fs.write_file(
    "/proc/self/mountinfo",
    "3 2 8:2 /own /here/t/disk/bound rw\n2 1 8:2 / /here/t/disk rw\n4 9 8:2 /x /here/t/disk/own rw\n",
  )

  var seeker = Walker.new()
  FileInfo.id_of.answer_next(:ok(FileIdentity { mount: 1, created: none }))
  expect seeker.steps("t", [device_of("t/disk")]) == "t( t/disk( t/disk/own=512x1 ) )"
}

// The fake disk has no bind mounts. A folder that's moved ahead is met twice in just the same way.
test "a folder that the search meets twice is searched once, whichever name is the bind mount" {
  make_file(512, ["old/f", "t/a/f", "far/f"])
  io.make_folders("t/b")
  bound = each("t/a", "t/b", "t/b/again")
  Fs.write_file("/proc/self/mountinfo", "2 1 8:1 /x /here/{bound} rw\n")
  var walker = Walker.new(), met = List<Text>()
  walker.walk(
    "t",
    wanted_devices: Set.of([device_of("t")]),
    visit: step => if step is :file(path, _) {
      met.push(path.text())
      io.rename("t/a", "t/b/again")
    },
  )

  expect met == ["t/a/f"]
    and walker.skipped.problems.is_empty()
    and mounts_left_out(walker).is_empty()
}

test "a folder isn't walked if its mounts can't be told" {
  make_file(1, ["t/f"])
  Fs.write_file("/proc/self/mountinfo", "2 1 8:1 /x /elsewhere rw\n")
  var walker = Walker.new()
  FileInfo.real_path_of.answer_next(:failed(:other))
  expect walker.steps("t") == "t( ? )"

  Fs.write_file("/proc/self/mountinfo", "2 1 8:1\n")
  expect Walker.new() fails io.Error { reason: :invalid, .. }
}

// The walk closes the upper folders of a deep tree, and gives up on one that has gone when it comes
// back to it.
test "a folder that's given up on halfway is the one that's marked" {
  bottom = "t/a/{"d/".repeat(100)}f"
  for name in [bottom[..], "t/a/z", "t/b/f"] { make_file(1, [name]) }
  steps = steps_with_change(bottom, () => {
    io.rename("t/a", "elsewhere")
    if each(false, true) { make_file(1, ["t/a/z"]) }
  })

  expect steps.ends_with("{bottom}=512x1 {") ".repeat(100)}? ) t/b( t/b/f=512x1 ) )")
}

test "whichever call fails in a deep tree, the walk has every step or says that it hasn't" {
  for name in ["t/{"d/".repeat(70)}f", "t/d/z", "t/z"] { make_file(1, [name]) }
  var unfailed = Walker.new(), call = 0
  whole = unfailed.steps("t")
  while Fs.failing_calls.is_empty() {
    var walker = Walker.new()
    Fs.failing_calls = [call]
    call += 1
    steps = walker.steps("t") catch _ { continue }
    expect (steps == whole or steps.contains("?")) and steps.count("(") == steps.count(")")
  }
}

test "a deep walk keeps few folders open, and finds each of the others again" {
  for depth in 0..200 by 5 { make_file(1, ["t/{"d/".repeat(depth)}f"]) }
  var walker = Walker.new(), files = 0
  walker.walk("t", step => {
    if step is :file(_, _) { files += 1 }
    expect Fs.open_count() <= 70
  })

  expect files == 40 and walker.skipped.problems.is_empty()
}

test "a tree that was just made is walked in full, with one short wait" {
  for number in 0..20 { make_file(1, ["t/{number}", "u/{number}"]) }
  io.rename("u/9", "u/again", durable: false)
  var walker = Walker.new()
  started = Clock.now()
  expect walker.steps("t").count("=512x2") == 20 and Clock.now() - started < 100ms
}

// The steps of each target in turn, and the walker that took them.
fn steps_of(paths: [Path]) -> (List<Text>, Walker) {
  targets = paths.map(path => examine(path))
  var walker = Walker.new(targets)
  all_steps = targets.map(target => {
    var steps = List<Text>()
    walker.walk_target(target, step => steps.push(describe(step)))
    steps.join(" ")
  })

  (all_steps, walker)
}

test "a named file is met once, in my first spelling, before or after its folder" {
  make_file(1, ["t/f", "t/g"])
  expect steps_of(["./t/f", "t/f", "t/g"]).0 == ["./t/f=512x2", "", "t/g=512x2"]
  expect steps_of(["t", "./t/g", "t//g"]).0 == ["t( t/f=512x2 ./t/g=512x2 )", "", ""]

  (steps, walker) = steps_of(["./t/g", "t"])
  expect steps == ["./t/g=512x2", "t( t/f=512x2 )"]
  expect walker.skipped.overlaps.map(overlap => overlap.path.text()) == ["t/g"]
}

test "a named file is met even if its folder's walk couldn't get to it" {
  make_file(1, ["t/f"])
  file_details.chmod("t", 0o100)
  expect steps_of(["t", "t/f"]).0 == ["t( ? )", "t/f=512x1"]
}

test "a named file that's a mount point is left out, with one warning" {
  make_file(1, ["t/hosts"])
  Fs.write_file("/proc/self/mountinfo", "3 1 8:1 /etc/hosts /here/t/hosts rw\n")
  (steps, walker) = steps_of(["t/hosts", "t", "t/hosts"])
  expect steps == ["", "t( )", ""] and mounts_left_out(walker) == ["t/hosts"]
}

test "a named file isn't counted if there's no telling whether it's a mount point" {
  make_file(1, ["f"])
  Fs.write_file("/proc/self/mountinfo", "2 1 8:1 /x /elsewhere rw\n")
  FileInfo.real_path_of.answer_next(:failed(:other))
  (steps, walker) = steps_of(["f"])
  expect steps == ["?"]
    and walker.skipped.problems == [Problem { path: "f", reason: :failed(:other) }]
}

type FileChange = link(u8) | unlink(u8) | grow | truncate | close

fn make(change: FileChange) {
  match change {
    :link(number) => file_details.make_hard_link("t/f", at("u/{number % 3}"))
    :unlink(number) => io.remove(at("u/{number % 3}"))
    :grow => io.open_to_write("t/f").add("x".repeat(512))
    :truncate => io.open_to_write("t/f").resize(0)
    :close => file_details.chmod("t/f", 0)
  } catch io.Error { reason: :exists | :denied, .. } {}
}

test "a named file counts as it is when it's met, whatever it was at the start" (
  is_after_its_folder: Bool,
  changes: List<FileChange>,
) {
  make_file(1024, ["t/f", "u/0"])
  paths: List<Path> = if is_after_its_folder { ["t", "t/f"] } else { ["t/f", "t"] }
  targets = paths.map(path => examine(path))
  var walker = Walker.new(targets), met = List<Link>()
  _ = tasks.sleep(1s)  // so that a change gets a later time
  for change in changes { make(change) }
  for target in targets {
    walker.walk_target(target, step => if step is :file(_, link) { met.push(link) })
  }

  now = file_details.metadata("t/f", follow: false) else panic("its own name stays")
  expect met.size == 1 and met.first() == link_of(now)
}
