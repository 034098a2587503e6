// The trees that the commands' tests start from.
import file_details
import io
import tasks
import ../disks { make_file }

pub type Tree =
  | backups
  | busy
  | pair_of_folders
  | folder_and_link
  | deep
  | for_plans
  | loose_files
  | awkward_names
  | generations
  | ranked
  | quoted_names
  | nested

pub fn Tree.build(self) {
  match self {
    :backups => make_backups()
    :busy => make_busy_tree()
    :pair_of_folders => make_pair("t/z/f")
    :folder_and_link => make_pair("t/z")
    :deep => make_deep_trees()
    :for_plans => make_plan_trees()
    :loose_files => make_loose_files()
    :awkward_names => make_awkward_names()
    :generations => make_generations()
    :ranked => make_ranked_tree()
    :quoted_names => make_quoted_names()
    :nested => make_short_files(["a/f", "a/g", "a/sub/f", "b/f"])
  }
}

// Each is a file of its own, and takes 4,096 bytes, as a short one does on most disks.
fn make_short_files(names: [Str]) {
  for name in names { make_file(4096, [name]) }
}

// Three backups, which have most of their data in common.
fn make_backups() {
  make_file(102_400, ["backups/mon/video", "backups/tue/video", "backups/wed/video"])
  make_file(20_480, ["backups/mon/db", "backups/tue/db"])
  make_file(1024, ["backups/mon/log"])
  make_file(30_720, ["backups/wed/db"])
}

// A tree to change while a command runs. Whatever happens in t, u/f keeps the file alive.
fn make_busy_tree() {
  io.remove_tree("t")
  io.remove_tree("u")
  make_file(102_400, ["t/a/f", "u/f"])
  io.make_folders("t/b")
  _ = tasks.sleep(1s)  // so that a change gets a later time
}

// One file, with a link in t/a and another that's either t/z/f or t/z itself.
fn make_pair(second_link: Str) {
  io.remove_tree("t")
  make_file(4096, ["t/a/f", second_link])
  _ = tasks.sleep(1s)
}

// Both are well within the walk's limit.
fn make_deep_trees() {
  make_file(4096, ["long/{"{"n".repeat(200)}/".repeat(12)}f"])
  make_file(4096, ["t/{"d/".repeat(200)}f"])
  make_file(4096, ["t/a/f"])
}

// The trees of the plan's examples.
fn make_plan_trees() {
  make_file(40_960, ["mon/v", "tue/v", "wed/v"])
  make_file(20_480, ["mon/db", "tue/db"])
  make_short_files(["x/f", "t/a/f", "t/b/f", "u/f", "u/g", "a/f", "b/f", "b/g", "e/f"])
  for number in 0..6 { make_file(4096, ["c d/f{number}"]) }
}

// Some single files to name, and some things that can't be named.
fn make_loose_files() {
  make_file(40_960, ["mon/v", "tue/v"])
  make_short_files(["a/f", "a/g", "b/f", "f", "secret"])
  make_file(0, ["a/empty"])
  make_file(8192, ["c d.tar"])
  file_details.make_symlink("f", "latest")
  file_details.make_pipe("p", 0o600)
  file_details.chmod("secret", 0)
}

// Names that `rm` would misread, or wouldn't get to in turn.
fn make_awkward_names() {
  names = ["a/f", "b/-g", "c/f", "c/sub/f", "c d/f", "keep", "old/f", "..old/f", "v1."]
  make_short_files(names)
  make_short_files(["-f", "-d/f", "-x", "-y z"])
  make_file(40_960, ["mon/img", "store/img"])
  file_details.make_symlink("../store", "mon/store")
}

// No two of these take the same space, and d1/v is the same file as d2/v.
fn make_generations() {
  make_file(512, ["d0/v"])
  make_file(1024, ["d1/v", "d2/v"])
  make_file(2048, ["d2/f"])
  make_file(8192, ["img"])
  make_file(16_384, ["img.1"])
  make_file(32_768, ["last/z/marker"])
}

// Three of t's subfolders are tied for private space.
fn make_ranked_tree() {
  make_short_files(["t/a/f", "t/b/x/f", "t/b/y/f", "t/b/y/g", "t/c/f", "t/B/f", "t/top"])
  make_file(0, ["t/e/empty"])
}

// Names that a shell would need quoted.
fn make_quoted_names() {
  make_short_files(["t/a\tb/f", "t/my files/sub/f"])
  make_file(0, ["t/$x/empty"])
}
