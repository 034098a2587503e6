// Runs the real main on a simulated machine, and changes that machine's disk.
import file_details
import io
import json { Json }
import sim
import server/scenarios { CommandResult, run_command }
import ../disks { at }
import ../main
import ./trees { Tree }

pub type Change =
  | build(Tree)
  | make_folder(Text)
  | close(Text)  // takes away every permission
  | remove(Text)
  | rename(from: Text, to: Text)
  | link(existing: Text, new: Text)
  | symlink(leads_to: Text, new: Text)

Change is Json

// These are for the busy tree. A walk gets to t/b after t/a.
pub const move_link_ahead: Change = :rename("t/a/f", "t/b/f")
pub const add_link_ahead: Change = :link("t/a/f", "t/b/f")
pub const move_folder_ahead: Change = :rename("t/a", "t/b")

// Only a program on the machine can use its disk, so the change is sent to one.
pub fn make(change: Change) {
  expect run_command("", input: json.encode(change), program: "change").exit_code == 0
}

fn run_change(_program: Str) -> u8 {
  match json.decode<Change>(io.read_stdin()) {
    :build(tree) => tree.build()
    :make_folder(name) => io.make_folders(path_of(name))
    :close(name) => file_details.chmod(path_of(name), 0)
    :remove(name) => io.remove_tree(path_of(name))
    :rename(from, to) => io.rename(path_of(from), path_of(to))
    :link(existing, new) => file_details.make_hard_link(path_of(existing), path_of(new))
    :symlink(leads_to, new) => {
      file_details.make_symlink_below(io.Folder.open_to_edit("."), new, leads_to)
    }
  } catch _ {
    return 1
  }

  0
}

fn path_of(name: Str) -> Path {
  below = name.strip_prefix("/") else return at(name)
  root: Path = "/"
  root.inside(below) else panic("a test's paths have no dots")
}

pub fn with_empty_disk(scene: fn()) {
  scenarios.run(main.main, autostart: false, other_programs: run_change, () => {
    scenarios.write_file("/proc/self/mountinfo", "1 1 8:1 / / rw\n")
    scene()
  })
}

pub fn with_tree(tree: Tree, scene: fn()) {
  with_empty_disk(() => {
    make(:build(tree))
    scene()
  })
}

// Makes the change just before each of the command's file operations in turn. Returns the different
// results, from that of the earliest change to that of none.
pub fn results_with_change(
  command: Str,
  change: Change,
  tree: Tree = :busy,
) -> List<CommandResult> {
  var results = List<CommandResult>(), operation = 1
  loop {
    make(:build(tree))
    (result, changed) =
      sim.pause_at_file_operation(operation, 1m, () => run_command(command), _ => make(change))
    _ = results.push_unique(result)
    if changed is none { return results }
    operation += 1
  }
}
