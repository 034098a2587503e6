// Gives a path that was named to `free` or `plan` to something else, while the command runs.
import sim
import server/scenarios { run_command }
import ./expected { refusal }
import ./machine { make, move_folder_ahead, results_with_change, with_tree }

test "if one named folder takes another's name, the first that's found to have changed is refused"
    with scenarios {
  with_tree(:busy, () => {
    unchanged = run_command("free -b t/a t/b -s u")
    expect results_with_change("free -b t/a t/b -s u", move_folder_ahead) == [
      refusal("t/a: no such file or folder"),
      refusal("t/b: it has changed since it was read"),
      unchanged,
    ]
  })
}

table Name | path: Str {
  d0       | "d0"
  d1       | "d1"
  d2       | "d2"
  img      | "img"
  img_1    | "img.1"
}

// What's in a name's place afterwards. The thing that had it is moved away first.
type Successor = nothing | link_to_it | another(Name)

fn take_name(name: Name, successor: Successor) {
  make(:rename(name.path, "moved"))
  match successor {
    :nothing => {}
    :link_to_it => make(:symlink("moved", name.path))
    :another(other) => if other != name { make(:rename(other.path, name.path)) }
  }
}

type Argument = itself(Name) | file_in_d1 | file_in_d2
type FewArguments = List<Argument> where it.size <= 3
type Operation = Int where 1 <= it <= 70

fn Argument.path(self) -> Str {
  match self {
    :itself(name) => name.path
    :file_in_d1 => "d1/v"
    :file_in_d2 => "d2/v"
  }
}

// The marker is the last thing that the selection's walks meet, and it goes with the change. So the
// old answer can only be given if the change came too late to be seen.
fn expect_true_or_refused(
  command: Str,
  paths: [Str],
  operation: Int,
  name: Name,
  successor: Successor,
) {
  line = "{command} {paths.join(" ")} last"
  before = run_command(line)
  (result, _) = sim.pause_at_file_operation(
    operation,
    1m,
    () => run_command(line),
    _ => {
      take_name(name, successor)
      make(:remove("last/z/marker"))
    },
  )

  if result.exit_code != 2 {
    expect result == before or result == run_command(line)
    return
  }

  expect result.stdout == ""
  expect paths.any(
    path => result.stderr.starts_with("wouldfree: {path}: ") and {
      top = path.cut('/').0
      top == name.path or (successor is :another(other) and top == other.path)
    }
  )
}

test "whenever a name changes hands, the answer is true before or after, or that name is refused" (
  is_plan: Bool,
  arguments: FewArguments,
  operation: Operation,
  name: Name,
  successor: Successor,
) with scenarios {
  with_tree(:generations, () => {
    command = if is_plan { "plan -b" } else { "free -b -s last" }
    paths = arguments.map(argument => argument.path())
    expect_true_or_refused(command, paths, operation, name, successor)
  })
}

test "at whatever moment a named folder or link is replaced, the plan is true or is refused"
    with scenarios {
  with_tree(:generations, () => {
    (path, successor) =
      each(("d2", Successor.link_to_it), ("d2", :another(:d1)), ("d2/v", :another(:d1)))
    expect_true_or_refused("plan -b", ["d0", path], each(1..=70), :d2, successor)
  })
}
