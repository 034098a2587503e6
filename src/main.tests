// What the commands have in common, on a simulated machine. Each one's own tests are in commands/.
import server/scenarios { CommandResult, run_command, start_command }
import ./commands/expected { refusal, survey_table }
import ./commands/machine { Change, make, with_empty_disk, with_tree }

test "the help says that files can be named" with scenarios {
  with_empty_disk(() => {
    expect run_command(each("free --help", "plan --help")).stdout.contains("folders and files")
  })
}

test "a deep tree that's within the limit is counted in full" with scenarios {
  with_tree(:deep, () => {
    expect run_command("survey --bytes --depth 0 long")
      == CommandResult { stdout: survey_table([(57_344, 0, 57_344, "long")]) }

    rows = [(835_584, 0, 835_584, "t"), (823_296, 0, 823_296, "t/d"), (8192, 0, 8192, "t/a")]
    expect run_command("survey --bytes --depth 1 t") == CommandResult { stdout: survey_table(rows) }
    expect run_command("free t/a t/gone") == refusal("t/gone: no such file or folder")

    make(:remove("t/a"))
    expect run_command("free --bytes t")
      == CommandResult { stdout: "Would be freed: 827392\nWould be kept:  0\n" }
  })
}

test "each command says which mounts it left out" with scenarios {
  with_tree(:backups, () => {
    scenarios.write_file("/proc/self/mountinfo", "2 1 8:1 /x /here/backups/mon/log rw\n")
    stderr = "wouldfree: left out backups/mon/log, where something else is mounted\n"
    expect run_command("free -b backups")
      == CommandResult { stdout: "Would be freed: 169984\nWould be kept:  0\n", stderr }
    expect run_command("survey backups").stderr == stderr
    expect run_command("plan backups").stderr == stderr
  })
}

test "without the mount table, each command warns once, and gives the same answer" with scenarios {
  with_tree(:backups, () => {
    if each(false, true) { make(:close("backups/tue")) }
    command = each("survey backups", "free backups/mon backups/wed -s backups -s .", "plan backups")
    usual = run_command(command)
    (fault, reason) = each(
      (Change.remove("/proc"), "no such file or folder"),
      (:close("/proc/self/mountinfo"), "access is denied"),
    )

    make(fault)
    warning = "wouldfree: can't read the mount table, /proc/self/mountinfo: {reason}. "
      + "What's mounted inside the folders may be counted\n"
    expect run_command(command) == CommandResult { ..usual, stderr: warning + usual.stderr }
  })
}

type TableFault = no_proc | closed | closed_proc | proc_is_a_file | damaged

fn TableFault.make(self) {
  match self {
    :no_proc => make(:remove("/proc"))
    :closed => make(:close("/proc/self/mountinfo"))
    :closed_proc => make(:close("/proc"))
    :proc_is_a_file => {
      make(:remove("/proc"))
      scenarios.write_file("/proc", "")
    }
    :damaged => scenarios.write_file("/proc/self/mountinfo", "2 1\n")
  }
}

test "whatever is wrong with the mount table, no mount is counted in silence" with scenarios {
  with_tree(:backups, () => {
    scenarios.write_file("/proc/self/mountinfo", "2 1 8:1 /x /here/backups/mon/log rw\n")
    fault = each(TableFault.all)
    fault.make()
    result = run_command(each("survey backups", "free backups", "plan backups"))
    expect result.stderr.lines().size == 1 and result.stderr.contains("/proc/self/mountinfo")
    expect result.exit_code == if fault is :damaged { 2 } else { 0 }
  })
}

test "a reader that goes away ends the tool with 141" with scenarios {
  with_tree(:backups, () => {
    process = start_command("survey backups")
    process.close_output()
    expect process.wait_for_exit(1m) == 141
  })
}
