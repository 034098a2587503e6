// These tests run the real main on a simulated machine.
import file_details
import io
import sim
import tasks
import server/scenarios { CommandResult, run_command, start_command }
import ./disks { at, make_file }

// Three backups, which have most of their data in common.
fn make_backups() {
  make_file(102_400, ["backups/mon/video", "backups/tue/video", "backups/wed/video"])
  make_file(20_480, ["backups/mon/db", "backups/tue/db"])
  make_file(1024, ["backups/mon/log"])
  make_file(30_720, ["backups/wed/db"])
}

// A tree to change while a command runs. Whatever happens in t, u/f keeps the file alive.
fn make_busy_tree() {
  io.remove_tree("t")
  io.remove_tree("u")
  make_file(102_400, ["t/a/f", "u/f"])
  io.make_folders("t/b")
  _ = tasks.sleep(1s)  // so that a change gets a later time
}

// One file, with a link in t/a and another that's either t/z/f or t/z itself.
fn make_pair(second_link: Str) {
  io.remove_tree("t")
  make_file(4096, ["t/a/f", second_link])
  _ = tasks.sleep(1s)
}

// Both are well within the walk's limit.
fn make_deep_trees() {
  make_file(4096, ["long/{"{"n".repeat(200)}/".repeat(12)}f"])
  make_file(4096, ["t/{"d/".repeat(200)}f"])
  make_file(4096, ["t/a/f"])
}

// The trees of the plan's examples. Each short file takes 4,096 bytes.
fn make_plan_trees() {
  make_file(40_960, ["mon/v", "tue/v", "wed/v"])
  make_file(20_480, ["mon/db", "tue/db"])
  for name in ["x/f", "t/a/f", "t/b/f", "u/f", "u/g", "a/f", "b/f", "b/g", "e/f"] {
    make_file(4096, [name])
  }

  for number in 0..6 { make_file(4096, ["c d/f{number}"]) }
}

// Some single files to name, and some things that can't be named.
fn make_loose_files() {
  make_file(40_960, ["mon/v", "tue/v"])
  for name in ["a/f", "a/g", "b/f", "f", "secret"] { make_file(4096, [name]) }
  make_file(0, ["a/empty"])
  make_file(8192, ["c d.tar"])
  file_details.make_symlink("f", "latest")
  file_details.make_pipe("p", 0o600)
  file_details.chmod("secret", 0)
}

// Names that `rm` would misread, or wouldn't get to in turn.
fn make_awkward_names() {
  names = ["a/f", "b/-g", "c/f", "c/sub/f", "c d/f", "keep", "old/f", "..old/f", "v1."]
  for name in names { make_file(4096, [name]) }
  for name in ["-f", "-d/f", "-x", "-y z"] { make_file(4096, [name]) }
  make_file(40_960, ["mon/img", "store/img"])
  file_details.make_symlink("../store", "mon/store")
}

// No two of these take the same space, and d1/v is the same file as d2/v.
fn make_generations() {
  make_file(512, ["d0/v"])
  make_file(1024, ["d1/v", "d2/v"])
  make_file(2048, ["d2/f"])
  make_file(8192, ["img"])
  make_file(16_384, ["img.1"])
  make_file(32_768, ["last/z/marker"])
}

// Changes to the machine's disk, which run on it as programs.
type Setup =
  | make_backups
  | close_tuesday
  | make_busy_tree
  | move_link_ahead
  | add_link_ahead
  | move_folder_ahead
  | add_outside_link
  | make_pair_of_folders
  | make_folder_and_link
  | rename_last_folder
  | remove_last_link
  | make_deep_trees
  | remove_first_folder
  | remove_proc
  | close_mount_table
  | close_proc
  | replace_proc_with_file
  | damage_mount_table
  | make_plan_trees
  | add_closed_folder
  | close_wednesday
  | make_loose_files
  | make_awkward_names
  | make_generations
  | link_to_moved  // These three take names as arguments.
  | rename
  | remove

fn run_setup(program: Str) -> u8 {
  setup = Setup.from_name(program) else return 127
  names = Env.args().map(name => at(name))
  match setup {
    :make_backups => make_backups()
    :close_tuesday => file_details.chmod("backups/tue", 0)
    :make_busy_tree => make_busy_tree()
    :move_link_ahead => io.rename("t/a/f", "t/b/f")
    :add_link_ahead => file_details.make_hard_link("t/a/f", "t/b/f")
    :move_folder_ahead => io.rename("t/a", "t/b")
    :add_outside_link => file_details.make_hard_link("u/f", "u/g")
    :make_pair_of_folders => make_pair("t/z/f")
    :make_folder_and_link => make_pair("t/z")
    :rename_last_folder => io.rename("t/z", "t/y")
    :remove_last_link => io.remove("t/z")
    :make_deep_trees => make_deep_trees()
    :remove_first_folder => io.remove_tree("t/a")
    :remove_proc => io.remove_tree("/proc")
    :close_mount_table => file_details.chmod("/proc/self/mountinfo", 0)
    :close_proc => file_details.chmod("/proc", 0)
    :replace_proc_with_file => {
      io.remove_tree("/proc")
      io.save("/proc", "")
    }
    :damage_mount_table => io.save("/proc/self/mountinfo", "2 1\n")
    :make_plan_trees => make_plan_trees()
    :close_wednesday => file_details.chmod("wed", 0)
    :make_loose_files => make_loose_files()
    :make_awkward_names => make_awkward_names()
    :make_generations => make_generations()
    :link_to_moved => file_details.make_symlink("moved", names[0])
    :rename => io.rename(names[0], names[1])
    :remove => io.remove_tree(names[0])
    :add_closed_folder => {
      io.make_folders("x/u")
      file_details.chmod("x/u", 0)
    }
  } catch _ {
    return 1
  }

  0
}

fn set_up(setup: Setup, arguments: Str = "") {
  expect run_command(arguments, program: setup.name).exit_code == 0
}

fn with_empty_disk(scene: fn()) {
  scenarios.run(main, autostart: false, other_programs: run_setup, () => {
    scenarios.write_file("/proc/self/mountinfo", "1 1 8:1 / / rw\n")
    scene()
  })
}

fn with_backups(scene: fn()) {
  with_empty_disk(() => {
    set_up(:make_backups)
    scene()
  })
}

test "survey shows each folder" with scenarios {
  with_backups(() => {
    expected = """
         PRIVATE      SHARED       TOTAL  FOLDER
       167.0 KiB         0 B   167.0 KiB  backups
        34.0 KiB   100.0 KiB   134.0 KiB  backups/wed
         5.0 KiB   120.0 KiB   125.0 KiB  backups/mon
         4.0 KiB   120.0 KiB   124.0 KiB  backups/tue

      """
    expect run_command("survey backups") == CommandResult { stdout: expected }
    expect run_command("survey").stdout.contains("  ./backups/wed\n")
    expect run_command("survey --bytes --depth 0 backups/mon").stdout.lines()[1..]
      == ["      5120      122880      128000  backups/mon"]
  })
}

test "survey marks the totals that include an unreadable folder" with scenarios {
  with_backups(() => {
    set_up(:close_tuesday)
    stdout = """
         PRIVATE      SHARED       TOTAL              FOLDER
        47.0 KiB   120.0 KiB   167.0 KiB  incomplete  backups
        34.0 KiB   100.0 KiB   134.0 KiB              backups/wed
         5.0 KiB   120.0 KiB   125.0 KiB              backups/mon
         4.0 KiB         0 B     4.0 KiB  incomplete  backups/tue

      """
    stderr = "wouldfree: can't read backups/tue: access is denied\n"
    expect run_command("survey backups") == CommandResult { exit_code: 1, stdout, stderr }
  })
}

test "free shows what a selection would free, and what it wouldn't" with scenarios {
  with_backups(() => {
    stdout = """
      Would be freed: 29.0 KiB
      Would be kept:  100.0 KiB

      Other links keep 1 file alive:
       100.0 KiB  backups/mon/video
                    kept by ./backups/wed/video

      """
    expect run_command("free backups/mon backups/tue") == CommandResult { stdout }
    expect run_command("free -b backups")
      == CommandResult { stdout: "Would be freed: 171008\nWould be kept:  0\n" }
  })
}

test "free marks both totals if the selection has an unreadable folder" with scenarios {
  with_backups(() => {
    set_up(:close_tuesday)
    expect run_command("free backups/tue") == CommandResult {
      exit_code: 1,
      stdout: "Would be freed: 4.0 KiB (incomplete)\nWould be kept:  0 B (incomplete)\n",
      stderr: "wouldfree: can't read backups/tue: access is denied\n",
    }
  })
}

test "free says when the search didn't find a link" with scenarios {
  with_backups(() => {
    stdout = """
      Would be freed: 34.0 KiB
      Would be kept:  100.0 KiB

      Other links keep 1 file alive:
       100.0 KiB  backups/wed/video
                    kept by backups/mon/video
                    kept by 1 link that the search didn't find

      """
    hint = "wouldfree: some links weren't found. To look in more of the disk, use --search FOLDER\n"
    expect run_command("free backups/wed --search backups/mon")
      == CommandResult { stdout, stderr: hint }

    set_up(:close_tuesday)
    stderr = "wouldfree: can't read backups/tue: access is denied\n" + hint
    expect run_command("free backups/wed --search backups")
      == CommandResult { exit_code: 1, stdout, stderr }
  })
}

test "each command says which mounts they left out" with scenarios {
  with_backups(() => {
    scenarios.write_file("/proc/self/mountinfo", "2 1 8:1 /x /here/backups/mon/log rw\n")
    stderr = "wouldfree: left out backups/mon/log, where something else is mounted\n"
    expect run_command("free -b backups")
      == CommandResult { stdout: "Would be freed: 169984\nWould be kept:  0\n", stderr }
    expect run_command("survey backups").stderr == stderr
    expect run_command("plan backups").stderr == stderr
  })
}

test "without the mount table, each command warns once, and answers as before" with scenarios {
  with_backups(() => {
    if each(false, true) { set_up(:close_tuesday) }
    command = each("survey backups", "free backups/mon backups/wed -s backups -s .", "plan backups")
    usual = run_command(command)
    (setup, reason) =
      each((Setup.remove_proc, "no such file or folder"), (:close_mount_table, "access is denied"))
    set_up(setup)
    warning = "wouldfree: can't read the mount table, /proc/self/mountinfo: {reason}. "
      + "What's mounted inside the folders may be counted\n"
    expect run_command(command) == CommandResult { ..usual, stderr: warning + usual.stderr }
  })
}

test "whatever is wrong with the mount table, no mount is counted in silence" with scenarios {
  with_backups(() => {
    scenarios.write_file("/proc/self/mountinfo", "2 1 8:1 /x /here/backups/mon/log rw\n")
    fault: Setup = each(
      :remove_proc, :close_mount_table, :close_proc, :replace_proc_with_file, :damage_mount_table,
    )

    set_up(fault)
    result = run_command(each("survey backups", "free backups", "plan backups"))
    expect result.stderr.lines().size == 1 and result.stderr.contains("/proc/self/mountinfo")
    expect result.exit_code == if fault is :damage_mount_table { 2 } else { 0 }
  })
}

fn refusal(message: Str) -> CommandResult {
  CommandResult { exit_code: 2, stderr: "wouldfree: {message}\n" }
}

test "both commands refuse what isn't a folder" with scenarios {
  with_backups(() => {
    expect run_command("survey gone") == refusal("gone: no such file or folder")
    expect run_command("survey backups/mon/log") == refusal("backups/mon/log: it isn't a folder")
    expect run_command("free backups gone") == refusal("gone: no such file or folder")
    expect run_command("survey --depth=-1").exit_code == 2
    expect run_command("free").exit_code == 2
  })
}

test "a reader that goes away ends the tool with 141" with scenarios {
  with_backups(() => {
    process = start_command("survey backups")
    process.close_output()
    expect process.wait_for_exit(1m) == 141
  })
}

// Makes the change just before each of the command's file operations in turn. Returns the different
// results, from that of the earliest change to that of none.
fn results_with_change(
  command: Str,
  change: Setup,
  tree: Setup = :make_busy_tree,
) -> List<CommandResult> {
  var results = List<CommandResult>(), operation = 1
  loop {
    set_up(tree)
    (result, changed) =
      sim.pause_at_file_operation(operation, 1m, () => run_command(command), _ => set_up(change))
    _ = results.push_unique(result)
    if changed is none { return results }
    operation += 1
  }
}

fn busy_survey(in_a: Int, in_b: Int) -> CommandResult {
  rows = [("t", 12_288, 102_400), ("t/a", 4096, in_a), ("t/b", 4096, in_b)]
  var stdout = "   PRIVATE      SHARED       TOTAL  FOLDER\n"
  for (path, private, shared) in rows {
    for size in [private, shared, private + shared] { stdout.add("{"{size}".pad_start(10)}  ") }
    stdout.add("{path}\n")
  }

  CommandResult { stdout }
}

// Either change lets the walk meet two names of a file that had two links, though one is outside.
test "survey warns of a file that changes during the walk, and marks the total" with scenarios {
  with_empty_disk(() => {
    stdout = """
         PRIVATE      SHARED       TOTAL              FOLDER
           12288      102400      114688  incomplete  t
            4096      102400      106496              t/a
            4096      102400      106496              t/b

      """
    stderr = "wouldfree: 1 file changed during the walk\n"
    noticed = CommandResult { exit_code: 1, stdout, stderr }
    unchanged = busy_survey(in_a: 102_400, in_b: 0)
    expect results_with_change("survey -b t", :move_link_ahead)
      == [busy_survey(in_a: 0, in_b: 102_400), noticed, unchanged]
    expect results_with_change("survey -b t", :add_link_ahead)
      == [busy_survey(in_a: 102_400, in_b: 102_400), noticed, unchanged]
  })
}

fn busy_forecast(name: Str, other_links: [Str] = ["u/f"]) -> CommandResult {
  var stdout = "Would be freed: 12288\nWould be kept:  102400\n\n"
  stdout.add("Other links keep 1 file alive:\n    102400  {name}\n")
  for link in other_links { stdout.add("              kept by {link}\n") }
  CommandResult { stdout }
}

test "free names a file that changes during the walk, and marks the totals" with scenarios {
  with_empty_disk(() => {
    noticed = CommandResult {
      exit_code: 1,
      stdout: "Would be freed: 12288 (incomplete)\nWould be kept:  102400 (incomplete)\n",
      stderr: "wouldfree: t/a/f changed during the walk, so it isn't counted as freed\n",
    }

    expect results_with_change("free -b t -s u", :move_link_ahead)
      == [busy_forecast("t/b/f"), noticed, noticed_by_search(), busy_forecast("t/a/f")]
    expect results_with_change("free -b t -s u", :add_link_ahead)
      == [busy_forecast("t/a/f"), noticed, noticed_by_search()]
  })
}

fn noticed_by_search() -> CommandResult {
  stderr = "wouldfree: t/a/f changed during the search, so it may have other links\n"
  CommandResult { ..busy_forecast("t/a/f"), exit_code: 1, stderr }
}

test "free warns of a link that's made too late for the search to expect it" with scenarios {
  with_empty_disk(() => {
    expect results_with_change("free -b t -s u", :add_outside_link)
      == [busy_forecast("t/a/f", ["u/f", "u/g"]), noticed_by_search(), busy_forecast("t/a/f")]
  })
}

// Moving a folder doesn't change the files in it, so only the walk can notice a second visit.
test "a folder that takes another's name is never counted twice" with scenarios {
  with_empty_disk(() => {
    results = results_with_change("free -b t -s u", :move_folder_ahead)
    for result in results {
      freed = result.stdout.words().get(3)?.to_int()
      expect freed is some(bytes) and bytes <= 3 * 4096
      expect result.exit_code == Int(result.stdout.contains("(incomplete)"))
      expect result.stdout.contains("(incomplete)") == result.stderr.contains("can't read t/")
    }

    expect results.any(result => result.exit_code == 1)  // Some moves came during the walk.
  })
}

test "if I named both, the first that's found to have changed is refused" with scenarios {
  with_empty_disk(() => {
    set_up(:make_busy_tree)
    unchanged = run_command("free -b t/a t/b -s u")
    expect results_with_change("free -b t/a t/b -s u", :move_folder_ahead) == [
      refusal("t/a: no such file or folder"),
      refusal("t/b: it has changed since it was read"),
      unchanged,
    ]
  })
}

fn pair_survey(second_folder: Str) -> CommandResult {
  stdout = """
       PRIVATE      SHARED       TOTAL  FOLDER
         16384           0       16384  t
          4096        4096        8192  t/a
          4096        4096        8192  {second_folder}

    """
  CommandResult { stdout }
}

const missed_folder = "wouldfree: can't read t/z: no such file or folder\n"

test "survey names a folder that's renamed before the walk reaches it" with scenarios {
  with_empty_disk(() => {
    stdout = """
         PRIVATE      SHARED       TOTAL              FOLDER
            8192        4096       12288  incomplete  t
            4096        4096        8192              t/a

      """
    noticed = CommandResult { exit_code: 1, stdout, stderr: missed_folder }
    expect results_with_change("survey --bytes t", :rename_last_folder, :make_pair_of_folders)
      == [pair_survey("t/y"), noticed, pair_survey("t/z")]
  })
}

test "so does free, and it marks both totals" with scenarios {
  with_empty_disk(() => {
    [whole, noticed] = results_with_change("free -b t", :rename_last_folder, :make_pair_of_folders)
      else panic("the folder is either counted or missed")
    expect whole == CommandResult { stdout: "Would be freed: 16384\nWould be kept:  0\n" }
    expect noticed.exit_code == 1 and noticed.stderr.starts_with(missed_folder)
    expect noticed.stdout.lines()[..2]
      == ["Would be freed: 8192 (incomplete)", "Would be kept:  4096 (incomplete)"]
  })
}

test "a link that's removed before the walk reaches it is left out quietly" with scenarios {
  with_empty_disk(() => {
    results = results_with_change("survey --bytes t", :remove_last_link, :make_folder_and_link)
    for result in results {
      expect result.exit_code == 0 and result.stderr == ""
      expect not result.stdout.contains("incomplete")
    }

    // In one, the walk met t/a/f while the file still had its other link.
    expect results.any(result => result.stdout.contains(" 8192        4096       12288  t\n"))
  })
}

test "a deep tree that's within the limit is counted in full" with scenarios {
  with_empty_disk(() => {
    set_up(:make_deep_trees)
    heading = "   PRIVATE      SHARED       TOTAL  FOLDER\n"
    expect run_command("survey --bytes --depth 0 long")
      == CommandResult { stdout: heading + "     57344           0       57344  long\n" }

    rows = [
      "    835584           0      835584  t\n",
      "    823296           0      823296  t/d\n",
      "      8192           0        8192  t/a\n",
    ]
    expect run_command("survey --bytes --depth 1 t")
      == CommandResult { stdout: heading + rows.join("") }
    expect run_command("free t/a t/gone") == refusal("t/gone: no such file or folder")

    set_up(:remove_first_folder)
    expect run_command("free --bytes t")
      == CommandResult { stdout: "Would be freed: 827392\nWould be kept:  0\n" }
  })
}

fn with_plan_trees(scene: fn()) {
  with_empty_disk(() => {
    set_up(:make_plan_trees)
    scene()
  })
}

test "plan shows what each folder adds to those above it" with scenarios {
  with_plan_trees(() => {
    stdout = """
            ADDS       FREED        KEPT  FOLDER
            4096        4096       61440  mon
            8192       12288       61440  x
           24576       36864       40960  tue
           45056       81920           0  wed

      """
    expect run_command("plan --bytes mon x tue wed") == CommandResult { stdout }
  })
}

test "plan gives a row to each folder, as it was spelled, however they overlap" with scenarios {
  with_plan_trees(() => {
    stdout = """
            ADDS       FREED        KEPT  FOLDER
           12288       12288           0  u
            8192       20480           0  t/a
           12288       32768           0  t
               0       32768           0  ./t/b
               0       32768           0  u/

      """
    expect run_command("plan --bytes u t/a t ./t/b u/") == CommandResult { stdout }
  })
}

const closed_folder = "wouldfree: can't read x/u: access is denied\n"

const marked_plan = """
        ADDS       FREED        KEPT              FOLDER
        4096        4096       61440              mon
       12288       16384       61440  incomplete  x
       24576       40960       40960  incomplete  tue
       45056       86016           0  incomplete  wed

  """

test "plan marks the rows from the first that includes an unreadable folder" with scenarios {
  with_plan_trees(() => {
    set_up(:add_closed_folder)
    expect run_command("plan --bytes mon x tue wed")
      == CommandResult { exit_code: 1, stdout: marked_plan, stderr: closed_folder }
  })
}

test "plan refuses what free does" with scenarios {
  with_plan_trees(() => {
    expect run_command("plan t gone") == refusal("gone: no such file or folder")
    expect run_command("plan t x/f/") == refusal("x/f/: it isn't a folder")
    expect run_command("plan t gone --need 1") == refusal("gone: no such file or folder")
    expect run_command("plan").exit_code == 2
  })
}

test "plan names a file that changes during the walk, and marks each row with it" with scenarios {
  with_empty_disk(() => {
    stdout = """
            ADDS       FREED        KEPT              FOLDER
            4096        4096      102400  incomplete  t/a
            4096        8192      102400  incomplete  t/b

      """
    stderr = "wouldfree: t/a/f changed during the walk, so it isn't counted as freed\n"
    results = results_with_change("plan -b t/a t/b", each(:move_link_ahead, :add_link_ahead))
    expect results.filter(result => result.exit_code != 0)
      == [CommandResult { exit_code: 1, stdout, stderr }]
  })
}

const plan_for_24k = """
        ADDS       FREED        KEPT  FOLDER
        4096        4096       61440  mon
       24576       28672       40960  tue

  Remove: mon tue

  """

test "plan stops when it has enough, and drops what it can do without" with scenarios {
  with_plan_trees(() => {
    if each(false, true) { set_up(:close_wednesday) }
    expect run_command("plan --bytes mon x tue wed --need 24K")
      == CommandResult { stdout: plan_for_24k }
  })
}

test "plan quotes the folders to remove, and exactly enough will do" with scenarios {
  with_plan_trees(() => {
    stdout = """
            ADDS       FREED        KEPT  FOLDER
         8.0 KiB     8.0 KiB         0 B  a
        28.0 KiB    36.0 KiB         0 B  'c d'

      Remove: a 'c d'

      """
    expect run_command("plan a b 'c d' e --need 36K") == CommandResult { stdout }
  })
}

test "plan drops a folder that's inside one that stays, and counts it there" with scenarios {
  with_plan_trees(() => {
    stdout = """
            ADDS       FREED        KEPT  FOLDER
           20480       20480           0  t

      Remove: t

      """
    expect run_command("plan --bytes t/a t u --need 12.5kib") == CommandResult { stdout }
  })
}

test "plan says how far short all the folders fall" with scenarios {
  with_plan_trees(() => {
    stdout = """
            ADDS       FREED        KEPT  FOLDER
           20480       20480           0  t
           12288       32768           0  u

      Not enough: short by 72090

      """
    expect run_command("plan --bytes t u --need 0.1M") == CommandResult { exit_code: 4, stdout }
    expect run_command("plan t u --need 0.1M").stdout.ends_with("short by 70.4 KiB\n")
  })
}

test "plan names what it couldn't read, even in a folder that it dropped" with scenarios {
  with_plan_trees(() => {
    set_up(:add_closed_folder)
    expect run_command("plan --bytes mon x tue wed --need 24K")
      == CommandResult { exit_code: 1, stdout: plan_for_24k, stderr: closed_folder }

    stdout = marked_plan + "\nNot enough: short by 962560 (incomplete)\n"
    expect run_command("plan --bytes mon x tue wed --need 1M")
      == CommandResult { exit_code: 4, stdout, stderr: closed_folder }
  })
}

test "plan refuses a wrong size, and names it" with scenarios {
  with_plan_trees(() => {
    size = each("10GB", "0", "1000001T", "-1", "-K", "''", "'1 K'")
    rule = "a size such as 4096, 500M or 1.5GiB, above zero and at most 1000000T"
    expect run_command("plan t --need {size}") == refusal("--need {size}: expected {rule}")
  })
}

const two_devices = "wouldfree: the folders are on 2 devices, whose space is added together\n"

test "plan says once that it adds up several devices, if it walked them" with scenarios {
  with_plan_trees(() => {
    usual = run_command("plan a u b t/a t/b")
    scenarios.main_host().edit_disk(disk => disk.mount("t"))
    expect run_command("plan a u b t/a t/b") == CommandResult { ..usual, stderr: two_devices }
    expect run_command("plan a t --need 20K").stderr == two_devices  // though it drops a
    expect run_command("plan a t --need 8K").stderr == ""
    expect run_command("plan t/a t/b").stderr == ""
  })
}

test "plan warns of a mount inside a folder, unless the mount has a row" with scenarios {
  with_plan_trees(() => {
    scenarios.main_host().edit_disk(disk => disk.mount("t/a"))
    left_out = "wouldfree: left out t/a, where something else is mounted\n"
    (arguments, removed, stderr) = each(
      ("t/a t --need 20K", "t/a t", "{two_devices}"),
      ("t/a t --need 12K", "t", "{left_out}{two_devices}"),
      ("t t/a --need 12K", "t", "{left_out}"),
    )

    result = run_command("plan {arguments}")
    expect result.stdout.ends_with("Remove: {removed}\n")
    expect result.stderr == stderr and result.exit_code == 0
  })
}

fn with_loose_files(scene: fn()) {
  with_empty_disk(() => {
    set_up(:make_loose_files)
    scene()
  })
}

fn all_freed(bytes: Int) -> CommandResult {
  CommandResult { stdout: "Would be freed: {bytes}\nWould be kept:  0\n" }
}

test "free takes files among the folders, and the folder that they're in stays" with scenarios {
  with_loose_files(() => {
    expect run_command("free --bytes a/f b") == all_freed(12_288)
    expect run_command("free --bytes a/f a/g a/empty") == all_freed(8192)
    expect run_command("free --bytes mon/v tue/v") == all_freed(40_960)
  })
}

test "free lists a named file that would be kept, in my spelling" with scenarios {
  with_loose_files(() => {
    (arguments, freed, name) =
      each(("mon/v", 0, "mon/v"), ("./mon//v", 0, "./mon//v"), ("mon ./mon/v", 4096, "./mon/v"))
    stdout = """
      Would be freed: {freed}
      Would be kept:  40960

      Other links keep 1 file alive:
           40960  {name}
                    kept by tue/v

      """
    expect run_command("free --bytes {arguments} --search tue") == CommandResult { stdout }
  })
}

test "free refuses a link, a pipe, a file that I may not read, and a slash after one"
    with scenarios {
  with_loose_files(() => {
    expect run_command("free f latest")
      == refusal("latest: it's a symbolic link, which isn't followed")
    expect run_command("free f p")
      == refusal("p: it's a pipe, a socket or a device that can't be used here")
    expect run_command("free f secret") == refusal("secret: access is denied")
    expect run_command("free b a/f/") == refusal("a/f/: it isn't a folder")
  })
}

test "survey and --search still take only folders" with scenarios {
  with_loose_files(() => {
    expect run_command("survey a/f") == refusal("a/f: it isn't a folder")
    result = run_command("free mon/v --search tue/v")
    expect result.exit_code == 1 and result.stdout.contains("1 link that the search didn't find")
    expect result.stderr.starts_with("wouldfree: can't read tue/v: it isn't a folder\n")
  })
}

test "whenever a named file or its folder moves, its one link never passes for two" with scenarios {
  with_empty_disk(() => {
    command = each("free -b t/a/f t -s u", "free -b t t/a/f -s u")
    gone = refusal("t/a/f: no such file or folder")
    expect results_with_change(command, :move_link_ahead)
      == [gone, noticed_by_search(), busy_forecast("t/a/f")]
    expect results_with_change(command, :move_folder_ahead) == [gone, busy_forecast("t/a/f")]
  })
}

test "plan gives a file a row, as it does a folder" with scenarios {
  with_loose_files(() => {
    mixed = """
            ADDS       FREED        KEPT  FOLDER
            4096        4096           0  ./a/f
            8192       12288           0  b
               0       12288           0  a/empty

      """
    expect run_command("plan --bytes ./a/f b a/empty") == CommandResult { stdout: mixed }

    linked = """
            ADDS       FREED        KEPT  FOLDER
               0           0       40960  mon/v
           45056       45056           0  tue

      """
    expect run_command("plan --bytes mon/v tue") == CommandResult { stdout: linked }
  })
}

test "plan takes, drops and quotes files as it does folders" with scenarios {
  with_loose_files(() => {
    stdout = """
            ADDS       FREED        KEPT  FOLDER
         8.0 KiB     8.0 KiB         0 B  b
         8.0 KiB    16.0 KiB         0 B  'c d.tar'

      Remove: b 'c d.tar'

      """
    expect run_command("plan a/f b 'c d.tar' a/g --need 16K") == CommandResult { stdout }
    expect run_command("plan f secret --need 1") == refusal("secret: access is denied")
  })
}

test "plan counts the devices of named files, and never removes one that's mounted" with scenarios {
  with_loose_files(() => {
    scenarios.main_host().edit_disk(disk => disk.mount("b"))
    expect run_command("plan a/f b/f").stderr == two_devices
    expect run_command("plan b/f b").stderr == ""

    scenarios.write_file("/proc/self/mountinfo", "2 1 8:1 /x /here/f rw\n")
    result = run_command("plan f a/f --need 1")
    expect result.stdout.ends_with("Remove: a/f\n") and result.exit_code == 0
    expect result.stderr == "wouldfree: left out f, where something else is mounted\n"
  })
}

test "the help says that files can be named" with scenarios {
  with_empty_disk(() => {
    expect run_command(each("free --help", "plan --help")).stdout.contains("folders and files")
  })
}

// Each row is its ADDS, FREED, KEPT and path.
fn expect_plan(arguments: Str, rows: [(Int, Int, Int, Str)], removed: Str) {
  var stdout = "      ADDS       FREED        KEPT  FOLDER\n"
  for (adds, freed, kept, path) in rows {
    for size in [adds, freed, kept] { stdout.add("{"{size}".pad_start(10)}  ") }
    stdout.add("{path}\n")
  }

  stdout.add("\nRemove: {removed}\n")
  with_empty_disk(() => {
    set_up(:make_awkward_names)
    expect run_command("plan --bytes {arguments}") == CommandResult { stdout }
  })
}

test "the Remove line has the real path of one with a .. in it" with scenarios {
  rows = [(8192, 8192, 0, "a"), (4096, 12_288, 0, "a/../keep")]
  expect_plan("--need 12288 -- a a/../keep", rows, "a keep")
}

test "and of one that ends in a dot" with scenarios {
  rows = [(8192, 8192, 0, "a/."), (8192, 16_384, 0, "b/."), (16_384, 32_768, 0, "c/sub/..")]
  expect_plan("--need 32768 -- a/. b/. c/sub/..", rows, "a b c")
}

// The fake disk gives a symbolic link a block.
test "and of one that goes through a symbolic link" with scenarios {
  rows = [(4608, 4608, 40_960, "mon"), (40_960, 45_568, 0, "mon/store/img")]
  expect_plan("mon mon/store/img --need 40K", rows, "mon store/img")
}

test "no path on the Remove line begins with a dash" with scenarios {
  rows = [(4096, 4096, 0, "-f"), (8192, 12_288, 0, "old"), (4096, 16_384, 0, "-d/f")]
  expect_plan("--need 16384 -- -f old -d/f", rows, "./-f old ./-d/f")
}

test "nor does a real path, and it's quoted as any other" with scenarios {
  rows = [(4096, 4096, 0, "a/../-x"), (8192, 12_288, 0, "'a/../c d/'"), (4096, 16_384, 0, "'-y z'")]
  expect_plan("--need 16384 -- a/../-x 'a/../c d/' '-y z'", rows, "./-x 'c d' './-y z'")
}

test "other dots and dashes are left as I gave them" with scenarios {
  rows = [(8192, 8192, 0, "./..old/"), (4096, 12_288, 0, "./v1."), (4096, 16_384, 0, "b/-g")]
  expect_plan("--need 16384 -- ./..old/ ./v1. b/-g", rows, "./..old/ ./v1. b/-g")
}

table Name | path: Str {
  d0       | "d0"
  d1       | "d1"
  d2       | "d2"
  img      | "img"
  img_1    | "img.1"
}

// What's in a name's place afterwards. The thing that had it is moved away first.
type Successor = nothing | link_to_it | another(Name)

fn take_name(name: Name, successor: Successor) {
  set_up(:rename, "{name.path} moved")
  match successor {
    :nothing => {}
    :link_to_it => set_up(:link_to_moved, name.path)
    :another(other) => if other != name { set_up(:rename, "{other.path} {name.path}") }
  }
}

type Argument = itself(Name) | file_in_d1 | file_in_d2
type FewArguments = List<Argument> where it.size <= 3
type Operation = Int where 1 <= it <= 70

fn Argument.path(self) -> Str {
  match self {
    :itself(name) => name.path
    :file_in_d1 => "d1/v"
    :file_in_d2 => "d2/v"
  }
}

// The marker is the last thing that the selection's walks meet, and it goes with the change. So the
// old answer can only be given if the change came too late to be seen.
fn expect_true_or_refused(
  command: Str,
  paths: [Str],
  operation: Int,
  name: Name,
  successor: Successor,
) {
  line = "{command} {paths.join(" ")} last"
  before = run_command(line)
  (result, _) = sim.pause_at_file_operation(
    operation,
    1m,
    () => run_command(line),
    _ => {
      take_name(name, successor)
      set_up(:remove, "last/z/marker")
    },
  )

  if result.exit_code != 2 {
    expect result == before or result == run_command(line)
    return
  }

  expect result.stdout == ""
  expect paths.any(
    path => result.stderr.starts_with("wouldfree: {path}: ") and {
      top = path.cut('/').0
      top == name.path or (successor is :another(other) and top == other.path)
    }
  )
}

test "whenever a name changes hands, the answer is true before or after, or that name is refused" (
  is_plan: Bool,
  arguments: FewArguments,
  operation: Operation,
  name: Name,
  successor: Successor,
) with scenarios {
  with_empty_disk(() => {
    set_up(:make_generations)
    command = if is_plan { "plan -b" } else { "free -b -s last" }
    paths = arguments.map(argument => argument.path())
    expect_true_or_refused(command, paths, operation, name, successor)
  })
}

test "so it is at every moment, for a folder and for a link that another one replaces"
    with scenarios {
  with_empty_disk(() => {
    set_up(:make_generations)
    (path, successor) =
      each(("d2", Successor.link_to_it), ("d2", :another(:d1)), ("d2/v", :another(:d1)))
    expect_true_or_refused("plan -b", ["d0", path], each(1..=70), :d2, successor)
  })
}
