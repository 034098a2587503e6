// These tests run the real main on a simulated machine.
import sim
import server/scenarios { CommandResult, run_command, start_command }
import ./commands/expected { plan_table, refusal, survey_table }
import ./commands/machine {
  Change, add_link_ahead, make, move_folder_ahead, move_link_ahead, results_with_change,
  with_empty_disk, with_tree,
}

test "survey shows each folder" with scenarios {
  with_tree(:backups, () => {
    expected = """
         PRIVATE      SHARED       TOTAL  FOLDER
       167.0 KiB         0 B   167.0 KiB  backups
        34.0 KiB   100.0 KiB   134.0 KiB  backups/wed
         5.0 KiB   120.0 KiB   125.0 KiB  backups/mon
         4.0 KiB   120.0 KiB   124.0 KiB  backups/tue

      """
    expect run_command("survey backups") == CommandResult { stdout: expected }
    expect run_command("survey").stdout.contains("  ./backups/wed\n")
    expect run_command("survey --bytes --depth 0 backups/mon").stdout.lines()[1..]
      == ["      5120      122880      128000  backups/mon"]
  })
}

test "survey marks the totals that include an unreadable folder" with scenarios {
  with_tree(:backups, () => {
    make(:close("backups/tue"))
    stdout = """
         PRIVATE      SHARED       TOTAL              FOLDER
        47.0 KiB   120.0 KiB   167.0 KiB  incomplete  backups
        34.0 KiB   100.0 KiB   134.0 KiB              backups/wed
         5.0 KiB   120.0 KiB   125.0 KiB              backups/mon
         4.0 KiB         0 B     4.0 KiB  incomplete  backups/tue

      """
    stderr = "wouldfree: can't read backups/tue: access is denied\n"
    expect run_command("survey backups") == CommandResult { exit_code: 1, stdout, stderr }
  })
}

test "free shows what a selection would free, and what it wouldn't" with scenarios {
  with_tree(:backups, () => {
    stdout = """
      Would be freed: 29.0 KiB
      Would be kept:  100.0 KiB

      Other links keep 1 file alive:
       100.0 KiB  backups/mon/video
                    kept by ./backups/wed/video

      """
    expect run_command("free backups/mon backups/tue") == CommandResult { stdout }
    expect run_command("free -b backups")
      == CommandResult { stdout: "Would be freed: 171008\nWould be kept:  0\n" }
  })
}

test "free marks both totals if the selection has an unreadable folder" with scenarios {
  with_tree(:backups, () => {
    make(:close("backups/tue"))
    expect run_command("free backups/tue") == CommandResult {
      exit_code: 1,
      stdout: "Would be freed: 4.0 KiB (incomplete)\nWould be kept:  0 B (incomplete)\n",
      stderr: "wouldfree: can't read backups/tue: access is denied\n",
    }
  })
}

test "free says when the search didn't find a link" with scenarios {
  with_tree(:backups, () => {
    stdout = """
      Would be freed: 34.0 KiB
      Would be kept:  100.0 KiB

      Other links keep 1 file alive:
       100.0 KiB  backups/wed/video
                    kept by backups/mon/video
                    kept by 1 link that the search didn't find

      """
    hint = "wouldfree: some links weren't found. To look in more of the disk, use --search FOLDER\n"
    expect run_command("free backups/wed --search backups/mon")
      == CommandResult { stdout, stderr: hint }

    make(:close("backups/tue"))
    stderr = "wouldfree: can't read backups/tue: access is denied\n" + hint
    expect run_command("free backups/wed --search backups")
      == CommandResult { exit_code: 1, stdout, stderr }
  })
}

test "each command says which mounts they left out" with scenarios {
  with_tree(:backups, () => {
    scenarios.write_file("/proc/self/mountinfo", "2 1 8:1 /x /here/backups/mon/log rw\n")
    stderr = "wouldfree: left out backups/mon/log, where something else is mounted\n"
    expect run_command("free -b backups")
      == CommandResult { stdout: "Would be freed: 169984\nWould be kept:  0\n", stderr }
    expect run_command("survey backups").stderr == stderr
    expect run_command("plan backups").stderr == stderr
  })
}

test "without the mount table, each command warns once, and answers as before" with scenarios {
  with_tree(:backups, () => {
    if each(false, true) { make(:close("backups/tue")) }
    command = each("survey backups", "free backups/mon backups/wed -s backups -s .", "plan backups")
    usual = run_command(command)
    (fault, reason) = each(
      (Change.remove("/proc"), "no such file or folder"),
      (:close("/proc/self/mountinfo"), "access is denied"),
    )

    make(fault)
    warning = "wouldfree: can't read the mount table, /proc/self/mountinfo: {reason}. "
      + "What's mounted inside the folders may be counted\n"
    expect run_command(command) == CommandResult { ..usual, stderr: warning + usual.stderr }
  })
}

type TableFault = no_proc | closed | closed_proc | proc_is_a_file | damaged

fn TableFault.make(self) {
  match self {
    :no_proc => make(:remove("/proc"))
    :closed => make(:close("/proc/self/mountinfo"))
    :closed_proc => make(:close("/proc"))
    :proc_is_a_file => {
      make(:remove("/proc"))
      scenarios.write_file("/proc", "")
    }
    :damaged => scenarios.write_file("/proc/self/mountinfo", "2 1\n")
  }
}

test "whatever is wrong with the mount table, no mount is counted in silence" with scenarios {
  with_tree(:backups, () => {
    scenarios.write_file("/proc/self/mountinfo", "2 1 8:1 /x /here/backups/mon/log rw\n")
    fault = each(TableFault.all)
    fault.make()
    result = run_command(each("survey backups", "free backups", "plan backups"))
    expect result.stderr.lines().size == 1 and result.stderr.contains("/proc/self/mountinfo")
    expect result.exit_code == if fault is :damaged { 2 } else { 0 }
  })
}

test "both commands refuse what isn't a folder" with scenarios {
  with_tree(:backups, () => {
    expect run_command("survey gone") == refusal("gone: no such file or folder")
    expect run_command("survey backups/mon/log") == refusal("backups/mon/log: it isn't a folder")
    expect run_command("free backups gone") == refusal("gone: no such file or folder")
    expect run_command("survey --depth=-1").exit_code == 2
    expect run_command("free").exit_code == 2
  })
}

test "a reader that goes away ends the tool with 141" with scenarios {
  with_tree(:backups, () => {
    process = start_command("survey backups")
    process.close_output()
    expect process.wait_for_exit(1m) == 141
  })
}

// `in_a` and `in_b` are the shared space in t/a and t/b.
fn busy_survey(in_a: Int, in_b: Int) -> CommandResult {
  stdout = survey_table([
    (12_288, 102_400, 114_688, "t"),
    (4096, in_a, 4096 + in_a, "t/a"),
    (4096, in_b, 4096 + in_b, "t/b"),
  ])

  CommandResult { stdout }
}

// Either change lets the walk meet two names of a file that had two links, though one is outside.
test "survey warns of a file that changes during the walk, and marks the total" with scenarios {
  with_empty_disk(() => {
    stdout = """
         PRIVATE      SHARED       TOTAL              FOLDER
           12288      102400      114688  incomplete  t
            4096      102400      106496              t/a
            4096      102400      106496              t/b

      """
    stderr = "wouldfree: 1 file changed during the walk\n"
    noticed = CommandResult { exit_code: 1, stdout, stderr }
    unchanged = busy_survey(in_a: 102_400, in_b: 0)
    expect results_with_change("survey -b t", move_link_ahead)
      == [busy_survey(in_a: 0, in_b: 102_400), noticed, unchanged]
    expect results_with_change("survey -b t", add_link_ahead)
      == [busy_survey(in_a: 102_400, in_b: 102_400), noticed, unchanged]
  })
}

fn busy_forecast(name: Str, other_links: [Str] = ["u/f"]) -> CommandResult {
  var stdout = "Would be freed: 12288\nWould be kept:  102400\n\n"
  stdout.add("Other links keep 1 file alive:\n    102400  {name}\n")
  for link in other_links { stdout.add("              kept by {link}\n") }
  CommandResult { stdout }
}

test "free names a file that changes during the walk, and marks the totals" with scenarios {
  with_empty_disk(() => {
    noticed = CommandResult {
      exit_code: 1,
      stdout: "Would be freed: 12288 (incomplete)\nWould be kept:  102400 (incomplete)\n",
      stderr: "wouldfree: t/a/f changed during the walk, so it isn't counted as freed\n",
    }

    expect results_with_change("free -b t -s u", move_link_ahead)
      == [busy_forecast("t/b/f"), noticed, noticed_by_search(), busy_forecast("t/a/f")]
    expect results_with_change("free -b t -s u", add_link_ahead)
      == [busy_forecast("t/a/f"), noticed, noticed_by_search()]
  })
}

fn noticed_by_search() -> CommandResult {
  stderr = "wouldfree: t/a/f changed during the search, so it may have other links\n"
  CommandResult { ..busy_forecast("t/a/f"), exit_code: 1, stderr }
}

test "free warns of a link that's made too late for the search to expect it" with scenarios {
  with_empty_disk(() => {
    expect results_with_change("free -b t -s u", :link("u/f", "u/g"))
      == [busy_forecast("t/a/f", ["u/f", "u/g"]), noticed_by_search(), busy_forecast("t/a/f")]
  })
}

// Moving a folder doesn't change the files in it, so only the walk can notice a second visit.
test "a folder that takes another's name is never counted twice" with scenarios {
  with_empty_disk(() => {
    results = results_with_change("free -b t -s u", move_folder_ahead)
    for result in results {
      freed = result.stdout.words().get(3)?.to_int()
      expect freed is some(bytes) and bytes <= 3 * 4096
      expect result.exit_code == Int(result.stdout.contains("(incomplete)"))
      expect result.stdout.contains("(incomplete)") == result.stderr.contains("can't read t/")
    }

    expect results.any(result => result.exit_code == 1)  // Some moves came during the walk.
  })
}

test "if I named both, the first that's found to have changed is refused" with scenarios {
  with_tree(:busy, () => {
    unchanged = run_command("free -b t/a t/b -s u")
    expect results_with_change("free -b t/a t/b -s u", move_folder_ahead) == [
      refusal("t/a: no such file or folder"),
      refusal("t/b: it has changed since it was read"),
      unchanged,
    ]
  })
}

fn pair_survey(second_folder: Str) -> CommandResult {
  stdout = survey_table([
    (16_384, 0, 16_384, "t"),
    (4096, 4096, 8192, "t/a"),
    (4096, 4096, 8192, second_folder),
  ])

  CommandResult { stdout }
}

const missed_folder = "wouldfree: can't read t/z: no such file or folder\n"

test "survey names a folder that's renamed before the walk reaches it" with scenarios {
  with_empty_disk(() => {
    stdout = """
         PRIVATE      SHARED       TOTAL              FOLDER
            8192        4096       12288  incomplete  t
            4096        4096        8192              t/a

      """
    noticed = CommandResult { exit_code: 1, stdout, stderr: missed_folder }
    expect results_with_change("survey --bytes t", :rename("t/z", "t/y"), :pair_of_folders)
      == [pair_survey("t/y"), noticed, pair_survey("t/z")]
  })
}

test "so does free, and it marks both totals" with scenarios {
  with_empty_disk(() => {
    [whole, noticed] = results_with_change("free -b t", :rename("t/z", "t/y"), :pair_of_folders)
      else panic("the folder is either counted or missed")
    expect whole == CommandResult { stdout: "Would be freed: 16384\nWould be kept:  0\n" }
    expect noticed.exit_code == 1 and noticed.stderr.starts_with(missed_folder)
    expect noticed.stdout.lines()[..2]
      == ["Would be freed: 8192 (incomplete)", "Would be kept:  4096 (incomplete)"]
  })
}

test "a link that's removed before the walk reaches it is left out quietly" with scenarios {
  with_empty_disk(() => {
    results = results_with_change("survey --bytes t", :remove("t/z"), :folder_and_link)
    for result in results {
      expect result.exit_code == 0 and result.stderr == ""
      expect not result.stdout.contains("incomplete")
    }

    // In one, the walk met t/a/f while the file still had its other link.
    expect results.any(result => result.stdout.contains(" 8192        4096       12288  t\n"))
  })
}

test "a deep tree that's within the limit is counted in full" with scenarios {
  with_tree(:deep, () => {
    expect run_command("survey --bytes --depth 0 long")
      == CommandResult { stdout: survey_table([(57_344, 0, 57_344, "long")]) }

    rows = [(835_584, 0, 835_584, "t"), (823_296, 0, 823_296, "t/d"), (8192, 0, 8192, "t/a")]
    expect run_command("survey --bytes --depth 1 t") == CommandResult { stdout: survey_table(rows) }
    expect run_command("free t/a t/gone") == refusal("t/gone: no such file or folder")

    make(:remove("t/a"))
    expect run_command("free --bytes t")
      == CommandResult { stdout: "Would be freed: 827392\nWould be kept:  0\n" }
  })
}

test "plan shows what each folder adds to those above it" with scenarios {
  with_tree(:for_plans, () => {
    stdout = """
            ADDS       FREED        KEPT  FOLDER
            4096        4096       61440  mon
            8192       12288       61440  x
           24576       36864       40960  tue
           45056       81920           0  wed

      """
    expect run_command("plan --bytes mon x tue wed") == CommandResult { stdout }
  })
}

test "plan gives a row to each folder, as it was spelled, however they overlap" with scenarios {
  with_tree(:for_plans, () => {
    stdout = """
            ADDS       FREED        KEPT  FOLDER
           12288       12288           0  u
            8192       20480           0  t/a
           12288       32768           0  t
               0       32768           0  ./t/b
               0       32768           0  u/

      """
    expect run_command("plan --bytes u t/a t ./t/b u/") == CommandResult { stdout }
  })
}

const closed_folder = "wouldfree: can't read x/u: access is denied\n"

fn add_closed_folder() {
  make(:make_folder("x/u"))
  make(:close("x/u"))
}

const marked_plan = """
        ADDS       FREED        KEPT              FOLDER
        4096        4096       61440              mon
       12288       16384       61440  incomplete  x
       24576       40960       40960  incomplete  tue
       45056       86016           0  incomplete  wed

  """

test "plan marks the rows from the first that includes an unreadable folder" with scenarios {
  with_tree(:for_plans, () => {
    add_closed_folder()
    expect run_command("plan --bytes mon x tue wed")
      == CommandResult { exit_code: 1, stdout: marked_plan, stderr: closed_folder }
  })
}

test "plan refuses what free does" with scenarios {
  with_tree(:for_plans, () => {
    expect run_command("plan t gone") == refusal("gone: no such file or folder")
    expect run_command("plan t x/f/") == refusal("x/f/: it isn't a folder")
    expect run_command("plan t gone --need 1") == refusal("gone: no such file or folder")
    expect run_command("plan").exit_code == 2
  })
}

test "plan names a file that changes during the walk, and marks each row with it" with scenarios {
  with_empty_disk(() => {
    stdout = """
            ADDS       FREED        KEPT              FOLDER
            4096        4096      102400  incomplete  t/a
            4096        8192      102400  incomplete  t/b

      """
    stderr = "wouldfree: t/a/f changed during the walk, so it isn't counted as freed\n"
    results = results_with_change("plan -b t/a t/b", each(move_link_ahead, add_link_ahead))
    expect results.filter(result => result.exit_code != 0)
      == [CommandResult { exit_code: 1, stdout, stderr }]
  })
}

const plan_for_24k = """
        ADDS       FREED        KEPT  FOLDER
        4096        4096       61440  mon
       24576       28672       40960  tue

  Remove: mon tue

  """

test "plan stops when it has enough, and drops what it can do without" with scenarios {
  with_tree(:for_plans, () => {
    if each(false, true) { make(:close("wed")) }
    expect run_command("plan --bytes mon x tue wed --need 24K")
      == CommandResult { stdout: plan_for_24k }
  })
}

test "plan quotes the folders to remove, and exactly enough will do" with scenarios {
  with_tree(:for_plans, () => {
    stdout = """
            ADDS       FREED        KEPT  FOLDER
         8.0 KiB     8.0 KiB         0 B  a
        28.0 KiB    36.0 KiB         0 B  'c d'

      Remove: a 'c d'

      """
    expect run_command("plan a b 'c d' e --need 36K") == CommandResult { stdout }
  })
}

test "plan drops a folder that's inside one that stays, and counts it there" with scenarios {
  with_tree(:for_plans, () => {
    stdout = """
            ADDS       FREED        KEPT  FOLDER
           20480       20480           0  t

      Remove: t

      """
    expect run_command("plan --bytes t/a t u --need 12.5kib") == CommandResult { stdout }
  })
}

test "plan says how far short all the folders fall" with scenarios {
  with_tree(:for_plans, () => {
    stdout = """
            ADDS       FREED        KEPT  FOLDER
           20480       20480           0  t
           12288       32768           0  u

      Not enough: short by 72090

      """
    expect run_command("plan --bytes t u --need 0.1M") == CommandResult { exit_code: 4, stdout }
    expect run_command("plan t u --need 0.1M").stdout.ends_with("short by 70.4 KiB\n")
  })
}

test "plan names what it couldn't read, even in a folder that it dropped" with scenarios {
  with_tree(:for_plans, () => {
    add_closed_folder()
    expect run_command("plan --bytes mon x tue wed --need 24K")
      == CommandResult { exit_code: 1, stdout: plan_for_24k, stderr: closed_folder }

    stdout = marked_plan + "\nNot enough: short by 962560 (incomplete)\n"
    expect run_command("plan --bytes mon x tue wed --need 1M")
      == CommandResult { exit_code: 4, stdout, stderr: closed_folder }
  })
}

test "plan refuses a wrong size, and names it" with scenarios {
  with_tree(:for_plans, () => {
    size = each("10GB", "0", "1000001T", "-1", "-K", "''", "'1 K'")
    rule = "a size such as 4096, 500M or 1.5GiB, above zero and at most 1000000T"
    expect run_command("plan t --need {size}") == refusal("--need {size}: expected {rule}")
  })
}

const two_devices = "wouldfree: the folders are on 2 devices, whose space is added together\n"

test "plan says once that it adds up several devices, if it walked them" with scenarios {
  with_tree(:for_plans, () => {
    usual = run_command("plan a u b t/a t/b")
    scenarios.main_host().edit_disk(disk => disk.mount("t"))
    expect run_command("plan a u b t/a t/b") == CommandResult { ..usual, stderr: two_devices }
    expect run_command("plan a t --need 20K").stderr == two_devices  // though it drops a
    expect run_command("plan a t --need 8K").stderr == ""
    expect run_command("plan t/a t/b").stderr == ""
  })
}

test "plan warns of a mount inside a folder, unless the mount has a row" with scenarios {
  with_tree(:for_plans, () => {
    scenarios.main_host().edit_disk(disk => disk.mount("t/a"))
    left_out = "wouldfree: left out t/a, where something else is mounted\n"
    (arguments, removed, stderr) = each(
      ("t/a t --need 20K", "t/a t", "{two_devices}"),
      ("t/a t --need 12K", "t", "{left_out}{two_devices}"),
      ("t t/a --need 12K", "t", "{left_out}"),
    )

    result = run_command("plan {arguments}")
    expect result.stdout.ends_with("Remove: {removed}\n")
    expect result.stderr == stderr and result.exit_code == 0
  })
}

fn all_freed(bytes: Int) -> CommandResult {
  CommandResult { stdout: "Would be freed: {bytes}\nWould be kept:  0\n" }
}

test "free takes files among the folders, and the folder that they're in stays" with scenarios {
  with_tree(:loose_files, () => {
    expect run_command("free --bytes a/f b") == all_freed(12_288)
    expect run_command("free --bytes a/f a/g a/empty") == all_freed(8192)
    expect run_command("free --bytes mon/v tue/v") == all_freed(40_960)
  })
}

test "free lists a named file that would be kept, in my spelling" with scenarios {
  with_tree(:loose_files, () => {
    (arguments, freed, name) =
      each(("mon/v", 0, "mon/v"), ("./mon//v", 0, "./mon//v"), ("mon ./mon/v", 4096, "./mon/v"))
    stdout = """
      Would be freed: {freed}
      Would be kept:  40960

      Other links keep 1 file alive:
           40960  {name}
                    kept by tue/v

      """
    expect run_command("free --bytes {arguments} --search tue") == CommandResult { stdout }
  })
}

test "free refuses a link, a pipe, a file that I may not read, and a slash after one"
    with scenarios {
  with_tree(:loose_files, () => {
    expect run_command("free f latest")
      == refusal("latest: it's a symbolic link, which isn't followed")
    expect run_command("free f p")
      == refusal("p: it's a pipe, a socket or a device that can't be used here")
    expect run_command("free f secret") == refusal("secret: access is denied")
    expect run_command("free b a/f/") == refusal("a/f/: it isn't a folder")
  })
}

test "survey and --search still take only folders" with scenarios {
  with_tree(:loose_files, () => {
    expect run_command("survey a/f") == refusal("a/f: it isn't a folder")
    result = run_command("free mon/v --search tue/v")
    expect result.exit_code == 1 and result.stdout.contains("1 link that the search didn't find")
    expect result.stderr.starts_with("wouldfree: can't read tue/v: it isn't a folder\n")
  })
}

test "whenever a named file or its folder moves, its one link never passes for two" with scenarios {
  with_empty_disk(() => {
    command = each("free -b t/a/f t -s u", "free -b t t/a/f -s u")
    gone = refusal("t/a/f: no such file or folder")
    expect results_with_change(command, move_link_ahead)
      == [gone, noticed_by_search(), busy_forecast("t/a/f")]
    expect results_with_change(command, move_folder_ahead) == [gone, busy_forecast("t/a/f")]
  })
}

test "plan gives a file a row, as it does a folder" with scenarios {
  with_tree(:loose_files, () => {
    mixed = """
            ADDS       FREED        KEPT  FOLDER
            4096        4096           0  ./a/f
            8192       12288           0  b
               0       12288           0  a/empty

      """
    expect run_command("plan --bytes ./a/f b a/empty") == CommandResult { stdout: mixed }

    linked = """
            ADDS       FREED        KEPT  FOLDER
               0           0       40960  mon/v
           45056       45056           0  tue

      """
    expect run_command("plan --bytes mon/v tue") == CommandResult { stdout: linked }
  })
}

test "plan takes, drops and quotes files as it does folders" with scenarios {
  with_tree(:loose_files, () => {
    stdout = """
            ADDS       FREED        KEPT  FOLDER
         8.0 KiB     8.0 KiB         0 B  b
         8.0 KiB    16.0 KiB         0 B  'c d.tar'

      Remove: b 'c d.tar'

      """
    expect run_command("plan a/f b 'c d.tar' a/g --need 16K") == CommandResult { stdout }
    expect run_command("plan f secret --need 1") == refusal("secret: access is denied")
  })
}

test "plan counts the devices of named files, and never removes one that's mounted" with scenarios {
  with_tree(:loose_files, () => {
    scenarios.main_host().edit_disk(disk => disk.mount("b"))
    expect run_command("plan a/f b/f").stderr == two_devices
    expect run_command("plan b/f b").stderr == ""

    scenarios.write_file("/proc/self/mountinfo", "2 1 8:1 /x /here/f rw\n")
    result = run_command("plan f a/f --need 1")
    expect result.stdout.ends_with("Remove: a/f\n") and result.exit_code == 0
    expect result.stderr == "wouldfree: left out f, where something else is mounted\n"
  })
}

test "the help says that files can be named" with scenarios {
  with_empty_disk(() => {
    expect run_command(each("free --help", "plan --help")).stdout.contains("folders and files")
  })
}

fn expect_plan(arguments: Str, rows: [(Int, Int, Int, Str)], removed: Str) {
  stdout = plan_table(rows) + "\nRemove: {removed}\n"
  with_tree(:awkward_names, () => {
    expect run_command("plan --bytes {arguments}") == CommandResult { stdout }
  })
}

test "the Remove line has the real path of one with a .. in it" with scenarios {
  rows = [(8192, 8192, 0, "a"), (4096, 12_288, 0, "a/../keep")]
  expect_plan("--need 12288 -- a a/../keep", rows, "a keep")
}

test "and of one that ends in a dot" with scenarios {
  rows = [(8192, 8192, 0, "a/."), (8192, 16_384, 0, "b/."), (16_384, 32_768, 0, "c/sub/..")]
  expect_plan("--need 32768 -- a/. b/. c/sub/..", rows, "a b c")
}

// The fake disk gives a symbolic link a block.
test "and of one that goes through a symbolic link" with scenarios {
  rows = [(4608, 4608, 40_960, "mon"), (40_960, 45_568, 0, "mon/store/img")]
  expect_plan("mon mon/store/img --need 40K", rows, "mon store/img")
}

test "no path on the Remove line begins with a dash" with scenarios {
  rows = [(4096, 4096, 0, "-f"), (8192, 12_288, 0, "old"), (4096, 16_384, 0, "-d/f")]
  expect_plan("--need 16384 -- -f old -d/f", rows, "./-f old ./-d/f")
}

test "nor does a real path, and it's quoted as any other" with scenarios {
  rows = [(4096, 4096, 0, "a/../-x"), (8192, 12_288, 0, "'a/../c d/'"), (4096, 16_384, 0, "'-y z'")]
  expect_plan("--need 16384 -- a/../-x 'a/../c d/' '-y z'", rows, "./-x 'c d' './-y z'")
}

test "other dots and dashes are left as I gave them" with scenarios {
  rows = [(8192, 8192, 0, "./..old/"), (4096, 12_288, 0, "./v1."), (4096, 16_384, 0, "b/-g")]
  expect_plan("--need 16384 -- ./..old/ ./v1. b/-g", rows, "./..old/ ./v1. b/-g")
}

table Name | path: Str {
  d0       | "d0"
  d1       | "d1"
  d2       | "d2"
  img      | "img"
  img_1    | "img.1"
}

// What's in a name's place afterwards. The thing that had it is moved away first.
type Successor = nothing | link_to_it | another(Name)

fn take_name(name: Name, successor: Successor) {
  make(:rename(name.path, "moved"))
  match successor {
    :nothing => {}
    :link_to_it => make(:symlink("moved", name.path))
    :another(other) => if other != name { make(:rename(other.path, name.path)) }
  }
}

type Argument = itself(Name) | file_in_d1 | file_in_d2
type FewArguments = List<Argument> where it.size <= 3
type Operation = Int where 1 <= it <= 70

fn Argument.path(self) -> Str {
  match self {
    :itself(name) => name.path
    :file_in_d1 => "d1/v"
    :file_in_d2 => "d2/v"
  }
}

// The marker is the last thing that the selection's walks meet, and it goes with the change. So the
// old answer can only be given if the change came too late to be seen.
fn expect_true_or_refused(
  command: Str,
  paths: [Str],
  operation: Int,
  name: Name,
  successor: Successor,
) {
  line = "{command} {paths.join(" ")} last"
  before = run_command(line)
  (result, _) = sim.pause_at_file_operation(
    operation,
    1m,
    () => run_command(line),
    _ => {
      take_name(name, successor)
      make(:remove("last/z/marker"))
    },
  )

  if result.exit_code != 2 {
    expect result == before or result == run_command(line)
    return
  }

  expect result.stdout == ""
  expect paths.any(
    path => result.stderr.starts_with("wouldfree: {path}: ") and {
      top = path.cut('/').0
      top == name.path or (successor is :another(other) and top == other.path)
    }
  )
}

test "whenever a name changes hands, the answer is true before or after, or that name is refused" (
  is_plan: Bool,
  arguments: FewArguments,
  operation: Operation,
  name: Name,
  successor: Successor,
) with scenarios {
  with_tree(:generations, () => {
    command = if is_plan { "plan -b" } else { "free -b -s last" }
    paths = arguments.map(argument => argument.path())
    expect_true_or_refused(command, paths, operation, name, successor)
  })
}

test "so it is at every moment, for a folder and for a link that another one replaces"
    with scenarios {
  with_tree(:generations, () => {
    (path, successor) =
      each(("d2", Successor.link_to_it), ("d2", :another(:d1)), ("d2/v", :another(:d1)))
    expect_true_or_refused("plan -b", ["d0", path], each(1..=70), :d2, successor)
  })
}
