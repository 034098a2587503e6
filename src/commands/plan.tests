// Runs `plan` on a simulated machine: its rows, its choice for --need, devices, and refusals.
import server/scenarios { CommandResult, run_command }
import ./expected { plan_table, refusal }
import ./machine {
  add_link_ahead, make, move_link_ahead, results_with_change, with_empty_disk, with_tree,
}

test "plan shows what each folder adds to those above it" with scenarios {
  with_tree(:for_plans, () => {
    stdout = """
            ADDS       FREED        KEPT  FOLDER
            4096        4096       61440  mon
            8192       12288       61440  x
           24576       36864       40960  tue
           45056       81920           0  wed

      """
    expect run_command("plan --bytes mon x tue wed") == CommandResult { stdout }
  })
}

test "plan gives a row to each folder, as it was spelled, however they overlap" with scenarios {
  with_tree(:for_plans, () => {
    stdout = """
            ADDS       FREED        KEPT  FOLDER
           12288       12288           0  u
            8192       20480           0  t/a
           12288       32768           0  t
               0       32768           0  ./t/b
               0       32768           0  u/

      """
    expect run_command("plan --bytes u t/a t ./t/b u/") == CommandResult { stdout }
  })
}

test "plan gives a file a row, as it does a folder" with scenarios {
  with_tree(:loose_files, () => {
    mixed = """
            ADDS       FREED        KEPT  FOLDER
            4096        4096           0  ./a/f
            8192       12288           0  b
               0       12288           0  a/empty

      """
    expect run_command("plan --bytes ./a/f b a/empty") == CommandResult { stdout: mixed }

    linked = """
            ADDS       FREED        KEPT  FOLDER
               0           0       40960  mon/v
           45056       45056           0  tue

      """
    expect run_command("plan --bytes mon/v tue") == CommandResult { stdout: linked }
  })
}

test "plan adds nothing for a file that's named again, or after its folder" with scenarios {
  with_tree(:nested, () => {
    stdout = plan_table([
      (4096, 4096, 0, "a/f"),
      (0, 4096, 0, "./a/f"),
      (16_384, 20_480, 0, "a"),
      (0, 20_480, 0, "a/g"),
      (8192, 28_672, 0, "b"),
    ])

    expect run_command("plan -b a/f ./a/f a a/g b") == CommandResult { stdout }
  })
}

const closed_folder = "wouldfree: can't read x/u: access is denied\n"

fn add_closed_folder() {
  make(:make_folder("x/u"))
  make(:close("x/u"))
}

const marked_plan = """
        ADDS       FREED        KEPT              FOLDER
        4096        4096       61440              mon
       12288       16384       61440  incomplete  x
       24576       40960       40960  incomplete  tue
       45056       86016           0  incomplete  wed

  """

test "plan marks the rows from the first that includes an unreadable folder" with scenarios {
  with_tree(:for_plans, () => {
    add_closed_folder()
    expect run_command("plan --bytes mon x tue wed")
      == CommandResult { exit_code: 1, stdout: marked_plan, stderr: closed_folder }
  })
}

test "plan names a file that changes during the walk, and marks each row with it" with scenarios {
  with_empty_disk(() => {
    stdout = """
            ADDS       FREED        KEPT              FOLDER
            4096        4096      102400  incomplete  t/a
            4096        8192      102400  incomplete  t/b

      """
    stderr = "wouldfree: t/a/f changed during the walk, so it isn't counted as freed\n"
    results = results_with_change("plan -b t/a t/b", each(move_link_ahead, add_link_ahead))
    expect results.filter(result => result.exit_code != 0)
      == [CommandResult { exit_code: 1, stdout, stderr }]
  })
}

const plan_for_24k = """
        ADDS       FREED        KEPT  FOLDER
        4096        4096       61440  mon
       24576       28672       40960  tue

  Remove: mon tue

  """

test "plan stops when it has enough, and drops what it can do without" with scenarios {
  with_tree(:for_plans, () => {
    if each(false, true) { make(:close("wed")) }
    expect run_command("plan --bytes mon x tue wed --need 24K")
      == CommandResult { stdout: plan_for_24k }
  })
}

test "plan quotes the folders to remove, and exactly enough will do" with scenarios {
  with_tree(:for_plans, () => {
    stdout = """
            ADDS       FREED        KEPT  FOLDER
         8.0 KiB     8.0 KiB         0 B  a
        28.0 KiB    36.0 KiB         0 B  'c d'

      Remove: a 'c d'

      """
    expect run_command("plan a b 'c d' e --need 36K") == CommandResult { stdout }
  })
}

test "plan takes, drops and quotes files as it does folders" with scenarios {
  with_tree(:loose_files, () => {
    stdout = """
            ADDS       FREED        KEPT  FOLDER
         8.0 KiB     8.0 KiB         0 B  b
         8.0 KiB    16.0 KiB         0 B  'c d.tar'

      Remove: b 'c d.tar'

      """
    expect run_command("plan a/f b 'c d.tar' a/g --need 16K") == CommandResult { stdout }
    expect run_command("plan f secret --need 1") == refusal("secret: access is denied")
  })
}

test "plan drops a folder that's inside one that stays, and counts it there" with scenarios {
  with_tree(:for_plans, () => {
    stdout = """
            ADDS       FREED        KEPT  FOLDER
           20480       20480           0  t

      Remove: t

      """
    expect run_command("plan --bytes t/a t u --need 12.5kib") == CommandResult { stdout }
  })
}

test "plan drops a file for the folder that it's in" with scenarios {
  with_tree(:nested, () => {
    stdout = """
            ADDS       FREED        KEPT  FOLDER
         8.0 KiB     8.0 KiB         0 B  b
        20.0 KiB    28.0 KiB         0 B  a

      Remove: b a

      """
    expect run_command("plan a/f b a/sub a --need 21K") == CommandResult { stdout }
  })
}

test "plan takes the largest size, and says exactly how far short it falls" with scenarios {
  with_tree(:nested, () => {
    stdout = plan_table([(8192, 8192, 0, "b")]) + "\nNot enough: short by 1099511627775991808\n"
    expect run_command("plan -b b --need 1000000T") == CommandResult { exit_code: 4, stdout }
  })
}

test "plan says how far short all the folders fall" with scenarios {
  with_tree(:for_plans, () => {
    stdout = """
            ADDS       FREED        KEPT  FOLDER
           20480       20480           0  t
           12288       32768           0  u

      Not enough: short by 72090

      """
    expect run_command("plan --bytes t u --need 0.1M") == CommandResult { exit_code: 4, stdout }
    expect run_command("plan t u --need 0.1M").stdout.ends_with("short by 70.4 KiB\n")
  })
}

test "plan names what it couldn't read, even in a folder that it dropped" with scenarios {
  with_tree(:for_plans, () => {
    add_closed_folder()
    expect run_command("plan --bytes mon x tue wed --need 24K")
      == CommandResult { exit_code: 1, stdout: plan_for_24k, stderr: closed_folder }

    stdout = marked_plan + "\nNot enough: short by 962560 (incomplete)\n"
    expect run_command("plan --bytes mon x tue wed --need 1M")
      == CommandResult { exit_code: 4, stdout, stderr: closed_folder }
  })
}

const two_devices = "wouldfree: the folders are on 2 devices, whose space is added together\n"

test "plan says once that it adds up several devices, if it walked them" with scenarios {
  with_tree(:for_plans, () => {
    usual = run_command("plan a u b t/a t/b")
    scenarios.main_host().edit_disk(disk => disk.mount("t"))
    expect run_command("plan a u b t/a t/b") == CommandResult { ..usual, stderr: two_devices }
    expect run_command("plan a t --need 20K").stderr == two_devices  // though it drops a
    expect run_command("plan a t --need 8K").stderr == ""
    expect run_command("plan t/a t/b").stderr == ""
  })
}

test "plan warns of a mount inside a folder, unless the mount has a row" with scenarios {
  with_tree(:for_plans, () => {
    scenarios.main_host().edit_disk(disk => disk.mount("t/a"))
    left_out = "wouldfree: left out t/a, where something else is mounted\n"
    (arguments, removed, stderr) = each(
      ("t/a t --need 20K", "t/a t", "{two_devices}"),
      ("t/a t --need 12K", "t", "{left_out}{two_devices}"),
      ("t t/a --need 12K", "t", "{left_out}"),
    )

    result = run_command("plan {arguments}")
    expect result.stdout.ends_with("Remove: {removed}\n")
    expect result.stderr == stderr and result.exit_code == 0
  })
}

test "plan counts the devices of named files, and never removes one that's mounted" with scenarios {
  with_tree(:loose_files, () => {
    scenarios.main_host().edit_disk(disk => disk.mount("b"))
    expect run_command("plan a/f b/f").stderr == two_devices
    expect run_command("plan b/f b").stderr == ""

    scenarios.write_file("/proc/self/mountinfo", "2 1 8:1 /x /here/f rw\n")
    result = run_command("plan f a/f --need 1")
    expect result.stdout.ends_with("Remove: a/f\n") and result.exit_code == 0
    expect result.stderr == "wouldfree: left out f, where something else is mounted\n"
  })
}

test "plan refuses a missing path and a slash after a file, and needs at least one path"
    with scenarios {
  with_tree(:for_plans, () => {
    expect run_command("plan t gone") == refusal("gone: no such file or folder")
    expect run_command("plan t x/f/") == refusal("x/f/: it isn't a folder")
    expect run_command("plan t gone --need 1") == refusal("gone: no such file or folder")
    expect run_command("plan").exit_code == 2
  })
}

test "plan refuses a wrong size, and names it" with scenarios {
  with_tree(:for_plans, () => {
    size = each("10GB", "0", "0.0K", "1000001T", "-1", "-K", "''", "'1 K'")
    rule = "a size such as 4096, 500M or 1.5GiB, above zero and at most 1000000T"
    expect run_command("plan t --need {size}") == refusal("--need {size}: expected {rule}")
  })
}
