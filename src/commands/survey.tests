// Runs `survey` on a simulated machine: first on trees that hold still, then on ones that change.
import server/scenarios { CommandResult, run_command }
import ./expected { refusal, survey_table }
import ./machine {
  add_link_ahead, make, move_link_ahead, results_with_change, with_empty_disk, with_tree,
}

test "survey shows each folder" with scenarios {
  with_tree(:backups, () => {
    expected = """
         PRIVATE      SHARED       TOTAL  FOLDER
       167.0 KiB         0 B   167.0 KiB  backups
        34.0 KiB   100.0 KiB   134.0 KiB  backups/wed
         5.0 KiB   120.0 KiB   125.0 KiB  backups/mon
         4.0 KiB   120.0 KiB   124.0 KiB  backups/tue

      """
    expect run_command("survey backups") == CommandResult { stdout: expected }
    expect run_command("survey").stdout.contains("  ./backups/wed\n")
    expect run_command("survey --bytes --depth 0 backups/mon").stdout.lines()[1..]
      == ["      5120      122880      128000  backups/mon"]
  })
}

test "survey puts the most private space first, and ties in the order of their names"
    with scenarios {
  with_tree(:ranked, () => {
    stdout = """
         PRIVATE      SHARED       TOTAL  FOLDER
        60.0 KiB         0 B    60.0 KiB  t
        24.0 KiB         0 B    24.0 KiB  t/b
        12.0 KiB         0 B    12.0 KiB  t/b/y
         8.0 KiB         0 B     8.0 KiB  t/b/x
         8.0 KiB         0 B     8.0 KiB  t/B
         8.0 KiB         0 B     8.0 KiB  t/a
         8.0 KiB         0 B     8.0 KiB  t/c
         4.0 KiB         0 B     4.0 KiB  t/e

      """
    expect run_command("survey t") == CommandResult { stdout }
  })
}

test "survey quotes the paths that a shell would need quoted" with scenarios {
  with_tree(:quoted_names, () => {
    stdout = survey_table([
      (28_672, 0, 28_672, "t/"),
      (12_288, 0, 12_288, "'t/my files'"),
      (8192, 0, 8192, `$'t/a\tb'`),
      (4096, 0, 4096, "'t/$x'"),
    ])

    expect run_command("survey -b -d 1 t/") == CommandResult { stdout }
  })
}

test "survey marks the totals that include an unreadable folder" with scenarios {
  with_tree(:backups, () => {
    make(:close("backups/tue"))
    stdout = """
         PRIVATE      SHARED       TOTAL              FOLDER
        47.0 KiB   120.0 KiB   167.0 KiB  incomplete  backups
        34.0 KiB   100.0 KiB   134.0 KiB              backups/wed
         5.0 KiB   120.0 KiB   125.0 KiB              backups/mon
         4.0 KiB         0 B     4.0 KiB  incomplete  backups/tue

      """
    stderr = "wouldfree: can't read backups/tue: access is denied\n"
    expect run_command("survey backups") == CommandResult { exit_code: 1, stdout, stderr }
  })
}

test "survey refuses what isn't a folder, and a negative depth" with scenarios {
  with_tree(:backups, () => {
    expect run_command("survey gone") == refusal("gone: no such file or folder")
    expect run_command("survey backups/mon/log") == refusal("backups/mon/log: it isn't a folder")
    expect run_command("survey --depth=-1").exit_code == 2
  })
}

test "survey says that it's the depth that's wrong" with scenarios {
  with_tree(:ranked, () => {
    result = run_command("survey t --depth=-1")
    expect result.exit_code == 2 and result.stdout == "" and result.stderr.contains("depth")
  })
}

test "survey refuses a file that free and plan would take" with scenarios {
  with_tree(:loose_files, () => {
    expect run_command("survey a/f") == refusal("a/f: it isn't a folder")
  })
}

// `in_a` and `in_b` are the shared space in t/a and t/b.
fn busy_survey(in_a: Int, in_b: Int) -> CommandResult {
  stdout = survey_table([
    (12_288, 102_400, 114_688, "t"),
    (4096, in_a, 4096 + in_a, "t/a"),
    (4096, in_b, 4096 + in_b, "t/b"),
  ])

  CommandResult { stdout }
}

// Either change lets the walk meet two names of a file that had two links, though one is outside.
test "survey warns of a file that changes during the walk, and marks the total" with scenarios {
  with_empty_disk(() => {
    stdout = """
         PRIVATE      SHARED       TOTAL              FOLDER
           12288      102400      114688  incomplete  t
            4096      102400      106496              t/a
            4096      102400      106496              t/b

      """
    stderr = "wouldfree: 1 file changed during the walk\n"
    noticed = CommandResult { exit_code: 1, stdout, stderr }
    unchanged = busy_survey(in_a: 102_400, in_b: 0)
    expect results_with_change("survey -b t", move_link_ahead)
      == [busy_survey(in_a: 0, in_b: 102_400), noticed, unchanged]
    expect results_with_change("survey -b t", add_link_ahead)
      == [busy_survey(in_a: 102_400, in_b: 102_400), noticed, unchanged]
  })
}

fn pair_survey(second_folder: Str) -> CommandResult {
  stdout = survey_table([
    (16_384, 0, 16_384, "t"),
    (4096, 4096, 8192, "t/a"),
    (4096, 4096, 8192, second_folder),
  ])

  CommandResult { stdout }
}

test "survey names a folder that's renamed before the walk reaches it" with scenarios {
  with_empty_disk(() => {
    stdout = """
         PRIVATE      SHARED       TOTAL              FOLDER
            8192        4096       12288  incomplete  t
            4096        4096        8192              t/a

      """
    stderr = "wouldfree: can't read t/z: no such file or folder\n"
    noticed = CommandResult { exit_code: 1, stdout, stderr }
    expect results_with_change("survey --bytes t", :rename("t/z", "t/y"), :pair_of_folders)
      == [pair_survey("t/y"), noticed, pair_survey("t/z")]
  })
}

test "a link that's removed before the walk reaches it is left out quietly" with scenarios {
  with_empty_disk(() => {
    results = results_with_change("survey --bytes t", :remove("t/z"), :folder_and_link)
    for result in results {
      expect result.exit_code == 0 and result.stderr == ""
      expect not result.stdout.contains("incomplete")
    }

    // In one, the walk met t/a/f while the file still had its other link.
    expect results.any(result => result.stdout.contains(" 8192        4096       12288  t\n"))
  })
}
