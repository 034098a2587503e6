// Runs `free` on a simulated machine: first on trees that hold still, then on ones that change.
import server/scenarios { CommandResult, run_command }
import ./expected { refusal }
import ./machine {
  add_link_ahead, make, move_folder_ahead, move_link_ahead, results_with_change, with_empty_disk,
  with_tree,
}

test "free shows what a selection would free, and what it wouldn't" with scenarios {
  with_tree(:backups, () => {
    stdout = """
      Would be freed: 29.0 KiB
      Would be kept:  100.0 KiB

      Other links keep 1 file alive:
       100.0 KiB  backups/mon/video
                    kept by ./backups/wed/video

      """
    expect run_command("free backups/mon backups/tue") == CommandResult { stdout }
    expect run_command("free -b backups")
      == CommandResult { stdout: "Would be freed: 171008\nWould be kept:  0\n" }
  })
}

test "free marks both totals if the selection has an unreadable folder" with scenarios {
  with_tree(:backups, () => {
    make(:close("backups/tue"))
    expect run_command("free backups/tue") == CommandResult {
      exit_code: 1,
      stdout: "Would be freed: 4.0 KiB (incomplete)\nWould be kept:  0 B (incomplete)\n",
      stderr: "wouldfree: can't read backups/tue: access is denied\n",
    }
  })
}

fn all_freed(bytes: Int) -> CommandResult {
  CommandResult { stdout: "Would be freed: {bytes}\nWould be kept:  0\n" }
}

test "free takes files among the folders, and the folder that they're in stays" with scenarios {
  with_tree(:loose_files, () => {
    expect run_command("free --bytes a/f b") == all_freed(12_288)
    expect run_command("free --bytes a/f a/g a/empty") == all_freed(8192)
    expect run_command("free --bytes mon/v tue/v") == all_freed(40_960)
  })
}

test "free counts overlapping paths once, and needs no search if nothing is kept" with scenarios {
  with_tree(:nested, () => {
    expect run_command("free a/sub a/f a ./a/f b/../a/ --search gone")
      == CommandResult { stdout: "Would be freed: 20.0 KiB\nWould be kept:  0 B\n" }
  })
}

test "free lists a named file that would be kept, in my spelling" with scenarios {
  with_tree(:loose_files, () => {
    (arguments, freed, name) =
      each(("mon/v", 0, "mon/v"), ("./mon//v", 0, "./mon//v"), ("mon ./mon/v", 4096, "./mon/v"))
    stdout = """
      Would be freed: {freed}
      Would be kept:  40960

      Other links keep 1 file alive:
           40960  {name}
                    kept by tue/v

      """
    expect run_command("free --bytes {arguments} --search tue") == CommandResult { stdout }
  })
}

test "free says when the search didn't find a link" with scenarios {
  with_tree(:backups, () => {
    stdout = """
      Would be freed: 34.0 KiB
      Would be kept:  100.0 KiB

      Other links keep 1 file alive:
       100.0 KiB  backups/wed/video
                    kept by backups/mon/video
                    kept by 1 link that the search didn't find

      """
    hint = "wouldfree: some links weren't found. To look in more of the disk, use --search FOLDER\n"
    expect run_command("free backups/wed --search backups/mon")
      == CommandResult { stdout, stderr: hint }

    make(:close("backups/tue"))
    stderr = "wouldfree: can't read backups/tue: access is denied\n" + hint
    expect run_command("free backups/wed --search backups")
      == CommandResult { exit_code: 1, stdout, stderr }
  })
}

test "free's search takes only folders" with scenarios {
  with_tree(:loose_files, () => {
    result = run_command("free mon/v --search tue/v")
    expect result.exit_code == 1 and result.stdout.contains("1 link that the search didn't find")
    expect result.stderr.starts_with("wouldfree: can't read tue/v: it isn't a folder\n")
  })
}

test "free refuses a path that isn't there, and needs at least one" with scenarios {
  with_tree(:backups, () => {
    expect run_command("free backups gone") == refusal("gone: no such file or folder")
    expect run_command("free").exit_code == 2
  })
}

test "free refuses a symbolic link, a pipe, a file that I may not read, and a slash after a file"
    with scenarios {
  with_tree(:loose_files, () => {
    expect run_command("free f latest")
      == refusal("latest: it's a symbolic link, which isn't followed")
    expect run_command("free f p")
      == refusal("p: it's a pipe, a socket or a device that can't be used here")
    expect run_command("free f secret") == refusal("secret: access is denied")
    expect run_command("free b a/f/") == refusal("a/f/: it isn't a folder")
  })
}

fn busy_forecast(name: Str, other_links: [Str] = ["u/f"]) -> CommandResult {
  var stdout = "Would be freed: 12288\nWould be kept:  102400\n\n"
  stdout.add("Other links keep 1 file alive:\n    102400  {name}\n")
  for link in other_links { stdout.add("              kept by {link}\n") }
  CommandResult { stdout }
}

fn noticed_by_search() -> CommandResult {
  stderr = "wouldfree: t/a/f changed during the search, so it may have other links\n"
  CommandResult { ..busy_forecast("t/a/f"), exit_code: 1, stderr }
}

test "free names a file that changes during the walk, and marks the totals" with scenarios {
  with_empty_disk(() => {
    noticed = CommandResult {
      exit_code: 1,
      stdout: "Would be freed: 12288 (incomplete)\nWould be kept:  102400 (incomplete)\n",
      stderr: "wouldfree: t/a/f changed during the walk, so it isn't counted as freed\n",
    }

    expect results_with_change("free -b t -s u", move_link_ahead)
      == [busy_forecast("t/b/f"), noticed, noticed_by_search(), busy_forecast("t/a/f")]
    expect results_with_change("free -b t -s u", add_link_ahead)
      == [busy_forecast("t/a/f"), noticed, noticed_by_search()]
  })
}

test "free warns of a link that's made too late for the search to expect it" with scenarios {
  with_empty_disk(() => {
    expect results_with_change("free -b t -s u", :link("u/f", "u/g"))
      == [busy_forecast("t/a/f", ["u/f", "u/g"]), noticed_by_search(), busy_forecast("t/a/f")]
  })
}

// Moving a folder doesn't change the files in it, so only the walk can notice a second visit.
test "a folder that takes another's name is never counted twice" with scenarios {
  with_empty_disk(() => {
    results = results_with_change("free -b t -s u", move_folder_ahead)
    for result in results {
      freed = result.stdout.words().get(3)?.to_int()
      expect freed is some(bytes) and bytes <= 3 * 4096
      expect result.exit_code == Int(result.stdout.contains("(incomplete)"))
      expect result.stdout.contains("(incomplete)") == result.stderr.contains("can't read t/")
    }

    expect results.any(result => result.exit_code == 1)  // Some moves came during the walk.
  })
}

test "free names a folder that's renamed before the walk reaches it, and marks both totals"
    with scenarios {
  with_empty_disk(() => {
    [whole, noticed] = results_with_change("free -b t", :rename("t/z", "t/y"), :pair_of_folders)
      else panic("the folder is either counted or missed")
    expect whole == CommandResult { stdout: "Would be freed: 16384\nWould be kept:  0\n" }
    expect noticed.exit_code == 1
    expect noticed.stderr.starts_with("wouldfree: can't read t/z: no such file or folder\n")
    expect noticed.stdout.lines()[..2]
      == ["Would be freed: 8192 (incomplete)", "Would be kept:  4096 (incomplete)"]
  })
}

test "whenever a named file or its folder moves, its one link never passes for two" with scenarios {
  with_empty_disk(() => {
    command = each("free -b t/a/f t -s u", "free -b t t/a/f -s u")
    gone = refusal("t/a/f: no such file or folder")
    expect results_with_change(command, move_link_ahead)
      == [gone, noticed_by_search(), busy_forecast("t/a/f")]
    expect results_with_change(command, move_folder_ahead) == [gone, busy_forecast("t/a/f")]
  })
}
