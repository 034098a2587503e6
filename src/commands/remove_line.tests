// Checks how a plan's Remove line spells its paths, on a simulated machine.
import server/scenarios { CommandResult, run_command }
import ./expected { plan_table }
import ./machine { with_tree }

fn expect_plan(arguments: Str, rows: [(Int, Int, Int, Str)], removed: Str) {
  stdout = plan_table(rows) + "\nRemove: {removed}\n"
  with_tree(:awkward_names, () => {
    expect run_command("plan --bytes {arguments}") == CommandResult { stdout }
  })
}

test "the Remove line has the real path of a file that's named with a .. part" with scenarios {
  rows = [(8192, 8192, 0, "a"), (4096, 12_288, 0, "a/../keep")]
  expect_plan("--need 12288 -- a a/../keep", rows, "a keep")
}

test "the Remove line has the real path of a folder that's named with a dot at its end"
    with scenarios {
  rows = [(8192, 8192, 0, "a/."), (8192, 16_384, 0, "b/."), (16_384, 32_768, 0, "c/sub/..")]
  expect_plan("--need 32768 -- a/. b/. c/sub/..", rows, "a b c")
}

// The fake disk gives a symbolic link a block.
test "the Remove line has the real path of a file that's named through a symbolic link"
    with scenarios {
  rows = [(4608, 4608, 40_960, "mon"), (40_960, 45_568, 0, "mon/store/img")]
  expect_plan("mon mon/store/img --need 40K", rows, "mon store/img")
}

test "no path on the Remove line begins with a dash" with scenarios {
  rows = [(4096, 4096, 0, "-f"), (8192, 12_288, 0, "old"), (4096, 16_384, 0, "-d/f")]
  expect_plan("--need 16384 -- -f old -d/f", rows, "./-f old ./-d/f")
}

test "a real path on the Remove line never begins with a dash, and is quoted as any other"
    with scenarios {
  rows = [(4096, 4096, 0, "a/../-x"), (8192, 12_288, 0, "'a/../c d/'"), (4096, 16_384, 0, "'-y z'")]
  expect_plan("--need 16384 -- a/../-x 'a/../c d/' '-y z'", rows, "./-x 'c d' './-y z'")
}

test "dots and dashes that rm can take stay on the Remove line as I gave them" with scenarios {
  rows = [(8192, 8192, 0, "./..old/"), (4096, 12_288, 0, "./v1."), (4096, 16_384, 0, "b/-g")]
  expect_plan("--need 16384 -- ./..old/ ./v1. b/-g", rows, "./..old/ ./v1. b/-g")
}
