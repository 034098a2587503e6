test "sizes are readable or exact" {
  expect size_text(512, :readable) == "512 B"
  expect size_text(3 << 29, :readable) == "1.5 GiB"
  expect size_text(3 << 29, :bytes) == "1610612736"
  expect size_text(i128(1) << 64, :readable) == "18446744073709551616 B"
}

test "a path is quoted if a shell would need that" {
  expect path_text("old/a.txt") == "old/a.txt"
  expect path_text("old/my files") == "'old/my files'"
  expect path_text("it's\ntwo lines") == `$'it\'s\ntwo lines'`
  expect path_text(system.decode_file_name([0x1b, 'a', 0xff])) == `$'\x1ba\xff'`
}

test "no name puts a control character in the report" (name: List<u8>) {
  expect not path_text(system.decode_file_name(name)).chars.any(char => char.is_unsafe_to_print())
}

test "a plan's columns are as wide as its widest size, in whichever row that is" {
  large = 123_456_789_012
  rows: List<plan.Row> = [
    plan.Row { path: "a", adds: 1, totals: Totals { private: 1, shared: large } },
    plan.Row { path: "b", adds: 2, totals: Totals { private: 3 } },
  ]
  var text = List<u8>()
  write_plan_table(rows, :bytes, bytes => text.extend(bytes))
  expect text.utf8_lossy().lines() == [
    "        ADDS         FREED          KEPT  FOLDER",
    "           1             1  123456789012  a",
    "           2             3             0  b",
  ]
}
