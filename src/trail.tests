test "a path is spelled from the top down, with one slash between names" {
  (top, expected) = each(("t", "t/a/f"), ("t/", "t/a/f"), ("/", "/a/f"), ("../t//", "../t//a/f"))
  expect Trail.top(top).text() == top
  folder = Trail.inside(Frozen.of(Trail.top(top)), "a")
  expect Trail.inside(Frozen.of(folder), "f").text() == expected
}

test "a path that's deeper than the stack can be spelled and dropped" {
  var path = Trail.top("t")
  for _ in 0..1_000_000 { path = Trail.inside(Frozen.of(path), "d") }
  expect path.text().size == 2_000_001
}
