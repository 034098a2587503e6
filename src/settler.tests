test "a walk waits only until the tick of a file's last change is over" {
  now = Moment.from_ms(100_500)
  expect wait_to_settle(FileTime.from_seconds(100, 490_000_000), now) == 15ms
  expect wait_to_settle(FileTime.from_seconds(100, 510_000_000), now) == 35ms
  expect wait_to_settle(FileTime.from_seconds(100), now) == 525ms
  expect wait_to_settle(FileTime.from_seconds(100, 400_000_000), now) is none
  expect wait_to_settle(FileTime.from_seconds(each(99, 200)), now) is none
  expect wait_to_settle(FileTime.from_seconds(each(Int.min_value(), Int.max_value())), now) is none
}
