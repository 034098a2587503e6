// Changes a file's links in t while t is walked, however soon after one another. Its link in u is
// never touched, so removing t can never free it.
import file_details
import io
import system { FakeDisk }
import tasks
import ./disks { at, make_file }
import ./tally { Tally }
import ./walk { Walker }

with Fs, Disk, FileInfo, FileControl = FakeDisk.new()

type Place = a | b | c
type Change = move(Place, Place) | link(Place) | unlink(Place)
type Delay = Int where 0 <= it <= 12  // in milliseconds. The fake disk's clock ticks every 10.

fn Place.path(self) -> Path { at("t/{@name}/f") }

// A change that the tree doesn't allow at the time is skipped.
fn make(change: Change) {
  match change {
    :move(from, to) => io.rename(from.path(), to.path(), durable: false)
    :link(place) => file_details.make_hard_link("u/f", place.path())
    :unlink(place) => io.remove(place.path(), durable: false)
  } catch io.Error { reason: :missing | :exists, .. } {}
}

fn build(delay: Delay) {
  make_file(1024, ["u/f", "t/b/f"])
  for place in Place.all { io.make_folders(at("t/{place.name}")) }
  _ = tasks.sleep(1ms * delay)
  make(:move(:b, :a))
}

fn expect_not_freed(after_each_link: fn() fails io.Error) {
  var walker = Walker.new(), tally = Tally.new()
  walker.walk("t", step => if step is :file(_, link) {
    tally.add(link)
    after_each_link()
  })

  expect tally.totals.private == 0
}

test "no changes between two links free a file that's kept" (delay: Delay, changes: List<Change>) {
  build(delay)
  expect_not_freed(() => for change in changes { make(change) })
}

fn expect_not_freed_during(changes: [(Delay, Change)]) {
  _ = tasks.all(
    () => expect_not_freed(() => _ = tasks.sleep(1ms)),
    () => for (wait, change) in changes {
      _ = tasks.sleep(1ms * wait)
      make(change)
    },
  )
}

test "nor do changes by another task" (delay: Delay, changes: List<(Delay, Change)>) {
  build(delay)
  expect_not_freed_during(changes)
}

test "nor does a move while the walk waits for the tick to end" {
  build(each(0..10))
  expect_not_freed_during([(each(0..4), :move(:a, :b))])
}
