// Changes a file's links in t while t is walked, however soon after one another. Its link in u is
// never touched, so removing t can never free it.
import file_details
import io
import sim
import system { FakeDisk }
import tasks
import ./disks { at, folder_bytes, make_file }
import ./survey
import ./tally { Tally, Totals }
import ./walk { Walker }

with Fs, Disk, FileInfo, FileControl = FakeDisk.new()

type Place = a | b | c
type Change = move(Place, Place) | link(Place) | unlink(Place)
type Delay = Int where 0 <= it <= 12  // in milliseconds. The fake disk's clock ticks every 10.

fn Place.path(self) -> Path { at("t/{@name}/f") }

// A change that the tree doesn't allow at the time is skipped.
fn make(change: Change) {
  match change {
    :move(from, to) => io.rename(from.path(), to.path(), durable: false)
    :link(place) => file_details.make_hard_link("u/f", place.path())
    :unlink(place) => io.remove(place.path(), durable: false)
  } catch io.Error { reason: :missing | :exists, .. } {}
}

fn build(delay: Delay) {
  make_file(1024, ["u/f", "t/b/f"])
  for place in Place.all { io.make_folders(at("t/{place.name}")) }
  _ = tasks.sleep(1ms * delay)
  make(:move(:b, :a))
}

fn expect_not_freed(after_each_link: fn() fails io.Error) {
  var walker = Walker.new(), tally = Tally.new()
  walker.walk("t", step => if step is :file(_, link) {
    tally.add(link)
    after_each_link()
  })

  expect tally.totals.private == 0
}

test "no changes between two links free a file that's kept" (delay: Delay, changes: List<Change>) {
  build(delay)
  expect_not_freed(() => for change in changes { make(change) })
}

fn expect_not_freed_during(changes: [(Delay, Change)]) {
  _ = tasks.all(
    () => expect_not_freed(() => _ = tasks.sleep(1ms)),
    () => for (wait, change) in changes {
      _ = tasks.sleep(1ms * wait)
      make(change)
    },
  )
}

test "no changes by another task free a file that's kept" (
  delay: Delay,
  changes: List<(Delay, Change)>,
) {
  build(delay)
  expect_not_freed_during(changes)
}

test "a move while the walk waits for the tick to end doesn't free a file that's kept" {
  build(each(0..10))
  expect_not_freed_during([(each(0..4), :move(:a, :b))])
}

// A survey's row has only some of a walk's steps, so it can't rely on what the walk saw earlier.
test "no changes free a kept file after the walker has waited for it elsewhere" (
  delay: Delay,
  changes: List<Change>,
) {
  build(delay)
  var walker = Walker.new(), tally = Tally.new()
  walker.walk("u", _ => {})
  make(:move(:a, :b))
  walker.walk("t", step => if step is :file(_, link) {
    tally.add(link)
    for change in changes { make(change) }
    make(:move(:b, :c))
  })

  expect tally.totals.private == 0
}

// Appends to each file again and again until `work` is done, and returns how long that took.
fn time_while_busy(
  files: [Text],
  period: Duration,
  work: concurrent fn() fails io.Error,
) -> Duration {
  started = Clock.now()
  _ = tasks.race(
    () => work(),
    () => while tasks.sleep(period) is :woke {
      for file in files { io.open_to_write(at(file), durable: false).add("x") }
    },
  )

  Clock.now() - started
}

type Period = Int where 1 <= it <= 40  // in milliseconds
type Links = List<Place> where it.size <= 12
type Layout = List<Links> where it.size <= 3

test "however files keep changing, a walk waits at most 25 ms for each" (
  layout: Layout,
  period: Period,
) {
  sim.set_max_delay(0ms)  // so that all the time is the walk's own waiting
  _ = tasks.sleep(100ms)  // A time of whole seconds would be taken for a coarse clock's.
  io.make_folders("t")
  files = List.filled_by(layout.size, number => "u/{number}")
  for number, places in layout {
    links = List.filled_by(places.size, link => "t/{places[link].name}/{number}-{link}")
    make_file(1, ([files[number]] + links).map(name => name[..]))
  }

  expect time_while_busy(files, 1ms * period, () => _ = survey.survey("t")) <= 25ms * files.size
}

test "a busy file is shared in every row, and marks those that met it twice" {
  make_file(1, ["t/a/f", "t/b/f", "t/c/f", "t/c/g"])
  _ = time_while_busy(["t/a/f"], 10ms, () => {
    found = survey.survey("t")
    expect found.changed_files == 1
    expect found.rows.map(row => row.totals) == [
      Totals { private: 4 * folder_bytes, shared: 512, is_complete: false },
      Totals { private: folder_bytes, shared: 512 },
      Totals { private: folder_bytes, shared: 512 },
      Totals { private: folder_bytes, shared: 512, is_complete: false },
    ]
  })
}
