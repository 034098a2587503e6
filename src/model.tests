// Compares the commands with a slow model of SPEC.md, on generated trees. The model knows every
// name of every file, and never looks at a link count.
import file_details
import io
import system { FakeDisk }
import ./disks { at, folder_bytes, make_file }
import ./need { Need }
import ./plan
import ./removal
import ./survey
import ./tally { Totals }

with Fs, Disk, FileInfo, FileControl = FakeDisk.new()

table Place | path: Str {
  top       | "t"
  a         | "t/a"
  a_x       | "t/a/x"
  a_x_deep  | "t/a/x/deep"
  a_y       | "t/a/y"
  ab        | "t/ab"
  outside   | "outside"
}

// A file has one link in `home`, and one for each item of `also_in`.
data File { blocks: u8, home: Place, also_in: List<Place> }

data World { files: List<File>, closed: Place? }

fn is_within(path: Str, folder: Str) -> Bool { path == folder or path.starts_with("{folder}/") }

fn World.names(self, number: Size) -> List<Text> {
  file = @files[number]
  places = [file.home] + file.also_in
  List.filled_by(places.size, i => "{places[i].path}/file{number}-{i}")
}

fn World.build(self) {
  for place in Place.all { io.make_folders(at(place.path)) }
  for number, file in @files {
    names = @names(number)
    make_file(Int(file.blocks) * 512, names.map(name => name[..]))
  }

  if @closed is some(place) { file_details.chmod(at(place.path), 0) }
}

fn World.is_hidden(self, path: Str) -> Bool {
  @closed is some(place) and path.starts_with("{place.path}/")
}

// An argument of `free` or `plan`. The numbers wrap around the world's files and their links.
type Pick = folder(Place) | file(u8, u8)

// The paths of those that can be reached.
fn World.paths(self, picks: [Pick]) -> List<Text> {
  var paths = List<Text>()
  for pick in picks {
    match pick {
      :folder(place) => paths.push(place.path)
      :file(number, link) => if not @files.is_empty() {
        names = @names(Int(number) % @files.size)
        paths.push(names[Int(link) % names.size])
      }
    }
  }

  paths.filter(path => not @is_hidden(path))
}

fn World.folder_paths(self, places: [Place]) -> List<Text> {
  @paths(places.map(place => Pick.folder(place)))
}

fn World.is_removed(self, path: Str, selection: [Text]) -> Bool {
  not @is_hidden(path) and selection.any(named => is_within(path, named))
}

fn World.totals(self, selection: [Text]) -> Totals {
  var totals = Totals {
    private: folder_bytes * Place.all.count(place => @is_removed(place.path, selection)),
    is_complete: not (@closed is some(place) and @is_removed(place.path, selection)),
  }

  for number, file in @files {
    names = @names(number)
    if names.all(name => @is_removed(name, selection)) {
      totals.private += Int(file.blocks) * 512
    } else if names.any(name => @is_removed(name, selection)) {
      totals.shared += Int(file.blocks) * 512
    }
  }

  totals
}

// The folder's row, and then those of its subfolders, with the most private space first.
fn World.rows(self, folder: Place, depth: Int) -> List<survey.Row> {
  var rows: List<survey.Row> = [survey.Row { path: folder.path, totals: @totals([folder.path]) }]
  if depth == 0 { return rows }

  subfolders =
    Place.all.filter(place => place.path.cut_last('/').0 == folder.path and place != folder)
  for place in subfolders.sorted_by(below => (-@totals([below.path]).private, below.path)) {
    if not @is_hidden(place.path) { rows.append(@rows(place, depth - 1)) }
  }

  rows
}

test "a survey matches the model" (world: World) {
  world.build()
  expect survey.survey("t").rows == world.rows(:top, depth: Place.all.size)
  for depth in 0..3 {
    expect survey.survey("t", depth).rows == world.rows(:top, depth)
  }
}

fn World.expect_forecast(self, selection: [Text]) {
  forecast = removal.forecast(selection.map(path => at(path)), ["./t"])
  expect forecast.totals == @totals(selection)

  var kept_count = 0
  for number in 0..@files.size {
    names = @names(number)
    others = names.filter(name => not @is_removed(name, selection))
    if others.is_empty() or others.size == names.size { continue }

    kept_count += 1
    findable = others.filter(name => @is_removed(name, ["t"])).map(name => "./{name}")
    kept = forecast.kept.first_where(file => names.has(file.path.trim_prefix("./")))
    expect kept?.other_links.sorted() == findable.sorted()
    expect kept?.unfound_links == others.size - findable.size
    expect kept?.bytes == Int(@files[number].blocks) * 512 and kept?.has_changed == false
    expect kept is some(file) and @is_removed(file.path.trim_prefix("./"), selection)
  }

  expect forecast.kept.size == kept_count and forecast.changed.is_empty()
  expect forecast.kept.map(file => -file.bytes).is_sorted()
}

test "a forecast matches the model" (world: World, chosen: List<Place>) {
  world.build()
  world.expect_forecast(world.folder_paths(chosen))
}

test "a forecast with files among the folders matches the model" (
  world: World,
  chosen: List<Pick>,
) {
  world.build()
  world.expect_forecast(world.paths(chosen))
}

fn World.plan_rows(self, named: [Text]) -> List<plan.Row> {
  List.filled_by(named.size, i => {
    totals = @totals(named[..i + 1])
    adds = totals.private - @totals(named[..i]).private
    plan.Row { path: at(named[i]).display(), adds, totals }
  })
}

fn World.expect_rows(self, selection: [Text]) {
  paths = selection.map(path => at(path))
  rows = plan.plan(paths).rows
  expect rows == @plan_rows(selection)
  for i, row in rows.first_items(4) {
    expect row.totals == removal.forecast(paths[..i + 1], []).totals
  }
}

test "a plan matches the model, and each row agrees with free" (world: World, chosen: List<Place>) {
  world.build()
  world.expect_rows(world.folder_paths(chosen))
}

test "a plan with files among the folders matches the model, and each row agrees with free" (
  world: World,
  chosen: List<Pick>,
) {
  world.build()
  world.expect_rows(world.paths(chosen))
}

// Takes paths until they free enough, and then drops each that it can, from the last to the first.
// It works out a whole new total for each question.
fn World.paths_to_remove(self, named: [Text], needed: Int) -> List<Text>? {
  var left = List<Text>()
  for path in named {
    if @totals(left).private < needed { left.push(path) }
  }

  if @totals(left).private < needed { return none }
  for i in reverse 0..left.size {
    if @totals(left[..i] + left[i + 1..]).private >= needed { _ = left.remove(i) }
  }

  left
}

fn World.expect_plan(self, named: [Text], needed: Need) {
  found = plan.plan(named.map(path => at(path)), needed)
  left = @paths_to_remove(named, needed) else {
    expect found.verdict == :short_by(needed - @totals(named).private)
    expect found.rows == @plan_rows(named)
    return
  }

  expect found.verdict == :enough and found.rows == @plan_rows(left)
  expect found.to_remove == left.map(path => at(path).display())

  // Whatever the steps, these are enough, and none is removed for nothing.
  expect @totals(left).private >= needed
  for i in 0..left.size { expect @totals(left[..i] + left[i + 1..]).private < needed }
}

type FewPlaces = List<Place> where it.size <= 8

// The answer can turn only at what some of the folders free, so that's the size to ask for.
test "a plan for a size matches the model" (world: World, chosen: FewPlaces, sized_by: FewPlaces) {
  world.build()
  folders = world.folder_paths(chosen)
  for sample in [sized_by.map(place => copy place.path), folders, copy folders.last_items(2)] {
    for extra in 0..2 {
      needed = Need.of(Int(world.totals(sample).private) + extra) else continue
      world.expect_plan(folders, needed)
    }
  }
}

test "a plan matches the model for every three folders, and each size that some of them free" {
  world = linked_world()
  world.build()
  folders = world.folder_paths(Place.all)
  first = each(folders)
  for second in folders {
    for third in folders {
      samples: [[Text]] = [[third], [first, third], [second, third]]
      for sample in samples {
        needed = Need.of(Int(world.totals(sample).private)) else panic("a folder takes space")
        world.expect_plan([first, second, third], needed)
      }
    }
  }
}

type FewPicks = List<Pick> where it.size <= 8

test "a plan for a size, with files among the folders, matches the model" (
  world: World,
  chosen: FewPicks,
) {
  world.build()
  paths = world.paths(chosen)
  for start in 0..paths.size {
    for extra in 0..2 {
      needed = Need.of(Int(world.totals(paths[start..]).private) + extra) else continue
      world.expect_plan(paths, needed)
    }
  }
}

test "a plan matches the model for every three among some links and the folders around them" {
  world = linked_world()
  world.build()
  paths: [Text] = ["t/a/x/file0-0", "t/a/y/file0-1", "t/ab/file2-0", "t/a/x", "t/a/y", "t/a"]
  first = each(paths)
  for second in paths {
    for third in paths {
      samples: [[Text]] = [[third], [first, third], [second, third], [first, second, third]]
      for sample in samples {
        needed = Need.of(Int(world.totals(sample).private)) else continue
        world.expect_plan([first, second, third], needed)
      }
    }
  }
}

// Runs `command`, and has the next run's listings give the chosen entries again at their ends.
fn repeat_in_listings(chosen: [u8], command: fn() fails io.Error) {
  calls_before = FileInfo.read_names.calls.size
  command()
  for call in copy FileInfo.read_names.calls[calls_before..] {
    :ok(entries) = call.result else panic("an open folder can be listed")
    repeated = chosen.filter_map(number => entries.get(number % 8))
    FileInfo.read_names.answer_next(:ok(entries + repeated))
  }
}

test "names that are listed again change no answer" (world: World, chosen: List<u8>) {
  world.build()
  repeat_in_listings(chosen, () => _ = survey.survey("t"))
  expect survey.survey("t").rows == world.rows(:top, depth: Place.all.size)

  if world.is_hidden("t/ab") { return }
  once = removal.forecast(["t/ab"], ["."])
  repeat_in_listings(chosen, () => _ = removal.forecast(["t/ab"], ["."]))
  again = removal.forecast(["t/ab"], ["."])
  expect again.totals == world.totals(["t/ab"]) and again.kept == once.kept
}

// Runs `command` again and again, and fails a later call of it each time.
fn fail_each_call(command: fn()) {
  var calls_before_failure = 0

  // This ends with the first run that's too short to reach its failure.
  while Fs.failing_calls.is_empty() {
    Fs.failing_calls = [calls_before_failure]
    calls_before_failure += 1
    command()
  }

  Fs.failing_calls = []
}

fn linked_world() -> World {
  files = [
    File { blocks: 1, home: :a_x, also_in: [:a_y] },
    File { blocks: 2, home: :a_x_deep, also_in: [:outside] },
    File { blocks: 4, home: :ab, also_in: [] },
    File { blocks: 8, home: :a_x, also_in: [:top, :ab, :a_x_deep] },
  ]
  World { files, closed: none }
}

fn expect_right_or_marked(totals: Totals, truth: Totals) {
  expect totals.private <= truth.private
  expect totals == truth or not totals.is_complete
}

// A call that fails must never pass for an empty folder, or for a file that's gone.
test "whichever call fails, each row is right or is marked, and never promises too much" {
  world = linked_world()
  world.build()
  var marked_runs = 0
  fail_each_call(() => {
    found = survey.survey("t") catch _ { return }
    for row in found.rows {
      place = Place.all.first_where(place => place.path == row.path) else panic("a made-up row")
      expect_right_or_marked(row.totals, world.totals([place.path]))
    }

    expect found.rows[0].totals.is_complete == found.warnings.problems.is_empty()
    if not found.rows[0].totals.is_complete { marked_runs += 1 }
  })

  expect marked_runs >= 10
}

test "whichever call fails, a forecast is right or is marked, and never promises too much" {
  world = linked_world()
  world.build()
  var marked_runs = 0
  fail_each_call(() => {
    forecast = removal.forecast(["t/a", "t"], []) catch _ { return }
    expect_right_or_marked(forecast.totals, world.totals(["t"]))
    expect forecast.totals.is_complete == forecast.warnings.problems.is_empty()
    if not forecast.totals.is_complete { marked_runs += 1 }
  })

  expect marked_runs >= 10
}

test "whichever call fails, a forecast for files and their folders is right or is marked" {
  world = linked_world()
  world.build()
  Fs.write_file("/proc/self/mountinfo", "1 1 8:1 / / rw\n")
  selection: [Text] = ["t/a/x/deep/file1-0", "t/a", "t/a/x/deep/file1-0", "t/ab/file2-0"]
  var marked_runs = 0
  fail_each_call(() => {
    forecast = removal.forecast(selection.map(path => at(path)), []) catch _ { return }
    expect_right_or_marked(forecast.totals, world.totals(selection))
    if not forecast.totals.is_complete { marked_runs += 1 }
  })

  expect marked_runs >= 10
}

test "whichever call fails, a plan is right or is marked, and what it removes is enough" {
  world = linked_world()
  world.build()
  needed = Need.of(Int(world.totals(["t/a", "t/ab"]).private)) else panic("a folder takes space")
  var marked_runs = 0
  fail_each_call(() => {
    found = plan.plan(["t/a/x", "outside", "t/ab", "t/a", "t"], needed) catch _ { return }
    var removed = List<Text>()
    for row in found.rows {
      place = Place.all.first_where(place => place.path == row.path) else panic("a made-up row")
      removed.push(place.path)
      expect_right_or_marked(row.totals, world.totals(removed))
    }

    expect found.verdict is not :enough or world.totals(removed).private >= needed
    expect found.is_complete == found.warnings.problems.is_empty()
    if not found.is_complete { marked_runs += 1 }
  })

  expect marked_runs >= 10
}

test "whichever call of the search fails, each link is named, or is missed with a reason" {
  world = linked_world()
  world.build()
  var selection_calls = 0
  fail_each_call(() => {
    _ = removal.forecast(["t/a/x"], []) catch _ {}
    if Fs.failing_calls.is_empty() { selection_calls += 1 }
  })

  other_links: List<List<Text>> = [
    ["t/ab/file3-2", "t/file3-1"],
    ["outside/file1-1"],
    ["t/a/y/file0-1"],
  ]
  var call = -1, runs_that_missed = 0
  fail_each_call(() => {
    call += 1
    forecast = removal.forecast(["t/a/x"], ["t/ab", "t", "outside"]) catch _ {
      expect call < selection_calls  // The search never costs the user the totals.
      return
    }

    if call < selection_calls { return }
    expect forecast.totals == world.totals(["t/a/x"]) and forecast.warnings.problems.is_empty()
    expect forecast.kept.size == other_links.size
    for rank, file in forecast.kept {
      expect file.other_links.sorted()
        == other_links[rank].filter(link => file.other_links.has(link))
      expect file.other_links.size + file.unfound_links == other_links[rank].size
    }

    has_missed = forecast.kept.any(file => file.unfound_links > 0)
    expect has_missed == not forecast.search_problems.is_empty()
    if has_missed { runs_that_missed += 1 }
  })

  expect runs_that_missed >= 10
}
