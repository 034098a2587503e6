// Compares both commands with a slow model of SPEC.md, on generated trees. The model knows every
// name of every file, and never looks at a link count.
import file_details
import io
import system { FakeDisk }
import ./disks { at, make_file }
import ./removal
import ./survey
import ./tally { Totals }

with Fs, Disk, FileInfo, FileControl = FakeDisk.new()

const folder_bytes = 4096

table Place | path: Str {
  top       | "t"
  a         | "t/a"
  a_x       | "t/a/x"
  a_x_deep  | "t/a/x/deep"
  a_y       | "t/a/y"
  ab        | "t/ab"
  outside   | "outside"
}

// A file has one link in `home`, and one for each item of `also_in`.
data File { blocks: u8, home: Place, also_in: List<Place> }

data World { files: List<File>, closed: Place? }

fn is_within(path: Str, folder: Str) -> Bool { path == folder or path.starts_with("{folder}/") }

fn World.names(self, number: Size) -> List<Text> {
  file = @files[number]
  places = [file.home] + file.also_in
  List.filled_by(places.size, i => "{places[i].path}/file{number}-{i}")
}

fn World.build(self) {
  for place in Place.all { io.make_folders(at(place.path)) }
  for number, file in @files {
    names = @names(number)
    make_file(Int(file.blocks) * 512, names.map(name => name[..]))
  }

  if @closed is some(place) { file_details.chmod(at(place.path), 0) }
}

fn World.is_hidden(self, path: Str) -> Bool {
  @closed is some(place) and path.starts_with("{place.path}/")
}

fn World.is_removed(self, path: Str, selection: [Place]) -> Bool {
  not @is_hidden(path) and selection.any(place => is_within(path, place.path))
}

fn World.totals(self, selection: [Place]) -> Totals {
  var totals = Totals {
    private: folder_bytes * Place.all.count(place => @is_removed(place.path, selection)),
    is_complete: not (@closed is some(place) and @is_removed(place.path, selection)),
  }

  for number, file in @files {
    names = @names(number)
    if names.all(name => @is_removed(name, selection)) {
      totals.private += Int(file.blocks) * 512
    } else if names.any(name => @is_removed(name, selection)) {
      totals.shared += Int(file.blocks) * 512
    }
  }

  totals
}

test "a survey matches the model" (world: World) {
  world.build()
  listed = Place.all.filter(place => world.is_removed(place.path, [:top]))
  expect survey.survey("t").rows.sorted_by(row => row.path[..])
    == listed.map(place => survey.Row { path: place.path, totals: world.totals([place]) })
}

test "a forecast matches the model" (world: World, chosen: List<Place>) {
  world.build()
  selection = chosen.filter(place => not world.is_hidden(place.path))
  forecast = removal.forecast(selection.map(place => at(place.path)), ["./t"])
  expect forecast.totals == world.totals(selection)

  var kept_count = 0
  for number in 0..world.files.size {
    names = world.names(number)
    others = names.filter(name => not world.is_removed(name, selection))
    if others.is_empty() or others.size == names.size { continue }

    kept_count += 1
    findable = others.filter(name => world.is_removed(name, [:top])).map(name => "./{name}")
    kept = forecast.kept.first_where(file => names.has(file.path.trim_prefix("./")))
    expect kept?.other_links.sorted() == findable.sorted()
    expect kept?.unfound_links == others.size - findable.size
  }

  expect forecast.kept.size == kept_count
}

// A call that fails must never pass for an empty folder, or for a file that's gone.
test "whichever call fails, a total is right or is marked, and never promises too much" {
  files = [
    File { blocks: 1, home: :a_x, also_in: [:a_y] },
    File { blocks: 2, home: :a_x_deep, also_in: [:outside] },
    File { blocks: 4, home: :ab, also_in: [] },
  ]
  world = World { files, closed: none }
  world.build()
  truth = world.totals([:top])
  is_survey = each(true, false)
  var marked_runs = 0, calls_before_failure = 0

  // This ends with the first run that's too short to reach its failure.
  while Fs.failing_calls.is_empty() {
    Fs.failing_calls = [calls_before_failure]
    calls_before_failure += 1
    totals = whole_totals(is_survey) catch _ { continue }
    expect totals.private <= truth.private
    expect totals == truth or not totals.is_complete
    if not totals.is_complete { marked_runs += 1 }
  }

  expect marked_runs >= 10
}

fn whole_totals(is_survey: Bool) -> Totals {
  if is_survey {
    survey.survey("t").rows[0].totals
  } else {
    removal.forecast(["t/a", "t"], []).totals
  }
}
