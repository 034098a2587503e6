// Words the results for a reader.
import codec
import printf
import shlex
import system
import ./plan { Plan }
import ./removal { Forecast }
import ./search { KeptFile }
import ./skipped { Problem }
import ./survey
import ./tally { Totals }

pub type Units = readable | bytes

const incomplete_mark = "incomplete"
const widest_readable_size = "1023.9 MiB".size

fn size_text(bytes: i128, units: Units) -> Text {
  match units {
    :readable => if Int.of(bytes) is some(n) { printf.format_size(n, :binary) } else { "{bytes} B" }
    :bytes => "{bytes}"
  }
}

// Quotes a path as a shell would read it. Other people choose the names, so none may add a line to
// the report or send a code to the terminal, and no two may look the same for lack of escapes.
pub fn path_text(path: Str) -> Text {
  if path.chars.any(char => char.is_unsafe_to_print()) {
    "$'{codec.escape_bytes(system.raw_name_bytes(path))}'"
  } else {
    shlex.quote(path)
  }
}

pub fn problem_text(problem: Problem) -> Text {
  reason: Text = match problem.reason {
    :failed(failure) => "{failure}"
    :too_deep => "it's too deep"
  }

  "can't read {path_text(problem.path)}: {reason}"
}

// A survey or a plan is a table with three sizes, a mark and a path. The mark comes before the
// path, where no folder's name can imitate it or push it out of sight.
type Columns { units: Units, size_width: Size, mark_width: Size }

// There's no column for the mark if every row is complete.
fn Columns.new(units: Units, largest_size: i128, is_complete: Bool) -> Columns {
  size_width = max(widest_readable_size, size_text(largest_size, units).size)
  Columns { units, size_width, mark_width: if is_complete { 0 } else { incomplete_mark.size + 2 } }
}

fn Columns.heading(self, titles: [Text]) -> Text { @line(titles, "", "FOLDER") }

fn Columns.row(self, sizes: [i128], is_complete: Bool, path: Str) -> Text {
  mark = if is_complete { "" } else { incomplete_mark }
  @line(sizes.map(bytes => size_text(bytes, @units)), mark, path_text(path))
}

fn Columns.line(self, cells: [Text], mark: Str, path: Str) -> Text {
  sizes = cells.map(cell => cell.pad_start(@size_width)).join("  ")
  "{sizes}  {mark.pad_end(@mark_width)}{path}\n"
}

// The first row includes all the others, so it says how much room the columns need.
pub fn write_survey<E>(rows: [survey.Row], units: Units, add: fn([u8]) fails E) {
  whole = rows[0].totals
  columns = Columns.new(units, whole.private + whole.shared, whole.is_complete)
  add(columns.heading(["PRIVATE", "SHARED", "TOTAL"]))
  for row in rows {
    Totals { private, shared, is_complete } = row.totals
    add(columns.row([private, shared, private + shared], is_complete, row.path))
  }
}

pub fn write_plan<E>(found: Plan, units: Units, add: fn([u8]) fails E) {
  write_plan_table(found.rows, units, add)
  match found.verdict {
    :no_need => {}
    :enough => add("\nRemove: {found.to_remove.map(path => path_text(path)).join(" ")}\n")
    :short_by(bytes) => {
      is_complete = found.rows[found.rows.size - 1].totals.is_complete
      add("\nNot enough: short by {size_text(bytes, units)}{mark_after_size(is_complete)}\n")
    }
  }
}

// The last row includes all the others, so it's marked if any is. No row adds more than it frees.
fn write_plan_table<E>(rows: [plan.Row], units: Units, add: fn([u8]) fails E) {
  largest = rows.map(row => max(row.totals.private, row.totals.shared)).max() else 0
  columns = Columns.new(units, largest, rows[rows.size - 1].totals.is_complete)
  add(columns.heading(["ADDS", "FREED", "KEPT"]))
  for row in rows {
    Totals { private, shared, is_complete } = row.totals
    add(columns.row([row.adds, private, shared], is_complete, row.path))
  }
}

fn mark_after_size(is_complete: Bool) -> Text {
  if is_complete { "" } else { " ({incomplete_mark})" }
}

// The totals come first, since the list of files can be very long.
pub fn write_forecast<E>(forecast: Forecast, units: Units, add: fn([u8]) fails E) {
  totals = forecast.totals
  mark = mark_after_size(totals.is_complete)
  add("Would be freed: {size_text(totals.private, units)}{mark}\n")
  add("Would be kept:  {size_text(totals.shared, units)}{mark}\n")

  if not forecast.kept.is_empty() {
    add("\nOther links keep {forecast.kept.size.with_noun("file", "files")} alive:\n")
  }

  for file in forecast.kept { add(kept_file_text(file, units)) }
}

fn kept_file_text(file: KeptFile, units: Units) -> Text {
  var text =
    "{size_text(file.bytes, units).pad_start(widest_readable_size)}  {path_text(file.path)}\n"
  kept_by = "{"".pad_end(widest_readable_size)}    kept by"
  for link in file.other_links { text.add("{kept_by} {path_text(link)}\n") }
  if file.unfound_links > 0 {
    text.add(
      "{kept_by} {file.unfound_links.with_noun("link", "links")} that the search didn't find\n"
    )
  }

  text
}
