// Works out what removing some folders would free, as they're given up one after another.
import io
import ./removal { Selection, check_selectable }
import ./tally { FileId, Link, Status, Tally, Totals }
import ./walk { Problem, Walker }

// The totals are those of this folder together with the rows above it.
pub data Row { path: Text, adds: i128, totals: Totals }

pub data Plan {
  rows: List<Row>,
  is_complete: Bool,    // whether all that was walked could be counted
  changed: List<Text>,  // files whose links couldn't be counted, which are freed in no row
  problems: List<Problem>,
  mounts_left_out: List<Text>,
  mount_table_failure: io.Error?,
}

// What the walk of one named folder met. That leaves out the folders that earlier walks entered.
data Part {
  path: Text,
  files: List<FileId> = [],  // one for each link, and for each folder's own blocks
  is_all_read: Bool = true,
}

type Walks { walker: Walker, selection: Selection = Selection.new(), parts: List<Part> = [] }

// The most dispensable folder comes first.
pub fn plan(folders: [Path]) -> Plan {
  for folder in folders { check_selectable(folder) }

  var walks = Walks { walker: Walker.new() }
  for folder in folders { walks.add(folder) }

  Plan {
    rows: rows_of(walks.parts, walks.selection.tally),
    is_complete: walks.selection.tally.totals.is_complete,
    changed: walks.selection.changed_files(),
    problems: walks.walker.problems,
    mounts_left_out: walks.walker.mounts_left_out(),
    mount_table_failure: walks.walker.mount_table_failure(),
  }
}

fn Walks.add(edit self, folder: Path) {
  var part = Part { path: folder.display() }
  @walker.walk(folder, step => {
    @selection.take_step(step)
    match step {
      :enter(_, link) | :file(_, link) => part.files.push(link.file)
      :unreadable => part.is_all_read = false
      :leave => {}
    }
  })

  @parts.push(part)
}

// The rows are added up only after the last walk, which may find that an earlier file has changed.
fn rows_of(parts: [Part], whole: Tally) -> List<Row> {
  var rows = List<Row>(), tally = Tally.new()
  for part in parts {
    freed_above = tally.totals.private
    for file in part.files { tally.add(final_link(file, whole)) }
    if not part.is_all_read { tally.mark_incomplete() }
    adds = tally.totals.private - freed_above
    rows.push(Row { path: part.path, adds, totals: tally.totals })
  }

  rows
}

// A file that changed is given a count of no links. Then any tally that meets it has met it too
// often, and so keeps it and is incomplete.
fn final_link(file: FileId, whole: Tally) -> Link {
  held = whole.files[file]
  link_count = if held.is_trusted() { held.status.link_count } else { 0 }
  Link { file, status: Status { ..held.status, link_count } }
}
