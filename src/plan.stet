// Works out what removing some folders and files would free, as they're given up one after another.
import ./choice { Choice, Part, all_of, drop_spare }
import ./links { FileId, Link, Status }
import ./need { Need }
import ./selector { Selector, select }
import ./spelling
import ./tally { Tally, Totals }
import ./target { TargetId }
import ./warnings { Warnings, take_warnings }

// The totals are those of this folder or file together with the rows above it.
pub data Row { path: Text, adds: i128, totals: Totals }

pub type Verdict = no_need | enough | short_by(i128)

pub data Plan {
  rows: List<Row>,
  verdict: Verdict,
  to_remove: List<Text>,  // if there's enough, the rows' paths as `rm` needs them
  is_complete: Bool,      // whether all that was walked could be counted, even what has no row
  changed: List<Text>,    // files whose links couldn't be counted, which are freed in no row
  warnings: Warnings,
  device_count: Size,  // of the folders and files that were walked
}

// The most dispensable comes first.
pub fn plan(paths: [Path], needed: Need? = none) -> Plan {
  // The spelling has to be done before `select` confirms the paths, or a real path could be that of
  // something which had just taken the name.
  var (selector, decision) = select(paths, (edit turns) => decide(edit turns, needed))
  Decision { parts, verdict, chosen, to_remove } = take decision
  whole = selector.selection.tally
  Plan {
    rows: rows_of(parts, chosen, whole),
    verdict,
    to_remove,
    is_complete: whole.totals.is_complete,
    changed: selector.selection.changed_files(),
    warnings: take_warnings(edit selector.walker, dropped_folders(parts, chosen)),
    device_count: Set.of(parts.filter_map(part => part.target?.device())).size,
  }
}

data Decision { parts: List<Part>, verdict: Verdict, chosen: Choice, to_remove: List<Text> }

// Walks targets until there's enough, and then chooses among them.
fn decide(edit selector: Selector, needed: Need?) -> Decision {
  var taken = Taken {}
  while selector.has_next() {
    taken.add_next(edit selector)
    if verdict_on(selector.selection.tally.totals.private, needed) is :enough { break }
  }

  whole = selector.selection.tally
  verdict = verdict_on(whole.totals.private, needed)
  chosen = if verdict is :enough and needed is some(bytes) {
    drop_spare(taken.parts, whole, bytes)
  } else {
    all_of(taken.parts)
  }

  var to_remove = List<Text>()
  for number, removed_with in chosen {
    if verdict is :enough and removed_with == number {
      to_remove.push(spelling.for_rm(selector.targets[number].path(), selector.walker.mounts))
    }
  }

  Decision { parts: take taken.parts, verdict, chosen, to_remove }
}

fn verdict_on(freed: i128, needed: Need?) -> Verdict {
  claim (result is :enough) == (needed is some(size) and freed >= size)
  claim if result is :short_by(missing) { missing > 0 and needed == freed + missing }

  bytes = needed else return :no_need
  if freed >= bytes { :enough } else { :short_by(bytes - freed) }
}

fn dropped_folders(parts: [Part], chosen: Choice) -> Set<FileId> {
  var dropped = Set<FileId>()
  for number, part in parts {
    if chosen[number] is none and part.target is some(:folder(id)) { dropped.add(id) }
  }

  dropped
}

// The folders and files that have been walked so far.
type Taken {
  parts: List<Part> = [],                  // one for each target, in order
  outermost: Map<TargetId, Size> = Map(),  // the parts that no later walk came to
}

fn Taken.add_next(edit self, edit selector: Selector) {
  number = @parts.size
  var part = Part { path: selector.targets[number].path().display() }
  selector.walk_next(step => match step {
    :enter(_, link) | :file(_, link) => part.files.push(link.file)
    :unreadable => part.is_all_read = false
    :leave => {}
  })

  for overlap in selector.walker.skipped.take_overlaps() {
    if @outermost.swap_remove(overlap.inner) is some(inner) {
      @parts[inner].outer = number
    } else {
      // It was moved here from another part. This one has to be marked, in case that's dropped.
      selector.mark_unread(overlap.path, :failed(:changed))
      part.is_all_read = false
    }
  }

  if not part.files.is_empty() {
    id = selector.targets[number].id()
    part.target = id
    @outermost[id] = number
  }

  @parts.push(part)
}

// The rows are added up only after the last walk, which may find that an earlier file has changed.
fn rows_of(parts: [Part], chosen: Choice, whole: Tally) -> List<Row> {
  var parts_by_row = List.filled(parts.size, List<Size>())
  for number, removed_with in chosen {
    if removed_with is some(named) { parts_by_row[named].push(number) }
  }

  var rows = List<Row>(), tally = Tally.new()
  for named, numbers in parts_by_row {
    if numbers.is_empty() { continue }

    freed_above = tally.totals.private
    for number in numbers {
      for file in parts[number].files { tally.add(final_link(file, whole)) }
      if not parts[number].is_all_read { tally.mark_incomplete() }
    }

    adds = tally.totals.private - freed_above
    rows.push(Row { path: parts[named].path, adds, totals: tally.totals })
  }

  rows
}

// A file that changed is given a count of no links. Then any tally that meets it has met it too
// often, and so keeps it and is incomplete.
fn final_link(file: FileId, whole: Tally) -> Link {
  held = whole.files[file]
  link_count = if held.is_trusted() { held.status.link_count } else { 0 }
  Link { file, status: Status { ..held.status, link_count } }
}
