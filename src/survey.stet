// Works out the private and shared space of every folder in a tree.
part lemmas/survey

import ./step { Step, is_all_read, is_tally_of, links_in }
import ./tally { Tally, Totals }
import ./trail { Trail }
import ./walk { Walker }
import ./warnings { Warnings, take_warnings }

type RowId = index of Builder.rows

pub data Row { path: Text, totals: Totals }

// The part of the walk that a row was made from, and the tally that it shows.
pub spec data Source { start: Int, end: Int, tally: Tally }

pub data Survey {
  rows: List<Row>,  // each folder before its subfolders, and of those the most private space first
  warnings: Warnings,
  changed_files: Size,  // how many changed during the walk, so that their links couldn't be counted
  steps: ProofOnly<List<Step>>,  // the whole walk
}

// How many folders the walk is inside, after its first `count` steps.
pub spec fn depth_after(steps: [Step], count: Int) -> Int {
  if not (0 < count <= steps.size) { return 0 }
  depth_after(steps, count - 1) + match steps[count - 1] {
    :enter(_, _) => 1
    :leave => -1
    :file(_, _) | :unreadable => 0
  }
}

// Whether the walk enters the folder at step `start`, and stays inside it until step `end`.
pub spec fn stays_inside(steps: [Step], path: Str, start: Int, end: Int) -> Bool {
  0 <= start < end <= steps.size
    and (steps[start] is :enter(entered, _) and entered.text() == path)
    and every count in start + 1..end { depth_after(steps, count) > depth_after(steps, start) }
}

// Whether the row is the tally of all the steps from entering its folder to leaving it, and no
// more.
pub spec fn is_row_of(row: Row, source: Source, steps: [Step]) -> Bool {
  stays_inside(steps, row.path, source.start, source.end)
    and depth_after(steps, source.end) == depth_after(steps, source.start)
    and is_tally_of(source.tally, steps[source.start..source.end])
    and row.totals == source.tally.totals
}

// What can't be read marks the row of every folder that the walk was inside at the time.
pub proof fn unreadable_marks_the_row(row: Row, source: Source, steps: [Step], at: Int) {
  require is_row_of(row, source, steps), source.start <= at < source.end, steps[at] is :unreadable
  claim not row.totals.is_complete
}

// `max_depth` limits the rows, and not what their totals include.
pub fn survey(top: Path, max_depth: Size? = none) -> Survey {
  // Each row is the tally of just the links below its folder.
  claim if succeeds {
    every row in result.rows {
      any source: Source { is_row_of(row, source, result.steps) }
    }
  }

  var walker = Walker.new(), builder = Builder { max_depth }
  walker.walk(top, step => builder.take_step(step))
  Survey {
    rows: builder.rows_in_order(),
    warnings: take_warnings(edit walker),
    changed_files: builder.open[0].tally.files.count((_, held) => not held.is_trusted()),
    steps: builder.steps,
  }
}

// A folder that the walk is still inside.
type OpenFolder {
  path: Trail = Trail.top(""),
  tally: Tally = Tally.new(),
  subfolders: List<RowId> = [],
  entry: ProofOnly<Entry> = proof_only(Entry { start: 0 }),
}

// The number of the step that entered a folder.
spec data Entry { start: Int }

type FinishedFolder { row: Row, subfolders: List<RowId>, source: ProofOnly<Source> }

type Builder {
  max_depth: Size?,
  open: List<OpenFolder> = [OpenFolder {}],  // The first stands above the top folder.
  rows: List<FinishedFolder> = [],
  steps: ProofOnly<List<Step>> = proof_only([]),
}
  claim @open.size == depth_after(@steps, @steps.size) + 1 and @open.size >= 1
  claim every level in 0..@open.size { has_its_steps(@open, level, @steps) }
  claim every level in 1..@open.size { is_still_open(@open[level], level, @steps) }
  claim every finished in @rows { is_row_of(finished.row, finished.source, @steps) }

// An open folder's tally has the steps up to where the next one was entered.
spec fn has_its_steps(open: [OpenFolder], level: Int, steps: [Step]) -> Bool {
  folder = open.get(level) else return false
  end = if open.get(level + 1) is some(next) { next.entry.start } else { steps.size }
  0 <= folder.entry.start <= end <= steps.size
    and is_tally_of(folder.tally, steps[folder.entry.start..end])
}

spec fn is_still_open(folder: OpenFolder, level: Int, steps: [Step]) -> Bool {
  stays_inside(steps, folder.path.text(), folder.entry.start, steps.size)
    and depth_after(steps, folder.entry.start) == level - 1
}

fn Builder.take_step(edit self, step: Step) {
  claim @steps == old @steps + [step]

  proof earlier_steps_stay(@steps, step)
  last = @open.size - 1
  match step {
    :enter(path, own_blocks) => {
      var folder = OpenFolder { path, entry: proof_only(Entry { start: @steps.size }) }
      folder.tally.add(own_blocks)
      @open.push(folder)
    }
    :file(_, link) => @open[last].tally.add(link)
    :unreadable => @open[last].tally.mark_incomplete()
    :leave => return @finish_folder()
  }

  @steps = proof_only(@steps + [step])
}

fn Builder.finish_folder(edit self) {
  claim @steps == old @steps + [Step.leave]

  if @open.size == 1 { panic("a walk leaves only what it entered") }
  prove has_its_steps(@open, @open.size - 1, @steps)
    and has_its_steps(@open, @open.size - 2, @steps)
  prove is_still_open(@open[@open.size - 1], @open.size - 1, @steps)
  proof earlier_steps_stay(@steps, :leave)
  @steps = proof_only(@steps + [Step.leave])
  OpenFolder { path, tally, subfolders, entry } = @open.remove(@open.size - 1)
  depth = @open.size - 1
  proof steps_join(@steps, entry.start, @steps.size - 1, @steps.size)
  is_hidden_by_max_depth = @max_depth is some(deepest) and depth > deepest
  if not is_hidden_by_max_depth {
    spec source = Source { start: entry.start, end: @steps.size, tally }
    @rows.push(FinishedFolder {
      row: Row { path: path.text(), totals: tally.totals },
      subfolders,
      source: proof_only(source),
    })

    row = RowId.at(@rows, @rows.size - 1)
    @open[depth].subfolders.push(row)
  }

  proof steps_join(@steps, @open[depth].entry.start, entry.start, @steps.size)
  @open[depth].tally.absorb(tally)
  prove has_its_steps(@open, depth, @steps)
}

// This uses no recursion, since a tree can be deeper than the stack.
fn Builder.rows_in_order(self) -> List<Row> {
  claim every row in result {
    any source: Source { is_row_of(row, source, @steps) }
  }

  var ordered = List<Row>(), pending = copy @open[0].subfolders
  while pending.pop() is some(id) {
    folder = @rows[id]
    ordered.push(folder.row)

    // The walk is in name order, and the sort is stable, so ties stay in that order.
    pending.extend(
      folder.subfolders.sorted_by(below => -@rows[below].row.totals.private).reversed()
    )
  }

  ordered
}
