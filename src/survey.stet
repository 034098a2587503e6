// Works out the private and shared space of every folder in a tree.
import ./tally { Tally, Totals }
import ./walk { Problem, Step, Walker }

type RowId = index of Builder.rows

pub data Row { path: Text, totals: Totals }

pub data Survey {
  rows: List<Row>,  // each folder before its subfolders, and of those the most private space first
  problems: List<Problem>,
  mounts_left_out: List<Text>,
  changed_files: Size,  // how many changed during the walk, so that their links couldn't be counted
}

// `max_depth` limits the rows, and not what their totals include.
pub fn survey(top: Path, max_depth: Size? = none) -> Survey {
  var walker = Walker.new(), builder = Builder { max_depth }
  walker.walk(top, step => builder.take_step(step))
  Survey {
    rows: builder.rows_in_order(),
    problems: walker.problems,
    mounts_left_out: walker.mounts_left_out(),
    changed_files: builder.whole.tally.files.count((_, held) => not held.is_trusted()),
  }
}

// A folder that the walk is still inside.
type OpenFolder { path: Text = "", tally: Tally = Tally.new(), subfolders: List<RowId> = [] }

type Builder {
  max_depth: Size?,
  whole: OpenFolder = OpenFolder {},  // stands above the top folder
  open: List<OpenFolder> = [],
  rows: List<(Row, List<RowId>)> = [],  // each finished folder, with its subfolders
}

fn Builder.current(self) -> edit OpenFolder {
  if @open.is_empty() { @whole } else { @open[@open.size - 1] }
}

fn Builder.take_step(edit self, step: Step) {
  match step {
    :enter(path, own_blocks) => {
      @open.push(OpenFolder { path })
      @current().tally.add(own_blocks)
    }
    :file(_, link) => @current().tally.add(link)
    :unreadable => @current().tally.mark_incomplete()
    :leave => @finish_folder()
  }
}

fn Builder.finish_folder(edit self) {
  OpenFolder { path, tally, subfolders } = @open.pop() else panic("a walk leaves what it entered")
  is_too_deep = @max_depth is some(deepest) and @open.size > deepest
  if not is_too_deep {
    @rows.push((Row { path, totals: tally.totals }, subfolders))
    row = RowId.at(@rows, @rows.size - 1)
    @current().subfolders.push(row)
  }

  @current().tally.absorb(tally)
}

// This uses no recursion, since a tree can be deeper than the stack.
fn Builder.rows_in_order(self) -> List<Row> {
  var ordered = List<Row>(), pending = copy @whole.subfolders
  while pending.pop() is some(id) {
    (row, subfolders) = @rows[id]
    ordered.push(row)

    // The walk is in name order, and the sort is stable, so ties stay in that order.
    pending.extend(subfolders.sorted_by(below => -@rows[below].0.totals.private).reversed())
  }

  ordered
}
