// Takes the paths that are named to `free` or `plan` through their three stages. All are examined,
// then they're walked in turn, and then those that were walked are confirmed.
import io
import ./selection { Selection }
import ./skipped { Reason }
import ./step { Step }
import ./target { Target, examine }
import ./trail { Trail }
import ./walk { Walker }

pub type Selector {
  pub readonly targets: List<Target>,
  walked: Size = 0,  // how many of them have had their turn
  pub readonly selection: Selection = Selection.new(),
  pub walker: Walker,
}

// `work` walks as many of the targets as it needs. Fails if a path is refused, or if one that was
// walked has become something else by the time that `work` is done.
pub fn select<T>(paths: [Path], work: fn(edit Selector) -> T fails io.Error) -> (Selector, T) {
  // A mistake in the last name shouldn't have to wait for the walks of the others.
  targets = paths.map(path => examine(path))

  var selector = Selector { walker: Walker.new(targets), targets }
  answer = work(edit selector)
  for target in selector.targets[..selector.walked] { target.confirm() }
  (selector, answer)
}

pub fn select_all(paths: [Path]) -> Selector {
  (finished, _) = select(paths, (edit selector) => {
    while selector.has_next() {
      selector.walk_next(_ => {})
    }
  })

  finished
}

pub fn Selector.has_next(self) -> Bool { @walked < @targets.size }

// Adds the next target to the selection, and passes each step of its walk on to `visit`.
pub fn Selector.walk_next(edit self, visit: fn(Step)) {
  require @has_next()

  @walker.walk_target(@targets[@walked], step => {
    @selection.take_step(step)
    visit(step)
  })

  @walked += 1
}

// Counts `path` as something that the selection's walks couldn't read.
pub fn Selector.mark_unread(edit self, path: Trail, reason: Reason) {
  @walker.skipped.add_problem(path, reason)
  @selection.take_step(:unreadable)
}
