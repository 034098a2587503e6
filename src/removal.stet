// Works out what removing a selection of folders together would free.
import file_details
import io
import ./tally { ByteCount, FileId, Link, Tally, Totals }
import ./walk { Problem, Step, Walker }

// A file in the selection that would outlive its removal.
pub data KeptFile {
  path: Text,  // its first name in the selection
  bytes: ByteCount,
  other_links: List<Text> = [],  // the links outside the selection that the search found
  unfound_links: Size,           // how many more there are
  has_changed: Bool = false,     // since the selection's walk, so those two may be wrong
}

pub data Forecast {
  totals: Totals,        // the private space is what would be freed
  kept: List<KeptFile>,  // the largest first
  changed: List<Text>,   // files whose links couldn't be counted, which aren't counted as freed
  problems: List<Problem>,
  mounts_left_out: List<Text>,
  search_problems: List<Problem>,  // empty if every link was found anyway
}

// The totals come from the selection alone. `searched` only says where to look for the other links.
pub fn forecast(selected: [Path], searched: [Path]) -> Forecast {
  // A mistake in the last name shouldn't have to wait for the walks of the others.
  for folder in selected { check_selectable(folder) }

  var walker = Walker.new(), selection = Selection {}
  for folder in selected { walker.walk(folder, step => selection.take_step(step)) }

  problems = walker.take_problems()
  mounts_left_out = walker.mounts_left_out()

  // The same walker leaves out the selection, so each link that it meets now is outside.
  var search = Search.new(selection.kept_files())
  search.run(edit walker, searched, selection.tally)

  Forecast {
    totals: selection.tally.totals,
    kept: search.kept.values().sorted_by(file => -file.bytes),
    changed: selection.changed_files(),
    problems,
    mounts_left_out,
    search_problems: if search.is_done() { [] } else { walker.take_problems() + search.problems },
  }
}

// Removing a symbolic link frees nothing of the folder that it leads to, so it can't stand for it.
fn check_selectable(folder: Path) {
  metadata = file_details.metadata(folder, follow: false) else fail io.error(folder, :missing)
  if metadata.kind is :link { fail io.error(folder, :link) }
  if metadata.kind is not :folder { fail io.error(folder, :not_folder) }
}

type Selection {
  tally: Tally = Tally.new(),
  names: Map<FileId, Text> = Map(),  // a name for each file that was ever seen to be shared
}

fn Selection.take_step(edit self, step: Step) {
  match step {
    :enter(path, link) | :file(path, link) => {
      @tally.add(link)
      if not @tally.files[link.file].is_private() and not @names.has(link.file) {
        @names[link.file] = path
      }
    }
    :unreadable => @tally.mark_incomplete()
    :leave => {}
  }
}

fn Selection.kept_files(self) -> Map<FileId, KeptFile> {
  var kept = Map<FileId, KeptFile>()
  for file, path in @names {
    held = @tally.files[file]
    if held.is_private() or not held.is_trusted() { continue }
    unfound_links = held.status.link_count - held.links_inside
    kept[file] = KeptFile { path, bytes: held.status.bytes, unfound_links }
  }

  kept
}

fn Selection.changed_files(self) -> List<Text> {
  @names.filter_map((file, path) => if @tally.files[file].is_trusted() { none } else { path })
}

type Search { kept: Map<FileId, KeptFile>, unfinished_files: Size, problems: List<Problem> = [] }
  claim @unfinished_files == @kept.values().count(file => file.unfound_links > 0)

type AllFound {}

fn Search.new(take kept: Map<FileId, KeptFile>) -> Search {
  unfinished_files = kept.values().count(file => file.unfound_links > 0)
  Search { kept, unfinished_files }
}

fn Search.is_done(self) -> Bool {
  // The search never stops early while a link is still to be named.
  claim result == every _, file in @kept { file.unfound_links == 0 }

  @unfinished_files == 0
}

fn Search.run(edit self, edit walker: Walker, searched: [Path], selected: Tally) {
  // The search may begin above the place where the selection's disk is mounted.
  walker.wanted_devices = Set.of(@kept.map((file, _) => file.device))
  for top in searched {
    if @is_done() { return }
    walker.walk(top, step => {
      if step is :file(path, link) { @record(link, path, selected) }
      if @is_done() { fail AllFound {} }
    }) catch failure {
      match failure {
        AllFound(_) => return
        io.Error(e) => @problems.push(Problem { path: top.display(), reason: e.reason })
      }
    }
  }
}

fn Search.record(edit self, link: Link, path: Str, selected: Tally) {
  // Each link of a kept file is either named or still counted as not found.
  claim every id, before in old @kept {
    @kept.get(id) is some(after)
      and after.other_links.size + after.unfound_links
        == before.other_links.size + before.unfound_links
  }

  edit kept = @kept.get(link.file) else return

  // A link that was made or renamed meanwhile could be counted in place of one that's still
  // unnamed.
  if link.status != selected.files[link.file].status or kept.unfound_links == 0 {
    kept.has_changed = true
  }

  if kept.unfound_links == 0 { return }
  kept.other_links.push(path)
  kept.unfound_links -= 1
  if kept.unfound_links == 0 { @unfinished_files -= 1 }
}
