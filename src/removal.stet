// Works out what removing a selection of folders and files together would free.
part lemmas/removal

import io
import ./links { ByteCount, FileId, Link }
import ./step { Step, is_tally_of }
import ./tally { Holding, Tally, Totals }
import ./target { examine }
import ./trail { Trail }
import ./walk { Problem, Walker }

// A file in the selection that would outlive its removal.
pub data KeptFile {
  path: Text,  // its first name in the selection
  bytes: ByteCount,
  other_links: List<Text> = [],  // the links outside the selection that the search found
  unfound_links: Size,           // how many more there are
  has_changed: Bool = false,     // since the selection's walk, so those two may be wrong
}

pub data Forecast {
  totals: Totals,        // the private space is what would be freed
  kept: List<KeptFile>,  // the largest first
  changed: List<Text>,   // files whose links couldn't be counted, which aren't counted as freed
  problems: List<Problem>,
  mounts_left_out: List<Text>,
  mount_table_failure: io.Error?,
  search_problems: List<Problem>,  // empty if every link was found anyway
  source: ProofOnly<Source?>,
}

// What a forecast was made from: the selection's walk, its tally, and the lists by file.
pub spec data Source {
  steps: List<Step>,
  tally: Tally,
  names: Map<FileId, Trail>,
  kept: Map<FileId, KeptFile>,
}

spec fn is_listable(held: Holding) -> Bool { not held.is_private() and held.is_trusted() }

// Whether the file is shared, `listed` has its size, and each of its links that's outside the tally
// is either named or counted as not found.
spec fn is_listing_of(listed: KeptFile, file: FileId, tally: Tally) -> Bool {
  tally.files.get(file) is some(held)
    and is_listable(held)
    and listed.bytes == held.status.bytes
    and listed.other_links.size + listed.unfound_links == held.status.link_count - held.links_inside
}

// Whether `kept` has all the shared files whose links could be counted, and no other.
pub spec fn lists_shared_files(kept: Map<FileId, KeptFile>, tally: Tally) -> Bool {
  (every file, held in tally.files { kept.has(file) or not is_listable(held) })
    and every file, listed in kept { is_listing_of(listed, file, tally) }
}

// Whether each file whose links couldn't be counted has its name in `changed`.
pub spec fn lists_changed_files(changed: [Text], names: Map<FileId, Trail>, tally: Tally) -> Bool {
  every file, held in tally.files {
    held.is_trusted() or (names.get(file) is some(name) and changed.has(name.text()))
  }
}

// The totals come from the selection alone. `searched` only says where to look for the other links.
pub fn forecast(selected: [Path], searched: [Path]) -> Forecast {
  // The totals are the tally of the selection's links, whatever the search meets.
  claim if succeeds {
    result.source is some(source)
      and is_tally_of(source.tally, source.steps)
      and result.totals == source.tally.totals
  }

  // Each file that "Would be kept" counts is listed once, or is reported as changed.
  claim if succeeds {
    result.source is some(source)
      and lists_shared_files(source.kept, source.tally)
      and is_permutation(result.kept, source.kept.values())
      and lists_changed_files(result.changed, source.names, source.tally)
  }

  // No space is kept without the user's being shown which file has it.
  claim if succeeds and result.changed.is_empty() {
    result.kept.sum(file => file.bytes) == result.totals.shared
  }

  claim if succeeds and result.totals.is_complete { result.changed.is_empty() }

  // A mistake in the last name shouldn't have to wait for the walks of the others.
  targets = selected.map(path => examine(path))

  var walker = Walker.new(targets), selection = Selection {}
  for target in targets {
    walker.walk_target(target, step => selection.take_step(step))
  }

  for target in targets { target.confirm() }

  problems = walker.take_problems()
  mounts_left_out = walker.mounts_left_out()

  // The same walker leaves out the selection, so each link that it meets now is outside.
  var search = Search.new(selection.kept_files())
  search.run(edit walker, searched, selection.tally)

  spec source = Source {
    steps: selection.steps,
    tally: selection.tally,
    names: selection.names,
    kept: search.kept,
  }

  proof kept_files_add_up(search.kept, selection.tally)

  // A place may have been tried both by a walk and for its mounts.
  search_problems = Set.of(walker.take_problems() + search.problems).keys()
  Forecast {
    totals: selection.tally.totals,
    kept: search.kept.values().sorted_by(file => -file.bytes),
    changed: selection.changed_files(),
    problems,
    mounts_left_out,
    mount_table_failure: walker.mount_table_failure(),
    search_problems: if search.is_done() { [] } else { search_problems },
    source: proof_only(source),
  }
}

pub type Selection {
  pub readonly tally: Tally = Tally.new(),
  names: Map<FileId, Trail> = Map(),  // a name for each file that was ever seen to be shared
  steps: ProofOnly<List<Step>> = proof_only([]),
}
  claim is_tally_of(@tally, @steps)
  claim every file, held in @tally.files { held.is_private() or @names.has(file) }
  claim every file, _ in @names { @tally.files.has(file) }

pub fn Selection.new() -> Selection { Selection {} }

pub fn Selection.take_step(edit self, step: Step) {
  claim @steps == old @steps + [step]

  @steps = proof_only(@steps + [step])
  match step {
    :enter(path, link) | :file(path, link) => {
      @tally.add(link)
      if not @tally.files[link.file].is_private() and not @names.has(link.file) {
        @names[link.file] = path
      }
    }
    :unreadable => @tally.mark_incomplete()
    :leave => {}
  }
}

fn Selection.kept_files(self) -> Map<FileId, KeptFile> {
  claim lists_shared_files(result, @tally)

  var kept = Map<FileId, KeptFile>()
  for file, path in @names {
    invariant every id, listed in kept { is_listing_of(listed, id, @tally) }
    invariant every id, _ in @names {
      _rest.has(id) or kept.has(id) == is_listable(@tally.files[id])
    }

    held = @tally.files[file]
    if held.is_private() or not held.is_trusted() { continue }
    unfound_links = held.status.link_count - held.links_inside
    kept[file] = KeptFile { path: path.text(), bytes: held.status.bytes, unfound_links }
  }

  kept
}

pub fn Selection.changed_files(self) -> List<Text> {
  claim lists_changed_files(result, @names, @tally)
  claim if @tally.totals.is_complete { result.is_empty() }

  @names.filter_map((file, path) => if @tally.files[file].is_trusted() {
    none
  } else {
    path.text()
  })
}

type Search { kept: Map<FileId, KeptFile>, unfinished_files: Size, problems: List<Problem> = [] }
  claim @unfinished_files == @kept.values().count(file => file.unfound_links > 0)

type AllFound {}

fn Search.new(take kept: Map<FileId, KeptFile>) -> Search {
  unfinished_files = kept.values().count(file => file.unfound_links > 0)
  Search { kept, unfinished_files }
}

fn Search.is_done(self) -> Bool {
  // The search never stops early while a link is still to be named.
  claim result == every _, file in @kept { file.unfound_links == 0 }

  @unfinished_files == 0
}

fn Search.run(edit self, edit walker: Walker, searched: [Path], selected: Tally) {
  proved require lists_shared_files(@kept, selected)
  claim lists_shared_files(@kept, selected)

  // The search may begin above the place where the selection's disk is mounted.
  walker.wanted_devices = Set.of(@kept.map((file, _) => file.device))
  @look_in(edit walker, searched, selected)
  for top in searched {
    if @is_done() { return }
    disks = walker.wanted_disks_below(top)
    @look_in(edit walker, disks, selected)
  }
}

fn Search.look_in(edit self, edit walker: Walker, tops: [Path], selected: Tally) {
  proved require lists_shared_files(@kept, selected)
  claim lists_shared_files(@kept, selected)

  for top in tops {
    invariant lists_shared_files(@kept, selected)

    if @is_done() { return }
    walker.walk(top, step => {
      invariant lists_shared_files(@kept, selected)

      if step is :file(path, link) { @record(link, path, selected) }
      if @is_done() { fail AllFound {} }
    }) catch failure {
      match failure {
        AllFound(_) => return
        io.Error(e) => @problems.push(Problem { path: top.display(), reason: :failed(e.reason) })
      }
    }
  }
}

fn Search.record(edit self, link: Link, path: Trail, selected: Tally) {
  // Each link of a kept file is either named or still counted as not found.
  claim every id, before in old @kept {
    @kept.get(id) is some(after)
      and after.other_links.size + after.unfound_links
        == before.other_links.size + before.unfound_links
  }

  claim if lists_shared_files(old @kept, selected) { lists_shared_files(@kept, selected) }

  // A link is named under its own file and no other, for as long as one is missing.
  claim every id, before in old @kept {
    @kept[id].path == before.path
      and @kept[id].other_links
        == if id == link.file and before.unfound_links > 0 {
          before.other_links + [path.text()]
        } else {
          before.other_links
        }
  }

  // Unless the file is reported as changed, the link was expected, and shows the file as it was.
  claim every id, before in old @kept {
    @kept[id].has_changed
      == (before.has_changed
        or (id == link.file
          and (before.unfound_links == 0 or selected.files.get(id)?.status != link.status)))
  }

  edit kept = @kept.get(link.file) else return

  // A link that was made or renamed meanwhile could be counted in place of one that's still
  // unnamed.
  if link.status != selected.files[link.file].status or kept.unfound_links == 0 {
    kept.has_changed = true
  }

  if kept.unfound_links == 0 { return }
  kept.other_links.push(path.text())
  kept.unfound_links -= 1
  if kept.unfound_links == 0 { @unfinished_files -= 1 }
}
