// Works out what removing a selection of folders and files together would free.
part lemmas/removal

import ./links { FileId }
import ./search { KeptFile, Search, is_listable, is_listing_of, lists_shared_files }
import ./skipped { Problem }
import ./step { Step, is_tally_of }
import ./tally { Holding, Tally, Totals }
import ./target { examine }
import ./trail { Trail }
import ./walk { Walker }
import ./warnings { Warnings, take_warnings }

pub data Forecast {
  totals: Totals,        // the private space is what would be freed
  kept: List<KeptFile>,  // the largest first
  changed: List<Text>,   // files whose links couldn't be counted, which aren't counted as freed
  warnings: Warnings,
  search_problems: List<Problem>,  // empty if every link was found anyway
  source: ProofOnly<Source?>,
}

// What a forecast was made from: the selection's walk, its tally, and the lists by file.
pub spec data Source {
  steps: List<Step>,
  tally: Tally,
  names: Map<FileId, Trail>,
  kept: Map<FileId, KeptFile>,
}

// Whether each file whose links couldn't be counted has its name in `changed`.
pub spec fn lists_changed_files(changed: [Text], names: Map<FileId, Trail>, tally: Tally) -> Bool {
  every file, held in tally.files {
    held.is_trusted() or (names.get(file) is some(name) and changed.has(name.text()))
  }
}

// The totals come from the selection alone. `searched` only says where to look for the other links.
pub fn forecast(selected: [Path], searched: [Path]) -> Forecast {
  // The totals are the tally of the selection's links, whatever the search meets.
  claim if succeeds {
    result.source is some(source)
      and is_tally_of(source.tally, source.steps)
      and result.totals == source.tally.totals
  }

  // Each file that "Would be kept" counts is listed once, or is reported as changed.
  claim if succeeds {
    result.source is some(source)
      and lists_shared_files(source.kept, source.tally)
      and is_permutation(result.kept, source.kept.values())
      and lists_changed_files(result.changed, source.names, source.tally)
  }

  // No space is kept without the user's being shown which file has it.
  claim if succeeds and result.changed.is_empty() {
    result.kept.sum(file => file.bytes) == result.totals.shared
  }

  claim if succeeds and result.totals.is_complete { result.changed.is_empty() }

  // A mistake in the last name shouldn't have to wait for the walks of the others.
  targets = selected.map(path => examine(path))

  var walker = Walker.new(targets), selection = Selection {}
  for target in targets {
    walker.walk_target(target, step => selection.take_step(step))
  }

  for target in targets { target.confirm() }

  warnings = take_warnings(edit walker)
  var search = Search.new(selection.kept_files())
  search.run(edit walker, searched, selection.tally)

  spec source = Source {
    steps: selection.steps,
    tally: selection.tally,
    names: selection.names,
    kept: search.kept,
  }

  proof kept_files_add_up(search.kept, selection.tally)

  Forecast {
    totals: selection.tally.totals,
    kept: search.kept.values().sorted_by(file => -file.bytes),
    changed: selection.changed_files(),
    warnings,
    search_problems: search.problems(),
    source: proof_only(source),
  }
}

pub type Selection {
  pub readonly tally: Tally = Tally.new(),
  names: Map<FileId, Trail> = Map(),  // a name for each file that was ever seen to be shared
  steps: ProofOnly<List<Step>> = proof_only([]),
}
  claim is_tally_of(@tally, @steps)
  claim every file, held in @tally.files { held.is_private() or @names.has(file) }
  claim every file, _ in @names { @tally.files.has(file) }

pub fn Selection.new() -> Selection { Selection {} }

pub fn Selection.take_step(edit self, step: Step) {
  claim @steps == old @steps + [step]

  @steps = proof_only(@steps + [step])
  match step {
    :enter(path, link) | :file(path, link) => {
      @tally.add(link)
      if not @tally.files[link.file].is_private() and not @names.has(link.file) {
        @names[link.file] = path
      }
    }
    :unreadable => @tally.mark_incomplete()
    :leave => {}
  }
}

pub fn Selection.kept_files(self) -> Map<FileId, KeptFile> {
  claim lists_shared_files(result, @tally)

  var kept = Map<FileId, KeptFile>()
  for file, path in @names {
    invariant every id, listed in kept { is_listing_of(listed, id, @tally) }
    invariant every id, _ in @names {
      _rest.has(id) or kept.has(id) == is_listable(@tally.files[id])
    }

    held = @tally.files[file]
    if held.is_private() or not held.is_trusted() { continue }
    unfound_links = held.status.link_count - held.links_inside
    kept[file] = KeptFile { path: path.text(), bytes: held.status.bytes, unfound_links }
  }

  kept
}

pub fn Selection.changed_files(self) -> List<Text> {
  claim lists_changed_files(result, @names, @tally)
  claim if @tally.totals.is_complete { result.is_empty() }

  @names.filter_map((file, path) => if @tally.files[file].is_trusted() {
    none
  } else {
    path.text()
  })
}
