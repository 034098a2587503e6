// Works out what removing a selection of folders and files together would free.
part lemmas/removal

import ./links { FileId }
import ./search { KeptFile, Search, kept_files, lists_shared_files }
import ./selection { lists_changed_files }
import ./selector { select_all }
import ./skipped { Problem }
import ./step { Step, is_tally_of }
import ./tally { Holding, Tally, Totals }
import ./trail { Trail }
import ./warnings { Warnings, take_warnings }

pub data Forecast {
  totals: Totals,        // the private space is what would be freed
  kept: List<KeptFile>,  // the largest first
  changed: List<Text>,   // files whose links couldn't be counted, which aren't counted as freed
  warnings: Warnings,
  search_problems: List<Problem>,  // empty if every link was found anyway
  source: ProofOnly<Source?>,
}

// What a forecast was made from: the selection's walk, its tally, and the lists by file.
pub spec data Source {
  steps: List<Step>,
  tally: Tally,
  names: Map<FileId, Trail>,
  kept: Map<FileId, KeptFile>,
}

// The totals come from the selection alone. `searched` only says where to look for the other links.
pub fn forecast(selected: [Path], searched: [Path]) -> Forecast {
  // The totals are the tally of the selection's links, whatever the search meets.
  claim if succeeds {
    result.source is some(source)
      and is_tally_of(source.tally, source.steps)
      and result.totals == source.tally.totals
  }

  // Each file that "Would be kept" counts is listed once, or is reported as changed.
  claim if succeeds {
    result.source is some(source)
      and lists_shared_files(source.kept, source.tally)
      and is_permutation(result.kept, source.kept.values())
      and lists_changed_files(result.changed, source.names, source.tally)
  }

  // No space is kept without the user's being shown which file has it.
  claim if succeeds and result.changed.is_empty() {
    result.kept.sum(file => file.bytes) == result.totals.shared
  }

  claim if succeeds and result.totals.is_complete { result.changed.is_empty() }

  var selector = select_all(selected)
  warnings = take_warnings(edit selector.walker)
  selection = selector.selection
  var search = Search.new(kept_files(selection))
  search.run(edit selector.walker, searched, selection.tally)

  spec source = Source {
    steps: selection.steps,
    tally: selection.tally,
    names: selection.names,
    kept: search.kept,
  }

  proof kept_files_add_up(search.kept, selection.tally)

  Forecast {
    totals: selection.tally.totals,
    kept: search.kept.values().sorted_by(file => -file.bytes),
    changed: selection.changed_files(),
    warnings,
    search_problems: search.problems(),
    source: proof_only(source),
  }
}
