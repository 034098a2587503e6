// Adds up the folders and files that `free` or `plan` would remove, from the steps of their walks.
import ./links { FileId }
import ./step { Step, is_tally_of }
import ./tally { Tally }
import ./trail { Trail }

pub type Selection {
  pub readonly tally: Tally = Tally.new(),
  pub readonly names: Map<FileId, Trail> = Map(),  // one for each file that was ever seen shared
  pub readonly steps: ProofOnly<List<Step>> = proof_only([]),
}
  claim is_tally_of(@tally, @steps)
  claim every file, held in @tally.files { held.is_private() or @names.has(file) }
  claim every file, _ in @names { @tally.files.has(file) }

pub fn Selection.new() -> Selection { Selection {} }

pub fn Selection.take_step(edit self, step: Step) {
  claim @steps == old @steps + [step]

  @steps = proof_only(@steps + [step])
  match step {
    :enter(path, link) | :file(path, link) => {
      @tally.add(link)
      if not @tally.files[link.file].is_private() and not @names.has(link.file) {
        @names[link.file] = path
      }
    }
    :unreadable => @tally.mark_incomplete()
    :leave => {}
  }
}

// Whether each file whose links couldn't be counted has its name in `changed`.
pub spec fn lists_changed_files(changed: [Text], names: Map<FileId, Trail>, tally: Tally) -> Bool {
  every file, held in tally.files {
    held.is_trusted() or (names.get(file) is some(name) and changed.has(name.text()))
  }
}

pub fn Selection.changed_files(self) -> List<Text> {
  claim lists_changed_files(result, @names, @tally)
  claim if @tally.totals.is_complete { result.is_empty() }

  @names.filter_map((file, path) => if @tally.files[file].is_trusted() {
    none
  } else {
    path.text()
  })
}
