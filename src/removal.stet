// Works out what removing a selection of folders together would free.
import file_details
import io
import ./tally { ByteCount, FileId, Tally, Totals }
import ./walk { Problem, Step, Walker }

// A file in the selection that would outlive its removal.
pub data KeptFile {
  path: Text,  // its first name in the selection
  bytes: ByteCount,
  links_outside: Int,
}

pub data Forecast {
  totals: Totals,        // the private space is what would be freed
  kept: List<KeptFile>,  // the largest first
  changed: List<Text>,   // files whose links couldn't be counted, which aren't counted as freed
  problems: List<Problem>,
}

pub fn forecast(selected: [Path]) -> Forecast {
  // A mistake in the last name shouldn't have to wait for the walks of the others.
  for folder in selected { check_selectable(folder) }

  var walker = Walker.new(), selection = Selection {}
  for folder in selected { walker.walk(folder, step => selection.take_step(step)) }

  Forecast {
    totals: selection.tally.totals,
    kept: selection.kept_files().values().sorted_by(file => -file.bytes),
    changed: selection.changed_files(),
    problems: walker.problems,
  }
}

// Removing a symbolic link frees nothing of the folder that it leads to, so it can't stand for it.
fn check_selectable(folder: Path) {
  metadata = file_details.metadata(folder, follow: false) else fail io.error(folder, :missing)
  if metadata.kind is :link { fail io.error(folder, :link) }
  if metadata.kind is not :folder { fail io.error(folder, :not_folder) }
}

type Selection {
  tally: Tally = Tally.new(),
  names: Map<FileId, Text> = Map(),  // a name for each file that was ever seen to be shared
}

fn Selection.take_step(edit self, step: Step) {
  match step {
    :enter(_, own_blocks) => @tally.add(own_blocks)
    :file(path, link) => {
      @tally.add(link)
      if not @tally.files[link.file].is_private() and not @names.has(link.file) {
        @names[link.file] = path
      }
    }
    :unreadable => @tally.mark_incomplete()
    :leave => {}
  }
}

fn Selection.kept_files(self) -> Map<FileId, KeptFile> {
  var kept = Map<FileId, KeptFile>()
  for file, path in @names {
    held = @tally.files[file]
    if held.is_private() or not held.is_trusted() { continue }
    links_outside = held.status.link_count - held.links_inside
    kept[file] = KeptFile { path, bytes: held.status.bytes, links_outside }
  }

  kept
}

fn Selection.changed_files(self) -> List<Text> {
  @names.filter_map((file, path) => if @tally.files[file].is_trusted() { none } else { path })
}
