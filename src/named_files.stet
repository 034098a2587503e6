// Keeps track of the files that the user named, so that each is reported once: at its own turn, or
// when a folder's walk gets to it, whichever is first.
import system
import ./links { FileId, Link }
import ./step { Step }
import ./target { Slot, Target }
import ./trail { Trail }

pub type NamedFiles {
  spellings: Map<Slot, Text>,           // as the user first gave each
  pub readonly met: Set<Slot> = Set(),  // those that have been reported
}

pub fn NamedFiles.new(targets: [Target]) -> NamedFiles {
  var spellings = Map<Slot, Text>()
  for target in targets {
    if target is :file(file) and not spellings.has(file.slot) {
      spellings[file.slot] = file.path.display()
    }
  }

  NamedFiles { spellings }
}

// Returns none unless the user named this entry.
pub fn NamedFiles.find(self, folder: FileId, name: Str) -> Slot? {
  if @spellings.is_empty() { return none }
  slot = Slot { folder, name: system.raw_name_bytes(name) }
  if @spellings.has(slot) { slot } else { none }
}

pub fn NamedFiles.meet<E>(edit self, slot: Slot, link: Link, visit: fn(Step) fails E) {
  // No named file is reported twice, however often it's named, and whichever folders are walked.
  proved require not @met.has(slot)
  claim every other: Slot { @met.has(other) == (other == slot or (old @met).has(other)) }

  _ = @met.add(slot)
  visit(:file(Trail.top(@spellings[slot]), link))
}
