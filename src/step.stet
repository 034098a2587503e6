// The steps that a walk turns the disk into, and the terms for claims about them.
import ./links { Link }
import ./tally { Tally }
import ./trail { Trail }

// Each `enter` is matched by a `leave`, and the steps between them belong to that folder. A path
// begins with the top folder, spelled as the user gave it. A named file's step is in no folder.
pub type Step =
  | enter(path: Trail, own_blocks: Link)
  | file(path: Trail, link: Link)  // anything that isn't a folder
  | unreadable                     // the folder itself, or an entry in it
  | leave

pub spec fn links_in(steps: [Step]) -> [Link] {
  steps.flat_map(step => match step {
    :enter(_, link) | :file(_, link) => [link]
    :unreadable | :leave => []
  })
}

pub spec fn is_all_read(steps: [Step]) -> Bool {
  every step in steps { step is not :unreadable }
}

// Whether the tally has the links of these steps and no others, and knows if any was unreadable.
pub spec fn is_tally_of(tally: Tally, steps: [Step]) -> Bool {
  tally.links == links_in(steps) and tally.is_all_read == is_all_read(steps)
}
