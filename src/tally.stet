// Adds up the space under a set of links, and splits it into private and shared.
//
// Linux says how many links a file has, but not where they are. So a file is private to a set when
// the set has that many of its links. The caller has to add each link only once.
part lemmas/tally

import ./links { ByteCount, FileId, Link, Status }

// What a tally knows about one file.
pub type Holding {
  pub readonly status: Status,
  pub readonly links_inside: Int,
  is_steady: Bool,
  reports: ProofOnly<List<Status>>,  // one for each link that was added
}
  claim @links_inside == @reports.size and @reports.has(@status)
  claim @is_steady == every report in @reports { report == @status }

// A file that was renamed during the walk may have been met twice, and so seem to have more links
// inside than it does. Then its count can't be trusted.
pub fn Holding.is_trusted(self) -> Bool { @is_steady and @links_inside <= @status.link_count }

pub fn Holding.is_private(self) -> Bool {
  // A file is private exactly when it held still, and all its links were added.
  claim result
    == (@reports.size == @status.link_count and every report in @reports { report == @status })

  // Space is never promised if the system said, at any time, that the file has another link.
  claim every report in @reports {
    if report.link_count > @reports.size { not result }
  }

  @is_steady and @links_inside == @status.link_count
}

fn Holding.private_bytes(self) -> ByteCount {
  if @is_private() { @status.bytes } else { 0 }
}

fn Holding.shared_bytes(self) -> ByteCount {
  if @is_private() { 0 } else { @status.bytes }
}

fn Holding.of(status: Status) -> Holding {
  Holding { status, links_inside: 1, is_steady: true, reports: proof_only([status]) }
}

fn Holding.combined_with(self, other: Holding) -> Holding {
  Holding {
    status: @status,
    links_inside: @links_inside + other.links_inside,
    is_steady: @is_steady and other.is_steady and @status == other.status,
    reports: proof_only(@reports + other.reports),
  }
}

// The sums are wide enough for any sizes that a file system can report.
pub data Totals { private: i128 = 0, shared: i128 = 0, is_complete: Bool = true }

pub type Tally {
  pub readonly files: Map<FileId, Holding> = Map(),
  pub readonly totals: Totals = Totals {},
  pub readonly links: ProofOnly<List<Link>> = proof_only([]),  // all that were added
  pub readonly is_all_read: ProofOnly<Bool> = proof_only(true),
}
  // Each file's blocks enter the totals exactly once, as either private or shared.
  claim @totals.private
    == @files.values().sum(held => if held.is_private() { held.status.bytes } else { 0 })
  claim @totals.private + @totals.shared == @files.values().sum(held => held.status.bytes)
  claim if @totals.is_complete {
    every _, held in @files { held.is_trusted() }
  }

  // It's incomplete for no other reason than these two.
  claim @totals.is_complete == (@is_all_read and every _, held in @files { held.is_trusted() })
  claim every link: Link {
    @links.count_of(link)
      == if @files.get(link.file) is some(held) { held.reports.count_of(link.status) } else { 0 }
  }

// The status that came with each of the file's links in this tally.
spec fn Tally.reports_of(self, file: FileId) -> [Status] {
  if @files.get(file) is some(held) { held.reports } else { [] }
}

// Whether the file looked the same through each of its links.
pub spec fn is_steady_in(links: [Link], link: Link) -> Bool {
  every other in links { other.file != link.file or other == link }
}

// SPEC.md's rules, in terms of nothing but the links that were added.
pub proof fn Tally.follows_the_rules(self) {
  // The files that are counted are just those that the links lead to.
  claim every link in @links { @files.has(link.file) }
  claim every file, held in @files { @links.has(Link { file, status: held.status }) }

  // A file is private exactly when it held still, and every one of its links is here.
  claim every link in @links {
    @files[link.file].is_private()
      == (is_steady_in(@links, link) and @links.count_of(link) == link.status.link_count)
  }

  // A total is complete exactly when all was read, and no file changed or was met too often.
  claim @totals.is_complete
    == (@is_all_read and every link in @links {
      is_steady_in(@links, link) and @links.count_of(link) <= link.status.link_count
    })

  prove every link in @links {
    @files.has(link.file)
      and @files[link.file].is_private()
        == (is_steady_in(@links, link) and @links.count_of(link) == link.status.link_count)
      and @files[link.file].is_trusted()
        == (is_steady_in(@links, link) and @links.count_of(link) <= link.status.link_count)
  } by {
    @holding_matches(link)
  }
}

pub fn Tally.new() -> Tally {
  claim result.files.is_empty() and result.totals.is_complete
  claim result.links.is_empty() and result.is_all_read

  Tally {}
}

pub fn Tally.add(edit self, link: Link) {
  claim @links == old @links + [link] and @is_all_read == old @is_all_read
  claim @reports_of(link.file) == (old self).reports_of(link.file) + [link.status]
  claim every file: FileId {
    file == link.file or @reports_of(file) == (old self).reports_of(file)
  }

  // Another name for the same data takes no more space.
  claim @totals.private + @totals.shared
    == old @totals.private
      + old @totals.shared
      + if (old @files).has(link.file) { 0 } else { link.status.bytes }

  claim @totals.is_complete == (old @totals.is_complete and @files[link.file].is_trusted())

  spec links = @links + [link]
  @hold(link.file, Holding.of(link.status))
  @links = proof_only(links)
}

// Records that something in the set couldn't be read.
pub fn Tally.mark_incomplete(edit self) {
  claim not @totals.is_complete and identical(@files, old @files)
  claim @links == old @links and not @is_all_read

  @totals.is_complete = false
  @is_all_read = proof_only(false)
}

// Adds the links of another tally, which has none in common with this one.
pub fn Tally.absorb(edit self, take other: Tally) {
  // No link is lost or made up.
  claim @links == old @links + (old other).links
  claim every file: FileId {
    @reports_of(file) == (old self).reports_of(file) + (old other).reports_of(file)
      or @reports_of(file) == (old other).reports_of(file) + (old self).reports_of(file)
  }

  // A total that includes an incomplete one is incomplete.
  claim if @totals.is_complete { old @totals.is_complete and (old other).totals.is_complete }
  claim @is_all_read == (old @is_all_read and (old other).is_all_read)

  spec links = @links + other.links

  // Moving the smaller into the larger keeps a deep tree from costing its size at every level.
  var smaller = other
  if smaller.files.size > @files.size { swap(edit self, edit smaller) }

  @hold_all(smaller)
  if not smaller.totals.is_complete { @totals.is_complete = false }
  @is_all_read = proof_only(@is_all_read and smaller.is_all_read)
  @links = proof_only(links)
}

fn Tally.hold_all(edit self, other: Tally) {
  claim every file: FileId {
    @reports_of(file) == (old self).reports_of(file) + other.reports_of(file)
  }

  claim if @totals.is_complete { old @totals.is_complete }
  claim @is_all_read == old @is_all_read
  claim every file, held in other.files {
    held.is_trusted() or (@files.has(file) and not @files[file].is_trusted())
  }

  for file, held in other.files { @hold(file, held) }
}

fn Tally.hold(edit self, file: FileId, more: Holding) {
  var held = more
  if @files.get(file) is some(before) {
    @totals.private -= before.private_bytes()
    @totals.shared -= before.shared_bytes()
    held = before.combined_with(more)
  }

  @files[file] = held
  @links = proof_only(@links + links_with(file, more.reports))
  prove @reports_of(file) == (old self).reports_of(file) + more.reports
  prove every other: FileId {
    other == file or @reports_of(other) == (old self).reports_of(other)
  }

  prove every link: Link {
    @links.count_of(link)
      == (old @links).count_of(link) + links_with(file, more.reports).count_of(link)
  }

  @totals.private += held.private_bytes()
  @totals.shared += held.shared_bytes()
  if not held.is_trusted() { @totals.is_complete = false }
}
