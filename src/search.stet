// Looks for the links outside a selection that would keep its files alive.
import file_details
import io
import system
import ./links { ByteCount, FileId, Link }
import ./mounts { MountTable }
import ./selection { Selection }
import ./skipped { Problem }
import ./tally { Holding, Tally }
import ./trail { Trail }
import ./walk { Walker }

// A file in the selection that would outlive its removal.
pub data KeptFile {
  path: Text,  // its first name in the selection
  bytes: ByteCount,
  other_links: List<Text> = [],  // the links outside the selection that the search found
  unfound_links: Size,           // how many more there are
  has_changed: Bool = false,     // since the selection's walk, so those two may be wrong
}

spec fn is_listable(held: Holding) -> Bool { not held.is_private() and held.is_trusted() }

// Whether the file is shared, `listed` has its size, and each of its links that's outside the tally
// is either named or counted as not found.
spec fn is_listing_of(listed: KeptFile, file: FileId, tally: Tally) -> Bool {
  tally.files.get(file) is some(held)
    and is_listable(held)
    and listed.bytes == held.status.bytes
    and listed.other_links.size + listed.unfound_links == held.status.link_count - held.links_inside
}

// Whether `kept` has all the shared files whose links could be counted, and no other.
pub spec fn lists_shared_files(kept: Map<FileId, KeptFile>, tally: Tally) -> Bool {
  (every file, held in tally.files { kept.has(file) or not is_listable(held) })
    and every file, listed in kept { is_listing_of(listed, file, tally) }
}

// The files to search for, with none of their other links found yet.
pub fn kept_files(selection: Selection) -> Map<FileId, KeptFile> {
  claim lists_shared_files(result, selection.tally)

  var kept = Map<FileId, KeptFile>()
  for file, path in selection.names {
    invariant every id, listed in kept { is_listing_of(listed, id, selection.tally) }
    invariant every id, _ in selection.names {
      _rest.has(id) or kept.has(id) == is_listable(selection.tally.files[id])
    }

    held = selection.tally.files[file]
    if held.is_private() or not held.is_trusted() { continue }
    unfound_links = held.status.link_count - held.links_inside
    kept[file] = KeptFile { path: path.text(), bytes: held.status.bytes, unfound_links }
  }

  kept
}

pub type Search {
  pub readonly kept: Map<FileId, KeptFile>,
  unfinished_files: Size,
  devices: Set<Int>,               // those that the kept files are on
  unread: List<Problem> = [],      // places on the way that couldn't be read
  unsearched: List<Problem> = [],  // folders where a walk couldn't even begin
}
  claim @unfinished_files == @kept.values().count(file => file.unfound_links > 0)

type AllFound {}

pub fn Search.new(take kept: Map<FileId, KeptFile>) -> Search {
  unfinished_files = kept.values().count(file => file.unfound_links > 0)
  Search { kept, unfinished_files, devices: Set.of(kept.map((file, _) => file.device)) }
}

// What couldn't be read matters only while a link is missing.
pub fn Search.problems(self) -> List<Problem> {
  // A place may have been tried both by a walk and for its mounts.
  if @is_done() { [] } else { Set.of(@unread + @unsearched).keys() }
}

fn Search.is_done(self) -> Bool {
  // The search never stops early while a link is still to be named.
  claim result == every _, file in @kept { file.unfound_links == 0 }

  @unfinished_files == 0
}

// `walker` is the one that walked the selection. It leaves that out, so each link that it meets now
// is outside.
pub fn Search.run(edit self, edit walker: Walker, searched: [Path], selected: Tally) {
  proved require lists_shared_files(@kept, selected)
  claim lists_shared_files(@kept, selected)

  @look_in(edit walker, searched, selected)
  for top in searched {
    if @is_done() { return }
    disks = @disks_below(top, walker.mounts)
    @look_in(edit walker, disks, selected)
  }
}

// The mount points below `top` that have a kept file's disk. A walk of `top` misses those that lie
// behind another disk, or in a folder that an earlier walk went through.
fn Search.disks_below(edit self, top: Path, mounts: MountTable) -> List<Path> {
  points = mounts.points_below(io.Folder.open_to_read(top)) catch e {
    @unread.push(problem_at(top, e))
    return []
  }

  var disks = List<Path>()
  for point in points {
    path = top.inside(system.decode_file_name(point)) else continue  // It's mounted on / itself.
    found = file_details.metadata(path, follow: false) catch e {
      @unread.push(problem_at(path, e))
      continue
    }

    if found is some(metadata) and metadata.kind is :folder and @devices.has(metadata.device) {
      disks.push(path)
    }
  }

  disks
}

fn problem_at(path: Path, failure: io.Error) -> Problem {
  Problem { path: path.display(), reason: :failed(failure.reason) }
}

fn Search.look_in(edit self, edit walker: Walker, tops: [Path], selected: Tally) {
  proved require lists_shared_files(@kept, selected)
  claim lists_shared_files(@kept, selected)

  for top in tops {
    invariant lists_shared_files(@kept, selected)

    if @is_done() { return }

    // The search may begin above the place where the selection's disk is mounted.
    walker.walk(top, wanted_devices: copy @devices, visit: step => {
      invariant lists_shared_files(@kept, selected)

      if step is :file(path, link) { @record(link, path, selected) }
      if @is_done() { fail AllFound {} }
    }) catch failure {
      match failure {
        AllFound(_) => {}
        io.Error(e) => @unsearched.push(problem_at(top, e))
      }
    }

    @unread.append(walker.skipped.take_problems())
  }
}

fn Search.record(edit self, link: Link, path: Trail, selected: Tally) {
  // Each link of a kept file is either named or still counted as not found.
  claim every id, before in old @kept {
    @kept.get(id) is some(after)
      and after.other_links.size + after.unfound_links
        == before.other_links.size + before.unfound_links
  }

  claim if lists_shared_files(old @kept, selected) { lists_shared_files(@kept, selected) }

  // A link is named under its own file and no other, for as long as one is missing.
  claim every id, before in old @kept {
    @kept[id].path == before.path
      and @kept[id].other_links
        == if id == link.file and before.unfound_links > 0 {
          before.other_links + [path.text()]
        } else {
          before.other_links
        }
  }

  // Unless the file is reported as changed, the link was expected, and shows the file as it was.
  claim every id, before in old @kept {
    @kept[id].has_changed
      == (before.has_changed
        or (id == link.file
          and (before.unfound_links == 0 or selected.files.get(id)?.status != link.status)))
  }

  edit kept = @kept.get(link.file) else return

  // A link that was made or renamed meanwhile could be counted in place of one that's still
  // unnamed.
  if link.status != selected.files[link.file].status or kept.unfound_links == 0 {
    kept.has_changed = true
  }

  if kept.unfound_links == 0 { return }
  kept.other_links.push(path.text())
  kept.unfound_links -= 1
  if kept.unfound_links == 0 { @unfinished_files -= 1 }
}
