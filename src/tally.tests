import system { FileTime }

fn link(inode: Int, bytes: ByteCount, link_count: Int, device: Int = 1, changed: Int = 0) -> Link {
  Link {
    file: FileId { device, inode },
    status: Status { bytes, link_count, changed: FileTime.from_seconds(changed) },
  }
}

fn tally_of(links: [Link]) -> Tally {
  var tally = Tally.new()
  for one in links { tally.add(one) }
  tally
}

test "a file is shared until its last link is added, and is counted once" {
  name = link(7, 4096, link_count: 3)
  expect tally_of([name]).totals == Totals { shared: 4096 }
  expect tally_of([name, name]).totals == Totals { shared: 4096 }
  expect tally_of([name, name, name]).totals == Totals { private: 4096 }
}

test "the same inode number on another disk is another file" {
  links = [link(7, 512, link_count: 2), link(7, 512, link_count: 2, device: 2)]
  expect tally_of(links).totals == Totals { shared: 1024 }
}

test "a file that changed between two of its links is shared, and the total is incomplete" {
  first = link(7, 512, link_count: 2)
  renamed = link(7, 512, link_count: 2, changed: 1)
  unlinked = link(7, 512, link_count: 1)
  expect tally_of([first, each(renamed, unlinked)]).totals
    == Totals { shared: 512, is_complete: false }
}

test "a file that's met more often than it has links is still counted once" {
  name = link(7, 512, link_count: 1)
  expect tally_of([name, name]).totals == Totals { shared: 512, is_complete: false }
}

test "the largest sizes don't overflow" {
  most = Int.max_value()
  expect tally_of([link(1, most, 1), link(2, most, 1)]).totals.private == i128(most) * 2
}

test "an incomplete part makes the whole incomplete, whichever is larger" {
  var whole = tally_of([link(1, 512, 1)])
  var part = tally_of([link(2, 512, 1), link(3, 512, 1)][..each(0..3)])
  if each(true, false) { whole.mark_incomplete() } else { part.mark_incomplete() }
  whole.absorb(part)
  expect not whole.totals.is_complete
}

type Few = Int where 1 <= it <= 3

test "absorbing a tally is the same as adding its links" (left: List<Few>, right: List<Few>) {
  left_links = left.map(n => link(n, 512 << n, link_count: n))
  right_links = right.map(n => link(n, 512 << n, link_count: n))
  var whole = tally_of(left_links)
  whole.absorb(tally_of(right_links))
  expected = tally_of(left_links + right_links)
  expect whole.totals == expected.totals and whole.files.size == expected.files.size
  for file, held in expected.files { expect whole.files[file].links_inside == held.links_inside }
}
