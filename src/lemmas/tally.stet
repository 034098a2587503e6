// Lemmas that relate a tally's files to the links that were added.
part of tally

spec fn links_with(file: FileId, reports: [Status]) -> [Link] {
  claim every link: Link {
    result.count_of(link) == if link.file == file { reports.count_of(link.status) } else { 0 }
  }

  status = reports.last() else return []
  links_with(file, reports[..reports.size - 1]) + [Link { file, status }]
}

proof fn Tally.holding_matches(self, link: Link) {
  require @links.has(link)
  claim @files.has(link.file)
  claim @files[link.file].is_steady == is_steady_in(@links, link)
  claim if @files[link.file].is_steady {
    @files[link.file].status == link.status
      and @files[link.file].links_inside == @links.count_of(link)
  }

  prove every status in @reports_of(link.file) { @links.has(Link { file: link.file, status }) }
}
