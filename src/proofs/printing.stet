// Why the triangles that were checked include all that were found.
part of printing

spec fn have_sources(list: [Printed], sources: [Source]) -> Bool {
  list.size == sources.size and every at, source in sources { list[at].source == source }
}

proof fn same_found(start: [Printed], sources: [Source]) {
  require start.size <= sources.size, have_sources(start, sources[..start.size])
  require every source in sources[start.size..] { source is not :found(_) }
  claim start.count(printed => printed.source is :found(_))
    == sources.count(source => source is :found(_))
}
