// The text of a list of triangles, in terms of their exact numbers.
part of report

spec fn text_of_all(list: [Printed], digits: Int?) -> [u8] {
  opaque
  last = list.last() else return []
  text_of_all(list[..list.size - 1], digits)
    + if last.is_shown(digits) { text_of_one(list.size - 1, last) } else { [] }
}

spec fn count_shown(list: [Printed], digits: Int?) -> Int {
  list.count(printed => printed.is_shown(digits))
}

proof fn one_more(list: [Printed], at: Int, digits: Int?) {
  spec is_shown = list[at].is_shown(digits)

  require 0 <= at < list.size

  claim count_shown(list[..at + 1], digits) == count_shown(list[..at], digits) + Int(is_shown)
  claim text_of_all(list[..at + 1], digits)
    == text_of_all(list[..at], digits) + if is_shown { text_of_one(at, list[at]) } else { [] }
}

spec fn text_of_one(at: Int, printed: Printed) -> [u8] {
  opaque
  "\n#".bytes
    + signed_decimal(at + 1)
    + text_of_source(printed.source)
    + "\n  leg         ".bytes
    + text_of_ratio(printed.sides.short_leg)
    + "\n  leg         ".bytes
    + text_of_ratio(printed.sides.long_leg)
    + "\n  hypotenuse  ".bytes
    + text_of_ratio(printed.sides.hypotenuse)
    + ['\n']
}

spec fn text_of_source(source: Source) -> [u8] {
  opaque
  match source {
    :found(x) =>
      ", found at x = ".bytes + text_of_ratio(Ratio { top: x.numerator, bottom: x.denominator })
    :tangent(at) => ", from the tangent at #".bytes + signed_decimal(at + 1)
    :chord(a, b) => ", from a chord through #".bytes
      + signed_decimal(a + 1)
      + " and #".bytes
      + signed_decimal(b + 1)
  }
}

spec fn stands_for(source: Source, hit: Hit, area: Int) -> Bool {
  source is :found(named) and rules.have_one_triangle(hit, named, area)
}

spec fn have_sources(list: [Printed], sources: [Source]) -> Bool {
  list.size == sources.size and every at, source in sources { list[at].source == source }
}

proof fn same_found(start: [Printed], sources: [Source]) {
  require start.size <= sources.size, have_sources(start, sources[..start.size])
  require every source in sources[start.size..] { source is not :found(_) }
  claim start.count(printed => printed.source is :found(_))
    == sources.count(source => source is :found(_))
}
