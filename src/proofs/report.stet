// The text of a list of triangles, in terms of their exact numbers.
part of report

pub spec fn text_of_all(list: [Printed], digits: Int?) -> [u8] {
  opaque
  last = list.last() else return []
  text_of_all(list[..list.size - 1], digits)
    + if last.is_shown(digits) { text_of_one(list.size - 1, last) } else { [] }
}

// The part of that text that's for the triangles from place `first` on.
pub spec fn text_from(list: [Printed], first: Int, digits: Int?) -> [u8] {
  opaque
  last = list.last() else return []
  if list.size <= first { return [] }
  text_from(list[..list.size - 1], first, digits)
    + if last.is_shown(digits) { text_of_one(list.size - 1, last) } else { [] }
}

pub proof fn text_splits(list: [Printed], first: Int, digits: Int?) {
  require 0 <= first <= list.size
  claim text_of_all(list, digits)
    == text_of_all(list[..first], digits) + text_from(list, first, digits)

  if first < list.size { text_splits(list[..list.size - 1], first, digits) }
}

spec fn text_of_one(at: Int, printed: Printed) -> [u8] {
  opaque
  "\n#".bytes
    + signed_decimal(at + 1)
    + text_of_source(printed.source)
    + "\n  leg         ".bytes
    + text_of_ratio(printed.sides.short_leg)
    + "\n  leg         ".bytes
    + text_of_ratio(printed.sides.long_leg)
    + "\n  hypotenuse  ".bytes
    + text_of_ratio(printed.sides.hypotenuse)
    + ['\n']
}

spec fn text_of_source(source: Source) -> [u8] {
  opaque
  match source {
    :found(x) =>
      ", found at x = ".bytes + text_of_ratio(Ratio { top: x.numerator, bottom: x.denominator })
    :tangent(at) => ", from the tangent at #".bytes + signed_decimal(at + 1)
    :chord(a, b) => ", from a chord through #".bytes
      + signed_decimal(a + 1)
      + " and #".bytes
      + signed_decimal(b + 1)
  }
}
