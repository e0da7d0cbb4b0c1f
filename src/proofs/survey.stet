// The text of a survey, in terms of its verdicts' exact numbers.
part of survey

spec fn are_right(verdicts: [Verdict], first: Area, limit: Limit) -> Bool {
  every at, verdict in verdicts {
    first + at <= Int.max_value() and verdict.is_right_for(first + at, limit)
  }
}

spec fn text_of_lines(first: Int, verdicts: [Verdict]) -> [u8] {
  opaque
  last = verdicts.last() else return []
  text_of_lines(first, verdicts[..verdicts.size - 1])
    + text_of_line(first + verdicts.size - 1, last)
}

spec fn text_of_line(area: Int, verdict: Verdict) -> [u8] {
  opaque
  signed_decimal(area) + ": ".bytes + text_of_verdict(verdict) + ['\n']
}

spec fn text_of_verdict(verdict: Verdict) -> [u8] {
  match verdict {
    :impossible(core, counts) => "impossible by Tunnell's theorem (core ".bytes
      + signed_decimal(core)
      + ": ".bytes
      + signed_decimal(counts.even)
      + " even, ".bytes
      + signed_decimal(counts.odd)
      + " odd)".bytes
    :found(triangle) => text_of_sides(triangle)
    :scaled(triangle, core, scale) => text_of_sides(triangle)
      + " (area ".bytes
      + signed_decimal(core)
      + " scaled by ".bytes
      + signed_decimal(scale)
      + ")".bytes
    :open => "open".bytes
  }
}

spec fn text_of_sides(triangle: Triangle) -> [u8] {
  opaque
  text_of_ratio(triangle.short_leg.value())
    + ", ".bytes
    + text_of_ratio(triangle.long_leg.value())
    + ", ".bytes
    + text_of_ratio(triangle.hypotenuse.value())
}

spec fn count_shown(verdicts: [Verdict]) -> Int {
  verdicts.count(verdict => verdict is :found(_) | :scaled(_, _, _))
}

spec fn count_impossible(verdicts: [Verdict]) -> Int {
  verdicts.count(verdict => verdict is :impossible(_, _))
}

spec fn count_open(verdicts: [Verdict]) -> Int { verdicts.count(verdict => verdict is :open) }

spec fn Tally.is_of(self, verdicts: [Verdict]) -> Bool {
  @with_triangle == count_shown(verdicts)
    and @impossible == count_impossible(verdicts)
    and @open == count_open(verdicts)
}

spec fn text_of_summary(verdicts: [Verdict]) -> [u8] {
  text_of_totals(count_shown(verdicts), count_impossible(verdicts), count_open(verdicts))
}

spec fn text_of_totals(shown: Int, impossible: Int, open: Int) -> [u8] {
  opaque
  signed_decimal(shown)
    + " with a triangle, ".bytes
    + signed_decimal(impossible)
    + " impossible, ".bytes
    + signed_decimal(open)
    + " open.\n".bytes
    + if open > 0 { about_open.bytes } else { [] }
}
