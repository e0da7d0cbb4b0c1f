// Checks the list of triangles as it's printed, by reading back their digits.
import ./curve { Area }
import ./decimals { lanes }
import ./numeral { compare, is_numeral, value_of }
import ./residue { Residue }
import ./rules { Printed, Ratio, Source, are_in_line, are_true_and_in_order, has_true_source }
import ./squarer { Squarer }
import ./written { WrittenSide, WrittenTriangle, are_true }

pub type Fault = wrong_sides | out_of_order | wrong_source | wrong_size

// A point's x, over the area.
data Position { top: Residue, bottom: Residue }

spec fn Position.value(self) -> Ratio { Ratio { top: @top.value(), bottom: @bottom.value() } }

pub type Audit {
  pub readonly area: Area,
  pub readonly list: ProofOnly<List<Printed>> = proof_only([]),
  doubles: List<Position> = [],
  last_top: List<u8> = [],  // of the latest hypotenuse
  last_bottom: List<u8> = [],
  waiting: List<(Size, Source)> = [],  // the triangles whose lines name a later one
  squarer: Squarer = Squarer(),
}
  claim are_true_and_in_order(@list, @area)
  claim are_doubles_of(@doubles, @list, @area)
  claim if @list.size > 0 {
    is_numeral(@last_top)
      and is_numeral(@last_bottom)
      and @list[@list.size - 1].sides.hypotenuse
        == Ratio { top: value_of(@last_top), bottom: value_of(@last_bottom) }
  }
  claim every (at, source) in @waiting { not source.names(at) }
  claim every at, printed in @list {
    has_true_source(@list, at, @area) or @waiting.has((at, printed.source))
  }

spec fn are_doubles_of(doubles: [Position], list: [Printed], area: Int) -> Bool {
  doubles.size == list.size
    and every at, printed in list { doubles[at].value() == printed.double(area) }
}

pub fn Audit.new(area: Area) -> Audit {
  claim result.area == area, result.list.size == 0

  Audit { area }
}

// Checks the next few triangles. Each size is the logarithm that's expected of a hypotenuse's
// numerator. If a line names a later triangle, that's left for `finish`.
pub fn Audit.admit(edit self, sources: [Source], sizes: [F64], triangles: [WrittenTriangle]) {
  require sources.size == triangles.size, sizes.size == triangles.size, triangles.size <= lanes
  claim @area == old @area
  claim if succeeds { is_extended(@list, old @list, sources, triangles) }

  if not are_true(triangles, @area, edit @squarer) { fail Fault.wrong_sides }
  for at, triangle in triangles { @admit_true(sources[at], triangle) }
  if not have_sizes(triangles, sizes) { fail Fault.wrong_size }
}

// This stands in for checking that long sides are in lowest terms. A gcd would take too long, but a
// factor that was left in makes the number at least twice the size that its point's height gives.
fn have_sizes(triangles: [WrittenTriangle], sizes: [F64]) -> Bool {
  for at, triangle in triangles {
    if not triangle.hypotenuse.top.has_logarithm(sizes[at]) { return false }
  }

  true
}

pub spec fn is_extended(
  list: [Printed],
  before: [Printed],
  sources: [Source],
  triangles: [WrittenTriangle],
) -> Bool {
  sources.size == triangles.size
    and list.size == before.size + triangles.size
    and list[..before.size] == before
    and every at, triangle in triangles {
      list[before.size + at] == Printed { source: sources[at], sides: triangle.value() }
    }
}

fn Audit.admit_true(edit self, source: Source, triangle: WrittenTriangle) {
  proved require triangle.value().are_true_for(@area)
  claim @area == old @area
  claim if succeeds {
    @list == old @list + [Printed { source, sides: triangle.value() }]
  }

  c = triangle.hypotenuse
  if not @doubles.is_empty() and not @is_last_simpler_than(c) { fail Fault.out_of_order }

  spec printed = Printed { source, sides: triangle.value() }
  own = double_of(c, @area)
  prove own.value() == printed.double(@area)
  if source is :tangent(a) | :chord(a, _) and a == @doubles.size { fail Fault.wrong_source }
  has_to_wait = source is :tangent(last) | :chord(_, last) and last > @doubles.size
  if not has_to_wait and not @leads_to(source, own) { fail Fault.wrong_source }

  proof stays_in_order(@list, printed, @area)
  proof sources_stay_true(@list, printed, @area)
  prove has_to_wait or has_true_source(@list + [printed], @list.size, @area)

  if has_to_wait { @waiting.push((@doubles.size, source)) }
  @doubles.push(own)
  @last_top.clear()
  @last_top.extend(c.top.digits)
  @last_bottom.clear()
  @last_bottom.extend(c.bottom.digits)
  @list = proof_only(@list + [printed])
}

pub fn Audit.finish(self) {
  claim if succeeds {
    every at in 0..@list.size { has_true_source(@list, at, @area) }
  }

  for done, (at, source) in @waiting {
    invariant every i, printed in @list {
      has_true_source(@list, i, @area) or @waiting[done..].has((i, printed.source))
    }

    if not @leads_to(source, @doubles[at]) { fail Fault.wrong_source }
  }
}

inline fn Audit.is_last_simpler_than(self, side: WrittenSide) -> Bool {
  proved require @list.size > 0
  claim result == @list[@list.size - 1].sides.hypotenuse.is_simpler_than(side.value())

  by_top = compare(@last_top, side.top.digits)
  by_top < 0 or (by_top == 0 and compare(@last_bottom, side.bottom.digits) < 0)
}

fn double_of(hypotenuse: WrittenSide, area: Area) -> Position {
  bottom = hypotenuse.bottom.residue
  Position {
    top: hypotenuse.top.residue.squared(),
    bottom: bottom.plus(bottom).squared().times(Residue.from_int(area)),
  }
}

inline fn Audit.leads_to(self, source: Source, double: Position) -> Bool {
  match source {
    :found(hit) => {
      bottom = Residue.from_int(@area).times(Residue.from_int(hit.denominator))
      x = Position { top: Residue.from_int(hit.numerator), bottom }
      line_up(x, x, double)
    }
    :tangent(a) => a < @doubles.size and line_up(@doubles[a], @doubles[a], double)
    :chord(a, b) => a < b < @doubles.size and line_up(@doubles[a], @doubles[b], double)
  }
}

fn line_up(u: Position, v: Position, w: Position) -> Bool {
  claim result == are_in_line(u.value(), v.value(), w.value())

  (tops, bottoms) = (u.top.times(v.top), u.bottom.times(v.bottom))
  (down, up) = (u.top.times(v.bottom), u.bottom.times(v.top))
  squares = down.minus(up).times(w.top).squared().plus(tops.plus(bottoms).times(w.bottom).squared())
  first = down.plus(up).times(w.top)
  squares.agrees_with(first.plus(first).times(tops.minus(bottoms).times(w.bottom)))
}

proof fn stays_in_order(list: [Printed], next: Printed, area: Int) {
  require are_true_and_in_order(list, area), next.sides.are_true_for(area)
  require list.size == 0
    or list[list.size - 1].sides.hypotenuse.is_simpler_than(next.sides.hypotenuse)
  claim are_true_and_in_order(list + [next], area)
}

proof fn sources_stay_true(list: [Printed], next: Printed, area: Int) {
  claim every at in 0..list.size {
    if has_true_source(list, at, area) { has_true_source(list + [next], at, area) }
  }
}
