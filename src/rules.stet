// What has to be true of the triangles that are printed, in terms of exact numbers.
import ./residue { agree }
import ./search { Hit }
import ./theory/divisors { are_coprime }

// A triangle is checked for lowest terms if its hypotenuse's numerator has at most this many
// digits. A gcd of longer ones would take many times as long as making them does.
pub const short_digits = 38

// What a triangle's first line says of it. A place in the list is one less than the printed number.
pub type Source = found(Hit) | tangent(Size) | chord(Size, Size)

pub spec data Ratio { top: Int, bottom: Int }

pub spec data Lengths { short_leg: Ratio, long_leg: Ratio, hypotenuse: Ratio }

pub spec data Printed { source: Source, sides: Lengths }

// Each triangle is true, and simpler than all that follow it. So none comes twice.
pub spec fn are_true_and_in_order(list: [Printed], area: Int) -> Bool {
  every j, later in list {
    later.sides.are_true_for(area) and every i in 0..j {
      list[i].sides.hypotenuse.is_simpler_than(later.sides.hypotenuse)
    }
  }
}

// The sides are positive and exact, and the shorter leg is first. Short sides are in lowest terms.
pub spec fn Lengths.are_true_for(self, area: Int) -> Bool {
  opaque
  (a, b, c) = (@short_leg, @long_leg, @hypotenuse)
  is_short = signed_decimal(c.top).size <= short_digits
  a.is_positive()
    and b.is_positive()
    and c.is_positive()
    and a.top * b.bottom < b.top * a.bottom
    and @are_exact_for(area)
    and (not is_short or (a.is_reduced() and b.is_reduced() and c.is_reduced()))
}

// a² + b² = c² and a·b = 2·area, at any length.
pub spec fn Lengths.are_exact_for(self, area: Int) -> Bool {
  opaque
  (a, b, c) = (@short_leg, @long_leg, @hypotenuse)

  // These are the legs' numerators over the hypotenuse's denominator.
  (short, long) = (a.top * b.bottom, b.top * a.bottom)
  a.bottom * b.bottom == c.bottom
    and short * short + long * long == c.top * c.top
    and a.top * b.top == (area + area) * c.bottom
}

pub spec fn Ratio.is_positive(self) -> Bool { @top > 0 and @bottom > 0 }

pub spec fn Ratio.is_reduced(self) -> Bool { are_coprime(@top, @bottom) }

pub spec fn Ratio.is_simpler_than(self, other: Ratio) -> Bool {
  @top < other.top or (@top == other.top and @bottom < other.bottom)
}

// A triangle's length is the number of digits in its hypotenuse's numerator.
pub spec fn Printed.is_longer_than(self, digits: Int?) -> Bool {
  digits is some(most) and signed_decimal(@sides.hypotenuse.top).size > most
}

// One that the search found is shown however long it is.
pub spec fn Printed.is_shown(self, digits: Int?) -> Bool {
  @source is :found(_) or not @is_longer_than(digits)
}

pub spec fn count_shown(list: [Printed], digits: Int?) -> Int {
  list.count(printed => printed.is_shown(digits))
}

// Some triangle's line names this point, or another that has the same triangle.
pub spec fn shows(list: [Printed], hit: Hit, area: Int) -> Bool {
  opaque
  any printed in list { printed.source.stands_for(hit, area) }
}

pub spec fn Source.stands_for(self, hit: Hit, area: Int) -> Bool {
  self is :found(named) and have_one_triangle(hit, named, area)
}

pub spec fn have_one_triangle(a: Hit, b: Hit, area: Int) -> Bool {
  opaque
  any pair: (i128, i128) { has_shape(a, pair, area) and has_shape(b, pair, area) }
}

// The legs of a point's triangle are as x² − area² is to 2·area·x. This says that they're as
// p² − q² is to 2pq, in either order and apart from their signs.
pub spec fn has_shape(hit: Hit, pair: (i128, i128), area: Int) -> Bool {
  opaque
  (u, v, p, q) = (max(hit.numerator, -hit.numerator), area * hit.denominator, pair.0, pair.1)
  (a, b) = (max(u * u - v * v, v * v - u * u), 2 * u * v)
  p > 0 and (a * 2 * p * q == b * (p * p - q * q) or b * 2 * p * q == a * (p * p - q * q))
}

// This triangle comes from the x, the tangent or the chord that its line names. A triangle has
// eight points, but their doubles all have one x. So it's doubles that are compared: if three
// points are in line, then so are their doubles.
pub spec fn has_true_source(list: [Printed], at: Int, area: Int) -> Bool {
  opaque
  0 <= at < list.size and not list[at].source.names(at) and match list[at].source {
    :found(hit) => {
      x = Ratio { top: hit.numerator, bottom: area * hit.denominator }
      are_in_line(x, x, list[at].double(area))
    }
    :tangent(a) => are_doubles_in_line(list, a, a, at, area)
    :chord(a, b) => a < b and are_doubles_in_line(list, a, b, at, area)
  }
}

pub spec fn Source.names(self, at: Int) -> Bool {
  match self {
    :found(_) => false
    :tangent(a) => a == at
    :chord(a, b) => a == at or b == at
  }
}

pub spec fn are_doubles_in_line(list: [Printed], a: Int, b: Int, c: Int, area: Int) -> Bool {
  0 <= a <= b < list.size
    and 0 <= c < list.size
    and are_in_line(list[a].double(area), list[b].double(area), list[c].double(area))
}

// The double's x is the square of half the hypotenuse. This is that x, over the area.
pub spec fn Printed.double(self, area: Int) -> Ratio {
  opaque
  c = @sides.hypotenuse
  Ratio { top: c.top * c.top, bottom: 4 * area * c.bottom * c.bottom }
}

// A line meets the curve at these three values of x/area, modulo the large prime. The condition is
// (uv + vw + wu + 1)² = 4uvw(u + v + w), which is written here as a quadratic in w.
pub spec fn are_in_line(u: Ratio, v: Ratio, w: Ratio) -> Bool {
  opaque
  agree(squares_for_line(u, v, w), product_for_line(u, v, w))
}

pub spec fn squares_for_line(u: Ratio, v: Ratio, w: Ratio) -> Int {
  first = (u.top * v.bottom - u.bottom * v.top) * w.top
  second = (u.top * v.top + u.bottom * v.bottom) * w.bottom
  first * first + second * second
}

pub spec fn product_for_line(u: Ratio, v: Ratio, w: Ratio) -> Int {
  first = (u.top * v.bottom + u.bottom * v.top) * w.top
  second = (u.top * v.top - u.bottom * v.bottom) * w.bottom
  (first + first) * second
}
