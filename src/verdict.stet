// Decides what a survey says of one area.
import big { Integer }
import ./curve { Area, Coordinates, Point, Triple, square }
import ./fraction { Fraction, exact_square_root }
import ./primes { Positive, are_prime, factor }
import ./rules { Ratio }
import ./search { Hit, Limit, find_points }
import ./theory/divisors
import ./triangle { Triangle, is_hypotenuse_of }
import ./tunnell { Counter, Counts, core_and_scale, is_core, solutions }

part proofs/verdict

pub type Verdict =
  | impossible(core: Positive, counts: Counts)
  | found(Triangle)
  | scaled(triangle: Triangle, core: Positive, scale: Positive)
  | open

pub spec fn Verdict.is_right_for(self, area: Area, limit: Limit) -> Bool {
  opaque
  any split: (Positive, Positive) {
    is_core(area, split.0, split.1) and @is_right_with(area, limit, split.0, split.1)
  }
}

spec fn Verdict.is_right_with(self, area: Area, limit: Limit, core: Area, scale: Positive) -> Bool {
  (even, odd) = (solutions(core, 0), solutions(core, 1))
  (self is :impossible(_, _)) == (even != odd) and match self {
    :impossible(named, counts) => named == core and counts.even == even and counts.odd == odd
    :found(triangle) => is_simplest(triangle, area, limit, core, scale)
    :scaled(triangle, named, times) =>
      named == core and times == scale and is_simplest(triangle, area, limit, core, scale)
    :open => has_no_point(area, limit) and has_no_point(core, limit)
  }
}

// A Triangle's type already says that it has a right angle, and exactly its area.
spec fn is_simplest(
  triangle: Triangle,
  area: Area,
  limit: Limit,
  core: Area,
  scale: Positive,
) -> Bool {
  triangle.area == area
    and triangle.is_reduced()
    and rivals_all(triangle, area, 1, limit)
    and rivals_all(triangle, core, scale, limit)
}

// The search is only proved to miss nothing if the area's factors are primes.
spec fn is_sought(hit: Hit, area: Area, limit: Limit) -> Bool {
  are_prime(factor(area)) and hit.is_within(area, limit)
}

spec fn has_no_point(area: Area, limit: Limit) -> Bool {
  every hit: Hit { not is_sought(hit, area, limit) }
}

spec fn rivals_all(triangle: Triangle, base: Area, scale: Positive, limit: Limit) -> Bool {
  every hit: Hit {
    if is_sought(hit, base, limit) { rivals(triangle, hit, base, scale) }
  }
}

// It's at least as simple as this point's triangle is, once that has been scaled.
spec fn rivals(triangle: Triangle, hit: Hit, base: Int, scale: Int) -> Bool {
  any c: Ratio {
    is_hypotenuse_at(c, hit, base, scale) and not c.is_simpler_than(triangle.hypotenuse.value())
  }
}

// In lowest terms, c is scale·(x² + base²)/|y|. This has both sides squared, to get rid of y.
spec fn is_hypotenuse_at(c: Ratio, hit: Hit, base: Int, scale: Int) -> Bool {
  opaque
  (u, v) = (hit.numerator, hit.denominator)
  rest = scale * cleared_sum(u, v, base) * c.bottom
  c.is_positive() and c.is_reduced() and c.top * c.top * cleared_cubic(u, v, base) == rest * rest
}

// This is x² + area² times bottom², for the x top/bottom.
spec fn cleared_sum(top: Int, bottom: Int, area: Int) -> Int {
  opaque
  top * top + (bottom * area) * (bottom * area)
}

// This is y² times bottom⁴.
spec fn cleared_cubic(top: Int, bottom: Int, area: Int) -> Int {
  opaque
  top * bottom * (top * top - (bottom * area) * (bottom * area))
}

pub fn decide(area: Area, limit: Limit, counter: Counter) -> Verdict {
  claim result.is_right_for(area, limit)

  (core, scale) = core_and_scale(area)
  counts = counter.counts(core)
  if counts.even != counts.odd { return :impossible(core, counts) }

  own = simplest(area, 1, limit)
  from_core = if scale > 1 { simplest(core, scale, limit) } else { none }

  // Only a triangle and itself can tie, and then the area's own search has found it.
  if from_core is some(scaled) and beats(scaled, own) { return :scaled(scaled, core, scale) }
  if own is some(triangle) { :found(triangle) } else { :open }
}

// Searches for the area `base`, and multiplies the sides by `scale`. That has to come before
// they're compared, since more of it cancels in some hypotenuses than in others.
fn simplest(base: Area, scale: Positive, limit: Limit) -> Triangle? {
  claim if result is none { has_no_point(base, limit) }
  claim if result is some(triangle) {
    triangle.area == base * scale * scale
      and triangle.is_reduced()
      and rivals_all(triangle, base, scale, limit)
  }

  hits = find_points(base, limit)
  var best: Triangle? = none
  for at, hit in hits {
    invariant (best is none) == (at == 0)
    invariant if best is some(known) {
      known.area == base * scale * scale
        and known.is_reduced()
        and every done in hits[..at] { rivals(known, done, base, scale) }
    }

    triangle = scaled_triangle(hit, base, scale)
    if beats(triangle, best) { best = triangle }
  }

  best
}

fn beats(triangle: Triangle, rival: Triangle?) -> Bool {
  known = rival else return true
  triangle.is_simpler_than(known)
}

// Multiplying a triangle's sides by the scale multiplies its area and its x by scale².
fn scaled_triangle(hit: Hit, base: Area, scale: Positive) -> Triangle {
  claim result.area == base * scale * scale, result.is_reduced()
  claim is_hypotenuse_at(result.hypotenuse.value(), hit, base, scale)

  top = Integer.from_int(hit.numerator).mul_int(scale * scale)
  point = point_at(base * scale * scale, top, Integer.from_int(hit.denominator))
  triangle = Triangle(point)
  if not triangle.is_in_lowest_terms() { panic("a side isn't in lowest terms") }
  proof scaling_keeps_hypotenuse(triangle.hypotenuse, point.at.value(), hit, base, scale)
  triangle
}

fn point_at(area: Area, top: Integer, bottom: Integer) -> Point {
  claim result.area == area, has_x(result.at.value(), top.value(), bottom.value(), area)

  x = top.mul(bottom)
  y_squared = x.mul(square(top).sub(square(bottom.mul_int(area))))
  prove y_squared.value() == cleared_cubic(top.value(), bottom.value(), area)
  y = exact_square_root(y_squared) else panic("a point's y isn't a fraction")
  Point.checked(area, Coordinates { x, y, z: square(bottom) })
    else panic("a point isn't on the curve")
}
