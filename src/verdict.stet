// Decides what a survey says of one area.
import big { Integer }
import ./curve { Area, Coordinates, Point, square }
import ./fraction { exact_square_root }
import ./primes { Positive }
import ./search { Hit, Limit, find_points }
import ./triangle { Triangle }
import ./tunnell { Counter, Counts, core_and_scale }

pub type Verdict =
  | impossible(core: Positive, counts: Counts)
  | found(Triangle)
  | scaled(triangle: Triangle, core: Positive, scale: Positive)
  | open

pub fn decide(area: Area, limit: Limit, counter: Counter) -> Verdict {
  (core, scale) = core_and_scale(area)
  counts = counter.counts(core)
  if counts.even != counts.odd { return :impossible(core, counts) }

  own = simplest(area, 1, limit)
  from_core = if scale > 1 { simplest(core, scale, limit) } else { none }

  // Only a triangle and itself can tie, and then the area's own search has found it.
  if from_core is some(scaled) and beats(scaled, own) { return :scaled(scaled, core, scale) }
  if own is some(triangle) { :found(triangle) } else { :open }
}

// Searches for the area `base`, and multiplies the sides by `scale`. That has to come before
// they're compared, since more of it cancels in some hypotenuses than in others.
fn simplest(base: Area, scale: Positive, limit: Limit) -> Triangle? {
  var best: Triangle? = none
  for hit in find_points(base, limit) {
    triangle = Triangle(scaled_point(hit, base, scale))
    if not triangle.is_in_lowest_terms() { panic("a side isn't in lowest terms") }
    if beats(triangle, best) { best = triangle }
  }

  best
}

fn beats(triangle: Triangle, rival: Triangle?) -> Bool {
  known = rival else return true
  triangle.is_simpler_than(known)
}

// Multiplying a triangle's sides by the scale multiplies its area and its x by scale².
fn scaled_point(hit: Hit, base: Area, scale: Positive) -> Point {
  area = base * scale * scale
  top = Integer.from_int(hit.numerator).mul_int(scale * scale)
  bottom = Integer.from_int(hit.denominator)
  x = top.mul(bottom)
  y = exact_square_root(x.mul(square(top).sub(square(bottom.mul_int(area)))))
    else panic("a point's y isn't a fraction")
  Point.checked(area, Coordinates { x, y, z: square(bottom) })
    else panic("a point isn't on the curve")
}
