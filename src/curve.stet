// Points on the curve y² = x³ − area²·x, and their addition by chords and tangents.
//
// Three whole numbers stand for the point (x/z, y/z), so the arithmetic has no fractions, and each
// sum is reduced just once. In those terms the curve is where the cubic x³ − area²·x·z² − y²·z
// is 0.
import big { Integer }
import ./fraction { divide_exactly, gcd }

part proofs/curve

pub type Area = Int where it >= 1

pub data Coordinates { x: Integer, y: Integer, z: Integer }

// The three points on the x axis and the one at infinity give no triangle, so they're left out.
pub type Point { pub readonly area: Area, pub readonly at: Coordinates }
  // Every point is on its area's curve.
  claim @at.cubic_value(@area) == 0
  claim @at.y.value() != 0 and @at.z.value() != 0

pub spec fn cubic(area: Int, x: Int, y: Int, z: Int) -> Int {
  opaque
  x * x * x - area * area * x * z * z - y * y * z
}

pub spec fn Coordinates.cubic_value(self, area: Int) -> Int {
  cubic(area, @x.value(), @y.value(), @z.value())
}

pub spec data Triple { x: Int, y: Int, z: Int }

pub spec fn Coordinates.value(self) -> Triple {
  Triple { x: @x.value(), y: @y.value(), z: @z.value() }
}

pub spec fn Triple.reflected(self) -> Triple { Triple { ..self, y: -@y } }

pub spec fn Triple.is_same(self, other: Triple) -> Bool {
  @x * other.z == other.x * @z and @y * other.z == other.y * @z
}

// Returns none if the coordinates are off the curve, on the x axis or at infinity.
pub fn Point.checked(area: Area, at: Coordinates) -> Point? {
  claim (result is not none)
    == (at.cubic_value(area) == 0 and at.y.value() != 0 and at.z.value() != 0)
  claim if result is some(point) { point.area == area and point.at == at }

  if at.y.is_zero() or at.z.is_zero() or not at.evaluate(area).is_zero() { return none }
  Point { area, at }
}

// Returns the mirror image in the x axis, which is the point's negative.
pub fn Point.reflected(self) -> Point {
  claim result.area == @area, result.at.value() == @at.value().reflected()

  proof mirror_keeps_cubic(@area, @at.x.value(), @at.y.value(), @at.z.value())
  Point { area: @area, at: Coordinates { ..@at, y: @at.y.neg() } }
}

// Returns the mirror image of the third point on the line through these two. If they're the same
// point, that line is its tangent. Returns none if the sum is on the x axis or at infinity.
pub fn Point.add(self, other: Point) -> Point? {
  spec expected = textbook_sum(@area, @at.value(), other.at.value())
  require other.area == @area
  claim if result is some(sum) { sum.area == @area and sum.at.value().is_same(expected) }
  claim (result is none) == (expected.y == 0 or expected.z == 0)

  is_tangent = @is_same(other)
  third = if is_tangent { @along_tangent() } else { @along_chord(other) }
  spec (z, w) = (@at.z.value(), other.at.z.value())
  spec factor = if is_tangent { -z } else { -z * z * w * w }
  spec unreduced = third.value()
  proof scaling_keeps_zeros(unreduced, factor, expected)
  if third.y.is_zero() or third.z.is_zero() { return none }
  sum = Point { area: @area, at: third }.reduced().reflected()
  proof scaling_keeps_point(sum.at.value().reflected(), unreduced, factor)
  sum
}

// The textbook's rule. If the line has the slope m, then x₃ = m² − x₁ − x₂, and
// y₃ = −(y₁ + m·(x₃ − x₁)).
pub spec fn textbook_sum(area: Int, p: Triple, q: Triple) -> Triple {
  if p.is_same(q) {
    return sum_by_slope(p, p, 3 * p.x * p.x - area * area * p.z * p.z, 2 * p.y * p.z)
  }

  sum_by_slope(p, q, q.y * p.z - p.y * q.z, q.x * p.z - p.x * q.z)
}

pub spec fn sum_by_slope(p: Triple, q: Triple, rise: Int, run: Int) -> Triple {
  opaque
  x = rise * rise * p.z * q.z - (p.x * q.z + q.x * p.z) * run * run
  y = p.y * q.z * run * run * run + rise * (x - p.x * q.z * run * run)
  Triple { x: x * run, y: -y, z: p.z * q.z * run * run * run }
}

fn Point.is_same(self, other: Point) -> Bool {
  claim result == @at.value().is_same(other.at.value())

  @at.x.mul(other.at.z).compare(other.at.x.mul(@at.z)) == 0
    and @at.y.mul(other.at.z).compare(other.at.y.mul(@at.z)) == 0
}

// The points on the line through p and q are s·p + t·q, and there the cubic is
//
//     s³·cubic(p) + s²t·rate(p, q) + st²·rate(q, p) + t³·cubic(q).
//
// On a chord the first and last terms are 0, so choose s and t to make the other two cancel.
fn Point.along_chord(self, other: Point) -> Coordinates {
  spec p = @at.value()
  spec q = other.at.value()
  require other.area == @area
  claim result.cubic_value(@area) == 0
  claim result.value().times(-p.z * p.z * q.z * q.z).reflected()
    == sum_by_slope(p, q, q.y * p.z - p.y * q.z, q.x * p.z - p.x * q.z)

  proof chord_has_slope(@area, p, q)
  s = other.at.rate_toward(@at, @area)
  t = @at.rate_toward(other.at, @area).neg()
  proof cubic_on_line(@area, @at, other.at, s.value(), t.value())
  weighted_sum(s, @at, t, other.at)
}

// Here q is where the tangent reaches infinity, so it's the first two terms that are 0.
fn Point.along_tangent(self) -> Coordinates {
  spec p = @at.value()
  claim result.cubic_value(@area) == 0
  claim result.value().times(-p.z).reflected() == textbook_sum(@area, p, p)

  normal = @at.gradient(@area)
  direction = Coordinates { x: normal.y, y: normal.x.neg(), z: Integer.from_int(0) }
  s = direction.evaluate(@area)
  t = direction.rate_toward(@at, @area).neg()
  prove @at.rate_value(direction, @area) == 0
  proof cubic_on_line(@area, @at, direction, s.value(), t.value())
  spec (rise, run) = (3 * p.x * p.x - @area * @area * p.z * p.z, 2 * p.y * p.z)
  prove direction.value() == Triple { x: -run, y: -rise, z: 0 }
  proof tangent_has_slope(@area, p, rise, run)
  weighted_sum(s, @at, t, direction)
}

// Returns the same point, with no factor that all three coordinates share.
fn Point.reduced(self) -> Point {
  claim result.area == @area, result.at.value().is_same(@at.value())

  common = gcd(gcd(@at.x, @at.z), @at.y)
  x = divide_exactly(@at.x, common)
  y = divide_exactly(@at.y, common)
  z = divide_exactly(@at.z, common)
  proof cubic_scales(@area, x.value(), y.value(), z.value(), common.value())
  Point { area: @area, at: Coordinates { x, y, z } }
}

fn Coordinates.evaluate(self, area: Area) -> Integer {
  claim result.value() == @cubic_value(area)

  @x.mul(square(@x).sub(square(@z.mul_int(area)))).sub(square(@y).mul(@z))
}

// Returns how fast the cubic changes with each coordinate.
fn Coordinates.gradient(self, area: Area) -> Coordinates {
  area_z = @z.mul_int(area)
  Coordinates {
    x: square(@x).mul_int(3).sub(square(area_z)),
    y: @y.mul(@z).mul_int(-2),
    z: @x.mul_int(area).mul(area_z).mul_int(-2).sub(square(@y)),
  }
}

// Returns how fast the cubic changes on the way from here to `other`.
fn Coordinates.rate_toward(self, other: Coordinates, area: Area) -> Integer {
  claim result.value() == @rate_value(other, area)

  normal = @gradient(area)
  normal.x.mul(other.x).add(normal.y.mul(other.y)).add(normal.z.mul(other.z))
}

fn weighted_sum(s: Integer, p: Coordinates, t: Integer, q: Coordinates) -> Coordinates {
  claim result.value() == mixed(s.value(), p.value(), t.value(), q.value())

  Coordinates {
    x: s.mul(p.x).add(t.mul(q.x)),
    y: s.mul(p.y).add(t.mul(q.y)),
    z: s.mul(p.z).add(t.mul(q.z)),
  }
}

pub fn square(n: Integer) -> Integer {
  claim result.value() == n.value() * n.value()

  n.mul(n)
}
