// A triangle as Euclid's two numbers, with the two floats that say how its multiples grow.
//
// A triangle has the shape p² − q², 2pq, p² + q² for just one p > q that share no factor and aren't
// both odd. The points x = area·p/q are closed under chords and tangents, so they stand for the
// triangles, with each one twice: as a point and as its mirror image.
//
// Such a point also has an angle, and adding points adds their angles. The logarithm of √p is a
// quadratic form in the point, its height, plus a small wobble that depends only on the angle.
import big { Integer }
import math { pi, tau }
import ./curve { Area, Coordinates, Point, square }
import ./fraction { divide_exactly, exact_square_root, gcd }
import ./primes { Positive, factor }
import ./rules { has_shape }
import ./search { Hit }

// Twice the terms e^(−π·n²) of the curve's theta function. The next is too small for a float to
// show.
const theta_terms = [2.0 * (-pi).exp(), 2.0 * (-4.0 * pi).exp(), 2.0 * (-9.0 * pi).exp()]

// The area is core·scale², and no square divides the core.
pub data Curve { area: Area, core: Positive, scale: Positive }

// Here core·w² = p·q·(p² − q²), and w has the sign of y. The angle is in turns.
pub data Element { p: Integer, q: Integer, w: Integer, angle: F64, height: F64 }

// This finds the scale by factoring, which is quick for any area. `tunnell.core_and_scale` is
// proved right, but would take billions of divisions for the largest.
pub fn Curve.new(area: Area) -> Curve {
  claim result.area == area

  var scale = 1
  for found in factor(area) { scale *= found.prime.pow(found.exponent / 2) }
  Curve { area, core: area / (scale * scale), scale }
}

// Returns p and q for the triangle of the point with this x. Four values of x have the same pair.
pub fn Curve.pair_at(self, numerator: Int, denominator: Int) -> (i128, i128) {
  require denominator > 0
  claim has_shape(Hit { numerator, denominator }, result, @area)

  common = numerator.gcd(@area)
  (top, bottom) = (i128(numerator.abs() / common), i128(@area / common) * denominator)
  (large, small) = (max(top, bottom), min(top, bottom))
  is_odd = (large + small) % 2 == 1
  pair = if is_odd { (large, small) } else { ((large + small) / 2, (large - small) / 2) }
  proof pair_has_shape(Hit { numerator, denominator }, pair, @area, common, top, bottom)
  pair
}

proof fn pair_has_shape(
  hit: Hit,
  pair: (i128, i128),
  area: Int,
  common: Int,
  top: Int,
  bottom: Int,
) {
  spec (p, q, large, small) = (pair.0, pair.1, max(top, bottom), min(top, bottom))

  require max(hit.numerator, -hit.numerator) == common * top,
    area * hit.denominator == common * bottom
  require top >= 0, bottom > 0, (large == p and small == q) or (large == p + q and small == p - q)

  claim has_shape(hit, pair, area)

  (u, v) = (max(hit.numerator, -hit.numerator), area * hit.denominator)
  (a, b) = (max(u * u - v * v, v * v - u * u), 2 * u * v)
  prove a == common * common * (large * large - small * small)
  prove b == 2 * common * common * large * small
}

// Returns the element with y > 0.
pub fn Curve.element(self, take p: Integer, take q: Integer) -> Element {
  w = exact_square_root(divide_exactly(area_of(p, q), Integer.from_int(@core)))
    else panic("a pair has the wrong area")
  angle = angle_of(p, q)
  height = logarithm(p) / 2.0 - wobble(angle)
  Element { p, q, w, angle, height }
}

fn area_of(p: Integer, q: Integer) -> Integer { p.mul(q).mul(p.add(q).mul(p.sub(q))) }

pub fn Curve.point_of(self, element: Element) -> Point {
  at = Coordinates {
    x: element.p.mul(element.q).mul_int(@area),
    y: element.w.mul_int(@area).mul_int(@area / @scale),
    z: square(element.q),
  }

  Point.checked(@area, at) else panic("an element isn't on the curve")
}

// The point is a sum of the points of elements.
pub fn Curve.element_of(self, point: Point) -> Element {
  (top, bottom) = (point.at.x.abs(), point.at.z.abs().mul_int(@area))
  common = gcd(top, bottom)
  upper = @element(divide_exactly(top, common), divide_exactly(bottom, common))
  if point.at.y.sign() == point.at.z.sign() { return upper }
  Element { ..upper, w: upper.w.neg(), angle: -upper.angle }
}

// Returns the inner product that belongs to the height.
pub fn Curve.inner(self, a: Element, b: Element) -> F64 {
  // These are the p and the q of a + b, each times the p of a − b.
  top = square(a.p.mul(b.p).add(a.q.mul(b.q)))
  bottom = a.p
    .mul(a.q)
    .mul(square(b.p).sub(square(b.q)))
    .add(b.p.mul(b.q).mul(square(a.p).sub(square(a.q))))
    .add(a.w.mul(b.w).mul_int(@core).mul_int(2))
  height_of_difference = logarithm(gcd(top, bottom)) / 2.0 - wobble(a.angle - b.angle)
  (a.height + b.height - height_of_difference) / 2.0
}

// Returns the logarithm of p² + q², which is the √p of twice the point.
pub fn log_of_hypotenuse(height: F64, angle: F64) -> F64 { 4.0 * height + wobble(2.0 * angle) }

fn wobble(angle: F64) -> F64 {
  (theta((tau * (angle - angle.round())).cos()) / theta(1.0)).ln()
}

inline fn theta(cosine: F64) -> F64 {
  double = 2.0 * cosine * cosine - 1.0
  triple = cosine * (2.0 * double - 1.0)
  1.0 + theta_terms[0] * cosine + theta_terms[1] * double + theta_terms[2] * triple
}

// This is an elliptic integral, by the arithmetic-geometric mean of 1 and √2. Four steps settle it.
fn angle_of(p: Integer, q: Integer) -> F64 {
  shift = excess_bits(p)
  var amplitude = shifted(q, shift).sqrt().atan2(shifted(p.sub(q), shift).sqrt())
  var a = 1.0, b = F64(2.0).sqrt()
  for _ in 0..4 {
    (sine, cosine) = (amplitude.sin(), amplitude.cos())
    lean = (b - a) * sine * cosine / (a * cosine * cosine + b * sine * sine)
    amplitude = 2.0 * amplitude + lean.atan()
    (a, b) = ((a + b) / 2.0, (a * b).sqrt())
  }

  amplitude / (16.0 * pi)
}

pub fn logarithm(n: Integer) -> F64 {
  shift = excess_bits(n)
  shifted(n, shift).ln() + F64(shift) * F64(2.0).ln()
}

// How many bits to drop for a number to fit a float.
fn excess_bits(n: Integer) -> Size { max(n.magnitude.bit_length() - 1000, 0) }

fn shifted(n: Integer, bits: Size) -> F64 {
  n.shr(bits).to_float() else panic("too few bits were dropped")
}
