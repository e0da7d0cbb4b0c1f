// The right triangle that a point on the curve stands for.
import big { Integer }
import ./curve { Area, Point, Triple, cubic, square }
import ./fraction { Fraction }

part proofs/triangle

pub type Triangle {
  pub readonly area: Area,
  pub readonly short_leg: Fraction,
  pub readonly long_leg: Fraction,
  pub readonly hypotenuse: Fraction,
}
  // Every triangle has a right angle, and exactly its area.
  claim is_right(@short_leg, @long_leg, @hypotenuse)
  claim has_area(@short_leg, @long_leg, @area)

// a² + b² = c², with the denominators multiplied out.
pub spec fn is_right(a: Fraction, b: Fraction, c: Fraction) -> Bool {
  opaque
  is_pythagorean(
    a.numerator.value() * b.denominator.value() * c.denominator.value(),
    b.numerator.value() * a.denominator.value() * c.denominator.value(),
    c.numerator.value() * a.denominator.value() * b.denominator.value(),
  )
}

pub spec fn is_pythagorean(a: Int, b: Int, c: Int) -> Bool {
  opaque
  a * a + b * b == c * c
}

// a·b / 2 = area, with the denominators multiplied out.
pub spec fn has_area(a: Fraction, b: Fraction, area: Int) -> Bool {
  opaque
  a.numerator.value() * b.numerator.value()
    == 2 * area * a.denominator.value() * b.denominator.value()
}

// c = (x² + area²) / |y|, where x and y are the point's coordinates over its z.
pub spec fn is_hypotenuse_of(c: Fraction, at: Triple, area: Int) -> Bool {
  c.has_value(at.x * at.x + (at.z * area) * (at.z * area), absolute(at.y * at.z))
}

// Euclid's formula turns two numbers into the right triangle u² − v², 2uv, u² + v². With u = x and
// v = area·z, the curve's equation says that dividing its sides by y·z leaves the area we want.
pub fn Triangle.new(point: Point) -> Triangle {
  claim result.area == point.area
  claim is_hypotenuse_of(result.hypotenuse, point.at.value(), point.area)

  u = point.at.x
  v = point.at.z.mul_int(point.area)
  a = square(u).sub(square(v))
  b = u.mul(v).mul_int(2)
  c = square(u).add(square(v))
  scale = point.at.y.mul(point.at.z)
  proof euclid_is_right(u.value(), v.value(), a.value(), b.value(), c.value())
  proof euclid_has_area(
    point.area,
    u.value(),
    point.at.y.value(),
    point.at.z.value(),
    a.value(),
    b.value(),
    scale.value(),
  )
  if a.magnitude.compare(b.magnitude) <= 0 {
    scaled_down(point.area, a.abs(), b.abs(), c, scale.abs())
  } else {
    scaled_down(point.area, b.abs(), a.abs(), c, scale.abs())
  }
}

fn scaled_down(area: Area, a: Integer, b: Integer, c: Integer, scale: Integer) -> Triangle {
  proved require a.value() > 0, b.value() > 0, c.value() > 0, scale.value() > 0
  proved require is_pythagorean(a.value(), b.value(), c.value())
  proved require has_scaled_area(a.value(), b.value(), scale.value(), area)
  claim result.area == area, result.hypotenuse.has_value(c.value(), scale.value())

  short_leg = Fraction(a, scale)
  long_leg = Fraction(b, scale)
  hypotenuse = Fraction(c, scale)
  proof fractions_are_right(
    short_leg,
    long_leg,
    hypotenuse,
    a.value(),
    b.value(),
    c.value(),
    scale.value(),
  )
  Triangle { area, short_leg, long_leg, hypotenuse }
}

pub spec fn Triangle.is_reduced(self) -> Bool {
  @short_leg.value().is_reduced()
    and @long_leg.value().is_reduced()
    and @hypotenuse.value().is_reduced()
}

pub fn Triangle.is_in_lowest_terms(self) -> Bool {
  claim if result { @is_reduced() }

  @short_leg.is_in_lowest_terms()
    and @long_leg.is_in_lowest_terms()
    and @hypotenuse.is_in_lowest_terms()
}

// The hypotenuse's numerator is the largest number that a triangle is written with. The area and
// the hypotenuse decide the legs, so two different triangles of one area never tie.
pub fn Triangle.is_simpler_than(self, other: Triangle) -> Bool {
  claim result == is_simpler(self, other)

  by_numerator = @hypotenuse.numerator.compare(other.hypotenuse.numerator)
  if by_numerator != 0 { return by_numerator < 0 }
  @hypotenuse.denominator.compare(other.hypotenuse.denominator) < 0
}

pub spec fn is_simpler(first: Triangle, second: Triangle) -> Bool {
  (a, b) = (first.hypotenuse, second.hypotenuse)
  a.numerator.value() < b.numerator.value()
    or (a.numerator.value() == b.numerator.value()
      and a.denominator.value() < b.denominator.value())
}
