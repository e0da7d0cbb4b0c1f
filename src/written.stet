// Checks a triangle by the digits that are about to be printed. The arithmetic that made them uses
// floats and isn't proved, so none of it is used here.
import ./curve { Area }
import ./decimals { lanes }
import ./integers { Integers }
import ./numeral { Numeral, spells_its_value }
import ./rules { Lengths, Ratio, short_digits }
import ./squarer { Squarer }
import ./theory/divisors { are_coprime, bezout, coprime_by_remainder, coprime_by_sum, coprime_sum }

pub data WrittenSide { top: Numeral, bottom: Numeral }

pub data WrittenTriangle { short_leg: WrittenSide, long_leg: WrittenSide, hypotenuse: WrittenSide }

pub spec fn WrittenSide.value(self) -> Ratio {
  Ratio { top: @top.value(), bottom: @bottom.value() }
}

pub spec fn WrittenTriangle.value(self) -> Lengths {
  Lengths {
    short_leg: @short_leg.value(),
    long_leg: @long_leg.value(),
    hypotenuse: @hypotenuse.value(),
  }
}

// Checks up to eight triangles at once.
pub fn are_true(triangles: [WrittenTriangle], area: Area, edit squarer: Squarer) -> Bool {
  require triangles.size <= lanes
  claim if result {
    every triangle in triangles { triangle.value().are_true_for(area) }
  }

  are_exact_with_shorter_leg_first(triangles, area, edit squarer)
    and triangles.all(triangle => triangle.is_reduced_if_short())
}

// In lowest terms, legs that multiply to twice the area are s·y/x and t·x/y, where s·t is twice the
// area. Over the denominator x·y, they're s·y² and t·x². So the only long products that this needs
// are squares, which are quicker than others. They also show whether the shorter leg is first.
fn are_exact_with_shorter_leg_first(
  triangles: [WrittenTriangle],
  area: Area,
  edit squarer: Squarer,
) -> Bool {
  require triangles.size <= lanes
  claim if result {
    every triangle in triangles { is_exact_with_shorter_leg_first(triangle.value(), area) }
  }

  var short_factors = [u64(0); lanes], long_factors = [u64(0); lanes]
  for lane, triangle in triangles {
    invariant every k in 0..lane { short_factors[k] * long_factors[k] == 2 * area }

    (short_factors[lane], long_factors[lane]) = triangle.leg_factors(area) else return false
  }

  (s, t) = (Integers.of(short_factors), Integers.of(long_factors))
  (sy, x) = tops_and_bottoms(triangles.map(triangle => triangle.short_leg))
  (tx, y) = tops_and_bottoms(triangles.map(triangle => triangle.long_leg))
  (c, xy) = tops_and_bottoms(triangles.map(triangle => triangle.hypotenuse))
  if not s.times(y).equals(sy) or not t.times(x).equals(tx) { return false }

  (a, b) = legs_over(xy, s, t, x, y, edit squarer) else return false
  for lane in 0..triangles.size {
    invariant every k in 0..lane { a.value(k) < b.value(k) }

    if not a.is_less_than(b, lane) { return false }
  }

  is_exact = a.squared(edit squarer).plus(b.squared(edit squarer)).equals(c.squared(edit squarer))
  prove every k, triangle in triangles {
    if is_exact { is_exact_with_shorter_leg_first(triangle.value(), area) }
  } by {
    factors_are_enough(triangle.value(), area, s.value(k), t.value(k), a.value(k), b.value(k))
  }

  is_exact
}

// Returns the numerators of the legs s·y/x and t·x/y over this denominator, or none if it isn't
// x·y.
fn legs_over(
  bottom: Integers,
  s: Integers,
  t: Integers,
  x: Integers,
  y: Integers,
  edit squarer: Squarer,
) -> (Integers, Integers)? {
  claim if result is some((a, b)) {
    every k in 0..lanes {
      bottom.value(k) == x.value(k) * y.value(k)
        and a.value(k) == s.value(k) * (y.value(k) * y.value(k))
        and b.value(k) == t.value(k) * (x.value(k) * x.value(k))
    }
  }

  (xx, yy) = (x.squared(edit squarer).carried(), y.squared(edit squarer).carried())
  twice_xy = x.plus(y).carried().squared(edit squarer).minus(xx).minus(yy)
  if not twice_xy.minus(bottom).equals(bottom) { return none }

  (s.times(yy).carried(), t.times(xx).carried())
}

fn tops_and_bottoms(sides: [WrittenSide]) -> (Integers, Integers) {
  require sides.size <= lanes
  claim every k, side in sides {
    side.value() == Ratio { top: result.0.value(k), bottom: result.1.value(k) }
  }

  tops = Integers.from_numerals(sides.map(side => side.top))
  (tops, Integers.from_numerals(sides.map(side => side.bottom)))
}

// Guesses s and t from the leading digits. Those are enough for the smaller, which is at most 2³².
fn WrittenTriangle.leg_factors(self, area: Area) -> (u64, u64)? {
  claim if result is some((first, second)) { first * second == 2 * area }

  s = @short_leg.top.rough_ratio(@long_leg.bottom)
  t = @long_leg.top.rough_ratio(@short_leg.bottom)
  smaller = u64(try min(s, t).round().to_int(1, 1 << 32))
  twice_area = 2 * u64(area)
  if twice_area % smaller != 0 { return none }
  if s < t { (smaller, twice_area / smaller) } else { (twice_area / smaller, smaller) }
}

// Checks for lowest terms, unless the hypotenuse's numerator has more than `short_digits` digits.
fn WrittenTriangle.is_reduced_if_short(self) -> Bool {
  claim every area: Area {
    if result and is_exact_with_shorter_leg_first(@value(), area) { @value().are_true_for(area) }
  }

  WrittenTriangle { short_leg: a, long_leg: b, hypotenuse: c } = self
  proof {
    spells_its_value(a.top.digits)
    spells_its_value(a.bottom.digits)
    spells_its_value(b.top.digits)
    spells_its_value(b.bottom.digits)
    spells_its_value(c.top.digits)
  }

  proof leg_is_reduced(a.value(), b.value(), c.value())
  proof leg_is_reduced(b.value(), a.value(), c.value())
  c.top.digits.size > short_digits or share_no_factor(c.top.to_i128(), c.bottom.to_i128())
}

fn share_no_factor(top: i128, bottom: i128) -> Bool {
  claim if result { are_coprime(top, bottom) }

  var a = top, b = bottom
  while b > 0 {
    // Each step keeps any factor that the two numbers share.
    invariant if are_coprime(a, b) { are_coprime(top, bottom) }

    proof coprime_by_remainder(a, b)
    (a, b) = (b, a % b)
  }

  a == 1 and b == 0
}

spec fn is_exact_with_shorter_leg_first(sides: Lengths, area: Int) -> Bool {
  opaque
  (a, b) = (sides.short_leg, sides.long_leg)
  sides.are_exact_for(area) and a.top * b.bottom < b.top * a.bottom
}

proof fn factors_are_enough(sides: Lengths, area: Int, s: Int, t: Int, short: Int, long: Int) {
  spec (a, b, c) = (sides.short_leg, sides.long_leg, sides.hypotenuse)
  spec (x, y) = (a.bottom, b.bottom)

  require s * t == 2 * area, a.top == s * y, b.top == t * x, c.bottom == x * y
  require short == s * (y * y), long == t * (x * x)
  require short < long, short * short + long * long == c.top * c.top

  claim is_exact_with_shorter_leg_first(sides, area)
}

// A factor that a leg could lose would be in both parts of the hypotenuse.
proof fn leg_is_reduced(a: Ratio, b: Ratio, c: Ratio) {
  spec (own, other) = (a.top * b.bottom, b.top * a.bottom)
  claim if c.is_reduced()
      and a.bottom * b.bottom == c.bottom
      and own * own + other * other == c.top * c.top {
    a.is_reduced()
  } by {
    (x, y) = bezout(c.top, c.bottom)
    coprime_sum(c.top, c.bottom)
    rest = y * (1 + c.top * x)
    coprime_by_sum(a.top, a.bottom, own * b.bottom * x * x, other * b.top * x * x + b.bottom * rest)
  }
}
