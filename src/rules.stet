// What has to be true of the triangles that are printed, in terms of exact numbers.
import ./divisors { are_coprime }
import ./residue { agree }

// A triangle is checked exactly if its hypotenuse's numerator has at most this many digits. Doing
// so for longer ones would take many times as long as making them does.
pub const exact_digits = 38

pub spec data Ratio { top: Int, bottom: Int }

pub spec data Lengths { short_leg: Ratio, long_leg: Ratio, hypotenuse: Ratio }

// The sides are positive, the shorter leg is first, a² + b² = c², and a·b = 2·area. Those equations
// hold exactly for short sides, and modulo a large prime for all. Short sides are in lowest terms.
pub spec fn Lengths.are_true_for(self, area: Int) -> Bool {
  opaque
  (a, b, c) = (@short_leg, @long_leg, @hypotenuse)
  is_short = signed_decimal(c.top).size <= exact_digits

  // These are the legs' numerators over the hypotenuse's denominator.
  (short, long) = (a.top * b.bottom, b.top * a.bottom)
  a.is_positive()
    and b.is_positive()
    and c.is_positive()
    and short < long
    and are_equal(a.bottom * b.bottom, c.bottom, is_short)
    and are_equal(short * short + long * long, c.top * c.top, is_short)
    and are_equal(a.top * b.top, (area + area) * c.bottom, is_short)
    and (not is_short or (a.is_reduced() and b.is_reduced() and c.is_reduced()))
}

pub spec fn Ratio.is_positive(self) -> Bool { @top > 0 and @bottom > 0 }

pub spec fn Ratio.is_reduced(self) -> Bool { are_coprime(@top, @bottom) }

pub spec fn are_equal(left: Int, right: Int, is_exact: Bool) -> Bool {
  agree(left, right) and (left == right or not is_exact)
}
