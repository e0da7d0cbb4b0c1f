// Checks a triangle by the digits that are about to be printed. The arithmetic that made them uses
// floats and isn't proved, so none of it is used here.
import big { Integer }
import ./curve { Area, square }
import ./divisors { are_coprime, bezout, coprime_by_remainder, coprime_by_sum, coprime_sum }
import ./numeral { Numeral, is_product_less, spells_its_value }
import ./rules { Lengths, Ratio, short_digits }

pub data WrittenSide { top: Numeral, bottom: Numeral }

pub data WrittenTriangle { short_leg: WrittenSide, long_leg: WrittenSide, hypotenuse: WrittenSide }

pub spec fn WrittenSide.value(self) -> Ratio {
  Ratio { top: @top.value(), bottom: @bottom.value() }
}

pub spec fn WrittenTriangle.value(self) -> Lengths {
  Lengths {
    short_leg: @short_leg.value(),
    long_leg: @long_leg.value(),
    hypotenuse: @hypotenuse.value(),
  }
}

pub fn WrittenTriangle.is_true_for(self, area: Area) -> Bool {
  claim if result { @value().are_true_for(area) }

  WrittenTriangle { short_leg: a, long_leg: b, hypotenuse: c } = self
  proof {
    spells_its_value(a.top.digits)
    spells_its_value(a.bottom.digits)
    spells_its_value(b.top.digits)
    spells_its_value(b.bottom.digits)
    spells_its_value(c.top.digits)
    spells_its_value(c.bottom.digits)
    unfold @value().are_true_for(area)
  }

  proof leg_is_reduced(a.value(), b.value(), c.value())
  proof leg_is_reduced(b.value(), a.value(), c.value())
  @is_exact(area)
    and is_product_less(a.top, b.bottom, b.top, a.bottom)
    and (c.top.digits.size > short_digits or share_no_factor(c.top.exact(), c.bottom.exact()))
}

// Checks the right angle and the area in full.
fn WrittenTriangle.is_exact(self, area: Area) -> Bool {
  (a_top, a_bottom) = (@short_leg.top.exact(), @short_leg.bottom.exact())
  (b_top, b_bottom) = (@long_leg.top.exact(), @long_leg.bottom.exact())
  (c_top, c_bottom) = (@hypotenuse.top.exact(), @hypotenuse.bottom.exact())
  a_bottom.mul(b_bottom).compare(c_bottom) == 0
    and square(a_top.mul(b_bottom)).add(square(b_top.mul(a_bottom))).compare(square(c_top)) == 0
    and a_top.mul(b_top).compare(c_bottom.mul_int(area).mul_int(2)) == 0
}

fn share_no_factor(top: Integer, bottom: Integer) -> Bool {
  claim if result { are_coprime(top.value(), bottom.value()) }

  var a = top.to_i128() else panic("a short side is too long")
  var b = bottom.to_i128() else panic("a short side is too long")
  while b > 0 {
    invariant if are_coprime(a, b) { are_coprime(top.value(), bottom.value()) }

    proof coprime_by_remainder(a, b)
    (a, b) = (b, a % b)
  }

  a == 1 and b == 0
}

// A factor that a leg could lose would be in both parts of the hypotenuse.
proof fn leg_is_reduced(a: Ratio, b: Ratio, c: Ratio) {
  spec (own, other) = (a.top * b.bottom, b.top * a.bottom)
  claim if c.is_reduced()
      and a.bottom * b.bottom == c.bottom
      and own * own + other * other == c.top * c.top {
    a.is_reduced()
  } by {
    (x, y) = bezout(c.top, c.bottom)
    coprime_sum(c.top, c.bottom)
    rest = y * (1 + c.top * x)
    coprime_by_sum(a.top, a.bottom, own * b.bottom * x * x, other * b.top * x * x + b.bottom * rest)
  }
}
