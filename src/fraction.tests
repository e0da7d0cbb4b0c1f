type Positive = Int where it > 0

fn fraction_of(top: Positive, bottom: Positive) -> Fraction {
  Fraction(Integer.from_int(top), Integer.from_int(bottom))
}

test "a whole number is shown without a denominator" {
  expect "{fraction_of(40, 6)}" == "20/3"
  expect "{fraction_of(12, 4)}" == "3"
  expect "{fraction_of(7, 7)}" == "1"
}

test "a common factor of any length is taken out" (
  top: Positive,
  bottom: Positive,
  base: Positive,
  exponent: u8,
) {
  factor = Integer.from_int(base).pow(exponent)
  reduced = Fraction(factor.mul_int(top), factor.mul_int(bottom))
  expect reduced.numerator.to_int() == top / top.gcd(bottom)
  expect reduced.denominator.to_int() == bottom / top.gcd(bottom)
}

test "the check for lowest terms notices any factor that's left in" (top: u16, bottom: u16) {
  (a, b) = (Int(top) + 1, Int(bottom) + 1)
  unreduced = Fraction { numerator: Integer.from_int(a), denominator: Integer.from_int(b) }
  expect unreduced.is_in_lowest_terms() == (a.gcd(b) == 1)
}
