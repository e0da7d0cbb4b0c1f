// Positive fractions of any length, in lowest terms, and exact quotients and square roots.
import big { Integer }
import ./rules { Ratio }
import ./theory/divisors { are_coprime, coprime_by_remainder }
import ./theory/whole { Whole }

part proofs/fraction

pub type Fraction { pub readonly numerator: Integer, pub readonly denominator: Integer }
  claim @numerator.value() > 0 and @denominator.value() > 0

// Returns top / bottom, in lowest terms.
pub fn Fraction.new(top: Integer, bottom: Integer) -> Fraction {
  proved require top.value() > 0 and bottom.value() > 0

  // Reducing a fraction doesn't change its value.
  claim result.has_value(top.value(), bottom.value())

  common = gcd(top, bottom)
  Fraction { numerator: divide_exactly(top, common), denominator: divide_exactly(bottom, common) }
}

pub spec fn Fraction.value(self) -> Ratio {
  Ratio { top: @numerator.value(), bottom: @denominator.value() }
}

pub spec fn Fraction.has_value(self, top: Int, bottom: Int) -> Bool {
  @numerator.value() * bottom == top * @denominator.value()
}

// This is Euclid's algorithm, as a check on the library's gcd, which isn't proved.
pub fn Fraction.is_in_lowest_terms(self) -> Bool {
  claim if result { @value().is_reduced() }

  var a = copy @numerator, b = copy @denominator
  while a.div_rem_floor(b) is some(division) {
    invariant a.value() >= 0, b.value() >= 0
    invariant if are_coprime(a.value(), b.value()) { @value().is_reduced() }

    proof coprime_by_remainder(a.value(), b.value())
    (a, b) = (b, division.remainder)
  }

  a.to_int() == 1
}

pub Fraction is Shown {
  fn text(self) -> Text {
    if @denominator.to_int() == 1 { "{@numerator}" } else { "{@numerator}/{@denominator}" }
  }
}

pub fn gcd(a: Integer, b: Integer) -> Integer {
  claim result.value() >= 0

  a.magnitude.gcd(b.magnitude).to_integer()
}

// The library's gcd isn't proved, so this checks that the factor leaves no remainder.
pub fn divide_exactly(multiple: Integer, factor: Integer) -> Integer {
  claim factor.value() != 0 and result.value() * factor.value() == multiple.value()

  division = multiple.div_rem_floor(factor) else panic("a common factor is zero")
  if not division.remainder.is_zero() { panic("a common factor left a remainder") }
  division.quotient
}

// Returns none if n isn't a square. The library's square root isn't proved, so this checks it.
pub fn exact_square_root(n: Integer) -> Integer? {
  require not n.negative
  claim if result is some(y) { y.value() * y.value() == n.value() }
  claim if result is none {
    every y: Whole { y.value * y.value != n.value() }
  }

  root = n.magnitude.sqrt().to_integer()
  versus_n = root.mul(root).compare(n)
  if versus_n == 0 { return root }

  next = root.add_int(1)
  if versus_n > 0 or next.mul(next).compare(n) <= 0 { panic("a square root is wrong") }
  proof no_square_between(root.value(), n.value())
  none
}
