// Long whole numbers of which only the remainder by one large prime is kept. That's enough to check
// an equation between them, as casting out nines does, and takes the same time at any length.
import ./primes { mul_mod }
import ./theory/whole { Whole }

// This divides 10⁶¹ − 1, which makes it quick to take the remainder of a number's digits.
pub const check_prime = 7_061_709_990_156_159_479

pub type Remainder = Int where 0 <= it < check_prime

pub type Residue { remainder: Remainder, whole: ProofOnly<Whole> }
  claim @remainder == @whole.value.floor_mod(check_prime)

pub spec fn Residue.value(self) -> Int { @whole.value }

// The two are equal, or else they differ by a multiple of the prime.
pub spec fn agree(a: Int, b: Int) -> Bool {
  opaque
  a.floor_mod(check_prime) == b.floor_mod(check_prime)
}

pub inline fn Residue.new(remainder: Remainder, whole: ProofOnly<Whole>) -> Residue {
  proved require remainder == whole.value.floor_mod(check_prime)
  claim result.value() == whole.value

  Residue { remainder, whole }
}

pub fn Residue.from_int(n: Int) -> Residue {
  claim result.value() == n

  Residue(n.floor_mod(check_prime), proof_only(Whole { value: n }))
}

pub fn Residue.plus(self, other: Residue) -> Residue {
  claim result.value() == @value() + other.value()

  sum = raised(@remainder - check_prime + other.remainder)
  Residue(sum, proof_only(Whole { value: @value() + other.value() }))
}

pub fn Residue.minus(self, other: Residue) -> Residue {
  claim result.value() == @value() - other.value()

  difference = raised(@remainder - other.remainder)
  Residue(difference, proof_only(Whole { value: @value() - other.value() }))
}

inline fn raised(n: Int) -> Remainder {
  if n < 0 { n + check_prime } else { n }
}

pub fn Residue.times(self, other: Residue) -> Residue {
  claim result.value() == @value() * other.value()

  product = mul_mod(@remainder, other.remainder, check_prime)
  Residue(product, proof_only(Whole { value: @value() * other.value() }))
}

pub fn Residue.squared(self) -> Residue {
  claim result.value() == @value() * @value()

  @times(self)
}

pub fn Residue.agrees_with(self, other: Residue) -> Bool {
  claim result == agree(@value(), other.value())

  @remainder == other.remainder
}
