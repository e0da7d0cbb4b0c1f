// Arithmetic modulo one prime of 60 bits, in steps that vectors have: sums, shifts and products of
// 32 bits.
import ./primes { mul_mod, pow_mod }

part proofs/modular

// 2³² times this is one less than the modulus. So dividing by 2³² is multiplying by minus this.
const cofactor = 268_435_360

pub const modulus = (cofactor << 32) + 1

// `Factor.of` divides by 2⁶⁴, and `times` by 2³¹ more. That's multiplying by `shrinkage`.
pub const lost_scale = pow_mod(2, 95, modulus)
pub const shrinkage = pow_mod(lost_scale, modulus - 2, modulus)

// A number up to this size is known from its remainder. It's a little under half the modulus.
pub const max_balanced = 576_000_000_000_000_000

// A remainder that may still have a few multiples of the modulus in it.
pub type Loose = u64 where it < 8 * modulus

pub type Reduced = Int where 0 <= it < modulus

// A number of 60 bits, as its lowest 31 and the rest.
type Weight { low: u32 where it < 1 << 31, high: u32 where it < 1 << 29 }

// A number that's ready to multiply by. It has a weight for each half of the other number.
pub type Factor { for_low: Weight, for_high: Weight }
  claim are_alike(@for_high.value(), @for_low.value() * (1 << 32))

// They have the same remainder.
pub spec fn are_alike(a: Int, b: Int) -> Bool { is_multiple(a - b) }

pub spec fn is_multiple(n: Int) -> Bool {
  opaque
  n % modulus == 0
}

// It has n's remainder, and no other number up to `max_balanced` in size does.
pub spec fn stands_for(balanced: Int, n: Int) -> Bool {
  are_alike(balanced, n) and -modulus + max_balanced < balanced < modulus - max_balanced
}

spec fn Weight.value(self) -> Int { @low + @high * (1 << 31) }

// What it multiplies by.
pub spec fn Factor.value(self) -> Int {
  opaque
  -2 * cofactor * @for_low.value()
}

pub inline fn add(a: Loose, b: Loose) -> Loose {
  claim are_alike(result, a + b)

  lowered(a + b)
}

pub inline fn subtract(a: Loose, b: Loose) -> Loose {
  claim are_alike(result, a - b)

  lowered(a + 8 * modulus - b)
}

inline fn lowered(n: u64) -> Loose {
  require n < 16 * modulus

  min(n, n -% (8 * modulus))
}

// Returns the remainder that's nearest to 0.
pub inline fn balanced(n: Loose) -> Int {
  claim stands_for(result, n)

  Int(n) - Int((n + modulus / 2) >> 60) * modulus
}

pub fn Factor.new(n: Reduced) -> Factor {
  claim are_alike(result.value(), n)

  Factor.of(u64(mul_mod(n, lost_scale, modulus)))
}

// This is quicker than `new`, but it stands for n over `lost_scale`.
pub inline fn Factor.of(n: u64) -> Factor {
  claim are_alike(result.value(), shrinkage * n)

  for_high = shifted_down(n)
  Factor { for_low: Weight(shifted_down(for_high)), for_high: Weight(for_high) }
}

inline fn Weight.new(n: u64) -> Weight {
  require n < 1 << 60

  Weight { low: u32(n & 0x7fff_ffff), high: u32(n >> 31) }
}

// Divides by 2³².
inline fn shifted_down(n: u64) -> u64 { (n >> 32) + modulus - (n & 0xffff_ffff) * cofactor }

pub inline fn Factor.times(self, n: Loose) -> Loose {
  claim are_alike(result, n * @value())

  (n_low, n_high) = (n & 0xffff_ffff, n >> 32)
  low = n_low * u64(@for_low.low) + n_high * u64(@for_high.low)
  high = n_low * u64(@for_low.high) + n_high * u64(@for_high.high)

  // The sum is high·2³¹ + low. Its lowest 31 bits are divided by 2³¹ as in `shifted_down`.
  high + (low >> 31) + modulus - (low & 0x7fff_ffff) * (2 * cofactor)
}
