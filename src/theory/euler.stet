// Fermat's little theorem, and Euler's test for a square modulo a prime. None of this runs.
import ./divisors { are_congruent, divides, divides_by_remainder, is_multiple }
import ./exponents { is_prime, prime_in_product }

spec fn choose(n: Int, k: Int) -> Int {
  opaque

  decreases max(n, 0)
  claim if k < 0 or k > max(n, 0) { result == 0 }
  claim if k == 0 or k == max(n, 0) { result == 1 }

  if n <= 0 { Int(k == 0) } else { choose(n - 1, k) + choose(n - 1, k - 1) }
}

proof fn next_in_row(n: Int, k: Int) {
  require n >= 0
  decreases n
  claim k * choose(n, k) == (n - k + 1) * choose(n, k - 1)

  if n > 0 {
    next_in_row(n - 1, k)
    next_in_row(n - 1, k - 1)
  }
}

// The terms of (x + 1)ⁿ, up to that of xᵏ.
spec fn binomial(x: Int, n: Int, k: Int) -> Int {
  opaque

  decreases max(k + 1, 0)

  if k < 0 { 0 } else { binomial(x, n, k - 1) + choose(n, k) * x.power(k) }
}

proof fn next_row(x: Int, n: Int, k: Int) {
  require n > 0, k >= 0
  decreases k
  claim binomial(x, n, k) == binomial(x, n - 1, k) + x * binomial(x, n - 1, k - 1)

  unfold binomial(x, n, k) 2
  if k > 0 { next_row(x, n, k - 1) }
}

proof fn binomial_theorem(x: Int, n: Int) {
  require n >= 0
  decreases n
  claim binomial(x, n, n) == (x + 1).power(n)

  if n > 0 {
    binomial_theorem(x, n - 1)
    next_row(x, n, n)
  }
}

proof fn middle_terms_vanish(x: Int, p: Int, k: Int) {
  require is_prime(p), 0 <= k < p
  decreases k
  claim are_congruent(binomial(x, p, k), 1, p)

  unfold binomial(x, p, k) 2
  if k > 0 {
    middle_terms_vanish(x, p, k - 1)
    next_in_row(p - 1, k)
    unfold choose(p, k)
    is_multiple(p, k * choose(p, k), choose(p - 1, k - 1))
    prime_in_product(p, k, choose(p, k))
    divides_by_remainder(p, k)
    divides_by_remainder(p, choose(p, k))
  }
}

proof fn power_of_prime(x: Int, p: Int) {
  require is_prime(p), x >= 0
  decreases x
  claim are_congruent(x.power(p), x, p)

  if x > 0 {
    power_of_prime(x - 1, p)
    binomial_theorem(x - 1, p)
    middle_terms_vanish(x - 1, p, p - 1)
  }
}

pub proof fn congruent_by_difference(a: Int, b: Int, modulus: Int) {
  require modulus > 0
  claim are_congruent(a, b, modulus) == divides(modulus, a - b)

  divides_by_remainder(modulus, a - b)
}

pub spec fn half_power(n: Int, p: Int) -> Int {
  opaque
  if p > 0 { n.floor_mod(p).power((p - 1) / 2).floor_mod(p) } else { 0 }
}

// This is 1 for a number that Euler's test says isn't a square, and otherwise 0.
pub spec fn not_square(n: Int, p: Int) -> Int {
  opaque

  claim 0 <= result <= 1

  Int(half_power(n, p) > 1)
}

pub proof fn is_odd(p: Int) {
  require is_prime(p), p != 2
  claim p % 2 == 1, not divides(p, 2), not divides(p, 1), not divides(p, -1)
}

proof fn half_power_is_a_sign(n: Int, p: Int) {
  require is_prime(p), p != 2, not divides(p, n)
  claim half_power(n, p) == 1 or half_power(n, p) == p - 1

  x = n.floor_mod(p)
  half = x.power((p - 1) / 2)
  is_odd(p)
  divides_by_remainder(p, n)
  power_of_prime(x, p)
  power_of_sum(x, (p - 1) / 2, (p - 1) / 2)
  congruent_by_difference(x.power(p), x, p)

  // The prime divides this, but not x.
  prove x.power(p) - x == x * ((half - 1) * (half + 1))
  prime_in_product(p, x, (half - 1) * (half + 1))
  prime_in_product(p, half - 1, half + 1)
  congruent_by_difference(half, 1, p)
  congruent_by_difference(half, -1, p)
}

proof fn half_power_of_product(a: Int, b: Int, p: Int) {
  require p > 0
  claim half_power(a * b, p) == (half_power(a, p) * half_power(b, p)).floor_mod(p)

  (x, y, half) = (a.floor_mod(p), b.floor_mod(p), (p - 1) / 2)
  prove (a * b).floor_mod(p) == x * y % p
  power_of_remainder(x * y, half, p)
  power_of_product(x, y, half)
}

pub proof fn signs_add_up(a: Int, b: Int, p: Int) {
  require is_prime(p), p != 2, not divides(p, a), not divides(p, b)
  claim not_square(a * b, p) == (not_square(a, p) + not_square(b, p)) % 2, not divides(p, a * b)

  prime_in_product(p, a, b)
  half_power_is_a_sign(a, p)
  half_power_is_a_sign(b, p)
  half_power_of_product(a, b, p)
}

pub proof fn same_sign(a: Int, b: Int, p: Int) {
  require p > 0, divides(p, a - b)
  claim not_square(a, p) == not_square(b, p), divides(p, a) == divides(p, b)

  congruent_by_difference(a, b, p)
}

// The test never refuses a number that has a square root, or a fraction top/bottom for one.
pub proof fn square_passes(n: Int, top: Int, bottom: Int, p: Int) {
  require is_prime(p), not divides(p, top), divides(p, n * (bottom * bottom) - top * top)
  claim not_square(n, p) == 0

  if p == 2 { return }

  signs_add_up(top, top, p)
  same_sign(n * (bottom * bottom), top * top, p)
  prime_in_product(p, n, bottom * bottom)
}
