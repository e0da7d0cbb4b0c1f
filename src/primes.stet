// Prime factors, and arithmetic on remainders.
import ./theory/divisors { are_congruent, divides }
import ./theory/euler { half_power, not_square }
import ./theory/exponents { exponent, is_power_of, is_prime }
import ./theory/whole { Whole }

part proofs/primes

// Trying divisors up to here settles every number below a million.
const last_trial = 1000

// No composite number below 2⁶⁴ passes the Miller-Rabin test for all of these.
const witnesses = [2, 3, 5, 7, 11, 13, 17, 19, 23, 29, 31, 37]

// Pollard's method multiplies this many differences together for each gcd that it takes.
const steps_per_gcd = 64

pub type Positive = Int where it >= 1

pub data Factor { prime: Positive, exponent: Positive }

// That the Miller-Rabin test is right for every Int was settled by a computer search. So it isn't
// proved that the factors are primes, and the claims that need it have this as a condition.
pub spec fn are_prime(factors: [Factor]) -> Bool {
  every found in factors { is_prime(found.prime) }
}

pub spec fn are_distinct(factors: [Factor]) -> Bool {
  every j in 0..factors.size {
    every i in 0..j { factors[i].prime != factors[j].prime }
  }
}

pub spec fn lists(factors: [Factor], p: Int) -> Bool {
  any found in factors { found.prime == p }
}

pub spec fn are_factors_of(factors: [Factor], n: Int) -> Bool {
  opaque
  are_prime(factors)
    and are_distinct(factors)
    and (every found in factors { found.exponent == exponent(found.prime, n) })
    and (every p: Whole { exponent(p.value, n) == 0 or lists(factors, p.value) })
}

// Returns the prime factors, smallest first.
pub fn factor(n: Positive) -> List<Factor> {
  claim if are_prime(result) { are_factors_of(result, n) }

  factors = find_factors(n)
  var product: Positive = 1
  for at, found in factors {
    invariant every i in 0..at { factors[i].prime <= factors[at - 1].prime }

    if at > 0 and factors[at - 1].prime >= found.prime { panic("the factors are out of order") }
    proof if are_prime(factors) { one_more_factor(factors, at, product) }
    product *= found.prime.pow(found.exponent)
  }

  if product != n { panic("the factors have the wrong product") }
  factors
}

fn find_factors(n: Positive) -> List<Factor> {
  var primes = List<Positive>(), rest = n, trial = 2
  while trial <= last_trial and trial * trial <= rest {
    while rest % trial == 0 {
      primes.push(trial)
      rest /= trial
    }

    trial += if trial == 2 { 1 } else { 2 }
  }

  if rest > 1 { push_large_primes(edit primes, rest) }

  var factors = List<Factor>()
  for prime in primes {
    at = factors.partition_point(known => known.prime < prime)
    if at < factors.size and factors[at].prime == prime {
      factors[at].exponent += 1
    } else {
      factors.insert(at, Factor { prime, exponent: 1 })
    }
  }

  factors
}

// `n` is a prime, or has no factor up to `last_trial`.
fn push_large_primes(edit primes: List<Positive>, n: Positive) {
  if n <= last_trial * last_trial or witnesses.all(witness => passes_miller_rabin(n, witness)) {
    primes.push(n)
    return
  }

  var divisor = n, increment = 1
  while divisor == n {
    divisor = pollard_divisor(n, increment)
    increment += 1
  }

  push_large_primes(edit primes, divisor)
  push_large_primes(edit primes, n / divisor)
}

fn passes_miller_rabin(n: Positive, witness: Int) -> Bool {
  twos = (n - 1).trailing_zeros()
  var power = pow_mod(witness, (n - 1) >> twos, n)
  if power == 1 { return true }
  for _ in 0..twos {
    if power == n - 1 { return true }
    power = mul_mod(power, power, n)
  }

  false
}

// Returns a divisor above 1 of a composite number. With bad luck, it's the number itself.
fn pollard_divisor(n: Positive, increment: Int) -> Positive {
  var walker = 2, lap = 1
  loop {
    marker = walker
    for done in 0..lap by steps_per_gcd {
      var product = 1
      for _ in 0..min(steps_per_gcd, lap - done) {
        walker = (mul_mod(walker, walker, n) - increment).floor_mod(n)
        next = mul_mod(product, (walker - marker).abs(), n)

        // The product has gathered every prime of n, so go back to when it had just some.
        if next == 0 { return (walker - marker).gcd(n) }
        product = next
      }

      if product.gcd(n) > 1 { return product.gcd(n) }
    }

    lap *= 2
  }
}

pub fn mul_mod(a: Int, b: Int, modulus: Positive) -> Int {
  require 0 <= a < modulus, 0 <= b < modulus
  claim result == a * b % modulus

  Int(u64(a).mul_high(u64(b)).div_wide(u64(a) *% u64(b), u64(modulus)).1)
}

pub fn pow_mod(base: Int, times: Int, modulus: Positive) -> Int {
  spec whole = base.floor_mod(modulus).power(times)
  claim result == whole.floor_mod(modulus)

  var power = 1 % modulus, square = base.floor_mod(modulus), bits = times
  while bits > 0 {
    invariant are_congruent(power * square.power(bits), whole, modulus)

    proof square_and_multiply(power, square, bits, modulus)
    if bits % 2 == 1 { power = mul_mod(power, square, modulus) }
    square = mul_mod(square, square, modulus)
    bits /= 2
  }

  power
}

// Returns the remainder that gives 1 when it's multiplied by `n`, which shares no factor with the
// modulus.
pub fn inverse_mod(n: Int, modulus: Positive) -> Int {
  var larger: Int = modulus, smaller = n.floor_mod(modulus), before = 0, inverse = 1
  while smaller > 1 {
    (before, inverse) = (inverse, before - larger / smaller * inverse)
    (larger, smaller) = (smaller, larger % smaller)
  }

  inverse.floor_mod(modulus)
}

// Says whether some square leaves the same remainder as `n` does.
pub fn is_square_mod(n: Int, prime: Positive) -> Bool {
  claim result == (not_square(n, prime) == 0)

  pow_mod(n, (prime - 1) / 2, prime) <= 1
}

pub spec fn is_root_mod(root: Int, n: Int, prime: Int, modulus: Int) -> Bool {
  opaque
  is_power_of(prime, modulus)
    and 0 <= root < modulus
    and not divides(prime, root)
    and divides(modulus, n - root * root)
}

// Returns every square root of `n` modulo a power of a prime that doesn't divide n.
pub fn square_roots_mod(n: Int, prime: Positive, modulus: Positive) -> List<Int> {
  require 0 <= n < modulus
  claim every root: Int {
    if is_root_mod(root, n, prime, modulus) { result.has(root) }
  }

  claim prime == 2 or result.size == 0 or (result.size == 2 and result[0] + result[1] == modulus)

  if prime == 2 { return square_roots_mod_twos(n, modulus) }
  prove every root: Int {
    if is_root_mod(root, n, prime, modulus) { not_square(n, prime) == 0 }
  } by {
    root_passes(root, n, prime, modulus)
  }

  if not is_square_mod(n, prime) { return [] }

  // Each step of Newton's method doubles the power of the prime that the root is right for.
  var root = square_root_mod_prime(n % prime, prime)
  while mul_mod(root, root, modulus) != n {
    error = (mul_mod(root, root, modulus) - n).floor_mod(modulus)
    slope = mul_mod(2, root, modulus)
    root = (root - mul_mod(error, inverse_mod(slope, modulus), modulus)).floor_mod(modulus)
  }

  prove every other: Int {
    if is_root_mod(other, n, prime, modulus) { other == root or other == modulus - root }
  } by {
    only_two_roots(root, other, n, prime, modulus)
  }

  [root, modulus - root]
}

// Chooses the roots' bits from the lowest up.
fn square_roots_mod_twos(n: Int, modulus: Positive) -> List<Int> {
  require n >= 0
  claim every root: Int {
    if is_root_mod(root, n, 2, modulus) { result.has(root) }
  }

  var roots: List<Int> = [1], known = 2

  while known < modulus {
    invariant every root: Int {
      if is_root_mod(root, n, 2, modulus) {
        divides(known, modulus) and roots.has(low_part(root, known))
      }
    }

    prove every root: Int {
      if is_root_mod(root, n, 2, modulus) {
        divides(2 * known, modulus)
          and extends(low_part(root, 2 * known), low_part(root, known), n, known)
      }
    } by {
      one_more_bit(root, n, modulus, known, 2 * known)
    }

    roots = with_next_bit(roots, n, known)
    known *= 2
  }

  roots
}

fn with_next_bit(roots: [Int], n: Int, known: Positive) -> List<Int> {
  claim every low in roots {
    every root: Whole {
      if extends(root.value, low, n, known) {
        any kept in result { kept == root.value }
      }
    }
  }

  var longer = List<Int>()
  for low in roots {
    if has_square(low, n, 2 * known) { longer.push(low) }
    if has_square(low + known, n, 2 * known) { longer.push(low + known) }
  }

  longer
}

fn has_square(root: Int, n: Int, modulus: Positive) -> Bool {
  claim result == squares_to(root, n, modulus)

  mul_mod(root, root, modulus) == n % modulus
}

// The method of Tonelli and Shanks. All along, root² = n·error, and the error's order is a power of
// two that gets smaller.
fn square_root_mod_prime(n: Int, prime: Positive) -> Int {
  var twos = (prime - 1).trailing_zeros()
  odd = (prime - 1) >> twos
  var root = pow_mod(n, (odd + 1) / 2, prime), error = pow_mod(n, odd, prime)
  if error == 1 { return root }

  var base = 2
  while is_square_mod(base, prime) { base += 1 }

  var step = pow_mod(base, odd, prime)
  while error != 1 {
    twos -= 1
    if pow_mod(error, 1 << (twos - 1), prime) != 1 {
      root = mul_mod(root, step, prime)
      error = mul_mod(error, mul_mod(step, step, prime), prime)
    }

    step = mul_mod(step, step, prime)
  }

  root
}
