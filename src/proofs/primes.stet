// Why factors that multiply to a number have all of its exponents, and no square root is left out.
part of primes

proof fn one_more_factor(factors: [Factor], at: Int, product: Int) {
  require 0 <= at < factors.size,
    product > 0,
    are_prime(factors),
    are_factors_of(factors[..at], product)
  require every i in 0..at { factors[i].prime != factors[at].prime }
  claim are_factors_of(
    factors[..at + 1],
    product * Int(factors[at].prime).power(factors[at].exponent),
  )

  (prime, times) = (Int(factors[at].prime), Int(factors[at].exponent))
  next = product * prime.power(times)
  prove every p: Whole {
    exponent(p.value, next) == exponent(p.value, product) + if p.value == prime { times } else { 0 }
  } by {
    exponents.exponent_of_product(p.value, product, prime.power(times))
    exponents.exponent_of_power(p.value, prime, times)
  }
}

proof fn square_and_multiply(power: Int, square: Int, bits: Int, m: Int) {
  spec next = if bits % 2 == 1 { power * square % m } else { power }

  require power >= 0, square >= 0, bits > 0, m > 0

  claim are_congruent(next * (square * square % m).power(bits / 2), power * square.power(bits), m)

  power_of_remainder(square * square, bits / 2, m)
  power_of_product(square, square, bits / 2)
  power_of_sum(square, bits / 2, bits / 2)
  prove square.power(bits) == square * square.power(bits - 1)
}

proof fn root_passes(root: Int, n: Int, prime: Int, modulus: Int) {
  require is_root_mod(root, n, prime, modulus)
  claim not_square(n, prime) == 0

  unfold is_root_mod(root, n, prime, modulus)
  exponents.has_one_prime(prime, modulus, prime)
  euler.square_passes(n, root, 1, prime)
}

// An odd prime can't divide both the sum and the difference of two roots.
proof fn only_two_roots(root: Int, other: Int, n: Int, prime: Int, modulus: Int) {
  require is_root_mod(other, n, prime, modulus),
    prime != 2,
    0 <= root < modulus,
    root * root % modulus == n
  claim other == root or other == modulus - root

  (sum, difference) = (root + other, root - other)
  divisors.divides_sum(
    modulus,
    sum * difference,
    n - other * other,
    1,
    modulus,
    root * root / modulus,
  )
  exponents.prime_in_product(prime, 2, other)
  if divides(prime, sum) {
    if divides(prime, difference) {
      divisors.divides_sum(prime, 2 * other, sum, 1, difference, -1)
    }

    exponents.coprime_to_power(prime, modulus, difference)
    divisors.has_quotient(modulus, sum)
  } else {
    divisors.divides_other_factor(modulus, sum, difference)
  }
}

spec fn low_part(root: Int, known: Int) -> Int {
  opaque

  claim if known > 0 { 0 <= result < known }

  if known > 0 { root.floor_mod(known) } else { 0 }
}

spec fn squares_to(root: Int, n: Int, modulus: Int) -> Bool {
  opaque
  modulus > 0 and root * root % modulus == n % modulus
}

spec fn extends(root: Int, low: Int, n: Int, known: Int) -> Bool {
  opaque
  (root == low or root == low + known) and squares_to(root, n, 2 * known)
}

proof fn one_more_bit(root: Int, n: Int, modulus: Int, half: Int, known: Int) {
  spec low = low_part(root, known)

  require is_root_mod(root, n, 2, modulus),
    0 < half < modulus,
    divides(half, modulus),
    known == 2 * half,
    n >= 0

  claim divides(known, modulus), extends(low, low_part(root, half), n, half)

  twice_divides(half, modulus)
  divisors.divides_multiple(known, modulus, n - root * root)
  euler.congruent_by_difference(n, root * root, known)
  prove low.floor_mod(half) == root.floor_mod(half)
}

proof fn twice_divides(half: Int, modulus: Int) {
  require is_power_of(2, modulus), 0 < half < modulus, divides(half, modulus)
  claim divides(2 * half, modulus)

  rest = modulus / half
  p = exponents.least_prime(rest).value
  divisors.divisor_is_smaller(half, modulus)
  exponents.has_least_prime(rest)
  exponents.exponent_of_divisor(p, half, modulus)
  divisors.divisor_is_smaller(2, rest)
}
