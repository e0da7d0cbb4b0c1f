// Facts about how many times each prime divides a number, for proofs. None of this runs.
import ./divisors {
  are_coprime, bezout, common_factor, coprime_by_sum, divides, divides_other_factor,
  divides_product, divisor_is_smaller, has_common_factor, has_square_root, is_multiple, is_square,
  is_square_of, quotient, shares_only_one, square_root,
}
import ./whole { Whole }

pub spec fn is_prime(p: Int) -> Bool {
  opaque

  claim if result { p >= 2 }

  p >= 2 and every d in 2..p { not divides(d, p) }
}

// This is 0 unless p is a prime.
pub spec fn exponent(p: Int, n: Int) -> Int {
  opaque

  decreases max(n, 0)
  claim result >= 0

  if n > 0 and is_prime(p) and divides(p, n) { 1 + exponent(p, n / p) } else { 0 }
}

pub proof fn has_exponent(p: Int, n: Int) {
  claim (exponent(p, n) > 0) == (n > 0 and is_prime(p) and divides(p, n))
}

pub proof fn coprime_to_prime(p: Int, n: Int) {
  require is_prime(p), not divides(p, n)
  claim are_coprime(p, n), are_coprime(n, p)

  has_common_factor(p, n)
  coprime_by_sum(p, n, bezout(p, n).0, bezout(p, n).1)
}

pub proof fn prime_in_product(p: Int, a: Int, b: Int) {
  require is_prime(p)
  claim divides(p, a * b) == (divides(p, a) or divides(p, b))

  if divides(p, a * b) and not divides(p, a) {
    coprime_to_prime(p, a)
    divides_other_factor(p, a, b)
  }
}

pub proof fn exponent_of_product(p: Int, a: Int, b: Int) {
  require a > 0, b > 0
  decreases a + b
  claim exponent(p, a * b) == exponent(p, a) + exponent(p, b), a * b > 0

  if is_prime(p) and divides(p, a) {
    divisor_is_smaller(p, a)
    exponent_of_product(p, a / p, b)
    return
  }

  if is_prime(p) and divides(p, b) {
    exponent_of_product(p, a, b / p)
    return
  }

  if is_prime(p) { prime_in_product(p, a, b) }
}

pub proof fn exponent_of_one(p: Int) { claim exponent(p, 1) == 0 }

pub proof fn exponent_of_prime(p: Int, prime: Int) {
  require is_prime(prime)
  claim exponent(p, prime) == if p == prime { 1 } else { 0 }
}

pub proof fn exponent_of_power(p: Int, prime: Int, times: Int) {
  require is_prime(prime), times >= 0
  claim exponent(p, prime.power(times)) == if p == prime { times } else { 0 }

  if times > 0 {
    exponent_of_power(p, prime, times - 1)
    exponent_of_product(p, prime, prime.power(times - 1))
  }
}

spec fn least_divisor(n: Int, from: Int) -> Int {
  decreases max(n - from, 0)
  claim if from <= n { from <= result <= n and (result == n or divides(result, n)) }
  claim every d in from..result { not divides(d, n) }

  if from >= n { n } else if divides(from, n) { from } else { least_divisor(n, from + 1) }
}

pub spec fn least_prime(n: Int) -> Whole {
  opaque
  Whole { value: least_divisor(n, 2) }
}

pub proof fn has_least_prime(n: Int) {
  spec p = least_prime(n).value

  require n > 1

  claim is_prime(p), divides(p, n), exponent(p, n) > 0

  prove every d in 2..p { not divides(d, p) } by { divides_product(d, n, p, quotient(n, p)) }
}

// Dividing by a prime lowers its exponent, and no other.
pub proof fn take_out(prime: Int, n: Int) {
  spec rest = quotient(n, prime)

  require exponent(prime, n) > 0

  claim 0 < rest < n, n == prime * rest
  claim every p: Whole {
    exponent(p.value, rest) == exponent(p.value, n) - Int(p.value == prime)
  } by {
    exponent_of_product(p.value, prime, rest)
  }
}

pub proof fn divides_by_exponents(d: Int, n: Int) {
  require d > 0, n > 0, every p: Whole { exponent(p.value, d) <= exponent(p.value, n) }
  decreases d
  claim divides(d, n)

  if d == 1 { return }

  prime = least_prime(d).value
  (less_d, less_n) = (quotient(d, prime), quotient(n, prime))
  has_least_prime(d)
  take_out(prime, d)
  take_out(prime, n)
  divides_by_exponents(less_d, less_n)
  is_multiple(d, n, quotient(less_n, less_d))
}

pub proof fn exponent_of_divisor(p: Int, d: Int, n: Int) {
  require d > 0, n > 0, divides(d, n)
  claim exponent(p, n) == exponent(p, d) + exponent(p, n / d)

  exponent_of_product(p, d, n / d)
}

pub proof fn square_by_exponents(n: Int) {
  require n > 0, every p: Whole { exponent(p.value, n) % 2 == 0 }
  decreases n
  claim is_square(n)

  if n == 1 {
    is_square_of(n, 1)
    return
  }

  prime = least_prime(n).value
  rest = quotient(quotient(n, prime), prime)
  has_least_prime(n)
  take_out(prime, n)
  take_out(prime, quotient(n, prime))
  square_by_exponents(rest)
  has_square_root(rest)
  is_square_of(n, prime * square_root(rest))
}

// The number n is the factor times a square.
pub proof fn square_times_by_exponents(factor: Int, n: Int) {
  spec root = square_root(n / factor)

  require factor > 0, n > 0
  require every p: Whole {
    exponent(p.value, factor) <= exponent(p.value, n)
      and (exponent(p.value, n) - exponent(p.value, factor)) % 2 == 0
  }

  claim root > 0, n == factor * root * root

  divides_by_exponents(factor, n)
  prove every p: Whole { exponent(p.value, n / factor) % 2 == 0 } by {
    exponent_of_divisor(p.value, factor, n)
  }

  square_by_exponents(n / factor)
  has_square_root(n / factor)
}

pub proof fn coprime_by_exponents(a: Int, b: Int) {
  require a > 0, b > 0, every p: Whole { exponent(p.value, a) == 0 or exponent(p.value, b) == 0 }
  claim are_coprime(a, b), are_coprime(b, a)

  common = common_factor(a, b)
  has_common_factor(a, b)
  if common > 1 {
    has_least_prime(common)
    exponent_of_divisor(least_prime(common).value, common, a)
    exponent_of_divisor(least_prime(common).value, common, b)
  }

  coprime_by_sum(a, b, bezout(a, b).0, bezout(a, b).1)
}

pub proof fn exponents_of_coprime(p: Int, a: Int, b: Int) {
  require are_coprime(a, b)
  claim exponent(p, a) == 0 or exponent(p, b) == 0
}

// The number is the prime, or its square, or a higher power.
pub spec fn is_power_of(prime: Int, n: Int) -> Bool {
  opaque

  claim if result { exponent(prime, n) > 0 }

  exponent(prime, n) > 0 and every p: Whole { p.value == prime or exponent(p.value, n) == 0 }
}

pub proof fn has_one_prime(prime: Int, n: Int, p: Int) {
  require is_power_of(prime, n)
  claim is_prime(prime), divides(prime, n), n >= prime, p == prime or exponent(p, n) == 0
}

pub proof fn coprime_to_power(prime: Int, power: Int, n: Int) {
  require is_power_of(prime, power), not divides(prime, n)
  claim are_coprime(power, n), are_coprime(n, power)

  common = common_factor(power, n)
  p = least_prime(common).value
  has_common_factor(power, n)
  if common > 1 {
    has_least_prime(common)
    exponent_of_divisor(p, common, power)
    divisors.divides_multiple(p, common, n)
  }

  coprime_by_sum(power, n, bezout(power, n).0, bezout(power, n).1)
}
