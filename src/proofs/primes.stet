// Why factors that multiply to a number have all of its exponents.
part of primes

proof fn no_factors(factors: [Factor]) {
  require factors.size == 0
  claim are_factors_of(factors, 1)

  prove every p: Whole { exponent(p.value, 1) == 0 } by { exponents.exponent_of_one(p.value) }
}

proof fn one_more_factor(factors: [Factor], at: Int, product: Int) {
  require 0 <= at < factors.size,
    product > 0,
    are_prime(factors),
    are_factors_of(factors[..at], product)
  require every i in 0..at { factors[i].prime != factors[at].prime }
  claim are_factors_of(
    factors[..at + 1],
    product * Int(factors[at].prime).power(factors[at].exponent),
  )

  (prime, times) = (Int(factors[at].prime), Int(factors[at].exponent))
  next = product * prime.power(times)
  unfold are_factors_of(factors[..at], product)
  prove every p: Whole {
    exponent(p.value, next) == exponent(p.value, product) + if p.value == prime { times } else { 0 }
  } by {
    exponents.exponent_of_product(p.value, product, prime.power(times))
    exponents.exponent_of_power(p.value, prime, times)
  }

  prove every i in 0..at + 1 {
    factors[i].exponent == exponent(Whole { value: factors[i].prime }.value, next)
  }
}
