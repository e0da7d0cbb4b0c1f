type Medium = Int where 1 <= it <= 3_000_000_000

fn pairs(n: Positive) -> List<(Int, Int)> {
  factor(n).map(found => (Int(found.prime), Int(found.exponent)))
}

fn has_no_divisor(n: Int) -> Bool {
  for trial in 2..=n.isqrt() {
    if n % trial == 0 { return false }
  }

  n > 1
}

test pairs {
  1                         => []
  360                       => [(2, 3), (3, 2), (5, 1)]
  1_018_081                 => [(1009, 2)]
  1_027_243_729             => [(1009, 3)]
  9_223_372_036_854_775_783 => [(9_223_372_036_854_775_783, 1)]
  9_223_371_994_482_243_049 => [(3_037_000_493, 2)]
  9_223_371_873_002_223_329 => [(3_037_000_453, 1), (3_037_000_493, 1)]
  3_825_123_056_546_413_051 => [(149_491, 1), (747_451, 1), (34_233_211, 1)]
  Int.max_value()           => [(7, 2), (73, 1), (127, 1), (337, 1), (92_737, 1), (649_657, 1)]
}

test "the factors are primes, in order, and multiply to the number" (a: Medium, b: Medium) {
  var product = 1, last = 1
  for found in factor(a * b) {
    expect found.prime > last and has_no_divisor(found.prime)
    last = found.prime
    product *= last.pow(found.exponent)
  }

  expect product == a * b
}

test "an inverse undoes a multiplication" (n: Positive, modulus: Positive) {
  if n.gcd(modulus) > 1 { return }
  expect mul_mod(n % modulus, inverse_mod(n, modulus), modulus) == 1 % modulus
}

test "it finds the square roots that trying every remainder finds" {
  (prime, modulus) =
    each((2, 2), (2, 4), (2, 8), (2, 128), (3, 3), (3, 243), (5, 125), (17, 289), (97, 97))
  for n in 1..modulus {
    if n % prime == 0 { continue }
    expect square_roots_mod(n, prime, modulus).sorted()
      == List.filled_by(modulus, root => root).filter(root => root * root % modulus == n)
  }
}

test "it finds square roots modulo the largest powers" (root: Positive) {
  (prime, exponent) = each((2, 62), (3, 39), (3_037_000_493, 2), (4_179_340_454_199_820_289, 1))
  if root % prime == 0 { return }
  modulus = prime.pow(exponent)
  n = mul_mod(root % modulus, root % modulus, modulus)
  expect square_roots_mod(n, prime, modulus).has(root % modulus)
}

// The proof that no point is missed takes it as given that the factors are primes. These are the
// least numbers that pass the Miller-Rabin test for the first 2, 3, 5, 6, 8 and 11 witnesses.
test "a number that fools the first witnesses isn't taken for a prime" {
  n = each(
    1_373_653,
    25_326_001,
    2_152_302_898_747,
    3_474_749_660_383,
    341_550_071_728_321,
    3_825_123_056_546_413_051,
  )
  expect factor(n).size > 1 and factor(n).all(found => has_no_divisor(found.prime))
}

test "nor is one near where trying divisors ends" {
  for n in 970_000..1_040_000 { expect factor(n).all(found => has_no_divisor(found.prime)) }
}
