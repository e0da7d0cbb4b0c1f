// Facts about divisors and squares, for proofs. None of this runs.
import ./whole { Whole }

pub spec fn divides(d: Int, n: Int) -> Bool {
  opaque
  n == d * quotient(n, d)
}

pub spec fn quotient(n: Int, d: Int) -> Int {
  opaque
  if d == 0 { 0 } else { n / d }
}

pub spec fn are_coprime(a: Int, b: Int) -> Bool {
  opaque
  every d: Whole {
    if divides(d.value, a) and divides(d.value, b) { d.value == 1 or d.value == -1 }
  }
}

pub proof fn is_multiple(d: Int, n: Int, times: Int) {
  require n == d * times
  claim divides(d, n), d == 0 or quotient(n, d) == times
}

pub proof fn has_quotient(d: Int, n: Int) {
  require divides(d, n)
  claim n == d * quotient(n, d)
}

// A divisor of a and of b divides n = a·x + b·y.
pub proof fn divides_sum(d: Int, n: Int, a: Int, x: Int, b: Int, y: Int) {
  require divides(d, a), divides(d, b), n == a * x + b * y
  claim divides(d, n)

  is_multiple(d, n, quotient(a, d) * x + quotient(b, d) * y)
}

pub proof fn divides_product(d: Int, n: Int, a: Int, x: Int) {
  require divides(d, a), n == a * x
  claim divides(d, n)
}

pub proof fn divides_multiple(d: Int, middle: Int, n: Int) {
  require divides(d, middle), divides(middle, n)
  claim divides(d, n)
}

// Returns the x and y for which a·x + b·y is the greatest common divisor.
pub spec fn bezout(a: Int, b: Int) -> (Int, Int) {
  opaque

  decreases max(b, -b)

  if b == 0 {
    return (if a < 0 { -1 } else { 1 }, 0)
  }

  (x, y) = bezout(b, a % b)
  (y, x - a / b * y)
}

pub spec fn common_factor(a: Int, b: Int) -> Int {
  opaque
  a * bezout(a, b).0 + b * bezout(a, b).1
}

pub proof fn has_common_factor(a: Int, b: Int) {
  spec common = common_factor(a, b)

  decreases max(b, -b)

  claim common >= 0, divides(common, a), divides(common, b)
  claim common == a * bezout(a, b).0 + b * bezout(a, b).1

  unfold bezout(a, b)
  if b != 0 {
    has_common_factor(b, a % b)
    divides_sum(common, a, b, a / b, a % b, 1)
  }
}

pub proof fn coprime_sum(a: Int, b: Int) {
  require are_coprime(a, b)
  claim a * bezout(a, b).0 + b * bezout(a, b).1 == 1

  has_common_factor(a, b)
}

pub proof fn shares_only_one(a: Int, b: Int, d: Int) {
  claim if are_coprime(a, b) and divides(d, a) and divides(d, b) { d == 1 or d == -1 }
}

pub proof fn coprime_by_sum(a: Int, b: Int, x: Int, y: Int) {
  require a * x + b * y == 1
  claim are_coprime(a, b), are_coprime(b, a)

  prove every d: Whole {
    if divides(d.value, a) and divides(d.value, b) { d.value == 1 or d.value == -1 }
  } by {
    divides_sum(d.value, 1, a, x, b, y)
  }
}

// This is a step of Euclid's algorithm.
pub proof fn coprime_by_remainder(a: Int, b: Int) {
  require b > 0
  claim if are_coprime(b, a % b) { are_coprime(a, b) } by {
    (x, y) = bezout(b, a % b)
    coprime_sum(b, a % b)
    coprime_by_sum(a, b, y, x - a / b * y)
  }
}

pub spec fn is_square(n: Int) -> Bool {
  opaque
  any root: Whole { root.value * root.value == n }
}

// This is rounded down.
pub spec fn square_root(n: Int) -> Int {
  opaque
  if n <= 0 { return 0 }
  below = square_root(n - 1)
  if (below + 1) * (below + 1) <= n { below + 1 } else { below }
}

proof fn square_root_bounds(n: Int) {
  spec root = square_root(n)

  require n >= 0

  claim root >= 0, root * root <= n < (root + 1) * (root + 1)

  if n > 0 { square_root_bounds(n - 1) }
}

pub proof fn smaller_square(a: Int, b: Int) {
  claim if b >= 0 and a * a < b * b { -b < a < b }
}

proof fn root_of_square(n: Int, root: Int) {
  require n == root * root, root >= 0
  claim square_root(n) == root

  square_root_bounds(n)
}

pub proof fn has_square_root(n: Int) {
  require is_square(n)
  claim square_root(n) >= 0, n == square_root(n) * square_root(n)

  prove every root: Whole {
    if root.value * root.value == n { square_root(n) >= 0 and n == square_root(n) * square_root(n) }
  } by {
    root_of_square(n, max(root.value, -root.value))
  }
}

pub proof fn is_square_of(n: Int, root: Int) {
  require n == root * root
  claim is_square(n)

  witness = Whole { value: root }
  prove witness.value * witness.value == n
}

pub spec fn are_congruent(a: Int, b: Int, modulus: Int) -> Bool {
  modulus > 0 and a.floor_mod(modulus) == b.floor_mod(modulus)
}

pub proof fn is_within_quotient(n: Int, factor: Int, limit: Int) {
  require factor > 0, n >= 0, n * factor <= limit
  claim n <= limit / factor
}

pub proof fn divides_by_remainder(d: Int, n: Int) {
  require d > 0
  claim divides(d, n) == (n % d == 0), divides(d, n) == (n.floor_mod(d) == 0)
}

pub proof fn divisor_is_smaller(d: Int, n: Int) {
  require divides(d, n), n > 0, d >= 0
  claim 0 < d <= n, 0 < quotient(n, d) <= n, n == d * quotient(n, d), quotient(n, d) == n / d
}

pub proof fn coprime_to_product(a: Int, b: Int, c: Int) {
  require are_coprime(a, b), are_coprime(a, c)
  claim are_coprime(a, b * c), are_coprime(b * c, a)

  ((x, y), (u, v)) = (bezout(a, b), bezout(a, c))
  coprime_sum(a, b)
  coprime_by_sum(a, b * c, x + b * y * u, y * v)
}

// If m and n share no factor, nor do two numbers that they can both be made from.
pub proof fn coprime_parts(m: Int, n: Int, a: Int, b: Int, for_m: (Int, Int), for_n: (Int, Int)) {
  require are_coprime(m, n), m == a * for_m.0 + b * for_m.1, n == a * for_n.0 + b * for_n.1
  claim are_coprime(a, b), are_coprime(b, a)

  (x, y) = bezout(m, n)
  coprime_sum(m, n)
  coprime_by_sum(a, b, for_m.0 * x + for_n.0 * y, for_m.1 * x + for_n.1 * y)
}

pub proof fn coprime_factors(a: Int, rest_a: Int, b: Int, rest_b: Int) {
  require are_coprime(a * rest_a, b * rest_b)
  claim are_coprime(a, b), are_coprime(b, a)

  coprime_parts(a * rest_a, b * rest_b, a, b, (rest_a, 0), (0, rest_b))
}

// Euclid's lemma.
pub proof fn divides_other_factor(d: Int, a: Int, b: Int) {
  require are_coprime(d, a), divides(d, a * b)
  claim divides(d, b)

  (x, y) = bezout(d, a)
  coprime_sum(d, a)
  divides_sum(d, b, d, x * b, a * b, y)
}

// A fraction has only one form in lowest terms.
pub proof fn same_lowest_terms(a: Int, b: Int, c: Int, d: Int) {
  require b > 0, d > 0, are_coprime(a, b), are_coprime(c, d), a * d == c * b
  claim a == c, b == d

  divides_other_factor(b, a, d)
  divides_other_factor(d, c, b)
}

// This is what `Int.gcd` claims of its result.
pub spec fn is_gcd(common: Int, a: Int, b: Int) -> Bool {
  0 < common <= Int.max_value() and a % common == 0 and b % common == 0 and every d: Int {
    if d > 0 and a % d == 0 and b % d == 0 { common % d == 0 }
  }
}

pub proof fn gcd_leaves_coprime(common: Int, a: Int, b: Int) {
  require is_gcd(common, a, b), 0 < b <= Int.max_value()
  claim are_coprime(a / common, b / common), if are_coprime(a, b) { common == 1 }
  claim a == common * (a / common), b == common * (b / common)

  (x, y) = bezout(a, b)
  greatest = common_factor(a, b)
  has_common_factor(a, b)
  prove common % greatest == 0
  times = common / greatest
  coprime_by_sum(a / common, b / common, x * times, y * times)
  divides_by_remainder(common, b)
}

pub proof fn cancel(factor: Int, a: Int, b: Int) {
  require factor != 0, factor * a == factor * b
  claim a == b
}

pub proof fn coprime_quotients(a: Int, b: Int) {
  spec common = common_factor(a, b)

  require a != 0 or b != 0

  claim common > 0, are_coprime(quotient(a, common), quotient(b, common))
  claim a == common * quotient(a, common), b == common * quotient(b, common)

  (x, y) = bezout(a, b)
  has_common_factor(a, b)
  has_quotient(common, a)
  has_quotient(common, b)
  coprime_by_sum(quotient(a, common), quotient(b, common), x, y)
}

pub proof fn not_both_even(a: Int, b: Int) {
  require are_coprime(a, b)
  claim a % 2 != 0 or b % 2 != 0

  divides_by_remainder(2, a)
}
