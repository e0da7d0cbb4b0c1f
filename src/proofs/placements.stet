// Why the places of a point's primes meet every equation.
part of descent

// These are 2, and the primes that come an odd number of times in the area.
spec fn are_placed(placed: [Factor], area: Int) -> Bool {
  opaque

  claim if result {
    every own in placed { own.exponent % 2 == exponent(own.prime, area) % 2 }
  }

  are_prime(placed)
    and are_distinct(placed)
    and lists(placed, 2)
    and (every own in placed {
      own.exponent % 2 == exponent(own.prime, area) % 2
        and (own.prime == 2 or own.exponent % 2 == 1)
    })
    and (every p: Whole { exponent(p.value, area) % 2 == 0 or lists(placed, p.value) })
}

spec fn Split.suits(self, placed: [Factor]) -> Bool { @is_point() and are_placed(placed, @area) }

spec fn Split.for_ab(self) -> Int {
  opaque
  @large * @small
}

spec fn Split.for_ac(self) -> Int {
  opaque
  @large * (@large - @small)
}

spec fn Split.sets_bit(self, placed: [Factor], bit: Int) -> Bool {
  opaque
  if not (0 <= bit < 2 * placed.size) { return false }
  times = @times(placed[bit / 2].prime)
  (times.a + if bit % 2 == 0 { times.b } else { times.c }) % 2 == 1
}

spec fn Split.low_bits(self, placed: [Factor], count: Int) -> u64 {
  opaque

  claim every bit in 0..64 {
    has_bit(result, bit) == (bit < count < 64 and @sets_bit(placed, bit))
  }

  claim if 0 <= count < 64 { result >> count == 0 }

  if not (0 < count < 64) { return 0 }
  @low_bits(placed, count - 1) | (u64(@sets_bit(placed, count - 1)) <<% (count - 1))
}

spec fn Split.bits(self, placed: [Factor]) -> u64 {
  opaque
  @low_bits(placed, 2 * placed.size)
}

proof fn bits_at(split: Split, placed: [Factor], at: Int) {
  spec times = split.times(placed[at].prime)

  require 0 <= at < placed.size < 32

  claim has_bit(split.bits(placed), 2 * at) == ((times.a + times.b) % 2 == 1)
  claim has_bit(split.bits(placed), 2 * at + 1) == ((times.a + times.c) % 2 == 1)
}

// A prime is in only one of the four numbers, except that 2 can be in the last two.
proof fn prime_has_one_place(split: Split, p: Int) {
  spec times = split.times(p)

  require split.is_point()

  claim (exponent(p, split.area) + times.total()) % 2 == 0
  claim times.a == 0 or times.total() == times.a, times.b == 0 or times.total() == times.b
  claim p == 2 or times.c == 0 or times.d == 0

  Split { large, small, .. } = split
  (difference, sum) = (large - small, large + small)
  divisors.coprime_parts(large, small, large, difference, (1, 0), (1, -1))
  divisors.coprime_parts(large, small, large, sum, (1, 0), (-1, 1))
  divisors.coprime_parts(large, small, small, difference, (1, 1), (1, 0))
  divisors.coprime_parts(large, small, small, sum, (-1, 1), (1, 0))
  if times.c > 0 and times.d > 0 {
    divisors.divides_sum(p, 2 * large, difference, 1, sum, 1)
    exponents.prime_in_product(p, 2, large)
  }
}

proof fn even_two_is_not_in_ab(split: Split, placed: [Factor], at: Int) {
  require split.suits(placed), 0 <= at < placed.size < 32, placed[at].exponent % 2 == 0
  claim not has_bit(split.bits(placed), 2 * at)

  bits_at(split, placed, at)
  prime_has_one_place(split, placed[at].prime)
}

proof fn other_primes_are_even(split: Split, placed: [Factor], p: Whole) {
  spec times = split.times(p.value)

  require split.suits(placed), not lists(placed, p.value)

  claim exponent(p.value, split.area) % 2 == 0,
    times.a % 2 == 0,
    times.b % 2 == 0,
    times.c % 2 == 0,
    times.d % 2 == 0

  prime_has_one_place(split, p.value)
}

// ## Signs

// This is 1 if the number, without its factors of p, isn't a square modulo p.
spec fn sign_of(n: Int, p: Int) -> Int {
  opaque

  decreases max(n, 0)
  claim 0 <= result <= 1, divides(p, n) or result == not_square(n, p)

  if n > 0 and p >= 2 and divides(p, n) { sign_of(n / p, p) } else { not_square(n, p) }
}

proof fn prime_has_no_sign(n: Int, rest: Int, p: Int) {
  require p >= 2, rest > 0, n == p * rest
  claim sign_of(n, p) == sign_of(rest, p), rest < n
}

proof fn sign_of_product(a: Int, b: Int, p: Int) {
  require is_prime(p), p != 2, a > 0, b > 0
  decreases a + b
  claim sign_of(a * b, p) == (sign_of(a, p) + sign_of(b, p)) % 2

  if divides(p, a) {
    divisors.divisor_is_smaller(p, a)
    prime_has_no_sign(a, a / p, p)
    sign_of_product(a / p, b, p)
    return
  }

  if divides(p, b) {
    prime_has_no_sign(a * b, a * (b / p), p)
    sign_of_product(a, b / p, p)
    return
  }

  euler.signs_add_up(a, b, p)
}

spec fn sign_by_primes(n: Int, p: Int, placed: [Factor], count: Int) -> Int {
  opaque

  claim 0 <= result <= 1, if count == 0 { result == 0 }

  if not (0 < count <= placed.size) { return 0 }
  last = placed[count - 1].prime
  counts = last != p and exponent(last, n) % 2 == 1
  (sign_by_primes(n, p, placed, count - 1) + if counts { not_square(last, p) } else { 0 }) % 2
}

spec fn adds_sign(n: Int, p: Int, placed: [Factor], at: Int, counts: Bool, sign: Int) -> Bool {
  sign_by_primes(n, p, placed, at + 1)
    == (sign_by_primes(n, p, placed, at) + if counts { sign } else { 0 }) % 2
}

proof fn one_more_sign(n: Int, p: Int, placed: [Factor], at: Int, sign: Int) {
  require 0 <= at < placed.size,
    sign == if placed[at].prime == p { 0 } else { not_square(placed[at].prime, p) }
  claim adds_sign(n, p, placed, at, exponent(placed[at].prime, n) % 2 == 1, sign)
}

spec fn Split.adds_signs(self, p: Int, placed: [Factor], at: Int, sign: Int) -> Bool {
  adds_sign(@for_ab(), p, placed, at, has_bit(@bits(placed), 2 * at), sign)
    and adds_sign(@for_ac(), p, placed, at, has_bit(@bits(placed), 2 * at + 1), sign)
    and 0 <= at < placed.size
    and adds_sign(@area, p, placed, at, exponent(placed[at].prime, @area) % 2 == 1, sign)
}

proof fn exponents_of_products(split: Split, p: Int) {
  spec times = split.times(p)

  require 0 < split.small < split.large

  claim exponent(p, split.for_ab()) == times.a + times.b,
    exponent(p, split.for_ac()) == times.a + times.c

  exponents.exponent_of_product(p, split.large, split.small)
  exponents.exponent_of_product(p, split.large, split.large - split.small)
}

proof fn bits_add_signs(split: Split, p: Int, placed: [Factor], at: Int, sign: Int) {
  require split.is_point(), 0 <= at < placed.size < 32
  require sign == if placed[at].prime == p { 0 } else { not_square(placed[at].prime, p) }
  claim split.adds_signs(p, placed, at, sign)

  bits_at(split, placed, at)
  exponents_of_products(split, placed[at].prime)
  one_more_sign(split.area, p, placed, at, sign)
}

// The number `rest` has the first primes as often as n does, and all the others evenly often.
proof fn sign_is_by_primes(n: Int, rest: Int, p: Int, placed: [Factor], count: Int) {
  require is_prime(p),
    p != 2,
    rest > 0,
    are_prime(placed),
    are_distinct(placed),
    0 <= count <= placed.size
  require every i in 0..count {
    exponent(placed[i].prime, rest) == exponent(placed[i].prime, n)
  }

  require every q: Whole {
    exponent(q.value, rest) % 2 == 0 or lists(placed[..count], q.value)
  }

  decreases count
  claim sign_of(rest, p) == sign_by_primes(n, p, placed, count)

  if count == 0 {
    exponents.square_by_exponents(rest)
    divisors.has_square_root(rest)
    sign_of_product(divisors.square_root(rest), divisors.square_root(rest), p)
    return
  }

  last = Int(placed[count - 1].prime)
  if exponent(last, rest) % 2 == 0 {
    sign_is_by_primes(n, rest, p, placed, count - 1)
    return
  }

  next = rest * last
  prove every q: Whole {
    exponent(q.value, next) == exponent(q.value, rest) + Int(q.value == last)
  } by {
    exponents.exponent_of_product(q.value, rest, last)
    exponents.exponent_of_prime(q.value, last)
  }

  sign_is_by_primes(n, next, p, placed, count - 1)
  sign_of_product(rest, last, p)
  sign_of_prime(last, p)
}

proof fn sign_of_prime(prime: Int, p: Int) {
  require is_prime(prime), is_prime(p), p != 2
  claim sign_of(prime, p) == if prime == p { 0 } else { not_square(prime, p) }

  sign_of_product(1, 1, p)
}

// ## The equations

spec fn Split.meets_equations(self, placed: [Factor], at: Int) -> Bool {
  if not (0 <= at < placed.size) { return false }
  (p, bits) = (placed[at].prime, @bits(placed))
  are_balanced(
    (
      sign_by_primes(@for_ab(), p, placed, placed.size),
      sign_by_primes(@for_ac(), p, placed, placed.size),
    ),
    (has_bit(bits, 2 * at), has_bit(bits, 2 * at + 1)),
    sign_by_primes(@area, p, placed, placed.size),
    p,
  )
}

spec fn are_balanced(signs: (Int, Int), place: (Bool, Bool), rest_of_area: Int, p: Int) -> Bool {
  (minus_one, two) = (not_square(-1, p), not_square(2, p))
  plus(plus(signs.0, place.0, (rest_of_area + minus_one) % 2), place.1, minus_one) == minus_one
    and plus(plus(signs.1, place.0, two), place.1, rest_of_area) == two
}

spec fn plus(sum: Int, counts: Bool, sign: Int) -> Int {
  (sum + if counts { sign } else { 0 }) % 2
}

// Modulo p, n is the factor times the other number.
proof fn sign_of_multiple(n: Int, factor: Int, other: Int, multiple: Int, p: Int) {
  require is_prime(p),
    p != 2,
    divides(p, multiple),
    not divides(p, other),
    factor == 1 or factor == -1 or factor == 2
  require n - factor * other == multiple or n - factor * other == -multiple
  claim sign_of(n, p) == plus(sign_of(other, p), factor != 1, not_square(factor, p))

  euler.same_sign(n, factor * other, p)
  euler.signs_add_up(factor, other, p)
}

proof fn signs_are_balanced(split: Split, p: Int) {
  spec times = split.times(p)
  spec (large, small) = (split.large, split.small)
  spec (a, b, c, d) =
    (sign_of(large, p), sign_of(small, p), sign_of(large - small, p), sign_of(large + small, p))

  require split.is_point(), is_prime(p), p != 2, exponent(p, split.area) % 2 == 1

  claim are_balanced(
    ((a + b) % 2, (a + c) % 2),
    ((times.a + times.b) % 2 == 1, (times.a + times.c) % 2 == 1),
    (a + b + c + d) % 2,
    p,
  )

  (difference, sum) = (large - small, large + small)
  prime_has_one_place(split, p)
  exponents.has_exponent(p, large)
  exponents.has_exponent(p, small)
  exponents.has_exponent(p, difference)
  exponents.has_exponent(p, sum)

  // Whichever of the four the prime divides, the other three are then 1, −1 or 2 times each other.
  if times.a > 0 {
    sign_of_multiple(difference, -1, small, large, p)
    sign_of_multiple(sum, 1, small, large, p)
    return
  }

  if times.b > 0 {
    sign_of_multiple(difference, 1, large, small, p)
    sign_of_multiple(sum, 1, large, small, p)
    return
  }

  if times.c > 0 {
    sign_of_multiple(small, 1, large, difference, p)
    sign_of_multiple(sum, 2, large, difference, p)
    return
  }

  sign_of_multiple(small, -1, large, sum, p)
  sign_of_multiple(difference, 2, large, sum, p)
}

pub spec fn Split.product(self) -> Int {
  (@large * @small) * ((@large - @small) * (@large + @small))
}

pub proof fn exponent_of_all(split: Split, p: Int) {
  require split.area > 0, 0 < split.small < split.large
  claim exponent(p, split.area * split.product())
      == exponent(p, split.area) + split.times(p).total(),
    split.product() > 0

  Split { large, small, .. } = split
  exponents.exponent_of_product(p, large - small, large + small)
  exponents.exponent_of_product(p, large * small, (large - small) * (large + small))
}

proof fn sign_of_area(split: Split, p: Int) {
  spec (large, small) = (split.large, split.small)

  require split.is_point(), is_prime(p), p != 2

  claim sign_of(split.area, p)
    == (
      sign_of(large, p) + sign_of(small, p) + sign_of(large - small, p) + sign_of(large + small, p)
    ) % 2

  whole = split.area * split.product()
  prove sign_of(whole, p) == 0 by {
    prove every q: Whole { exponent(q.value, whole) % 2 == 0 } by {
      exponent_of_all(split, q.value)
    }

    sign_is_by_primes(whole, whole, p, [], 0)
  }

  sign_of_product(large, small, p)
  sign_of_product(large - small, large + small, p)
  sign_of_product(large * small, (large - small) * (large + small), p)
  sign_of_product(split.area, split.product(), p)
}

proof fn equations_are_met(split: Split, placed: [Factor], at: Int) {
  require split.suits(placed), 0 <= at < placed.size < 32, placed[at].prime != 2
  claim split.meets_equations(placed, at)

  (p, ab, ac) = (placed[at].prime, split.for_ab(), split.for_ac())

  prove every q: Whole {
    if not lists(placed, q.value) {
      exponent(q.value, split.area) % 2 == 0
        and exponent(q.value, ab) % 2 == 0
        and exponent(q.value, ac) % 2 == 0
    }
  } by {
    other_primes_are_even(split, placed, q)
    exponents_of_products(split, q.value)
  }

  sign_is_by_primes(split.area, split.area, p, placed, placed.size)
  sign_is_by_primes(ab, ab, p, placed, placed.size)
  sign_is_by_primes(ac, ac, p, placed, placed.size)
  sign_of_product(split.large, split.small, p)
  sign_of_product(split.large, split.large - split.small, p)
  sign_of_area(split, p)
  signs_are_balanced(split, p)
  bits_at(split, placed, at)
}
