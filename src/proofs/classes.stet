// Why each point's class is made, and isn't dropped.
part of descent

spec fn Class.times(self, p: Int) -> Times {
  Times {
    a: exponent(p, @conic.a),
    b: exponent(p, @conic.b),
    c: exponent(p, @conic.c),
    d: exponent(p, @d),
  }
}

spec fn Times.odd(self) -> Times { Times { a: @a % 2, b: @b % 2, c: @c % 2, d: @d % 2 } }

spec fn Times.plus(self, place: Place, times: Int) -> Times {
  Times {
    a: @a + if place is :in_a { times } else { 0 },
    b: @b + if place is :in_b { times } else { 0 },
    c: @c + if place is :in_c { times } else { 0 },
    d: @d + if place is :in_d { times } else { 0 },
  }
}

// How many times the point's class has a prime.
spec fn Split.in_class(self, p: Int) -> Times {
  Times { ..@times(p).odd(), a: min(@times(p).a, exponent(p, @area)) }
}

spec fn have_distinct_primes(powers: [PrimePower]) -> Bool {
  every j in 0..powers.size {
    every i in 0..j { powers[i].prime != powers[j].prime }
  }
}

spec fn Class.is_sound(self) -> Bool {
  opaque

  claim if result {
    @conic.a > 0 and @conic.b > 0 and @conic.c > 0 and @d > 0 and @conic.has_its_powers()
  }

  @conic.a > 0
    and @conic.b > 0
    and @conic.c > 0
    and @d > 0
    and @conic.has_its_powers()
    and have_distinct_primes(@conic.powers)
}

spec fn Class.is_for(self, split: Split) -> Bool {
  opaque

  claim if result { @is_sound() }

  @is_sound() and every p: Whole { @times(p.value) == split.in_class(p.value) }
}

// It has the point's square factors of just these primes.
spec fn Class.is_partly_for(self, split: Split, done: [Factor]) -> Bool {
  opaque

  claim if result { @is_sound() }

  @is_sound() and every p: Whole {
    @times(p.value)
      == if lists(done, p.value) { split.in_class(p.value) } else { split.times(p.value).odd() }
  }
}

spec fn Class.has_placed(self, split: Split, placed: [Factor], count: Int) -> Bool {
  opaque

  claim if result { @is_sound() }

  @is_sound() and 0 <= count <= placed.size and every p: Whole {
    @times(p.value)
      == if lists(placed[..count], p.value) { split.times(p.value).odd() } else { Times {} }
  }
}

spec fn has_class(all: [Class], split: Split) -> Bool {
  any class in all { class.is_for(split) }
}

spec fn has_partial_class(all: [Class], split: Split, done: [Factor]) -> Bool {
  any class in all { class.is_partly_for(split, done) }
}

spec fn Split.has_bits(self, placed: [Factor], bits: u64) -> Bool {
  @suits(placed) and @bits(placed) == bits
}

spec fn Place.is_in_ab(self) -> Bool { self is :in_a | :in_b }
spec fn Place.is_in_ac(self) -> Bool { self is :in_a | :in_c }

// ## Placing one power

spec fn Class.follows(self, before: Class, place: Place, prime: Int, times: Int) -> Bool {
  opaque

  claim if result and before.is_sound() and is_prime(prime) { @is_sound() }

  not (before.is_sound() and is_prime(prime))
    or (@is_sound() and every p: Whole {
      @times(p.value) == before.times(p.value).plus(place, if p.value == prime { times } else { 0 })
    })
}

spec fn are_multiplied(before: [PrimePower], after: [PrimePower], prime: Int, value: Int) -> Bool {
  opaque
  is_new = every power in before { power.prime != prime }
  not have_distinct_primes(before)
    or (after.size == before.size + Int(is_new)
      and (not is_new or (after[before.size].prime == prime and after[before.size].value == value))
      and every i, power in before {
        after[i].prime == power.prime
          and after[i].value == if power.prime == prime { power.value * value } else { power.value }
      })
}

proof fn power_is_multiplied(own: Int, before: Int, after: Int, prime: Int, times: Int) {
  require is_prime(prime), times > 0, own == prime, before == 1 or is_power_of(prime, before)
  require after == before * prime.power(times), before > 0
  claim is_power_of(own, after), exponent(own, after) == exponent(own, before) + times

  prove every p: Whole {
    exponent(p.value, after) == if p.value == prime { exponent(prime, before) + times } else { 0 }
  } by {
    exponents.exponent_of_product(p.value, before, prime.power(times))
    exponents.exponent_of_power(p.value, prime, times)
  }
}

proof fn powers_stay_right(before: Conic, after: Conic, prime: Int, times: Int) {
  require is_prime(prime), times > 0, before.has_its_powers(), have_distinct_primes(before.powers)
  require are_multiplied(before.powers, after.powers, prime, prime.power(times))
  require every p: Whole {
    after.exponent(p.value) == before.exponent(p.value) + if p.value == prime { times } else { 0 }
  }

  claim after.has_its_powers(), have_distinct_primes(after.powers)

  prove every i, power in after.powers {
    is_power_of(power.prime, power.value)
      and exponent(power.prime, power.value) == after.exponent(power.prime)
  } by {
    if i == before.powers.size {
      exponents.exponent_of_one(prime)
      power_is_multiplied(power.prime, 1, power.value, prime, times)
    }

    if i < before.powers.size and power.prime == prime {
      power_is_multiplied(power.prime, before.powers[i].value, power.value, prime, times)
    }
  }
}

proof fn placing_follows(before: Class, after: Class, place: Place, prime: Int, times: Int) {
  spec value = prime.power(times)

  require times > 0
  require after.conic.a == if place is :in_a { before.conic.a * value } else { before.conic.a }
  require after.conic.b == if place is :in_b { before.conic.b * value } else { before.conic.b }
  require after.conic.c == if place is :in_c { before.conic.c * value } else { before.conic.c }
  require after.d == if place is :in_d { before.d * value } else { before.d }
  require if place is :in_d {
    after.conic.powers == before.conic.powers
  } else {
    are_multiplied(before.conic.powers, after.conic.powers, prime, value)
  }

  claim after.follows(before, place, prime, times)

  if not (before.is_sound() and is_prime(prime)) { return }

  prove every p: Whole {
    after.times(p.value)
      == before.times(p.value).plus(place, if p.value == prime { times } else { 0 })
  } by {
    exponents.exponent_of_power(p.value, prime, times)
    exponents.exponent_of_product(p.value, before.conic.a, value)
    exponents.exponent_of_product(p.value, before.conic.b, value)
    exponents.exponent_of_product(p.value, before.conic.c, value)
    exponents.exponent_of_product(p.value, before.d, value)
  }

  if place is not :in_d { powers_stay_right(before.conic, after.conic, prime, times) }
}

// ## The placed primes

proof fn nothing_is_placed(class: Class, placed: [Factor]) {
  require class.conic.a == 1,
    class.conic.b == 1,
    class.conic.c == 1,
    class.d == 1,
    class.conic.powers.size == 0
  claim every split: Split { class.has_placed(split, placed, 0) }
}

proof fn one_more_listed(factors: [Factor], at: Int, p: Int) {
  require 0 <= at < factors.size, are_distinct(factors)
  claim lists(factors[..at + 1], p) == (lists(factors[..at], p) or p == factors[at].prime)
  claim not lists(factors[..at], factors[at].prime)
}

proof fn one_more_is_placed(
  before: Class,
  middle: Class,
  after: Class,
  split: Split,
  placed: [Factor],
  at: Int,
  place: Place,
) {
  spec own = placed[at]

  require split.suits(placed),
    0 <= at < placed.size < 32,
    before.has_placed(split, placed, at),
    is_prime(own.prime)
  require place.is_in_ab() == has_bit(split.bits(placed), 2 * at),
    place.is_in_ac() == has_bit(split.bits(placed), 2 * at + 1)
  require if own.exponent % 2 == 0 and place is not :in_d {
    middle.follows(before, :in_d, own.prime, 1)
  } else {
    middle == before
  }

  require if own.exponent % 2 == 1 or place is not :in_d {
    after.follows(middle, place, own.prime, 1)
  } else {
    after == middle
  }

  claim after.has_placed(split, placed, at + 1)

  (first, second) = (
    Int(own.exponent % 2 == 0 and place is not :in_d),
    Int(own.exponent % 2 == 1 or place is not :in_d),
  )
  prove split.times(own.prime).odd() == Times {}.plus(:in_d, first).plus(place, second) by {
    bits_at(split, placed, at)
    prime_has_one_place(split, own.prime)
  }

  prove every p: Whole {
    after.times(p.value)
      == if lists(placed[..at + 1], p.value) { split.times(p.value).odd() } else { Times {} }
  } by {
    one_more_listed(placed, at, p.value)
    if first == 1 { follows_at(before, middle, :in_d, own.prime, 1, p) }
  }
}

proof fn follows_at(before: Class, after: Class, place: Place, prime: Int, times: Int, p: Whole) {
  require after.follows(before, place, prime, times), before.is_sound(), is_prime(prime)
  claim after.times(p.value)
    == before.times(p.value).plus(place, if p.value == prime { times } else { 0 })
}

proof fn all_are_placed(class: Class, split: Split, placed: [Factor]) {
  require split.suits(placed), class.has_placed(split, placed, placed.size)
  claim class.is_partly_for(split, [])

  prove every p: Whole { class.times(p.value) == split.times(p.value).odd() } by {
    if not lists(placed, p.value) { other_primes_are_even(split, placed, p) }
  }
}

// ## The square factors

spec fn Class.has_squares(self, more: [Class], own: Factor) -> Bool {
  (@conic.b * @conic.c * @d) % own.prime == 0
    or (more.size == own.exponent / 2
      and every i, next in more { next.follows(self, :in_a, own.prime, 2 * i + 2) })
}

proof fn partly_at(class: Class, split: Split, done: [Factor], p: Whole) {
  require class.is_partly_for(split, done)
  claim class.times(p.value)
    == if lists(done, p.value) { split.in_class(p.value) } else { split.times(p.value).odd() }
}

proof fn is_not_in_product(b: Int, c: Int, d: Int, p: Int) {
  require is_prime(p),
    b > 0,
    c > 0,
    d > 0,
    exponent(p, b) == 0,
    exponent(p, c) == 0,
    exponent(p, d) == 0
  claim (b * c * d) % p != 0

  exponents.exponent_of_product(p, b, c)
  exponents.exponent_of_product(p, b * c, d)
}

proof fn one_more_square(class: Class, more: [Class], split: Split, factors: [Factor], at: Int) {
  require 0 <= at < factors.size, split.is_point(), are_factors_of(factors, split.area)
  require class.is_partly_for(split, factors[..at]), class.has_squares(more, factors[at])
  claim class.is_partly_for(split, factors[..at + 1])
    or has_partial_class(more, split, factors[..at + 1])

  prime = factors[at].prime
  prove is_prime(prime)
      and are_distinct(factors)
      and factors[at].exponent == exponent(prime, split.area) by {
    unfold are_factors_of(factors, split.area)
  }

  half = split.in_class(prime).a / 2
  prime_has_one_place(split, prime)
  prove split.in_class(prime) == split.times(prime).odd().plus(:in_a, 2 * half)
  one_more_listed(factors, at, prime)
  partly_at(class, split, factors[..at], Whole { value: prime })
  if half > 0 {
    is_not_in_product(class.conic.b, class.conic.c, class.d, prime)
  }

  next = if half == 0 { class } else { more[half - 1] }
  prove half == 0 or next.follows(class, :in_a, prime, 2 * half)
  prove every p: Whole {
    next.times(p.value)
      == if lists(factors[..at + 1], p.value) {
        split.in_class(p.value)
      } else {
        split.times(p.value).odd()
      }
  }
}

proof fn no_factor_is_left(class: Class, split: Split, factors: [Factor]) {
  require split.is_point(), are_factors_of(factors, split.area), class.is_partly_for(split, factors)
  claim class.is_for(split)

  prove every p: Whole { class.times(p.value) == split.in_class(p.value) } by {
    prime_has_one_place(split, p.value)
  }
}

// ## The point's roots

pub spec fn Class.roots(self, split: Split) -> Roots {
  opaque
  Roots {
    root: square_root(split.large / max(@conic.a, 1)),
    y: square_root(split.small / max(@conic.b, 1)),
    z: square_root((split.large - split.small) / max(@conic.c, 1)),
    w: square_root((split.large + split.small) / max(@d, 1)),
  }
}

proof fn roots_solve(class: Class, split: Split) {
  spec roots = class.roots(split)

  require split.is_point(), class.is_for(split)

  claim class.is_solved_by(roots)
  claim split.large == class.conic.a * roots.root * roots.root,
    split.small == class.conic.b * roots.y * roots.y
  claim split.large + split.small == class.d * roots.w * roots.w

  unfold class.is_for(split)
  prove every p: Whole {
    (exponent(p.value, split.large) - exponent(p.value, class.conic.a)) % 2 == 0
  } by {
    prime_has_one_place(split, p.value)
  }

  exponents.square_times_by_exponents(class.conic.a, split.large)
  exponents.square_times_by_exponents(class.conic.b, split.small)
  exponents.square_times_by_exponents(class.conic.c, split.large - split.small)
  exponents.square_times_by_exponents(class.d, split.large + split.small)
}

proof fn class_has_target(class: Class, wanted: Wanted, area: Int, limit: Int) {
  require wanted.is_within(area, limit), class.is_for(wanted.split)
  claim class.has(class.target(wanted), area, limit)

  (split, a, root) = (wanted.split, class.conic.a, class.roots(wanted.split).root)
  roots_solve(class, split)
  prove area % a == 0 and are_coprime(area / a, root) by {
    exponents.divides_by_exponents(a, area)
    divisors.divisor_is_smaller(a, area)
    prove every p: Whole {
      exponent(p.value, area / a) == 0 or exponent(p.value, root) == 0
    } by {
      exponents.exponent_of_divisor(p.value, a, area)
      exponents.exponent_of_product(p.value, a * root, root)
    }

    exponents.coprime_by_exponents(area / a, root)
  }
}

proof fn reach_changes_nothing(class: Class, kept: Class, wanted: Wanted, area: Int, limit: Int) {
  spec target = class.target(wanted)

  require kept.conic == class.conic, kept.d == class.d, class.has(target, area, limit)
  require class.conic.has_its_powers(), kept.reach.covers(target.roots.root, target.roots.y)

  claim kept.reaches(wanted, area, limit)

  prove kept.roots(wanted.split) == target.roots
  unfold class.is_solved_by(target.roots)
  unfold kept.has(target, area, limit)
  unfold kept.is_solved_by(target.roots)
}

// ## The remainders by 16, and by square factors

spec fn square_remainder(n: Int) -> Int {
  opaque
  (n * n).floor_mod(16)
}

spec fn Roots.squares(self) -> Roots {
  Roots {
    root: square_remainder(@root),
    y: square_remainder(@y),
    z: square_remainder(@z),
    w: square_remainder(@w),
  }
}

spec fn fits_a_square(n: Int, times: Int) -> Bool {
  opaque
  n % 16 == 0 or (n - times) % 16 == 0 or (n - 4 * times) % 16 == 0 or (n - 9 * times) % 16 == 0
}

spec fn fit_sixteen(a: Int, b: Int, c: Int, d: Int, squares: Roots) -> Bool {
  opaque
  (large, small) = (a * squares.root, b * squares.y)
  squares.root is 0 | 1 | 4 | 9
    and squares.y is 0 | 1 | 4 | 9
    and (large % 2 != 0 or small % 2 != 0)
    and fits_a_square(large - small, c)
    and fits_a_square(large + small, d)
}

proof fn term_has_remainder(factor: Int, root: Int) {
  require factor > 0
  claim square_remainder(root) is 0 | 1 | 4 | 9
  claim (factor % 16 * square_remainder(root) - factor * root * root) % 16 == 0

  low = root.floor_mod(16)
  prove low * low % 16 is 0 | 1 | 4 | 9
}

proof fn square_fits(n: Int, times: Int, square: Int) {
  require square is 0 | 1 | 4 | 9, (n - times * square) % 16 == 0
  claim fits_a_square(n, times)
}

proof fn squares_fit_sixteen(class: Class, roots: Roots) {
  spec (a, b, c, d) = (class.conic.a, class.conic.b, class.conic.c, class.d)
  spec squares = roots.squares()

  require class.is_solved_by(roots)

  claim fit_sixteen(a % 16, b % 16, c % 16, d % 16, squares)

  (large, small) = (a % 16 * squares.root, b % 16 * squares.y)
  unfold class.is_solved_by(roots)
  term_has_remainder(a, roots.root)
  term_has_remainder(b, roots.y)
  term_has_remainder(c, roots.z)
  term_has_remainder(d, roots.w)
  divisors.not_both_even(a * roots.root * roots.root, b * roots.y * roots.y)
  square_fits(large - small, c % 16, squares.z)
  square_fits(large + small, d % 16, squares.w)
}

spec fn Class.suits_square(self, prime: Positive) -> Bool {
  opaque
  not_square(@conic.b * @d % prime, prime) == 0
}

proof fn higher_power_is_in_a(class: Class, split: Split, power: PrimePower) {
  require split.is_point(),
    class.is_for(split),
    class.conic.powers.has(power),
    power.value != power.prime
  claim split.times(power.prime).a > 0, is_prime(power.prime)

  prime = power.prime
  prove is_power_of(prime, power.value)
    and exponent(prime, power.value) == class.conic.exponent(prime)

  prime_has_one_place(split, prime)
  exponents.has_one_prime(prime, power.value, prime)
  if exponent(prime, power.value) == 1 { exponents.divides_by_exponents(power.value, prime) }
}

proof fn square_factor_suits(class: Class, split: Split, power: PrimePower) {
  require split.is_point(), class.is_for(split), class.conic.powers.has(power)
  claim power.value == power.prime or class.suits_square(power.prime)

  if power.value == power.prime { return }

  (p, b, d) = (power.prime, class.conic.b, class.d)
  Roots { y, w, .. } = class.roots(split)
  higher_power_is_in_a(class, split, power)
  exponents.has_exponent(p, split.large)
  roots_solve(class, split)
  exponents.prime_in_product(p, b * y, y)
  euler.square_passes(b * d % p, b * y, w, p)
}
