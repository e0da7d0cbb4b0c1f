// Why each solution, with the right signs, is in one of the lattices that are tried.
part of conic

spec fn Congruence.holds(self, u: Vector) -> Bool {
  opaque
  divides(@power.value, @weights.x * u.x + @weights.y * u.y + @weights.z * u.z)
}

// Wherever the congruence holds, the product with the solution is a multiple of the modulus.
spec fn Conic.serves(self, congruence: Congruence, modulus: Int, v: Solution) -> Bool {
  opaque
  every u: Vector {
    if congruence.holds(u) { divides(modulus, @product(v, u)) }
  }
}

spec fn Conic.all_serve(self, chosen: [Congruence], v: Solution) -> Bool {
  chosen.size <= @powers.size
    and every at, congruence in chosen { @serves(congruence, @powers[at].value, v) }
}

spec fn Conic.any_serves(self, choice: [Congruence], at: Int, v: Solution) -> Bool {
  0 <= at < @powers.size and any congruence in choice { @serves(congruence, @powers[at].value, v) }
}

spec fn Conic.can_serve(self, choices: [List<Congruence>], v: Solution) -> Bool {
  @has_its_powers()
    and @is_solved_by(v)
    and every at, choice in choices { @any_serves(choice, at, v) }
}

spec fn Solution.mirrors(self, v: Solution) -> Bool {
  size(@x) == size(v.x) and size(@y) == size(v.y) and size(@z) == size(v.z)
}

spec fn Conic.axis(self, prime: Positive) -> Int {
  opaque

  claim 0 <= result < 3

  if @a % prime == 0 { 0 } else if @b % prime == 0 { 1 } else { 2 }
}

// The two of three numbers that aren't on an axis.
spec fn others(axis: Int, x: Int, y: Int, z: Int) -> (Int, Int) {
  if axis == 0 { (y, z) } else if axis == 1 { (x, z) } else { (x, y) }
}

// Modulo one coefficient, the conic is the sum of two squares times these.
spec fn Conic.others(self, axis: Int) -> (Int, Int) {
  if axis == 0 { (@b, @c) } else if axis == 1 { (@a, -@c) } else { (@a, -@b) }
}

spec fn Conic.square_for(self, power: PrimePower) -> Int {
  (j, k) = @others(@axis(power.prime))
  (-j * k).floor_mod(power.value)
}

spec fn Conic.is_congruence(self, congruence: Congruence, power: PrimePower, root: Int) -> Bool {
  opaque
  axis = @axis(power.prime)
  Vector { x, y, z } = congruence.weights
  congruence.power == power
    and others(axis, x, y, z) == (@others(axis).0, root)
    and [x, y, z][axis] == 0
}

spec fn Conic.has_root(self, choice: [Congruence], power: PrimePower, root: Int) -> Bool {
  any congruence in choice { @is_congruence(congruence, power, root) }
}

spec fn Conic.is_choice(self, choice: [Congruence], power: PrimePower, is_fixed: Bool) -> Bool {
  opaque
  every root: Int {
    if is_root_mod(root, @square_for(power), power.prime, power.value) {
      @has_root(choice, power, root) or (is_fixed and @has_root(choice, power, power.value - root))
    }
  }
}

spec fn Conic.are_choices(self, choices: [List<Congruence>], first: Int, second: Int) -> Bool {
  choices.size <= @powers.size
    and every at, choice in choices { @is_choice(choice, @powers[at], at == first or at == second) }
}

// ## One prime power

proof fn terms_are_coprime(conic: Conic, v: Solution) {
  spec (x, y, z) = (conic.a * v.x * v.x, conic.b * v.y * v.y, conic.c * v.z * v.z)

  require conic.is_solved_by(v)

  claim are_coprime(x, y), are_coprime(x, z), are_coprime(y, z), x == y + z
  claim conic.a > 0, conic.b > 0, conic.c > 0

  divisors.coprime_parts(x, y, x, z, (1, 0), (1, -1))
  divisors.coprime_parts(x, y, y, z, (1, 1), (1, 0))
}

proof fn prime_is_in_one(conic: Conic, v: Solution, p: Int) {
  spec (a, b, c) = (conic.a, conic.b, conic.c)

  require conic.is_solved_by(v)

  claim conic.exponent(p) == max(exponent(p, a), max(exponent(p, b), exponent(p, c)))
  claim conic.exponent(p) == exponent(p, a * b * c), a * b * c > 0

  terms_are_coprime(conic, v)
  divisors.coprime_factors(a, v.x * v.x, b, v.y * v.y)
  divisors.coprime_factors(a, v.x * v.x, c, v.z * v.z)
  divisors.coprime_factors(b, v.y * v.y, c, v.z * v.z)
  exponents.exponents_of_coprime(p, a, b)
  exponents.exponent_of_product(p, a * b, c)
}

proof fn power_divides_coefficient(conic: Conic, v: Solution, power: PrimePower) {
  spec axis = conic.axis(power.prime)
  spec coefficient = if axis == 0 { conic.a } else if axis == 1 { conic.b } else { conic.c }

  require conic.has_its_powers(), conic.is_solved_by(v), conic.powers.has(power)

  claim divides(power.value, coefficient), is_power_of(power.prime, power.value)

  prime_is_in_one(conic, v, power.prime)
  exponents.has_one_prime(power.prime, power.value, power.prime)
  exponents.has_exponent(power.prime, conic.a)
  exponents.has_exponent(power.prime, conic.b)

  exponents.divides_by_exponents(power.value, coefficient)
}

proof fn two_terms_are_left(conic: Conic, v: Solution, power: PrimePower) {
  spec axis = conic.axis(power.prime)
  spec (j, k) = (conic.others(axis).0, conic.others(axis).1)
  spec (s, t) = (others(axis, v.x, v.y, v.z).0, others(axis, v.x, v.y, v.z).1)

  require conic.has_its_powers(), conic.is_solved_by(v), conic.powers.has(power)

  claim divides(power.value, j * s * s + k * t * t), are_coprime(j * s * s, k * t * t)
  claim is_power_of(power.prime, power.value)

  terms_are_coprime(conic, v)
  power_divides_coefficient(conic, v, power)
  sum = j * s * s + k * t * t
  if axis == 0 {
    divisors.divides_product(power.value, sum, conic.a, v.x * v.x)
  }

  if axis == 1 {
    divisors.divides_product(power.value, sum, conic.b, v.y * v.y)
  }

  if axis == 2 {
    divisors.divides_product(power.value, sum, conic.c, v.z * v.z)
  }

  if axis > 0 { divisors.coprime_factors(j * s * s, 1, k * t * t, -1) }
}

// This is k·t/s, modulo m.
spec fn own_root(k: Int, s: Int, t: Int, m: Positive) -> Int {
  opaque
  (k * t * divisors.bezout(s, m).0).floor_mod(m)
}

proof fn own_root_is_a_root(j: Int, k: Int, s: Int, t: Int, p: Int, m: Positive) {
  spec root = own_root(k, s, t, m)

  require is_power_of(p, m), divides(m, j * s * s + k * t * t), are_coprime(j * s * s, k * t * t)

  claim is_root_mod(root, (-j * k).floor_mod(m), p, m), divides(m, root * s - k * t), 0 <= root < m

  sum = j * s * s + k * t * t
  prove not divides(p, s) and not divides(p, k * t) by {
    divisors.divides_multiple(p, m, sum)
    exponents.prime_in_product(p, j * s, s)
    exponents.prime_in_product(p, k * t, t)
    if divides(p, s) { divisors.divides_sum(p, k * t * t, sum, 1, j * s * s, -1) }
    if divides(p, k * t) { divisors.divides_sum(p, j * s * s, sum, 1, k * t * t, -1) }
  }

  exponents.coprime_to_power(p, m, s)
  prove divides(m, root * s - k * t) and 0 <= root < m by {
    (x, y) = divisors.bezout(s, m)
    divisors.coprime_sum(s, m)
    divisors.is_multiple(m, root * s - k * t, -k * t * y - (k * t * x).floor_div(m) * s)
  }

  prove not divides(p, root) by {
    if divides(p, root) {
      divisors.divides_sum(p, k * t, root, s, root * s - k * t, -1)
    }
  }

  error = root * root + j * k
  divisors.divides_sum(m, s * s * error, root * s - k * t, root * s + k * t, sum, k)
  divisors.coprime_to_product(m, s, s)
  divisors.divides_other_factor(m, s * s, error)
  divisors.divides_sum(m, (-j * k).floor_mod(m) - root * root, error, -1, m, -(-j * k).floor_div(m))
}

// The root's congruence is the product with the solution, apart from a factor.
spec fn Conic.suits(self, power: PrimePower, root: Int, v: Solution) -> Bool {
  opaque
  axis = @axis(power.prime)
  (s, t) = others(axis, v.x, v.y, v.z)
  divides(power.value, root * s - @others(axis).1 * t)
}

proof fn root_serves_vector(
  conic: Conic,
  power: PrimePower,
  root: Int,
  congruence: Congruence,
  v: Solution,
  u: Vector,
) {
  require conic.has_its_powers(), conic.is_solved_by(v), conic.powers.has(power)
  require conic.suits(power, root, v),
    conic.is_congruence(congruence, power, root),
    congruence.holds(u)
  claim divides(power.value, conic.product(v, u))

  (axis, m) = (conic.axis(power.prime), power.value)
  (j, k) = conic.others(axis)
  (s, t) = others(axis, v.x, v.y, v.z)
  (e, f) = others(axis, u.x, u.y, u.z)
  power_divides_coefficient(conic, v, power)
  unfold congruence.holds(u)
  rest = j * s * e + k * t * f
  divisors.divides_sum(m, rest, j * e + root * f, s, root * s - k * t, -f)
  if axis == 0 {
    divisors.divides_sum(m, conic.product(v, u), rest, 1, conic.a, -v.x * u.x)
  }

  if axis == 1 {
    divisors.divides_sum(m, conic.product(v, u), rest, -1, conic.b, v.y * u.y)
  }

  if axis == 2 {
    divisors.divides_sum(m, conic.product(v, u), rest, -1, conic.c, v.z * u.z)
  }
}

proof fn root_serves(conic: Conic, choice: [Congruence], at: Int, root: Int, v: Solution) {
  require conic.has_its_powers(), conic.is_solved_by(v), 0 <= at < conic.powers.size
  require conic.suits(conic.powers[at], root, v), conic.has_root(choice, conic.powers[at], root)
  claim conic.any_serves(choice, at, v)

  power = conic.powers[at]
  prove every congruence in choice {
    if conic.is_congruence(congruence, power, root) { conic.serves(congruence, power.value, v) }
  } by {
    prove every u: Vector {
      if congruence.holds(u) { divides(power.value, conic.product(v, u)) }
    } by {
      root_serves_vector(conic, power, root, congruence, v, u)
    }
  }
}

proof fn all_powers_divide(conic: Conic, chosen: [Congruence], v: Solution, u: Vector) {
  require conic.has_its_powers(), conic.is_solved_by(v), conic.all_serve(chosen, v)
  require chosen.size == conic.powers.size, every congruence in chosen { congruence.holds(u) }
  claim conic.pairs_up(v, u)

  (whole, product) = (conic.a * conic.b * conic.c, conic.product(v, u))
  unfold conic.pairs_up(v, u)
  if product == 0 { return }

  sign = if product < 0 { -1 } else { 1 }
  prove every at, power in conic.powers {
    exponent(power.prime, power.value) <= exponent(power.prime, size(product))
  } by {
    unfold conic.serves(chosen[at], power.value, v)
    exponents.exponent_of_divisor(power.prime, power.value, size(product))
  }

  prove every p: Whole { exponent(p.value, whole) <= exponent(p.value, size(product)) } by {
    prime_is_in_one(conic, v, p.value)
  }

  exponents.divides_by_exponents(whole, size(product))
  divisors.divides_product(whole, product, size(product), sign)
}

// ## The signs

// Of the two coordinates that aren't on the axis, just one has changed its sign.
spec fn Solution.is_flipped(self, v: Solution, axis: Int) -> Bool {
  (s, t) = others(axis, v.x, v.y, v.z)
  others(axis, @x, @y, @z) == (-s, t) or others(axis, @x, @y, @z) == (s, -t)
}

proof fn one_of_two_is_served(
  conic: Conic,
  choice: [Congruence],
  at: Int,
  is_fixed: Bool,
  v: Solution,
  u: Solution,
) {
  require conic.has_its_powers(),
    conic.is_solved_by(v),
    conic.is_solved_by(u),
    0 <= at < conic.powers.size
  require conic.is_choice(choice, conic.powers[at], is_fixed)
  require not is_fixed or u.is_flipped(v, conic.axis(conic.powers[at].prime))
  claim conic.any_serves(choice, at, v) or (is_fixed and conic.any_serves(choice, at, u))

  power = conic.powers[at]
  (axis, m) = (conic.axis(power.prime), power.value)
  (j, k) = conic.others(axis)
  (s, t) = others(axis, v.x, v.y, v.z)
  root = own_root(k, s, t, m)
  two_terms_are_left(conic, v, power)
  own_root_is_a_root(j, k, s, t, power.prime, m)
  if conic.has_root(choice, power, root) {
    root_serves(conic, choice, at, root, v)
    return
  }

  prove is_fixed and conic.has_root(choice, power, m - root)
  (e, f) = others(axis, u.x, u.y, u.z)
  other_root_suits(m, root, k, s, t, e, f)
  unfold conic.suits(power, m - root, u)
}

proof fn other_root_suits(m: Int, root: Int, k: Int, s: Int, t: Int, e: Int, f: Int) {
  require divides(m, root * s - k * t), (e, f) == (-s, t) or (e, f) == (s, -t)
  claim divides(m, (m - root) * e - k * f)

  divisors.divides_sum(
    m,
    (m - root) * e - k * f,
    root * s - k * t,
    if (e, f) == (-s, t) { 1 } else { -1 },
    m,
    e,
  )
}

spec fn Solution.with_signs(self, signs: Int) -> Solution {
  opaque
  Solution { x: @x, y: if signs % 2 == 1 { -@y } else { @y }, z: if signs >= 2 { -@z } else { @z } }
}

// Which of its two roots suits these signs, for a prime on this axis.
spec fn side_of(signs: Int, axis: Int) -> Bool {
  if axis == 0 { signs == 1 or signs == 2 } else if axis == 1 { signs >= 2 } else { signs % 2 == 1 }
}

proof fn one_side_is_served(conic: Conic, choice: [Congruence], at: Int, v: Solution) {
  require conic.has_its_powers(), conic.is_solved_by(v), 0 <= at < conic.powers.size
  require conic.is_choice(choice, conic.powers[at], true)
  claim conic.serves_side(choice, at, v, true) or conic.serves_side(choice, at, v, false)

  axis = conic.axis(conic.powers[at].prime)
  prove every i in 0..4 {
    if side_of(i, axis) {
      conic.any_serves(choice, at, v.with_signs(i)) or conic.serves_side(choice, at, v, false)
    }
  } by {
    prove every j in 0..4 {
      side_of(j, axis) or conic.any_serves(choice, at, v.with_signs(j))
    } by {
      one_of_two_is_served(conic, choice, at, true, v.with_signs(i), v.with_signs(j))
    }
  }
}

spec fn Conic.serves_side(self, choice: [Congruence], at: Int, v: Solution, side: Bool) -> Bool {
  opaque
  0 <= at < @powers.size and every signs in 0..4 {
    side_of(signs, @axis(@powers[at].prime)) != side or @any_serves(choice, at, v.with_signs(signs))
  }
}

// Signs that are on the given sides for two different axes.
spec fn signs_for(first: (Int, Bool), second: (Int, Bool)) -> Int {
  opaque

  claim 0 <= result < 4
  claim if 0 <= first.0 < 3 and 0 <= second.0 < 3 and first.0 != second.0 {
    side_of(result, first.0) == first.1 and side_of(result, second.0) == second.1
  }

  z = if first.0 == 1 { first.1 } else if second.0 == 1 { second.1 } else { first.1 != second.1 }
  y = if first.0 == 2 { first.1 } else if second.0 == 2 { second.1 } else { first.1 != second.1 }
  Int(y) + 2 * Int(z)
}

// The axis of a fixed prime, and the side that its one root serves.
spec fn Conic.fixed(
  self,
  choices: [List<Congruence>],
  at: Int,
  v: Solution,
  spare_axis: Int,
) -> (Int, Bool) {
  if not (0 <= at < min(choices.size, @powers.size)) { return (spare_axis, true) }
  (@axis(@powers[at].prime), @serves_side(choices[at], at, v, true))
}

proof fn some_mirror_is_served(
  conic: Conic,
  choices: [List<Congruence>],
  first: Int,
  second: Int,
  v: Solution,
) {
  require conic.has_its_powers(), conic.is_solved_by(v), conic.are_choices(choices, first, second)
  require choices.size == conic.powers.size, first < choices.size, second < choices.size
  require second < 0
    or (first >= 0
      and conic.axis(conic.powers[first].prime) != conic.axis(conic.powers[second].prime))
  claim any u: Solution { u.mirrors(v) and conic.can_serve(choices, u) }

  for_first = conic.fixed(choices, first, v, 0)
  signs = signs_for(for_first, conic.fixed(choices, second, v, (for_first.0 + 1) % 3))
  mirror = v.with_signs(signs)
  prove mirror.mirrors(v)
  prove every at, choice in choices { conic.any_serves(choice, at, mirror) } by {
    if at == first or at == second {
      one_side_is_served(conic, choice, at, v)
    } else {
      one_of_two_is_served(conic, choice, at, false, mirror, mirror)
    }
  }
}
