// Why each table has a bit for every true solution.
part of sieve

spec fn Prime.has_squares(self) -> Bool {
  opaque
  every n in 0..64 { @is_square[n * n % @value] == 1 }
}

spec fn Prime.has_multiples(self) -> Bool {
  opaque
  every n in 0..64 {
    @remainders[n] == n % @value and (n % @value == 0 or has_bit(@not_multiples, n))
  }
}

spec fn Prime.has_inverses(self) -> Bool {
  opaque
  every n in 1..@value { is_inverse(@inverses, n, @value) }
}

spec fn is_inverse(inverses: [u8; 64], n: Int, p: Modulus) -> Bool {
  opaque
  0 < n < p and 0 < inverses[n] < p and n * inverses[n] % p == 1 and inverses[inverses[n]] == n
}

// Bit 0 of each word is for `first_t`.
spec fn Table.keeps(self, pair: Pair, first_t: Int) -> Bool {
  opaque
  every bit in 0..64 {
    if are_congruent(first_t + bit, pair.t, @modulus) {
      has_bit(@words[pair.s.floor_mod(@modulus)], bit)
    }
  }
}

spec fn Table.keeps_solutions(
  self,
  x_weight: Int,
  y_weight: Int,
  family: Family,
  first_t: Int,
) -> Bool {
  opaque
  every pair: Pair {
    if is_solution(x_weight, y_weight, family, pair) { @keeps(pair, first_t) }
  }
}

spec fn value_at(weights: Weights, family: Family, s: Int, t: Int) -> Int {
  opaque
  (x, y) = (family.x.value(s, t), family.y.value(s, t))
  weights.0 * x * x + weights.1 * y * y
}

spec fn whole_remainder(n: Int, m: Modulus) -> Int { n.floor_mod(m) }

spec fn value_remainder(weights: Weights, family: Family, s: Int, t: Int, m: Modulus) -> Int {
  opaque

  claim 0 <= result < m

  value_at(weights, family, s, t).floor_mod(m)
}

spec fn product_remainder(a: Int, b: Int, m: Modulus) -> Int {
  opaque

  claim 0 <= result < m

  (a * b).floor_mod(m)
}

proof fn form_scales(form: Form, s: Int, t: Int, times: Int, u: Int, v: Int, m: Modulus) {
  require are_congruent(u, times * s, m), are_congruent(v, times * t, m)
  claim are_congruent(form.value(u, v), times * times * form.value(s, t), m)
}

proof fn form_repeats(form: Form, s: Int, t: Int, u: Int, v: Int, m: Modulus) {
  require are_congruent(s, u, m), are_congruent(t, v, m)
  claim are_congruent(form.value(s, t), form.value(u, v), m)
}

proof fn squares_repeat(weights: Weights, x: Int, y: Int, u: Int, v: Int, m: Modulus) {
  require are_congruent(x, u, m), are_congruent(y, v, m)
  claim are_congruent(
    weights.0 * x * x + weights.1 * y * y,
    weights.0 * u * u + weights.1 * v * v,
    m,
  )
}

proof fn square_scales(weights: Weights, x: Int, y: Int, root: Int, k: Int, m: Modulus) {
  spec n = product_remainder(k, root, m)

  require weights.0 * x * x + weights.1 * y * y == root * root

  claim whole_remainder(weights.0 * (k * x) * (k * x) + weights.1 * (k * y) * (k * y), m)
    == n * n % m
}

// A number whose square has the remainder of the value at a multiple of a solution.
spec fn small_root(weights: Weights, family: Family, pair: Pair, times: Int, m: Modulus) -> Int {
  product_remainder(
    times * times,
    divisors.square_root(value_at(weights, family, pair.s, pair.t)),
    m,
  )
}

proof fn multiple_passes(
  weights: Weights,
  family: Family,
  pair: Pair,
  times: Int,
  u: Int,
  v: Int,
  m: Modulus,
) {
  spec n = small_root(weights, family, pair, times, m)

  require is_solution(weights.0, weights.1, family, pair)
  require are_congruent(u, times * pair.s, m), are_congruent(v, times * pair.t, m)

  claim value_remainder(weights, family, u, v, m) == n * n % m

  (x, y, k) = (family.x.value(pair.s, pair.t), family.y.value(pair.s, pair.t), times * times)
  value = value_at(weights, family, pair.s, pair.t)
  unfold value_at(weights, family, u, v)
  divisors.has_square_root(value)
  form_scales(family.x, pair.s, pair.t, times, u, v, m)
  form_scales(family.y, pair.s, pair.t, times, u, v, m)
  squares_repeat(weights, family.x.value(u, v), family.y.value(u, v), k * x, k * y, m)
  square_scales(weights, x, y, divisors.square_root(value), k, m)
}

spec fn is_word_for_sixteen(word: u64, weights: Weights, family: Family, s: Int) -> Bool {
  opaque
  0 <= s < 16 and every bit in 0..64 {
    has_bit(word, bit) == passes_sixteen(weights, family, u16(s), u16(bit % 16))
  }
}

proof fn solution_passes_sixteen(weights: Weights, family: Family, pair: Pair, s: u16, t: u16) {
  require is_solution(weights.0, weights.1, family, pair)
  require s == pair.s.floor_mod(16), t == pair.t.floor_mod(16)
  claim passes_sixteen(weights, family, s, t)

  (x, y) = (low_bits_at(family.x, s, t), low_bits_at(family.y, s, t))
  form_repeats(family.x, s, t, pair.s, pair.t, 16)
  form_repeats(family.y, s, t, pair.s, pair.t, 16)
  multiple_passes(weights, family, pair, 1, s, t, 16)
  squares_repeat(weights, x, y, family.x.value(s, t), family.y.value(s, t), 16)
  unfold is_solution(weights.0, weights.1, family, pair)
  unfold value_at(weights, family, s, t)
  unfold value_remainder(weights, family, s, t, 16)
  square_has_low_bits(weights, x, y, small_root(weights, family, pair, 1, 16))
}

proof fn square_has_low_bits(weights: Weights, x: u16, y: u16, n: Int) {
  spec sum = u16.wrap(weights.0) *% x *% x +% u16.wrap(weights.1) *% y *% y

  require 0 <= n < 16, x % 2 != 0 or y % 2 != 0
  require whole_remainder(weights.0 * x * x + weights.1 * y * y, 16) == n * n % 16

  claim ((x | y) & 1) == 1, ((sum & 15) & 7) == 1 or ((sum & 15) & 11) == 0

  prove sum % 16 == whole_remainder(weights.0 * x * x + weights.1 * y * y, 16)
}

proof fn sixteen_keeps(table: Table, weights: Weights, family: Family, pair: Pair) {
  require table.modulus == 16, is_solution(weights.0, weights.1, family, pair)
  require every s in 0..16 { is_word_for_sixteen(table.words[s], weights, family, s) }
  claim table.keeps(pair, 0)

  s = pair.s.floor_mod(16)
  solution_passes_sixteen(weights, family, pair, u16(s), u16(pair.t.floor_mod(16)))
  unfold is_word_for_sixteen(table.words[s], weights, family, s)
}

proof fn not_both_multiples(pair: Pair, m: Modulus) {
  require are_coprime(pair.s, pair.t)
  claim pair.s.floor_mod(m) != 0 or pair.t.floor_mod(m) != 0

  if pair.s.floor_mod(m) == 0 and pair.t.floor_mod(m) == 0 {
    divisors.is_multiple(m, pair.s, pair.s.floor_div(m))
  }
}

proof fn multiples_keep(table: Table, prime: Prime, pair: Pair) {
  spec s = pair.s.floor_mod(prime.value)

  require table.modulus == prime.value, are_coprime(pair.s, pair.t)
  require table.words[s] == if s == 0 { prime.not_multiples } else { u64.max_value() }

  claim table.keeps(pair, 0)

  not_both_multiples(pair, prime.value)
}

spec fn Term.is_small(self) -> Bool { @weight < 64 and @ss < 64 and @st < 64 and @tt < 64 }

spec fn Term.stands_for(self, weight: Int, form: Form, p: Modulus) -> Bool {
  opaque
  @weight == whole_remainder(weight, p)
    and @ss == whole_remainder(form.ss, p)
    and @st == whole_remainder(form.st, p)
    and @tt == whole_remainder(form.tt, p)
}

spec fn Term.value(self, s: Int, t: Int, p: Modulus) -> Int {
  opaque
  form = ((@ss * s + @st * t) * s + (@tt * t).floor_mod(p) * t).floor_mod(p)
  @weight * (form * form).floor_mod(p)
}

proof fn term_is_right(term: Term, weight: Int, form: Form, s: Int, t: Int, p: Modulus) {
  require term.stands_for(weight, form, p)
  claim are_congruent(term.value(s, t, p), weight * form.value(s, t) * form.value(s, t), p)
}

proof fn terms_add_up(
  x: Term,
  y: Term,
  weights: Weights,
  family: Family,
  s: Int,
  t: Int,
  p: Modulus,
) {
  require x.stands_for(weights.0, family.x, p), y.stands_for(weights.1, family.y, p)
  claim (x.value(s, t, p) + y.value(s, t, p)).floor_mod(p)
    == value_remainder(weights, family, s, t, p)

  term_is_right(x, weights.0, family.x, s, t, p)
  term_is_right(y, weights.1, family.y, s, t, p)
  unfold value_at(weights, family, s, t)
}

proof fn quotient_is_close(n: Int, p: Modulus, reciprocal: Int, quotient: Int) {
  require 0 <= n < 65_536, reciprocal == 65_536 / p, quotient == n * reciprocal / 65_536
  claim n - quotient * p == n % p or n - quotient * p == n % p + p by { cases p }
}

proof fn next_ratio(prime: Prime, inverse: Int, t: Int, before: u8) {
  require 0 <= t < 64, before == product_remainder(inverse - 1, t, prime.value)
  claim sum_mod(before, prime.remainders[t], u8(prime.value))
    == product_remainder(inverse, t, prime.value)

  sum_wraps(before, prime.remainders[t], prime.value)
  prove (before + t % prime.value).floor_mod(prime.value)
    == product_remainder(inverse, t, prime.value)
}

proof fn sum_wraps(a: u8, b: u8, m: Modulus) {
  require a < m, b < m
  claim sum_mod(a, b, u8(m)) == (Int(a) + b).floor_mod(m)
}

spec fn is_word_for_inverse(word: u64, passes: [u8; 64], inverse: Int, p: Modulus) -> Bool {
  opaque
  every t in 0..64 {
    has_bit(word, t) == (passes[product_remainder(inverse, t, p)] != 0)
  }
}

proof fn inverses_differ(prime: Prime) {
  claim every n in 1..prime.value {
    0 < prime.inverses[n] < prime.value and prime.inverses[prime.inverses[n]] == n
  }
}

proof fn multiple_is_marked(
  prime: Prime,
  weights: Weights,
  family: Family,
  pair: Pair,
  times: Int,
  u: Int,
  v: Int,
) {
  require is_solution(weights.0, weights.1, family, pair)
  require are_congruent(u, times * pair.s, prime.value),
    are_congruent(v, times * pair.t, prime.value)
  claim prime.is_square[value_remainder(weights, family, u, v, prime.value)] == 1

  multiple_passes(weights, family, pair, times, u, v, prime.value)
  square_is_marked(prime, small_root(weights, family, pair, times, prime.value))
}

proof fn square_is_marked(prime: Prime, n: Int) {
  require 0 <= n < 64
  claim prime.is_square[n * n % prime.value] == 1
}

proof fn inverse_undoes(prime: Prime, n: Int) {
  spec rest = n.floor_mod(prime.value)

  require rest != 0

  claim are_congruent(1, prime.inverses[rest] * n, prime.value)

  prove is_inverse(prime.inverses, rest, prime.value)
}

proof fn ratio_repeats(inverse: Int, bit: Int, t: Int, p: Modulus) {
  require are_congruent(bit, t, p)
  claim are_congruent(product_remainder(inverse, bit, p), inverse * t, p)
}

proof fn prime_keeps(
  table: Table,
  prime: Prime,
  passes: [u8; 64],
  weights: Weights,
  family: Family,
  pair: Pair,
) {
  spec p = prime.value

  require table.modulus == p, is_solution(weights.0, weights.1, family, pair)
  require table.words[0]
    == prime.not_multiples * prime.is_square[value_remainder(weights, family, 0, 1, p)]
  require every t in 0..64 {
    passes[t] == prime.is_square[value_remainder(weights, family, 1, t, p)]
  }

  require every n in 1..p {
    prime.inverses[n] < p and is_word_for_inverse(table.words[prime.inverses[n]], passes, n, p)
  }

  claim table.keeps(pair, 0)

  s = pair.s.floor_mod(p)
  if s == 0 {
    not_both_multiples(pair, p)
    inverse_undoes(prime, pair.t)
    multiple_is_marked(prime, weights, family, pair, prime.inverses[pair.t.floor_mod(p)], 0, 1)
    multiples_keep(table, prime, pair)
    return
  }

  inverse = Int(prime.inverses[s])
  prove is_word_for_inverse(table.words[s], passes, inverse, p) by { inverses_differ(prime) }
  prove every bit in 0..64 {
    if are_congruent(bit, pair.t, p) { has_bit(table.words[s], bit) }
  } by {
    ratio_repeats(inverse, bit, pair.t, p)
    multiple_is_marked(prime, weights, family, pair, inverse, 1, product_remainder(inverse, bit, p))
  }
}
