// Rules out candidate points without doing any long arithmetic.
//
// A candidate is a pair s, t in a family of solutions of a class's conic. It's a point of the curve
// if d·(a·x² + b·y²) is a square. Only about half of the remainders by a prime belong to squares,
// so each prime rules out about half of the candidates.
import masks
import cpu/simd512
import ./conic { Family, Form }
import ./descent { Class, Reach }
import ./divisors { are_congruent, are_coprime, is_square }
import ./primes { inverse_mod }

part proofs/tables

// A block is 32 values of s by 64 values of t, which fills four AVX-512 registers.
const block_words = 32

// Filling a table takes about as long as checking this many survivors.
const survivors_per_table = 8

// A bound from floats is lowered by this share of its terms, which is far more than their error.
const slack = 0.000_000_001

// A table's bits have to repeat within one word, so these stop below 64.
const odd_primes: List<Prime> =
  [3, 5, 7, 11, 13, 17, 19, 23, 29, 31, 37, 41, 43, 47, 53, 59, 61].map(value => Prime(value))

const max_tables = 18

type Modulus = Int where 2 <= it < 64

// What a prime's table needs, whatever the family. Each has a bit or an item for 0 to 63.
type Prime {
  value: Modulus,
  is_square: [u8; 64],
  not_multiples: u64,
  remainders: [u8; 64],
  inverses: [u8; 64],
  reciprocal: u16,  // in units of 2⁻¹⁶
}
  claim @has_squares(), @has_multiples(), @has_inverses(), @reciprocal == (1 << 16) / @value

// These are d·a and d·b.
type Weights = (i128, i128)

pub spec data Pair { s: Int, t: Int }

// A pair with a common factor, or whose x and y are both even, is a multiple of another solution.
pub spec fn is_solution(x_weight: Int, y_weight: Int, family: Family, pair: Pair) -> Bool {
  opaque
  (x, y) = (family.x.value(pair.s, pair.t), family.y.value(pair.s, pair.t))
  are_coprime(pair.s, pair.t)
    and (x % 2 != 0 or y % 2 != 0)
    and is_square(x_weight * x * x + y_weight * y * y)
}

// Word s has a bit for each of 64 values of t, which is set if the pair survives this modulus. The
// words repeat after `modulus` of them, and there's a block's worth more, so that a block can be
// read without wrapping around.
type Table { modulus: Modulus, words: [u64; 64 + block_words] }

// The first `count` tables are those of the latest family.
pub type Sieve { tables: List<Table>, count: Size }

pub fn Sieve.new() -> Sieve { Sieve { tables: [], count: 0 } }

// Returns the pairs that no table rules out, of those that are within the class's reach or near it.
// Of (s, t) and (−s, −t), it has the one with s ≥ 0.
pub fn Sieve.survivors(edit self, class: Class, family: Family) -> List<(Int, Int)> {
  if family.x.ss > class.reach.root { return [] }

  // This is the box around the ellipse in which the root is within reach.
  bc = class.conic.b * class.conic.c
  last_t = Int(family.x.ss * class.reach.root / bc).isqrt()
  last_s = if last_t == 0 { 1 } else { Int(family.x.tt * class.reach.root / bc).isqrt() }
  halvings = ((last_s + 1) * (2 * last_t + 1) / survivors_per_table).bit_width()
  if not @fill(class, family, halvings) { return [] }
  @sift(family, class.reach, last_s, last_t)
}

// Fills tables until `count` of the primes' rule out about half. Returns false as soon as one of
// them rules out everything.
fn Sieve.fill(edit self, class: Class, family: Family, count: Size) -> Bool {
  weights = (class.d * class.conic.a, class.d * class.conic.b)
  @tables.grow_to(max_tables, Table { modulus: 16, words: [0; 64 + block_words] })
  @count = 0
  @tables[0].fill_for_sixteen(weights, family)
  if not @keep_table() { return false }

  product = weights.0 * class.conic.b * class.conic.c
  var filled = 0
  while filled < count and @count < max_tables {
    prime = odd_primes[@count - 1]

    // Modulo a prime of the area, the class has only squares.
    if remainder(product, prime.value) == 0 {
      @tables[@count].fill_for_multiples(prime)
    } else {
      @tables[@count].fill_for_prime(prime, weights, family)
      filled += 1
    }

    if not @keep_table() { return false }
  }

  true
}

// Repeats the new table's words, and says whether any pair survives it.
fn Sieve.keep_table(edit self) -> Bool {
  edit table = @tables[@count]
  @count += 1
  for s in 0..block_words { table.words[table.modulus + s] = table.words[s] }
  table.words[..table.modulus].any(word => word != 0)
}

// A pair whose x and y are both even is left out, since half of it is another solution.
simd fn Table.fill_for_sixteen(edit self, weights: Weights, family: Family) {
  claim @keeps_solutions(weights.0, weights.1, family, 0)

  @modulus = 16
  for s in 0..16 {
    invariant every done in 0..s { is_word_for_sixteen(@words[done], weights, family, done) }

    pattern = masks.bitmask_x16(t => passes_sixteen(weights, family, u16(s), u16(t)))
    proof repeats_four_times(pattern)
    @words[s] = u64(pattern) * 0x1_0001_0001_0001
    prove is_word_for_sixteen(@words[s], weights, family, s)
  }

  prove every pair: Pair {
    if is_solution(weights.0, weights.1, family, pair) { @keeps(pair, 0) }
  } by {
    sixteen_keeps(self, weights, family, pair)
  }
}

inline fn passes_sixteen(weights: Weights, family: Family, s: u16, t: u16) -> Bool {
  (x, y) = (low_bits_at(family.x, s, t), low_bits_at(family.y, s, t))
  value = (u16.wrap(weights.0) *% x *% x +% u16.wrap(weights.1) *% y *% y) & 15
  (((x | y) & 1) == 1) & (((value & 7) == 1) | ((value & 11) == 0))
}

inline fn low_bits_at(form: Form, s: u16, t: u16) -> u16 {
  (u16.wrap(form.ss) *% s +% u16.wrap(form.st) *% t) *% s +% u16.wrap(form.tt) *% t *% t
}

// Only rules out the pairs that are multiples of the prime.
fn Table.fill_for_multiples(edit self, prime: Prime) {
  claim every pair: Pair {
    if are_coprime(pair.s, pair.t) { @keeps(pair, 0) }
  }

  @modulus = prime.value
  for s in 0..64 { @words[s] = u64.max_value() }
  @words[0] = prime.not_multiples
  prove every pair: Pair {
    if are_coprime(pair.s, pair.t) { @keeps(pair, 0) }
  } by {
    multiples_keep(self, prime, pair)
  }
}

// The value has degree 4 in s and t, so whether it's a square depends only on the ratio t/s.
simd fn Table.fill_for_prime(edit self, prime: Prime, weights: Weights, family: Family) {
  claim @keeps_solutions(weights.0, weights.1, family, 0)

  simd512.enable()

  p = prime.value
  @modulus = p

  (x, y) = (Term(weights.0, family.x, p), Term(weights.1, family.y, p))
  var values = [u8(0); 64]
  for ratio in 0..64 {
    invariant every t in 0..ratio { values[t] == value_remainder(weights, family, 1, t, p) }

    proof terms_add_up(x, y, weights, family, 1, ratio, p)
    values[ratio] = u8.wrap(prime.reduced(x.at(1, u16(ratio), prime) +% y.at(1, u16(ratio), prime)))
  }

  var squares = copy prime.is_square, passes = [u8(0); 64]
  for k in 0..64 { passes[k] = squares[Int(values[k] & 63)] }
  prove every t in 0..64 {
    passes[t] == prime.is_square[value_remainder(weights, family, 1, t, p)]
  }

  var ratios = [u8(0); 64]
  for inverse in 1..p {
    invariant every t in 0..64 { ratios[t] == product_remainder(inverse - 1, t, p) }
    invariant every done in 1..inverse {
      is_word_for_inverse(@words[prime.inverses[done]], passes, done, p)
    }

    spec before = ratios
    for t in 0..64 { ratios[t] = sum_mod(ratios[t], prime.remainders[t], u8(p)) }
    prove every t in 0..64 { ratios[t] == product_remainder(inverse, t, p) } by {
      prove ratios[t] == sum_mod(before[t], prime.remainders[t], u8(p))
      next_ratio(prime, inverse, t, before[t])
    }

    var row = [u8(0); 64]
    for t in 0..64 { row[t] = passes[Int(ratios[t] & 63)] }
    word = masks.bitmask_x64(t => row[t] != 0)
    prove is_word_for_inverse(word, passes, inverse, p)
    proof inverses_differ(prime)
    @words[Int(prime.inverses[inverse])] = word
  }

  // Where the prime divides s, it doesn't divide t.
  proof terms_add_up(x, y, weights, family, 0, 1, p)
  at_infinity = prime.reduced(x.at(0, 1, prime) +% y.at(0, 1, prime))
  prove at_infinity == value_remainder(weights, family, 0, 1, p)
  @words[0] = prime.not_multiples * squares[Int(at_infinity)]
  proof inverses_differ(prime)
  prove every pair: Pair {
    if is_solution(weights.0, weights.1, family, pair) { @keeps(pair, 0) }
  } by {
    prime_keeps(self, prime, passes, weights, family, pair)
  }
}

// A weight times the square of a form, with each number reduced by a prime.
data Term { weight: u16, ss: u16, st: u16, tt: u16 }

inline fn Term.new(weight: i128, form: Form, p: Modulus) -> Term {
  claim result.stands_for(weight, form, p), result.is_small()

  Term {
    weight: remainder(weight, p),
    ss: remainder(form.ss, p),
    st: remainder(form.st, p),
    tt: remainder(form.tt, p),
  }
}

inline fn Term.at(self, s: u16, t: u16, prime: Prime) -> u16 {
  proved require @is_small(), s <= 1, t < 64
  claim result == @value(s, t, prime.value), result < 4096

  prove @ss * s + @st * t <= 4096
  form = prime.reduced((@ss *% s +% @st *% t) *% s +% prime.reduced(@tt *% t) *% t)
  prove form == whole_remainder(
    (@ss * s + @st * t) * s + whole_remainder(@tt * t, prime.value) * t,
    prime.value,
  )
  @weight *% prime.reduced(form *% form)
}

// The quotient may be one too small. If it isn't, subtracting wraps around to something larger.
inline fn Prime.reduced(self, n: u16) -> u16 {
  claim result == Int(n).floor_mod(@value)

  quotient = u16.wrap((u32(n) * u32(@reciprocal)) >> 16)
  proof quotient_is_close(n, @value, @reciprocal, quotient)
  rest = n -% quotient *% u16(@value)
  prove rest == n - quotient * @value
  min(rest, rest -% u16(@value))
}

inline fn remainder(n: i128, modulus: Modulus) -> u16 {
  claim result == whole_remainder(n, modulus)

  u16(if Int.of(n) is some(short) { short.floor_mod(modulus) } else { Int(n.floor_mod(modulus)) })
}

// Takes 64 values of t at a time, and runs along s. The points within reach are near the middle, or
// near the two lines where y is 0, so most blocks of a large box are skipped.
simd fn Sieve.sift(
  edit self,
  family: Family,
  reach: Reach,
  last_s: Int,
  last_t: Int,
) -> List<(Int, Int)> {
  simd512.enable()

  edit tables = @tables[..@count]
  var moduli = [u8(1); 32], steps = [u8(0); 32]
  for i, table in tables {
    (moduli[i], steps[i]) = (u8(table.modulus), u8(block_words) % u8(table.modulus))
  }

  (x, y) = (Rough(family.x), Rough(family.y))
  (root, last_y, partner_root) = (F64(reach.root), F64(reach.y), F64(reach.partner_root))
  var pairs = List<(Int, Int)>()
  for first_t in -last_t..last_t + 1 by 64 {
    for edit table in tables {
      table.advance(if first_t == -last_t { first_t } else { 64 })
    }

    in_range = u64.max_value() >> max(first_t + 63 - last_t, 0)
    var offsets = [u8(0); 32]
    for first_s in 0..last_s + 1 by block_words {
      least_x = x.least_in_block(first_s, first_t)
      if least_x <= partner_root
          or (least_x <= root and y.least_in_block(first_s, first_t) <= last_y) {
        var block = [in_range; block_words]
        for i, table in tables {
          words = table.words[offsets[i]..offsets[i] + block_words]
          for k in 0..block_words { block[k] &= words[k] }
        }

        push_pairs(edit pairs, block, first_s, last_s, first_t)
      }

      for i in 0..32 { offsets[i] = sum_mod(offsets[i], steps[i], moduli[i]) }
    }
  }

  pairs
}

// Both are below the modulus. If the sum is too, subtracting wraps around to something larger.
inline fn sum_mod(a: u8, b: u8, modulus: u8) -> u8 { min(a +% b, a +% b -% modulus) }

// A form in floats, and the most that it can differ from its tangent plane within a block.
data Rough { ss: F64, st: F64, tt: F64, bend: F64 }

fn Rough.new(form: Form) -> Rough {
  (ss, st, tt) = (F64(form.ss), F64(form.st), F64(form.tt))
  Rough { ss, st, tt, bend: (16.0 * ss.abs() + 32.0 * st.abs()) * 16.0 + 1024.0 * tt.abs() }
}

// Returns a number that the form's size is never below in a block. The block's pairs are within 16
// and 32 of (s, t).
inline fn Rough.least_in_block(self, first_s: Int, first_t: Int) -> F64 {
  (s, t) = (F64(first_s + 16), F64(first_t + 32))
  (ss, st, tt) = (@ss * s * s, @st * s * t, @tt * t * t)
  slope = 16.0 * (2.0 * @ss * s + @st * t).abs() + 32.0 * (2.0 * @tt * t + @st * s).abs()
  (ss + st + tt).abs() - slope - @bend - slack * (ss.abs() + st.abs() + tt.abs() + @bend)
}

// Moves every word's 64 values of t along by this distance.
inline fn Table.advance(edit self, distance: Int) {
  down = distance.floor_mod(@modulus)
  up = @modulus - down
  for first in 0..@modulus + block_words by 8 {
    edit words = @words[first..first + 8]
    for k in 0..8 { words[k] = (words[k] >> down) | (words[k] <<% up) }
  }
}

inline fn push_pairs(
  edit pairs: List<(Int, Int)>,
  block: [u64; block_words],
  first_s: Int,
  last_s: Int,
  first_t: Int,
) {
  var rows = u64(masks.bitmask_x32(k => block[k] != 0))
  while rows != 0 and first_s + masks.first_set_bit(rows) <= last_s {
    k = masks.first_set_bit(rows)
    var bits = block[k]
    while bits != 0 {
      pairs.push((first_s + k, first_t + masks.first_set_bit(bits)))
      bits = masks.clear_first_set_bit(bits)
    }

    rows = masks.clear_first_set_bit(rows)
  }
}

// This only runs as the program is built, so its checks cost nothing.
fn Prime.new(value: Modulus) -> Prime {
  var squares = [u8(0); 64], not_multiples: u64 = 0
  var remainders = [u8(0); 64], inverses = [u8(0); 64]
  for n in 0..64 {
    invariant every i in 0..n { squares[i * i % value] == 1 }
    invariant every i in 0..n {
      remainders[i] == i % value and (i % value == 0 or has_bit(not_multiples, i))
    }

    squares[n * n % value] = 1
    not_multiples |= u64(n % value != 0) << n
    remainders[n] = u8(n % value)
    inverses[n] = u8(inverse_mod(n, value))
  }

  for n in 1..value {
    invariant every i in 1..n { is_inverse(inverses, i, value) }

    inverse = Int(inverses[n])
    if not (0 < inverse < value and n * inverse % value == 1 and inverses[inverse] == n) {
      panic("a modulus isn't a prime")
    }
  }

  Prime {
    value,
    is_square: squares,
    not_multiples,
    remainders,
    inverses,
    reciprocal: u16((1 << 16) / value),
  }
}
