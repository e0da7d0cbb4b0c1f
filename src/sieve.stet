// Rules out candidate points without doing any long arithmetic.
//
// A candidate is a pair s, t in a family of solutions of a class's conic. It's a point of the curve
// if d·(a·x² + b·y²) is a square. Only about half of the remainders by a prime belong to squares,
// so each prime rules out about half of the candidates.
import masks
import cpu/simd512
import ./conic { Family, Form, Pair, size }
import ./descent { Class, Reach }
import ./primes { inverse_mod }
import ./theory/divisors { are_congruent, are_coprime, is_square }

part proofs/sieve, proofs/tables

// A block is 32 values of s by 64 values of t, which fills four AVX-512 registers.
const block_words = 32

// Filling a table takes about as long as checking this many survivors.
const survivors_per_table = 8

// A table's bits have to repeat within one word, so these stop below 64.
const odd_primes: List<Prime> =
  [3, 5, 7, 11, 13, 17, 19, 23, 29, 31, 37, 41, 43, 47, 53, 59, 61].map(value => Prime(value))

const max_tables = 18

type Modulus = Int where 2 <= it < 64

// What a prime's table needs, whatever the family. Each has a bit or an item for 0 to 63.
type Prime {
  value: Modulus,
  is_square: [u8; 64],
  not_multiples: u64,
  remainders: [u8; 64],
  inverses: [u8; 64],
  reciprocal: u16,  // in units of 2⁻¹⁶
}
  claim @has_squares(), @has_multiples(), @has_inverses(), @reciprocal == (1 << 16) / @value

// These are d·a and d·b.
type Weights = (i128, i128)

// A pair with a common factor, or whose x and y are both even, is a multiple of another solution.
pub spec fn is_solution(x_weight: Int, y_weight: Int, family: Family, pair: Pair) -> Bool {
  opaque
  (x, y) = (family.x.value(pair.s, pair.t), family.y.value(pair.s, pair.t))
  are_coprime(pair.s, pair.t)
    and (x % 2 != 0 or y % 2 != 0)
    and is_square(x_weight * x * x + y_weight * y * y)
}

// Word s has a bit for each of 64 values of t, which is set if the pair survives this modulus. The
// words repeat after `modulus` of them, and there's a block's worth more, so that a block can be
// read without wrapping around.
type Table { modulus: Modulus, words: [u64; 64 + block_words] }

// The first `count` tables are those of the latest family.
pub type Sieve { tables: List<Table>, count: Size }

pub fn Sieve.new() -> Sieve { Sieve { tables: [], count: 0 } }

// Returns the pairs that no table rules out, of those that are within the class's reach or near it.
// Of (s, t) and (−s, −t), it has the one with s ≥ 0.
pub fn Sieve.survivors(edit self, class: Class, family: Family) -> List<(Int, Int)> {
  // The sieve never discards a true solution.
  claim every pair: Pair {
    if is_wanted(class, family, pair) { has_pair(result, pair) }
  }

  if family.x.ss > class.reach.root {
    prove every pair: Pair { not is_wanted(class, family, pair) } by {
      first_is_least(class, family, pair)
    }

    return []
  }

  // This is the box around the ellipse in which the root is within reach.
  bc = class.conic.b * class.conic.c
  last_t = Int(family.x.ss * class.reach.root / bc).isqrt()
  last_s = if last_t == 0 { 1 } else { Int(family.x.tt * class.reach.root / bc).isqrt() }
  halvings = ((last_s + 1) * (2 * last_t + 1) / survivors_per_table).bit_width()
  prove every pair: Pair {
    if is_wanted(class, family, pair) {
      is_in_box(family, class.reach, pair, last_s, last_t) and solves(class, family, pair)
    }
  } by {
    ellipse_is_in_box(class, family, pair, last_s, last_t)
  }

  if not @fill(class, family, halvings) { return [] }
  @sift(family, class.reach, last_s, last_t)
}

// The pair is a true solution, and is within reach.
pub spec fn is_wanted(class: Class, family: Family, pair: Pair) -> Bool {
  opaque
  family.is_reduced(class.conic)
    and pair.s >= 0
    and is_solution(class.d * class.conic.a, class.d * class.conic.b, family, pair)
    and class.reach.covers(family.x.value(pair.s, pair.t), family.y.value(pair.s, pair.t))
}

pub spec fn has_pair(pairs: [(Int, Int)], pair: Pair) -> Bool {
  any (s, t) in pairs { s == pair.s and t == pair.t }
}

// Fills tables until `count` of the primes' rule out about half. Returns false as soon as one of
// them rules out everything.
fn Sieve.fill(edit self, class: Class, family: Family, count: Size) -> Bool {
  claim @count <= @tables.size, all_repeat(@tables[..@count])
  claim every pair: Pair {
    if solves(class, family, pair) { result and all_keep(@tables[..@count], pair, 0) }
  }

  weights = (class.d * class.conic.a, class.d * class.conic.b)
  @tables.grow_to(max_tables, Table { modulus: 16, words: [0; 64 + block_words] })
  @count = 0
  @tables[0].fill_for_sixteen(weights, family)
  if not @keep_table(weights, family) { return false }

  product = weights.0 * class.conic.b * class.conic.c
  var filled = 0
  while filled < count and @count < max_tables {
    prime = odd_primes[@count - 1]

    // Modulo a prime of the area, the class has only squares.
    if remainder(product, prime.value) == 0 {
      @tables[@count].fill_for_multiples(prime)
    } else {
      @tables[@count].fill_for_prime(prime, weights, family)
      filled += 1
    }

    if not @keep_table(weights, family) { return false }
  }

  true
}

// Repeats the new table's words, and says whether any pair survives it.
inline fn Sieve.keep_table(edit self, _weights: Weights, _family: Family) -> Bool {
  require @count < @tables.size
  proved require @is_safe(_weights, _family)
  proved require @tables[@count].keeps_solutions(_weights.0, _weights.1, _family, 0)
  claim @is_safe(_weights, _family), @count == old @count + 1
  claim every pair: Pair {
    if is_solution(_weights.0, _weights.1, _family, pair) { result }
  }

  has_any = @tables[@count].repeat()
  @count += 1
  has_any
}

fn Table.repeat(edit self) -> Bool {
  claim @repeats()
  claim every pair: Pair {
    if (old self).keeps(pair, 0) { result and @keeps(pair, 0) }
  }

  for s in 0..block_words {
    invariant every at in 0..@modulus + s { @words[at] == (old @words)[at % @modulus] }

    @words[@modulus + s] = @words[s]
  }

  prove every pair: Pair {
    if (old self).keeps(pair, 0) { @keeps(pair, 0) and @words[pair.s.floor_mod(@modulus)] != 0 }
  } by {
    same_word_keeps(old self, self, pair)
  }

  @words[..@modulus].any(word => word != 0)
}

// A pair whose x and y are both even is left out, since half of it is another solution.
simd fn Table.fill_for_sixteen(edit self, weights: Weights, family: Family) {
  claim @keeps_solutions(weights.0, weights.1, family, 0)

  @modulus = 16
  for s in 0..16 {
    pattern = masks.bitmask_x16(t => passes_sixteen(weights, family, u16(s), u16(t)))
    @words[s] = u64(pattern) * 0x1_0001_0001_0001
    prove is_word_for_sixteen(@words[s], weights, family, s)
  }

  prove every pair: Pair {
    if is_solution(weights.0, weights.1, family, pair) { @keeps(pair, 0) }
  } by {
    sixteen_keeps(self, weights, family, pair)
  }
}

inline fn passes_sixteen(weights: Weights, family: Family, s: u16, t: u16) -> Bool {
  (x, y) = (low_bits_at(family.x, s, t), low_bits_at(family.y, s, t))
  value = (u16.wrap(weights.0) *% x *% x +% u16.wrap(weights.1) *% y *% y) & 15
  (((x | y) & 1) == 1) & (((value & 7) == 1) | ((value & 11) == 0))
}

inline fn low_bits_at(form: Form, s: u16, t: u16) -> u16 {
  (u16.wrap(form.ss) *% s +% u16.wrap(form.st) *% t) *% s +% u16.wrap(form.tt) *% t *% t
}

// Only rules out the pairs that are multiples of the prime.
fn Table.fill_for_multiples(edit self, prime: Prime) {
  claim every pair: Pair {
    if are_coprime(pair.s, pair.t) { @keeps(pair, 0) }
  }

  @modulus = prime.value
  for s in 0..64 { @words[s] = u64.max_value() }
  @words[0] = prime.not_multiples
  prove every pair: Pair {
    if are_coprime(pair.s, pair.t) { @keeps(pair, 0) }
  } by {
    multiples_keep(self, prime, pair)
  }
}

// The value has degree 4 in s and t, so whether it's a square depends only on the ratio t/s.
simd fn Table.fill_for_prime(edit self, prime: Prime, weights: Weights, family: Family) {
  claim @keeps_solutions(weights.0, weights.1, family, 0)

  simd512.enable()

  p = prime.value
  @modulus = p

  (x, y) = (Term(weights.0, family.x, p), Term(weights.1, family.y, p))
  var values = [u8(0); 64]
  for ratio in 0..64 {
    invariant every t in 0..ratio { values[t] == value_remainder(weights, family, 1, t, p) }

    proof terms_add_up(x, y, weights, family, 1, ratio, p)
    values[ratio] = u8.wrap(prime.reduced(x.at(1, u16(ratio), prime) +% y.at(1, u16(ratio), prime)))
  }

  var squares = copy prime.is_square, passes = [u8(0); 64]
  for k in 0..64 { passes[k] = squares[Int(values[k] & 63)] }
  prove every t in 0..64 {
    passes[t] == prime.is_square[value_remainder(weights, family, 1, t, p)]
  }

  var ratios = [u8(0); 64]
  for inverse in 1..p {
    invariant every t in 0..64 { ratios[t] == product_remainder(inverse - 1, t, p) }
    invariant every done in 1..inverse {
      is_word_for_inverse(@words[prime.inverses[done]], passes, done, p)
    }

    spec before = ratios
    for t in 0..64 { ratios[t] = sum_mod(ratios[t], prime.remainders[t], u8(p)) }
    prove every t in 0..64 { ratios[t] == product_remainder(inverse, t, p) } by {
      next_ratio(prime, inverse, t, before[t])
    }

    var row = [u8(0); 64]
    for t in 0..64 { row[t] = passes[Int(ratios[t] & 63)] }
    word = masks.bitmask_x64(t => row[t] != 0)
    proof inverses_differ(prime)
    @words[Int(prime.inverses[inverse])] = word
  }

  // Where the prime divides s, it doesn't divide t.
  proof terms_add_up(x, y, weights, family, 0, 1, p)
  at_infinity = prime.reduced(x.at(0, 1, prime) +% y.at(0, 1, prime))
  @words[0] = prime.not_multiples * squares[Int(at_infinity)]
  proof inverses_differ(prime)
  prove every pair: Pair {
    if is_solution(weights.0, weights.1, family, pair) { @keeps(pair, 0) }
  } by {
    prime_keeps(self, prime, passes, weights, family, pair)
  }
}

// A weight times the square of a form, with each number reduced by a prime.
data Term { weight: u16, ss: u16, st: u16, tt: u16 }

inline fn Term.new(weight: i128, form: Form, p: Modulus) -> Term {
  claim result.stands_for(weight, form, p), result.is_small()

  Term {
    weight: remainder(weight, p),
    ss: remainder(form.ss, p),
    st: remainder(form.st, p),
    tt: remainder(form.tt, p),
  }
}

inline fn Term.at(self, s: u16, t: u16, prime: Prime) -> u16 {
  proved require @is_small(), s <= 1, t < 64
  claim result == @value(s, t, prime.value), result < 4096

  form = prime.reduced((@ss *% s +% @st *% t) *% s +% prime.reduced(@tt *% t) *% t)
  @weight *% prime.reduced(form *% form)
}

// The quotient may be one too small. If it isn't, subtracting wraps around to something larger.
inline fn Prime.reduced(self, n: u16) -> u16 {
  claim result == Int(n).floor_mod(@value)

  quotient = u16.wrap((u32(n) * u32(@reciprocal)) >> 16)
  proof quotient_is_close(n, @value, @reciprocal, quotient)
  rest = n -% quotient *% u16(@value)
  min(rest, rest -% u16(@value))
}

inline fn remainder(n: i128, modulus: Modulus) -> u16 {
  claim result == whole_remainder(n, modulus)

  u16(if Int.of(n) is some(short) { short.floor_mod(modulus) } else { Int(n.floor_mod(modulus)) })
}

// Takes 64 values of t at a time, and runs along s. The points within reach are near the middle, or
// near the two lines where y is 0, so most blocks of a large box are skipped.
simd fn Sieve.sift(
  edit self,
  family: Family,
  reach: Reach,
  last_s: Int,
  last_t: Int,
) -> List<(Int, Int)> {
  require @count <= @tables.size, @count <= 32
  proved require all_repeat(@tables[..@count])
  claim every pair: Pair {
    if is_in_box(family, reach, pair, last_s, last_t)
        and all_keep((old @tables)[..old @count], pair, 0) {
      has_pair(result, pair)
    }
  }

  simd512.enable()

  edit tables = @tables[..@count]
  spec filled = tables
  strides = Strides(tables)
  var pairs = List<(Int, Int)>(), first_t = -last_t, moved = 0
  while first_t <= last_t {
    invariant every pair: Pair {
      if all_keep(filled, pair, 0) { all_keep(tables, pair, moved) }
    }

    invariant every pair: Pair {
      if is_in_box(family, reach, pair, last_s, last_t)
          and all_keep(filled, pair, 0)
          and pair.t < first_t {
        has_pair(pairs, pair)
      }
    }

    advance_all(edit tables, moved, first_t)
    sift_strip(edit pairs, tables, strides, family, reach, first_t, last_s, last_t)
    (moved, first_t) = (first_t, first_t + 64)
  }

  pairs
}

// It tries to leap over twice as many blocks after each success, and half as many after a failure.
inline fn sift_strip(
  edit pairs: List<(Int, Int)>,
  tables: [Table],
  strides: Strides,
  family: Family,
  reach: Reach,
  first_t: Int,
  last_s: Int,
  last_t: Int,
) {
  proved require all_repeat(tables), strides.are_for(tables)
  claim (old pairs).is_prefix_of(pairs)
  claim every pair: Pair {
    if is_in_box(family, reach, pair, last_s, last_t) and is_in_strip(tables, pair, first_t) {
      has_pair(pairs, pair)
    }
  }

  in_range = u64.max_value() >> max(first_t + 63 - last_t, 0)

  (x, y) = (Strip(family.x, first_t), Strip(family.y, first_t))
  var offsets = [u8(0); 32], first_s = 0, leap = 1
  while first_s <= last_s {
    invariant leap >= 1
    invariant every pair: Pair {
      if is_in_box(family, reach, pair, last_s, last_t)
          and is_in_strip(tables, pair, first_t)
          and pair.s < first_s {
        has_pair(pairs, pair)
      }
    }

    least_x = x.least(first_s, 16 * leap)
    is_near = least_x <= reach.partner_root
      or (least_x <= reach.root and y.least(first_s, 16 * leap) <= reach.y)
    prove every pair: Pair {
      if is_in_box(family, reach, pair, last_s, last_t)
          and is_in_blocks(pair, first_s, 16 * leap, first_t) {
        is_near
      }
    } by {
      floor_is_below(x, family.x, pair, first_s, 16 * leap, first_t)
      floor_is_below(y, family.y, pair, first_s, 16 * leap, first_t)
    }

    if is_near and leap > 1 {
      leap /= 2
      continue
    }

    if is_near {
      block = sift_block(tables, offsets, in_range)
      prove every pair: Pair {
        if is_in_strip(tables, pair, first_t)
            and is_in_block(pair, first_s, first_t)
            and pair.t <= last_t {
          is_marked(block, pair, first_s, first_t)
        }
      } by {
        pair_is_in_every_table(tables, offsets, pair, first_s, first_t)
      }

      push_pairs(edit pairs, block, first_s, last_s, first_t)
    }

    for done in 0..leap {
      invariant are_offsets(offsets, tables, first_s + block_words * done)

      proof strides_move_offsets(strides, tables, offsets, first_s + block_words * done)
      offsets = strides.after(offsets)
    }

    first_s += block_words * leap
    if not is_near { leap *= 2 }
  }
}

// How far a block moves the place in each table's words.
data Strides { moduli: [u8; 32], steps: [u8; 32] }

inline fn Strides.new(tables: [Table]) -> Strides {
  require tables.size <= 32
  claim result.are_for(tables)

  var moduli = [u8(1); 32], steps = [u8(0); 32]
  for i, table in tables {
    (moduli[i], steps[i]) = (u8(table.modulus), u8(block_words) % u8(table.modulus))
  }

  Strides { moduli, steps }
}

inline fn Strides.after(self, offsets: [u8; 32]) -> [u8; 32] {
  claim every i in 0..32 { result[i] == sum_mod(offsets[i], @steps[i], @moduli[i]) }

  var next = offsets
  for i in 0..32 { next[i] = sum_mod(offsets[i], @steps[i], @moduli[i]) }
  next
}

// Both are below the modulus. If the sum is too, subtracting wraps around to something larger.
inline fn sum_mod(a: u8, b: u8, modulus: u8) -> u8 { min(a +% b, a +% b -% modulus) }

inline fn sift_block(tables: [Table], offsets: [u8; 32], in_range: u64) -> [u64; block_words] {
  claim keeps_common_bits(result, tables, offsets, in_range)

  var block = [in_range; block_words]
  for i, table in tables {
    words = table.words[offsets[i]..Int(offsets[i]) + block_words]
    for k in 0..block_words { block[k] &= words[k] }
  }

  block
}

// A form along the middle one of 64 values of t, where it's ss·s² + linear·s + constant.
data Strip { form: Form, linear: i128, constant: i128, t_slope: i128 }

inline fn Strip.new(form: Form, first_t: Int) -> Strip {
  claim result.is_for(form, first_t + 32)

  t = first_t + 32
  Strip { form, linear: form.st * t, constant: form.tt * t * t, t_slope: form.tt * t * 2 }
}

// Returns a number that the form's size is never below, for 2·half values of s. That's
// its size in the middle, less the most that its slopes and its bending can take away.
inline fn Strip.least(self, first_s: Int, half: Int) -> i128 {
  claim result == @floor(first_s + half, half)

  s = first_s + half
  part = @form.ss * s
  along_s = (2 * part + @linear).abs() + @form.ss.abs() * half + 32 * @form.st.abs()
  along_t = (@form.st * s + @t_slope).abs() + 32 * @form.tt.abs()
  ((part + @linear) * s + @constant).abs() - along_s * half - 32 * along_t
}

inline fn advance_all(edit tables: [Table], from: Int, to: Int) {
  proved require all_repeat(tables)
  claim all_repeat(tables),
    every i in 0..tables.size { tables[i].modulus == (old tables)[i].modulus }
  claim every pair: Pair {
    if all_keep(old tables, pair, from) { all_keep(tables, pair, to) }
  }

  for i in 0..tables.size { tables[i].advance(to - from) }

  proof all_move(old tables, tables, from, to)
}

// Moves every word's 64 values of t along by this distance.
inline fn Table.advance(edit self, distance: Int) {
  claim @is_moved(old self, distance)

  down = distance.floor_mod(@modulus)
  up = @modulus - down
  for eighth in 0..(@modulus + block_words + 7) / 8 {
    invariant every at in 8 * eighth..64 + block_words { @words[at] == (old @words)[at] }

    rotate_eight(edit @words[8 * eighth..8 * eighth + 8], down, up)
  }
}

inline fn rotate_eight(edit words: [u64], down: Int, up: Int) {
  require words.size == 8, 0 <= down < 64, 0 <= up < 64
  claim every k in 0..8 { words[k] == rotated((old words)[k], down, up) }

  for k in 0..8 { words[k] = (words[k] >> down) | (words[k] <<% up) }
}

inline fn push_pairs(
  edit pairs: List<(Int, Int)>,
  block: [u64; block_words],
  first_s: Int,
  last_s: Int,
  first_t: Int,
) {
  claim (old pairs).is_prefix_of(pairs)
  claim every pair: Pair {
    if is_marked(block, pair, first_s, first_t) and pair.s <= last_s { has_pair(pairs, pair) }
  }

  var rows = u64(masks.bitmask_x32(k => block[k] != 0))

  while rows != 0 and first_s + masks.first_set_bit(rows) <= last_s {
    invariant every pair: Pair {
      if is_marked(block, pair, first_s, first_t) {
        has_pair(pairs, pair) or has_bit(rows, pair.s - first_s)
      }
    }

    k = masks.first_set_bit(rows)
    push_word(edit pairs, block[k], first_s + k, first_t)
    rows = masks.clear_first_set_bit(rows)
  }
}

inline fn push_word(edit pairs: List<(Int, Int)>, word: u64, s: Int, first_t: Int) {
  claim (old pairs).is_prefix_of(pairs)
  claim every pair: Pair {
    if pair.s == s and has_bit(word, pair.t - first_t) { has_pair(pairs, pair) }
  }

  var bits = word
  while bits != 0 {
    invariant every pair: Pair {
      if pair.s == s and has_bit(word, pair.t - first_t) {
        has_pair(pairs, pair) or has_bit(bits, pair.t - first_t)
      }
    }

    pairs.push((s, first_t + masks.first_set_bit(bits)))
    bits = masks.clear_first_set_bit(bits)
  }
}

// This only runs as the program is built, so its checks cost nothing.
fn Prime.new(value: Modulus) -> Prime {
  var squares = [u8(0); 64], not_multiples: u64 = 0
  var remainders = [u8(0); 64], inverses = [u8(0); 64]
  for n in 0..64 {
    invariant every i in 0..n { squares[i * i % value] == 1 }
    invariant every i in 0..n {
      remainders[i] == i % value and (i % value == 0 or has_bit(not_multiples, i))
    }

    squares[n * n % value] = 1
    not_multiples |= u64(n % value != 0) << n
    remainders[n] = u8(n % value)
    inverses[n] = u8(inverse_mod(n, value))
  }

  for n in 1..value {
    invariant every i in 1..n { is_inverse(inverses, i, value) }

    inverse = Int(inverses[n])
    if not (0 < inverse < value and n * inverse % value == 1 and inverses[inverse] == n) {
      panic("a modulus isn't a prime")
    }
  }

  Prime {
    value,
    is_square: squares,
    not_multiples,
    remainders,
    inverses,
    reciprocal: u16((1 << 16) / value),
  }
}
