// Rules out candidate points without doing any long arithmetic.
//
// A candidate is a pair s, t in a family of solutions of a class's conic. It's a point of the curve
// if d·(a·x² + b·y²) is a square. Only about half of the remainders by a prime belong to squares,
// so each prime rules out about half of the candidates.
import masks
import cpu/simd512
import ./conic { Family, Form }
import ./descent { Class, Reach }
import ./primes { inverse_mod }

// A block is 32 values of s by 64 values of t, which fills four AVX-512 registers.
const block_words = 32

// Filling a table takes about as long as checking this many survivors.
const survivors_per_table = 8

// A bound from floats is lowered by this share of its terms, which is far more than their error.
const slack = 0.000_000_001

// A table's bits have to repeat within one word, so these stop below 64.
const odd_primes: List<Prime> =
  [3, 5, 7, 11, 13, 17, 19, 23, 29, 31, 37, 41, 43, 47, 53, 59, 61].map(value => Prime(value))

const max_tables = 18

type Modulus = Int where 2 <= it < 64

// What a prime's table needs, whatever the family. Each has a bit or an item for 0 to 63.
type Prime {
  value: Modulus,
  is_square: [u8; 64],
  not_multiples: u64,
  remainders: [u8; 64],
  inverses: [u8; 64],
}

// Word s has a bit for each of 64 values of t, which is set if the pair survives this modulus. The
// words repeat after `modulus` of them, and there's a block's worth more, so that a block can be
// read without wrapping around.
type Table { modulus: Modulus, words: [u64; 64 + block_words] }

// The first `count` tables are those of the latest family.
pub type Sieve { tables: List<Table>, count: Size }

pub fn Sieve.new() -> Sieve { Sieve { tables: [], count: 0 } }

// Returns the pairs that no table rules out, of those that are within the class's reach or near it.
// Of (s, t) and (−s, −t), it has the one with s ≥ 0.
pub fn Sieve.survivors(edit self, class: Class, family: Family) -> List<(Int, Int)> {
  if family.x.ss > class.reach.root { return [] }

  // This is the box around the ellipse in which the root is within reach.
  bc = class.conic.b * class.conic.c
  last_t = Int(family.x.ss * class.reach.root / bc).isqrt()
  last_s = if last_t == 0 { 1 } else { Int(family.x.tt * class.reach.root / bc).isqrt() }
  halvings = ((last_s + 1) * (2 * last_t + 1) / survivors_per_table).bit_width()
  if not @fill(class, family, halvings) { return [] }
  @sift(family, class.reach, last_s, last_t)
}

// Fills tables until `count` of the primes' rule out about half. Returns false as soon as one of
// them rules out everything.
fn Sieve.fill(edit self, class: Class, family: Family, count: Size) -> Bool {
  weights = (class.d * class.conic.a, class.d * class.conic.b)
  @tables.grow_to(max_tables, Table { modulus: 16, words: [0; 64 + block_words] })
  @count = 0
  @tables[0].fill_for_sixteen(weights, family)
  if not @keep_table() { return false }

  product = weights.0 * class.conic.b * class.conic.c
  var filled = 0
  while filled < count and @count < max_tables {
    prime = odd_primes[@count - 1]

    // Modulo a prime of the area, the class has only squares.
    if remainder(product, prime.value) == 0.0 {
      @tables[@count].fill_for_multiples(prime)
    } else {
      @tables[@count].fill_for_prime(prime, weights, family)
      filled += 1
    }

    if not @keep_table() { return false }
  }

  true
}

// Repeats the new table's words, and says whether any pair survives it.
fn Sieve.keep_table(edit self) -> Bool {
  edit table = @tables[@count]
  @count += 1
  for s in 0..block_words { table.words[table.modulus + s] = table.words[s] }
  table.words[..table.modulus].any(word => word != 0)
}

// A pair whose x and y are both even is left out, since half of it is another solution.
simd fn Table.fill_for_sixteen(edit self, weights: (i128, i128), family: Family) {
  (x_weight, y_weight) = (u16.wrap(weights.0), u16.wrap(weights.1))
  for s in 0..16 {
    pattern = masks.bitmask_x16(t => {
      x = low_bits_at(family.x, u16(s), u16(t))
      y = low_bits_at(family.y, u16(s), u16(t))
      value = (x_weight *% x *% x +% y_weight *% y *% y) & 15
      (((x | y) & 1) == 1) & (((value & 7) == 1) | ((value & 11) == 0))
    })

    @words[s] = u64(pattern) * 0x1_0001_0001_0001
  }
}

inline fn low_bits_at(form: Form, s: u16, t: u16) -> u16 {
  (u16.wrap(form.ss) *% s +% u16.wrap(form.st) *% t) *% s +% u16.wrap(form.tt) *% t *% t
}

// Only rules out the pairs that are multiples of the prime.
fn Table.fill_for_multiples(edit self, prime: Prime) {
  @modulus = prime.value
  for s in 0..64 { @words[s] = u64.max_value() }
  @words[0] = prime.not_multiples
}

// The value has degree 4 in s and t, so whether it's a square depends only on the ratio t/s.
simd fn Table.fill_for_prime(edit self, prime: Prime, weights: (i128, i128), family: Family) {
  simd512.enable()

  p = prime.value
  @modulus = p

  // These floats are whole numbers below 2²⁰, so they're exact.
  x = [remainder(family.x.ss, p), remainder(family.x.st, p), remainder(family.x.tt, p)]
  y = [remainder(family.y.ss, p), remainder(family.y.st, p), remainder(family.y.tt, p)]
  (x_weight, y_weight) = (remainder(weights.0, p), remainder(weights.1, p))
  var values = [u8(0); 64]
  for ratio in 0..64 {
    t = F32(i32(ratio))
    x_at = reduced(x[0] + t * (x[1] + t * x[2]), p)
    y_at = reduced(y[0] + t * (y[1] + t * y[2]), p)
    value = reduced(x_weight * x_at * x_at + y_weight * y_at * y_at, p)

    // Adding 2²³ moves a whole number into the float's low bits.
    values[ratio] = u8.wrap((value + 8_388_608.0).bits())
  }

  var is_square = copy prime.is_square, passes = [u8(0); 64]
  for k in 0..64 { passes[k] = is_square[Int(values[k] & 63)] }

  // Where the prime divides s, it doesn't divide t.
  at_infinity = Int(reduced(x_weight * x[2] * x[2] + y_weight * y[2] * y[2], p))
  @words[0] = prime.not_multiples * is_square[at_infinity]

  var ratios = [u8(0); 64]
  for inverse in 1..p {
    for t in 0..64 { ratios[t] = sum_mod(ratios[t], prime.remainders[t], u8(p)) }

    var row = [u8(0); 64]
    for t in 0..64 { row[t] = passes[Int(ratios[t] & 63)] }
    @words[Int(prime.inverses[inverse])] = masks.bitmask_x64(t => row[t] != 0)
  }
}

inline fn remainder(n: i128, modulus: Modulus) -> F32 {
  F32(if Int.of(n) is some(short) { short.floor_mod(modulus) } else { Int(n.floor_mod(modulus)) })
}

inline fn reduced(n: F32, modulus: Modulus) -> F32 {
  n - F32(modulus) * ((n + 0.5) * (1.0 / F32(modulus))).floor()
}

// Takes 64 values of t at a time, and runs along s. The points within reach are near the middle, or
// near the two lines where y is 0, so most blocks of a large box are skipped.
simd fn Sieve.sift(
  edit self,
  family: Family,
  reach: Reach,
  last_s: Int,
  last_t: Int,
) -> List<(Int, Int)> {
  simd512.enable()

  edit tables = @tables[..@count]
  var moduli = [u8(1); 32], steps = [u8(0); 32]
  for i, table in tables {
    (moduli[i], steps[i]) = (u8(table.modulus), u8(block_words) % u8(table.modulus))
  }

  (x, y) = (Rough(family.x), Rough(family.y))
  (root, last_y, partner_root) = (F64(reach.root), F64(reach.y), F64(reach.partner_root))
  var pairs = List<(Int, Int)>()
  for first_t in -last_t..last_t + 1 by 64 {
    for edit table in tables {
      table.advance(if first_t == -last_t { first_t } else { 64 })
    }

    in_range = u64.max_value() >> max(first_t + 63 - last_t, 0)
    var offsets = [u8(0); 32]
    for first_s in 0..last_s + 1 by block_words {
      least_x = x.least_in_block(first_s, first_t)
      if least_x <= partner_root
          or (least_x <= root and y.least_in_block(first_s, first_t) <= last_y) {
        var block = [in_range; block_words]
        for i, table in tables {
          words = table.words[offsets[i]..offsets[i] + block_words]
          for k in 0..block_words { block[k] &= words[k] }
        }

        push_pairs(edit pairs, block, first_s, last_s, first_t)
      }

      for i in 0..32 { offsets[i] = sum_mod(offsets[i], steps[i], moduli[i]) }
    }
  }

  pairs
}

// Both are below the modulus. If the sum is too, subtracting wraps around to something larger.
inline fn sum_mod(a: u8, b: u8, modulus: u8) -> u8 { min(a +% b, a +% b -% modulus) }

// A form in floats, and the most that it can differ from its tangent plane within a block.
data Rough { ss: F64, st: F64, tt: F64, bend: F64 }

fn Rough.new(form: Form) -> Rough {
  (ss, st, tt) = (F64(form.ss), F64(form.st), F64(form.tt))
  Rough { ss, st, tt, bend: (16.0 * ss.abs() + 32.0 * st.abs()) * 16.0 + 1024.0 * tt.abs() }
}

// Returns a number that the form's size is never below in a block. The block's pairs are within 16
// and 32 of (s, t).
inline fn Rough.least_in_block(self, first_s: Int, first_t: Int) -> F64 {
  (s, t) = (F64(first_s + 16), F64(first_t + 32))
  (ss, st, tt) = (@ss * s * s, @st * s * t, @tt * t * t)
  slope = 16.0 * (2.0 * @ss * s + @st * t).abs() + 32.0 * (2.0 * @tt * t + @st * s).abs()
  (ss + st + tt).abs() - slope - @bend - slack * (ss.abs() + st.abs() + tt.abs() + @bend)
}

// Moves every word's 64 values of t along by this distance.
inline fn Table.advance(edit self, distance: Int) {
  down = distance.floor_mod(@modulus)
  up = @modulus - down
  for first in 0..@modulus + block_words by 8 {
    edit words = @words[first..first + 8]
    for k in 0..8 { words[k] = (words[k] >> down) | (words[k] <<% up) }
  }
}

inline fn push_pairs(
  edit pairs: List<(Int, Int)>,
  block: [u64; block_words],
  first_s: Int,
  last_s: Int,
  first_t: Int,
) {
  var rows = u64(masks.bitmask_x32(k => block[k] != 0))
  while rows != 0 and first_s + masks.first_set_bit(rows) <= last_s {
    k = masks.first_set_bit(rows)
    var bits = block[k]
    while bits != 0 {
      pairs.push((first_s + k, first_t + masks.first_set_bit(bits)))
      bits = masks.clear_first_set_bit(bits)
    }

    rows = masks.clear_first_set_bit(rows)
  }
}

fn Prime.new(value: Modulus) -> Prime {
  var prime = Prime {
    value,
    is_square: [0; 64],
    not_multiples: 0,
    remainders: [0; 64],
    inverses: [0; 64],
  }

  for n in 0..64 {
    prime.is_square[n * n % value] = 1
    prime.not_multiples |= u64(n % value != 0) << n
    prime.remainders[n] = u8(n % value)
    prime.inverses[n] = u8(inverse_mod(n, value))
  }

  prime
}
