// Rules out candidate points without doing any long arithmetic.
//
// A candidate is a pair s, t in a family of solutions of a class's conic. It's a point of the curve
// if d·(a·x² + b·y²) is a square. Only about half of the remainders by a prime belong to squares,
// so each prime rules out about half of the candidates.
import masks
import cpu/simd512
import ./conic { Family, Form }
import ./descent { Class }
import ./primes { inverse_mod }

// A block is 32 values of s by 64 values of t, which fills four AVX-512 registers.
const block_words = 32

// The small moduli rule out less than half, so this many more are used than it takes halvings.
const spare_moduli = 1

// A table's bits have to repeat within one word, so these stop below 64.
const odd_primes: List<Prime> =
  [3, 5, 7, 11, 13, 17, 19, 23, 29, 31, 37, 41, 43, 47, 53, 59, 61].map(value => Prime(value))

const max_tables = 18

type Modulus = Int where 2 <= it < 64

// What a prime's table needs, whatever the family. Bit k of `squares` is set if k is a square.
type Prime { value: Modulus, squares: u64, remainders: [u8; 64], inverses: [u8; 64] }

// Word s has a bit for each of 64 values of t, which is set if the pair survives this modulus. The
// words repeat after `modulus` of them, and there's a block's worth more, so that a block can be
// read without wrapping around.
type Table { modulus: Modulus, words: [u64; 64 + block_words] }

// Its tables are filled anew for each family.
pub type Sieve { tables: List<Table> }

pub fn Sieve.new() -> Sieve { Sieve { tables: [] } }

// Returns the pairs that no table rules out. They're all within the box around the ellipse where
// the family's x is at most the class's last root, and of (s, t) and (−s, −t) they have s ≥ 0.
pub fn Sieve.survivors(edit self, class: Class, family: Family) -> List<(Int, Int)> {
  if family.x.ss > class.last_root { return [] }

  bc = class.conic.b * class.conic.c
  last_t = Int(family.x.ss * class.last_root / bc).isqrt()
  last_s = if last_t == 0 { 1 } else { Int(family.x.tt * class.last_root / bc).isqrt() }
  halvings = ((last_s + 1) * (2 * last_t + 1)).bit_width()
  if not @fill(class, family, min(halvings + spare_moduli, max_tables)) { return [] }
  @sift(last_s, last_t)
}

// Returns false as soon as one table rules out everything.
simd fn Sieve.fill(edit self, class: Class, family: Family, count: Size) -> Bool {
  simd512.enable()

  weights = (class.d * class.conic.a, class.d * class.conic.b)
  @tables.clear()
  @tables.reserve(max_tables)
  for i in 0..count {
    @tables.push(Table { modulus: 16, words: [0; 64 + block_words] })
    edit table = @tables[i]
    if i == 0 {
      table.fill_for_sixteen(weights, family)
    } else {
      table.fill_for_prime(odd_primes[i - 1], weights, family)
    }

    if table.words[..table.modulus].all(word => word == 0) { return false }
    for s in 0..block_words { table.words[table.modulus + s] = table.words[s] }
  }

  true
}

// A pair whose x and y are both even is left out, since half of it is another solution.
inline fn Table.fill_for_sixteen(edit self, weights: (i128, i128), family: Family) {
  (x_weight, y_weight) = (u16.wrap(weights.0), u16.wrap(weights.1))
  for s in 0..16 {
    pattern = masks.bitmask_x16(t => {
      x = low_bits_at(family.x, u16(s), u16(t))
      y = low_bits_at(family.y, u16(s), u16(t))
      value = (x_weight *% x *% x +% y_weight *% y *% y) & 15
      (((x | y) & 1) == 1) & (((value & 7) == 1) | ((value & 11) == 0))
    })

    @words[s] = u64(pattern) * 0x1_0001_0001_0001
  }
}

inline fn low_bits_at(form: Form, s: u16, t: u16) -> u16 {
  (u16.wrap(form.ss) *% s +% u16.wrap(form.st) *% t) *% s +% u16.wrap(form.tt) *% t *% t
}

// The value has degree 4 in s and t, so whether it's a square depends only on the ratio t/s.
inline fn Table.fill_for_prime(edit self, prime: Prime, weights: (i128, i128), family: Family) {
  p = prime.value
  @modulus = p

  // These floats are whole numbers below 2²⁰, so they're exact.
  x = [remainder(family.x.ss, p), remainder(family.x.st, p), remainder(family.x.tt, p)]
  y = [remainder(family.y.ss, p), remainder(family.y.st, p), remainder(family.y.tt, p)]
  (x_weight, y_weight) = (remainder(weights.0, p), remainder(weights.1, p))
  var values = [u8(0); 64]
  for ratio in 0..64 {
    t = F32(i32(ratio))
    x_at = reduced(x[0] + t * (x[1] + t * x[2]), p)
    y_at = reduced(y[0] + t * (y[1] + t * y[2]), p)
    value = reduced(x_weight * x_at * x_at + y_weight * y_at * y_at, p)

    // Adding 2²³ moves a whole number into the float's low bits.
    values[ratio] = u8.wrap((value + 8_388_608.0).bits())
  }

  var is_square = [u8(0); 64], passes = [u8(0); 64]
  for k in 0..64 { is_square[k] = u8((prime.squares >> k) & 1) }
  for k in 0..64 { passes[k] = is_square[Int(values[k] & 63)] }

  // Where the prime divides s, it doesn't divide t.
  at_infinity = Int(reduced(x_weight * x[2] * x[2] + y_weight * y[2] * y[2], p))
  if is_square[at_infinity] == 1 { @words[0] = masks.bitmask_x64(t => prime.remainders[t] != 0) }

  var ratios = [u8(0); 64]
  for inverse in 1..p {
    for t in 0..64 {
      sum = ratios[t] +% prime.remainders[t]
      ratios[t] = min(sum, sum -% u8(p))
    }

    var row = [u8(0); 64]
    for t in 0..64 { row[t] = passes[Int(ratios[t] & 63)] }
    @words[Int(prime.inverses[inverse])] = masks.bitmask_x64(t => row[t] != 0)
  }
}

inline fn remainder(n: i128, modulus: Modulus) -> F32 {
  F32(if Int.of(n) is some(short) { short.floor_mod(modulus) } else { Int(n.floor_mod(modulus)) })
}

inline fn reduced(n: F32, modulus: Modulus) -> F32 {
  n - F32(modulus) * ((n + 0.5) * (1.0 / F32(modulus))).floor()
}

// Takes 64 values of t at a time, and runs along s.
simd fn Sieve.sift(edit self, last_s: Int, last_t: Int) -> List<(Int, Int)> {
  simd512.enable()

  var pairs = List<(Int, Int)>(), steps = [0; max_tables]
  for i, table in @tables { steps[i] = block_words % table.modulus }
  for first_t in -last_t..last_t + 1 by 64 {
    for edit table in @tables {
      table.advance(if first_t == -last_t { first_t } else { 64 })
    }

    in_range = u64.max_value() >> max(first_t + 63 - last_t, 0)
    var offsets = [0; max_tables]
    for first_s in 0..last_s + 1 by block_words {
      var block = [in_range; block_words]
      for i, table in @tables {
        words = table.words[offsets[i]..offsets[i] + block_words]
        for k in 0..block_words { block[k] &= words[k] }

        next = offsets[i] + steps[i]
        offsets[i] = next - table.modulus * Int(next >= table.modulus)
      }

      var any_bits: u64 = 0
      for k in 0..block_words { any_bits |= block[k] }
      if any_bits != 0 { push_pairs(edit pairs, block, first_s, last_s, first_t) }
    }
  }

  pairs
}

// Moves every word's 64 values of t along by this distance.
inline fn Table.advance(edit self, distance: Int) {
  down = distance.floor_mod(@modulus)
  up = @modulus - down
  for first in 0..@modulus + block_words by 8 {
    edit words = @words[first..first + 8]
    for k in 0..8 { words[k] = (words[k] >> down) | (words[k] <<% up) }
  }
}

inline fn push_pairs(
  edit pairs: List<(Int, Int)>,
  block: [u64; block_words],
  first_s: Int,
  last_s: Int,
  first_t: Int,
) {
  var rows = u64(masks.bitmask_x32(k => block[k] != 0))
  while rows != 0 and first_s + masks.first_set_bit(rows) <= last_s {
    k = masks.first_set_bit(rows)
    var bits = block[k]
    while bits != 0 {
      pairs.push((first_s + k, first_t + masks.first_set_bit(bits)))
      bits = masks.clear_first_set_bit(bits)
    }

    rows = masks.clear_first_set_bit(rows)
  }
}

fn Prime.new(value: Modulus) -> Prime {
  var prime = Prime { value, squares: 0, remainders: [0; 64], inverses: [0; 64] }
  for n in 0..64 {
    prime.squares |= u64(1) << (n * n % value)
    prime.remainders[n] = u8(n % value)
    prime.inverses[n] = u8(inverse_mod(n, value))
  }

  prime
}
