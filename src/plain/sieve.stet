// Rules out candidate points without doing any long arithmetic.
//
// In lowest terms, the denominator of a point's x is a square, so a candidate is x = numerator /
// root². It's on the curve if numerator³ − area²·numerator·root⁴ is a square. Only about half of
// the remainders by a prime belong to squares, so each prime rules out about half of the
// candidates.
import masks
import ../curve { Area }

part proofs/sieve

// A denominator is an Int, and this is the square root of the largest.
const max_root = 3_037_000_499

// A block is 2,048 candidates, which fill eight AVX2 registers.
const block_words = 32

// It takes at least this many halvings to empty most blocks, so it doesn't pay to look sooner.
const rows_before_looking = 11

// Smaller primes rule out too little, since they so often divide the value.
const primes: List<Modulus> = [
  17, 19, 23, 29, 31, 37, 41, 43, 47, 53, 59, 61, 67, 71, 73, 79, 83, 89, 97, 101, 103, 107, 109,
  113, 127, 131, 137, 139,
]

pub type Root = Int where 0 <= it <= max_root
pub type Modulus = Int where 2 <= it <= 255

// Bit k of word w is set if the root 64·w + k survives one modulus. The words repeat after
// `modulus` of them, and there's a block's worth more, so that a block can be read without wrapping
// around.
type Row { modulus: Modulus, words: List<u64> } where words.size == modulus + block_words

// There's a row for each remainder of the numerator.
type Table { modulus: Modulus, rows: List<Row> } where rows.size == modulus

pub type Sieve { pub readonly area: Area, tables: List<Table> }
  claim every table in @tables { table.is_safe(@area) }

// A whole number of any size, for claims.
pub spec data Whole { value: Int }

// This is x³ − area²·x times root⁶, where x is numerator / root².
pub spec fn curve_value(area: Int, numerator: Int, root: Int) -> Int {
  opaque
  numerator * numerator * numerator - area * area * numerator * root * root * root * root
}

pub spec fn is_solution(area: Int, numerator: Int, root: Int) -> Bool {
  opaque
  any y: Whole { y.value * y.value == curve_value(area, numerator, root) }
}

pub fn Sieve.new(area: Area, moduli: [Modulus] = primes) -> Sieve {
  claim result.area == area

  Sieve { area, tables: moduli.map(modulus => Table(area, modulus)) }
}

// Returns the roots from `first` to `last` that no table rules out, in order.
pub simd fn Sieve.survivors(self, numerator: Int, first: Root, last: Root) -> List<Root> {
  // The sieve never discards a true solution.
  claim every root in first..=last {
    if is_solution(@area, numerator, root) { result.has(root) }
  }

  rows = @rows_for(numerator)
  var roots = List<Root>(), start = first / 64
  while 64 * start <= last {
    invariant every root in first..=last {
      if root < 64 * start and is_solution(@area, numerator, root) { roots.has(root) }
    }

    block = sift_block(rows, start)
    prove every root in 64 * start..64 * (start + block_words) {
      if is_solution(@area, numerator, root) {
        block is some(words) and has_bit(words[root / 64 - start], root % 64)
      }
    } by {
      solution_is_in_every_row(rows, @area, numerator, start, root / 64 - start, root % 64)
    }

    if block is some(words) { push_roots(edit roots, words, start, first, last) }
    start += block_words
  }

  roots
}

fn Sieve.rows_for(self, numerator: Int) -> List<read Row> {
  claim every row in result { row.is_safe(@area, numerator.floor_mod(row.modulus)) }

  var rows = List<read Row>()
  for table in @tables { rows.push(table.rows[numerator.floor_mod(table.modulus)]) }
  rows
}

// Returns the bits that every row has in the block that starts at this word, or none as soon as it
// sees that there aren't any.
inline fn sift_block(rows: [read Row], start: Root) -> [u64; block_words]? {
  claim every k in 0..block_words {
    every bit in 0..64 {
      if all_have_bit(rows, start, k, bit) { result is some(words) and has_bit(words[k], bit) }
    }
  }

  var block = [u64.max_value(); block_words]
  for done, row in rows {
    invariant keeps_common_bits(block, rows, start)

    offset = Int(u32(start) % u32(row.modulus))
    for k in 0..block_words { block[k] &= row.words[offset + k] }

    if done < rows_before_looking { continue }

    var any_bits: u64 = 0
    for k in 0..block_words {
      invariant if any_bits == 0 {
        every i in 0..k { block[i] == 0 }
      }

      any_bits |= block[k]
    }

    if any_bits == 0 { return none }
  }

  block
}

// Adds the root of each bit that's set in a block, if it's from `first` to `last`.
fn push_roots(
  edit roots: List<Root>,
  block: [u64; block_words],
  start: Root,
  first: Root,
  last: Root,
) {
  claim every root in old roots { roots.has(root) }
  claim every root in first..=last {
    if start <= root / 64 < start + block_words and has_bit(block[root / 64 - start], root % 64) {
      roots.has(root)
    }
  }

  for k in 0..block_words { push_word(edit roots, block[k], start + k, first, last) }
}

fn push_word(edit roots: List<Root>, word: u64, index: Int, first: Root, last: Root) {
  claim every root in old roots { roots.has(root) }
  claim every root in first..=last {
    if root / 64 == index and has_bit(word, root % 64) { roots.has(root) }
  }

  var bits = word
  while bits != 0 {
    invariant every root in first..=last {
      if root / 64 == index and has_bit(word, root % 64) {
        roots.has(root) or has_bit(bits, root % 64)
      }
    }

    root = 64 * index + masks.first_set_bit(bits)
    if first <= root <= last { roots.push(root) }
    bits = masks.clear_first_set_bit(bits)
  }
}

fn Table.new(area: Area, modulus: Modulus) -> Table {
  claim result.is_safe(area)

  var is_square = List.filled(modulus, false)
  for n in 0..modulus {
    invariant is_square.size == modulus and every i in 0..n { is_square[i * i % modulus] }

    is_square[n * n % modulus] = true
  }

  var rows = List<Row>()
  for numerator in 0..modulus {
    survives = List.filled_by(
      modulus + 64,
      root => is_square[value_remainder(area, numerator, root, modulus)],
    )
    row = Row(modulus, survives)
    prove every root in 0..modulus + 64 {
      if passes(area, numerator, root, modulus) { survives[root] }
    }

    proof repeated_pattern_is_safe(row, survives, area, numerator)
    rows.push(row)
  }

  Table { modulus, rows }
}

fn value_remainder(area: Area, numerator: Int, root: Int, modulus: Modulus) -> Int {
  claim result == curve_value(area, numerator, root).floor_mod(modulus)

  scaled = area % modulus * root * root
  value = numerator * (numerator * numerator - scaled * scaled)
  value.floor_mod(modulus)
}

// `survives` has the first roots' bits, with enough of them to read a word from any remainder.
simd fn Row.new(modulus: Modulus, survives: [Bool]) -> Row {
  require survives.size == modulus + 64
  claim result.modulus == modulus and result.repeats(survives)

  var words = List<u64>()
  for word in 0..modulus + block_words {
    start = 64 * word % modulus
    words.push(masks.bitmask_x64(k => survives[start + k]))
  }

  Row { modulus, words }
}
