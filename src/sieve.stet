// Rules out candidate points without doing any long arithmetic.
//
// In lowest terms, the denominator of a point's x is a square, so a candidate is x = numerator /
// root². It's on the curve if numerator³ − area²·numerator·root⁴ is a square. Only about half of
// the remainders by a prime belong to squares, so each prime rules out about half of the
// candidates.
import masks
import ./curve { Area }

// A denominator is an Int, and this is the square root of the largest.
const max_root = 3_037_000_499

// A block is 2,048 candidates, which fill eight AVX2 registers.
const block_words = 32

// It takes at least this many halvings to empty most blocks, so it doesn't pay to look sooner.
const rows_before_looking = 11

// Smaller primes rule out too little, since they so often divide the value.
const primes: List<Modulus> = [
  17, 19, 23, 29, 31, 37, 41, 43, 47, 53, 59, 61, 67, 71, 73, 79, 83, 89, 97, 101, 103, 107, 109,
  113, 127, 131, 137, 139,
]

pub type Root = Int where 0 <= it <= max_root
pub type Modulus = Int where 2 <= it <= 255

// Bit k of word w is set if the root 64·w + k survives one modulus. The words repeat after
// `modulus` of them, and there's a block's worth more, so that a block can be read without wrapping
// around.
type Row { modulus: Modulus, words: List<u64> } where words.size == modulus + block_words

// There's a row for each remainder of the numerator.
type Table { modulus: Modulus, rows: List<Row> } where rows.size == modulus

pub type Sieve { pub readonly area: Area, tables: List<Table> }

pub fn Sieve.new(area: Area, moduli: [Modulus] = primes) -> Sieve {
  Sieve { area, tables: moduli.map(modulus => Table(area, modulus)) }
}

// Returns the roots from `first` to `last` that no table rules out, in order.
pub simd fn Sieve.survivors(self, numerator: Int, first: Root, last: Root) -> List<Root> {
  var rows = List<read Row>(), roots = List<Root>()
  for table in @tables { rows.push(table.rows[numerator.floor_mod(table.modulus)]) }

  for start in first / 64..=last / 64 by block_words {
    block = sift_block(rows, start) else continue
    for k in 0..block_words {
      var bits = block[k]
      while bits != 0 {
        root = 64 * (start + k) + masks.first_set_bit(bits)
        if first <= root <= last { roots.push(root) }
        bits = masks.clear_first_set_bit(bits)
      }
    }
  }

  roots
}

// Returns the bits that every row has in the block that starts at this word, or none as soon as it
// sees that there aren't any.
inline fn sift_block(rows: [read Row], start: Root) -> [u64; block_words]? {
  var block = [u64.max_value(); block_words]
  for done, row in rows {
    offset = Int(u32(start) % u32(row.modulus))
    for k in 0..block_words { block[k] &= row.words[offset + k] }
    if done < rows_before_looking { continue }

    var any_bits: u64 = 0
    for k in 0..block_words { any_bits |= block[k] }
    if any_bits == 0 { return none }
  }

  block
}

fn Table.new(area: Area, modulus: Modulus) -> Table {
  var is_square = List.filled(modulus, false)
  for n in 0..modulus { is_square[n * n % modulus] = true }

  rows = List.filled_by(modulus, numerator => {
    Row(modulus, List.filled_by(modulus + 64, root => {
      z = area % modulus * root * root
      is_square[(numerator * (numerator * numerator - z * z)).floor_mod(modulus)]
    }))
  })

  Table { modulus, rows }
}

simd fn Row.new(modulus: Modulus, survives: [Bool]) -> Row {
  require survives.size == modulus + 64

  var words = List<u64>()
  for word in 0..modulus + block_words {
    start = 64 * word % modulus
    words.push(masks.bitmask_x64(k => survives[start + k]))
  }

  Row { modulus, words }
}
