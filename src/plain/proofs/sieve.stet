// Why the tables have a bit for every true solution.
part of sieve

// The candidate's value has the same remainder as some square.
spec fn passes(area: Int, numerator: Int, root: Int, modulus: Modulus) -> Bool {
  opaque
  any n in 0..modulus {
    square_remainder(n, modulus) == curve_value(area, numerator, root).floor_mod(modulus)
  }
}

spec fn square_remainder(n: Int, modulus: Modulus) -> Int {
  opaque
  n * n % modulus
}

spec fn Table.is_safe(self, area: Int) -> Bool {
  every numerator, row in @rows { row.modulus == @modulus and row.is_safe(area, numerator) }
}

// The row has a bit for each root that passes.
spec fn Row.is_safe(self, area: Int, numerator: Int) -> Bool {
  opaque
  every w in 0..@words.size {
    every bit in 0..64 {
      if passes(area, numerator, 64 * w + bit, @modulus) { has_bit(@words[w], bit) }
    }
  }
}

spec fn Row.repeats(self, pattern: [Bool]) -> Bool {
  opaque
  pattern.size == @modulus + 64 and every w in 0..@words.size {
    every bit in 0..64 { has_bit(@words[w], bit) == pattern[64 * w % @modulus + bit] }
  }
}

// Every row has this bit of word k, in the block that starts at the word `start`.
spec fn all_have_bit(rows: [read Row], start: Root, k: Int, bit: Int) -> Bool {
  0 <= k < block_words and every row in rows { has_bit(row.words[start % row.modulus + k], bit) }
}

spec fn keeps_common_bits(block: [u64; block_words], rows: [read Row], start: Root) -> Bool {
  every k in 0..block_words {
    every bit in 0..64 {
      if all_have_bit(rows, start, k, bit) { has_bit(block[k], bit) }
    }
  }
}

proof fn solution_is_in_every_row(
  rows: [read Row],
  area: Int,
  numerator: Int,
  start: Root,
  k: Int,
  bit: Int,
) {
  require every row in rows { row.is_safe(area, numerator.floor_mod(row.modulus)) }
  require 0 <= k < block_words, 0 <= bit < 64, is_solution(area, numerator, 64 * (start + k) + bit)
  claim all_have_bit(rows, start, k, bit)

  prove every row in rows { has_bit(row.words[start % row.modulus + k], bit) } by {
    solution_is_in_row(row, area, numerator, start, k, bit)
  }
}

proof fn solution_is_in_row(row: Row, area: Int, numerator: Int, start: Root, k: Int, bit: Int) {
  require row.is_safe(area, numerator.floor_mod(row.modulus))
  require 0 <= k < block_words, 0 <= bit < 64, is_solution(area, numerator, 64 * (start + k) + bit)
  claim has_bit(row.words[start % row.modulus + k], bit)

  m = row.modulus
  (root, word) = (64 * (start + k) + bit, start % m + k)
  solution_passes(area, numerator, root, m)
  value_repeats(area, numerator, root, area, numerator.floor_mod(m), 64 * word + bit, m)

  // The bit that's read belongs to a smaller candidate with the same remainders.
  prove passes(area, numerator.floor_mod(m), 64 * word + bit, m)
}

proof fn repeated_pattern_is_safe(row: Row, pattern: [Bool], area: Int, numerator: Int) {
  require pattern.size == row.modulus + 64, row.repeats(pattern)
  require every root in 0..pattern.size {
    if passes(area, numerator, root, row.modulus) { pattern[root] }
  }

  claim row.is_safe(area, numerator)

  m = row.modulus
  prove every w in 0..row.words.size {
    every bit in 0..64 {
      passes(area, numerator, 64 * w + bit, m) == passes(area, numerator, 64 * w % m + bit, m)
    }
  } by {
    word_repeats(area, numerator, 64 * w, m)
  }
}

proof fn word_repeats(area: Int, numerator: Int, root: Int, m: Modulus) {
  require root >= 0
  claim every bit in 0..64 {
    passes(area, numerator, root + bit, m) == passes(area, numerator, root % m + bit, m)
  } by {
    value_repeats(area, numerator, root + bit, area, numerator, root % m + bit, m)
  }
}

proof fn solution_passes(area: Int, numerator: Int, root: Int, m: Modulus) {
  require is_solution(area, numerator, root)
  claim passes(area, numerator, root, m)

  prove every y: Whole {
    if y.value * y.value == curve_value(area, numerator, root) { passes(area, numerator, root, m) }
  } by {
    square_passes(area, numerator, root, y.value, m)
  }
}

proof fn square_passes(area: Int, numerator: Int, root: Int, y: Int, m: Modulus) {
  require y * y == curve_value(area, numerator, root)
  claim passes(area, numerator, root, m)

  n = y.floor_mod(m)
  prove square_remainder(n, m) == curve_value(area, numerator, root).floor_mod(m)
}

spec fn agree(a: Int, b: Int, m: Modulus) -> Bool { a.floor_mod(m) == b.floor_mod(m) }

// The value's remainder depends only on the remainders of the area, the numerator and the root.
proof fn value_repeats(a: Int, x: Int, r: Int, b: Int, y: Int, s: Int, m: Modulus) {
  require agree(a, b, m), agree(x, y, m), agree(r, s, m)
  claim agree(curve_value(a, x, r), curve_value(b, y, s), m)
}
