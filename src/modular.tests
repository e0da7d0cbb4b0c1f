fn remainder(n: u64) -> Reduced { Int(n % modulus) }

// Counts from either end of the range.
fn loose(n: u64) -> Loose { each(n % (8 * modulus), 8 * modulus - 1 - n % (8 * modulus)) }

test "sums and products have the remainders that division gives" (first: u64, second: u64) {
  (a, b) = (loose(first), loose(second))
  (x, y) = (remainder(a), remainder(b))
  expect remainder(add(a, b)) == (x + y) % modulus
  expect remainder(subtract(a, b)) == (x - y).floor_mod(modulus)
  expect remainder(Factor(x).times(b)) == mul_mod(x, y, modulus)
}

test "a small number is known from any of its remainders" {
  n = each(-max_balanced, -1, 0, 1, max_balanced)
  expect balanced(u64(n.floor_mod(modulus) + each(0..8) * modulus)) == n
}
