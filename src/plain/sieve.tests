// Long enough to cross from one block into a third.
type Span = Int where 0 <= it <= 4200

// The plain version, which tries one candidate at a time.
fn plain_survivors(
  area: Area,
  moduli: [Modulus],
  numerator: Int,
  first: Root,
  last: Root,
) -> List<Int> {
  var roots = List.filled_by(last - first + 1, i => first + i)
  for modulus in moduli {
    squares = Set.of(List.filled_by(modulus, n => n * n % modulus))
    (n, x) = (area % modulus, numerator % modulus)
    roots.retain(
      root => squares.has((x.pow(3) - n * n * x * (root % modulus).pow(4)).floor_mod(modulus))
    )
  }

  roots
}

// With only a few moduli, many candidates survive, so a bit that's out of place will show.
test "it keeps the same roots as the plain version" (
  area: Area,
  moduli: [Modulus; 2],
  numerator: Int,
  first: Root,
  span: Span,
) {
  last = min(first + span, max_root)
  expect Sieve(area, moduli).survivors(numerator, first, last).map(root => Int(root))
    == plain_survivors(area, moduli, numerator, first, last)
}

test "giving up on empty blocks loses nothing" {
  moduli = primes[..14]
  numerator = each(-4, -961, 45, 1681)
  expected = plain_survivors(5, moduli, numerator, 1, 30_000)
  expect not expected.is_empty()
  expect Sieve(5, moduli).survivors(numerator, 1, 30_000).map(root => Int(root)) == expected
}

test "of a million candidates, only the true point is left" {
  expect Sieve(53).survivors(-1_158_313_156, 1, 1_000_000) == [5945]
}

test "a range that ends before it starts has no survivors" {
  expect Sieve(5, []).survivors(1, each(3, 64, 5000), 2).is_empty()
}
