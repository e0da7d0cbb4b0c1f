// Squares long rows of limbs exactly, eight numbers side by side.
//
// This is fourier.stet's method, with remainders by a prime in place of complex numbers, so that
// nothing is rounded. A square with at most n coefficients is its own remainder by xⁿ − 1, and a
// remainder by xⁿ − w is known from those by the two factors x^(n/2) ∓ √w.
import cpu/simd512
import ./decimals { lanes }
import ./integers { Row, are_coefficients, are_within, base }
import ./modular {
  Factor, Loose, Reduced, add, balanced, lost_scale, max_balanced, modulus, subtract,
}
import ./primes { mul_mod, pow_mod }

// With more rows, a coefficient of the square could outgrow the prime.
pub const max_rows = max_balanced / (base * base)

// A polynomial with up to this many coefficients is squared the long way.
const leaf_size = 5

type Remainders = [Loose; lanes]

const zeros: Remainders = [0; lanes]

type Root { value: Reduced, inverse: Reduced, forward: Factor, backward: Factor }

// Node 0 is the modulus xⁿ − 1, and the factors of node k are nodes 2k and 2k + 1. This has the w
// of each node that's been needed so far.
pub type Squarer { roots: List<Root> }

pub fn Squarer.new() -> Squarer { Squarer { roots: [] } }

// Returns the coefficients of the square, with room for some more rows.
pub simd fn Squarer.square(edit self, rows: [Row], spare_rows: Size) -> List<Row> {
  require rows.size <= max_rows
  proved require are_within(rows, base)
  claim result.size == 2 * rows.size, are_coefficients(result, rows, rows)

  simd512.enable()

  // Each join doubles the values, so `scale` has a half for each.
  var leaves = 1, scale = lost_scale
  while leaf_size * leaves < 2 * rows.size {
    leaves *= 2
    scale = mul_mod(scale, (modulus + 1) / 2, modulus)
  }

  while @roots.size < leaves { @add_root() }

  size = (2 * rows.size).round_up(leaves)
  var values = List<Remainders>()
  values.reserve_exact(size)
  for row in rows {
    var raised = zeros
    for k in 0..lanes { raised[k] = u64(Int(i32.wrap(row[k])) + modulus) }
    values.push(raised)
  }

  values.grow_to(size, zeros)
  square_at(edit values, @roots, 0)

  factor = Factor(scale)
  var sums = List<Row>()
  sums.reserve_exact(2 * rows.size + spare_rows)
  for value in values[..2 * rows.size] {
    var sum = [0; lanes]
    for k in 0..lanes { sum[k] = balanced(factor.times(value[k])) }
    sums.push(sum)
  }

  sums
}

// A node's w is the product of those of its bits. The powers of 3 give every remainder but 0.
fn Squarer.add_root(edit self) {
  node = @roots.size
  bit = node & -node
  (value, inverse) = if node == 0 {
    (1, 1)
  } else if node == bit {
    exponent = (modulus - 1) / (2 * bit)
    (pow_mod(3, exponent, modulus), pow_mod(3, modulus - 1 - exponent, modulus))
  } else {
    (a, b) = (@roots[bit], @roots[node - bit])
    (mul_mod(a.value, b.value, modulus), mul_mod(a.inverse, b.inverse, modulus))
  }

  @roots.push(Root { value, inverse, forward: Factor(value), backward: Factor(inverse) })
}

// Squares modulo this node's modulus. Going depth first keeps most of the work in the cache.
simd fn square_at(edit values: [Remainders], roots: [Root], node: Size) {
  simd512.enable()

  if values.size <= leaf_size { return square_leaf(edit values, roots[node]) }

  half = values.size / 2
  split(edit values, roots[2 * node])
  square_at(edit values[..half], roots, 2 * node)
  square_at(edit values[half..], roots, 2 * node + 1)
  join(edit values, roots[2 * node])
}

inline fn square_leaf(edit values: [Remainders], root: Root) {
  require values.size <= leaf_size

  // Coefficients that pass the end come back at the start, times the root.
  size = values.size
  var wrapped = [zeros; 2 * leaf_size]
  for i in 0..size {
    wrapped[i] = multiplied(values[i], root.forward)
    wrapped[size + i] = values[i]
    values[i] = zeros
  }

  for j in 0..size {
    own = wrapped[size + j]
    for i in 0..size {
      var sum = values[i]
      other = wrapped[size + i - j]
      for k in 0..lanes { sum[k] = add(sum[k], Factor.of(own[k]).times(other[k])) }
      values[i] = sum
    }
  }
}

// Turns the two halves into low ± root·high.
inline fn split(edit values: [Remainders], root: Root) {
  half = values.size / 2
  for i in 0..half {
    (values[i], values[half + i]) =
      sum_and_difference(values[i], multiplied(values[half + i], root.forward))
  }
}

// Gives twice what `split` was given.
inline fn join(edit values: [Remainders], root: Root) {
  half = values.size / 2
  for i in 0..half {
    (sum, difference) = sum_and_difference(values[i], values[half + i])
    (values[i], values[half + i]) = (sum, multiplied(difference, root.backward))
  }
}

inline fn sum_and_difference(a: Remainders, b: Remainders) -> (Remainders, Remainders) {
  var sum = a, difference = a
  for k in 0..lanes {
    (sum[k], difference[k]) = (add(a[k], b[k]), subtract(a[k], b[k]))
  }

  (sum, difference)
}

inline fn multiplied(row: Remainders, factor: Factor) -> Remainders {
  var product = row
  for k in 0..lanes { product[k] = factor.times(row[k]) }
  product
}
