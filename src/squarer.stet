// Squares long rows of limbs exactly, eight numbers side by side.
//
// This is fourier.stet's method, with remainders by a prime in place of complex numbers, so that
// nothing is rounded. A square with at most n coefficients is its own remainder by xⁿ − 1, and a
// remainder by xⁿ − w is known from those by the two factors x^(n/2) ∓ √w.
import cpu/simd512
import ./decimals { lanes }
import ./integers { Row, are_coefficients, are_within, base, is_coefficient, lane_of }
import ./modular {
  Factor, Loose, Reduced, add, alike_factor, alike_sums, are_alike, balanced, combine, lost_scale,
  max_balanced, modulus, shrinkage, stands_for, subtract,
}
import ./primes { mul_mod, pow_mod }
import ./theory/polynomial { coefficient, same_share, share, share_is_bounded, term }

part proofs/squarer

// With more rows, a coefficient of the square could outgrow the prime.
pub const max_rows = max_balanced / (base * base)

// A polynomial with up to this many coefficients is squared the long way.
const leaf_size = 5

type Remainders = [Loose; lanes]

const zeros: Remainders = [0; lanes]

// A node's w and its inverse, which are also kept ready to multiply by.
type Root { value: Int, inverse: Reduced, forward: Factor, backward: Factor }
  claim are_alike(@value * @inverse, 1)
  claim are_alike(@forward.value(), @value), are_alike(@backward.value(), @inverse)

// Node 0 is the modulus xⁿ − 1, and the factors of node k are nodes 2k and 2k + 1. This has the w
// of each node that's been needed so far.
pub type Squarer { roots: List<Root> }
  claim are_roots(@roots)

spec fn are_roots(roots: [Root]) -> Bool {
  roots.size % 2 == 0
    and (roots.size == 0 or roots[0].value == 1)
    and every node in 0..roots.size / 2 { has_factors(roots, node) }
}

spec fn has_factors(roots: [Root], node: Int) -> Bool {
  opaque
  0 <= node < roots.size / 2
    and are_alike(roots[2 * node].value * roots[2 * node].value, roots[node].value)
    and roots[2 * node + 1].value == -roots[2 * node].value
}

pub fn Squarer.new() -> Squarer { Squarer { roots: [] } }

// Returns the coefficients of the square, with room for some more rows.
pub simd fn Squarer.square(edit self, rows: [Row], spare_rows: Size) -> List<Row> {
  require rows.size <= max_rows
  proved require are_within(rows, base)
  claim result.size == 2 * rows.size, are_coefficients(result, rows, rows)

  simd512.enable()

  var leaves = 1
  while leaf_size * leaves < 2 * rows.size { leaves *= 2 }
  while @roots.size < leaves { @add_roots() }

  var values = raised(rows, (2 * rows.size).round_up(leaves))
  spec padded = values
  square_at(edit values, @roots, 0)

  scale = scale_for(values.size)
  factor = Factor(scale)
  var sums = List<Row>()
  sums.reserve_exact(2 * rows.size + spare_rows)
  for at, value in values[..2 * rows.size] {
    sum = balanced_product(value, factor, proof_only(scale))
    proof remainders_are_enough(sum, values, padded, rows, scale, at)
    sums.push(sum)
  }

  sums
}

// Makes the limbs positive, and adds zeros up to this size.
inline fn raised(rows: [Row], size: Size) -> List<Remainders> {
  require size >= rows.size
  proved require are_within(rows, base)
  claim result.size == size, are_raised(result, rows)

  var values = List<Remainders>()
  values.reserve_exact(size)
  for row in rows {
    var value = zeros
    for k in 0..lanes { value[k] = u64(Int(i32.wrap(row[k])) + modulus) }
    values.push(value)
  }

  values.grow_to(size, zeros)
  values
}

// Each join doubles the values, so this has a half for each.
fn scale_for(size: Size) -> Reduced {
  claim are_alike(result * gain(size), 1)

  if size <= leaf_size { return lost_scale }

  doubled = scale_for(size / 2)
  (doubled + doubled % 2 * modulus) / 2
}

// Adds the two factors of the next node. The powers of 3 give every remainder but 0, and a node's w
// is the product of those of its bits. That isn't proved, so each root is checked.
fn Squarer.add_roots(edit self) {
  node = @roots.size
  bit = node & -node
  (value, inverse) = if node == 0 {
    (1, 1)
  } else if node == bit {
    exponent = (modulus - 1) / (2 * bit)
    (pow_mod(3, exponent, modulus), pow_mod(3, modulus - 1 - exponent, modulus))
  } else {
    (a, b) = (@roots[bit], @roots[node - bit])
    (mul_mod(a.value, b.value, modulus), mul_mod(a.inverse, b.inverse, modulus))
  }

  square = if node == 0 { 1 } else { @roots[node / 2].value }
  if mul_mod(value, value, modulus) != square.floor_mod(modulus) { panic("a root is wrong") }
  prove are_alike(value * value, square)
  @roots.extend([Root(value, inverse), Root(-value, modulus - inverse)])
  prove every parent in 0..node / 2 { has_factors(@roots, parent) } by {
    prove has_factors(old @roots, parent)
  }

  prove has_factors(@roots, node / 2)
}

fn Root.new(value: Int, inverse: Reduced) -> Root {
  claim result.value == value

  reduced = value.floor_mod(modulus)
  if mul_mod(reduced, inverse, modulus) != 1 { panic("a root's inverse is wrong") }
  proof combine(value * inverse - 1, value - reduced, inverse, reduced * inverse - 1, 1)
  Root { value, inverse, forward: Factor(reduced), backward: Factor(inverse) }
}

// Squares modulo this node's modulus. Going depth first keeps most of the work in the cache.
simd fn square_at(edit values: [Remainders], roots: [Root], node: Size) {
  require node < roots.size, values.size <= leaf_size or values.size % 2 == 0
  proved require are_roots(roots)
  claim are_squares(values, old values, roots[node].value)

  simd512.enable()

  if values.size <= leaf_size { return square_leaf(edit values, roots[node]) }

  (half, root) = (values.size / 2, roots[2 * node])
  prove has_factors(roots, node)
  split(edit values, root)
  spec parts = values
  square_at(edit values[..half], roots, 2 * node)
  square_at(edit values[half..], roots, 2 * node + 1)
  spec squares = values
  join(edit values, root)
  proof squares_of_wholes(values, old values, parts, squares, roots[node].value, root)
}

inline fn square_leaf(edit values: [Remainders], root: Root) {
  require values.size <= leaf_size
  claim are_squares(values, old values, root.value)

  // Coefficients that pass the end come back at the start, times the root.
  size = values.size
  spec (limbs, w) = (old values, root.value)
  var wrapped = [zeros; 2 * leaf_size]
  for at in 0..size {
    invariant every i in 0..at { is_wrapped_share(values[i], limbs, w, i, 0) }
    invariant every i in 0..at { is_wrapped_term(wrapped[i], limbs, w, i - size) }
    invariant every i in size..size + at { wrapped[i] == limbs[i - size] }

    wrapped[at] = multiplied(values[at], root.forward, proof_only(root.value))
    prove is_wrapped_term(wrapped[at], limbs, w, at - size)
    wrapped[size + at] = values[at]
    values[at] = zeros
  }

  for j in 0..size {
    invariant every i, sum in values { is_wrapped_share(sum, limbs, w, i, j) }

    own = wrapped[size + j]
    for at in 0..size {
      invariant every i, sum in values {
        is_wrapped_share(sum, limbs, w, i, if i < at { j + 1 } else { j })
      }

      sum = plus_product(values[at], own, wrapped[size + at - j])
      proof one_more_product(sum, values[at], wrapped[size + at - j], limbs, w, at, j)
      values[at] = sum
    }
  }
}

// Turns the two halves into low ± root·high.
inline fn split(edit values: [Remainders], root: Root) {
  spec middle = values.size / 2
  claim every i in 0..middle {
    are_split(values[i], values[middle + i], (old values)[i], (old values)[middle + i], root.value)
  }

  half = values.size / 2
  for at in 0..half {
    invariant every i, value in values {
      i < at or half <= i < half + at or value == (old values)[i]
    }

    (values[at], values[half + at]) = split_rows(values[at], values[half + at], root)
  }
}

inline fn split_rows(low: Remainders, high: Remainders, root: Root) -> (Remainders, Remainders) {
  claim are_split(result.0, result.1, low, high, root.value)

  sum_and_difference(low, multiplied(high, root.forward, proof_only(root.value)))
}

// Gives twice what `split` was given.
inline fn join(edit values: [Remainders], root: Root) {
  spec middle = values.size / 2
  claim every i in 0..middle {
    are_joined(
      values[i],
      values[middle + i],
      (old values)[i],
      (old values)[middle + i],
      root.inverse,
    )
  }

  half = values.size / 2
  for at in 0..half {
    invariant every i, value in values {
      i < at or half <= i < half + at or value == (old values)[i]
    }

    (values[at], values[half + at]) = join_rows(values[at], values[half + at], root)
  }
}

inline fn join_rows(left: Remainders, right: Remainders, root: Root) -> (Remainders, Remainders) {
  claim are_joined(result.0, result.1, left, right, root.inverse)

  (low, difference) = sum_and_difference(left, right)
  high = multiplied(difference, root.backward, proof_only(root.inverse))
  prove every k in 0..lanes { is_joined(low[k], high[k], left[k], right[k], root.inverse) } by {
    alike_factor(high[k], root.inverse, difference[k], left[k] - right[k])
  }

  (low, high)
}

inline fn sum_and_difference(a: Remainders, b: Remainders) -> (Remainders, Remainders) {
  claim every k in 0..lanes {
    are_alike(result.0[k], a[k] + b[k]) and are_alike(result.1[k], a[k] - b[k])
  }

  var sum = a, difference = a
  for k in 0..lanes {
    (sum[k], difference[k]) = (add(a[k], b[k]), subtract(a[k], b[k]))
  }

  (sum, difference)
}

inline fn multiplied(row: Remainders, factor: Factor, amount: ProofOnly<Int>) -> Remainders {
  proved require are_alike(factor.value(), amount)
  claim every k in 0..lanes { are_alike(result[k], amount * row[k]) }

  var product = row
  for k in 0..lanes { product[k] = factor.times(row[k]) }
  product
}

inline fn balanced_product(row: Remainders, factor: Factor, amount: ProofOnly<Int>) -> Row {
  proved require are_alike(factor.value(), amount)
  claim is_scaled(result, row, amount)

  product = multiplied(row, factor, amount)
  var limbs = [0; lanes]
  for k in 0..lanes {
    invariant every i in 0..k { stands_for(limbs[i], amount * row[i]) }

    limbs[k] = balanced(product[k])
  }

  limbs
}

inline fn plus_product(row: Remainders, a: Remainders, b: Remainders) -> Remainders {
  claim has_product_added(result, row, a, b)

  var sum = row
  for k in 0..lanes {
    invariant every i in 0..k { are_alike(sum[i], row[i] + shrinkage * (a[i] * b[i])) }

    sum[k] = add(row[k], Factor.of(a[k]).times(b[k]))
  }

  sum
}
