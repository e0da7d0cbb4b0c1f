// Multiplies long rows of limbs by a fast Fourier transform, eight numbers side by side.
//
// The limbs are a polynomial's coefficients. A product with at most 2n of them is known from its
// remainder by xⁿ − i, whose real parts are the lower half and whose imaginary parts are the upper.
// And a remainder by xⁿ − w is known from those by the two factors x^(n/2) ∓ √w. So the polynomials
// are split until they're short, multiplied, and joined again.
import math { pi }
import cpu/simd512
import ./decimals { Row, lanes, nearest, zeros }

// Rounding errors are usually below a hundredth. If none is above this, none has reached a half and
// passed for a smaller one, since they're spread evenly over thousands of limbs.
const max_error = 0.125

data Complex { re: Row, im: Row }
data Root { re: F64, im: F64 }

// Node 1 is the modulus xⁿ − i, and the factors of node k are nodes 2k and 2k + 1. This has the w
// of each node that's been needed so far.
pub type Transformer { roots: List<Root> }

pub fn Transformer.new() -> Transformer { Transformer { roots: [] } }

// Returns the coefficients of the product, and then some rows of zeros. Returns none if rounding
// has left them in doubt, which takes millions of digits, or limbs that repeat.
pub simd fn Transformer.convolve(edit self, a: [Row], b: [Row], spare_rows: Size) -> List<Row>? {
  require a.size > 0, b.size > 0

  simd512.enable()

  count = a.size + b.size - 1
  var leaves = 1
  while 10 * leaves < count { leaves *= 2 }
  size = max(count.ceil_div(2 * leaves), 3) * leaves
  while @roots.size < 2 * leaves { @roots.push(root_of(@roots.size)) }

  product = @product(a, b, size, leaves)

  // Each join has doubled the values.
  scale = 1.0 / F64(leaves)
  var sums = List<Row>(), worst = zeros
  sums.reserve_exact(count + spare_rows)
  for value in product.first_items(count) { sums.push(rounded(value.re, scale, edit worst)) }
  for i in size..count { sums.push(rounded(product[i - size].im, scale, edit worst)) }
  sums.grow_by(spare_rows, zeros)
  if worst.all(error => error <= max_error) { sums } else { none }
}

inline fn Transformer.product(self, a: [Row], b: [Row], size: Size, leaves: Size) -> List<Complex> {
  var left = folded(a, size), right = folded(b, size)
  if leaves.trailing_zeros() % 2 == 0 {
    multiply(edit left, edit right, @roots, 1)
    return left
  }

  split_in_two(edit left, @roots[2])
  split_in_two(edit right, @roots[2])
  half = size / 2
  multiply(edit left[..half], edit right[..half], @roots, 2)
  multiply(edit left[half..], edit right[half..], @roots, 3)
  join_two(edit left, @roots[2])
  left
}

// A node's angle is half of its parent's, and half a turn more if it's the second factor.
fn root_of(node: Size) -> Root {
  var half_turns = 0.5
  for bit in reverse 0..node.bit_width() - 1 {
    half_turns = half_turns / 2.0 + F64((node >> bit) & 1)
  }

  Root { re: (pi * half_turns).cos(), im: (pi * half_turns).sin() }
}

// Returns the remainder by x^size − i.
inline fn folded(rows: [Row], size: Size) -> List<Complex> {
  var values = List<Complex>()
  values.reserve_exact(size)
  for row in rows.first_items(size) { values.push(Complex { re: row, im: zeros }) }
  for _ in rows.size..size { values.push(Complex { re: zeros, im: zeros }) }
  for i in size..rows.size { values[i - size].im = rows[i] }
  values
}

inline fn rounded(row: Row, scale: F64, edit worst: Row) -> Row {
  var whole = row
  for k in 0..lanes {
    whole[k] = nearest(row[k], scale)
    error = row[k].mul_add(scale, -whole[k]).abs()
    worst[k] = if error > worst[k] { error } else { worst[k] }
  }

  whole
}

// Sets `left` to the product modulo this node's modulus, times the number of leaves below it. The
// size is 3, 4 or 5 times a power of 4. Going depth first keeps most of the work in the cache.
simd fn multiply(edit left: [Complex], edit right: [Complex], roots: [Root], node: Size) {
  require left.size == right.size

  simd512.enable()

  match left.size {
    3 => multiply_leaf<3>(edit left, right, roots[node])
    4 => multiply_leaf<4>(edit left, right, roots[node])
    5 => multiply_leaf<5>(edit left, right, roots[node])
    else => {
      (outer, inner) = (roots[2 * node], roots[4 * node])
      split_in_four(edit left, outer, inner)
      split_in_four(edit right, outer, inner)
      quarter = left.size / 4
      for part in 0..4 {
        (from, to) = (part * quarter, (part + 1) * quarter)
        multiply(edit left[from..to], edit right[from..to], roots, 4 * node + part)
      }

      join_four(edit left, outer, inner)
    }
  }
}

// Multiplies the long way, modulo xⁿ − root.
inline fn multiply_leaf<n>(edit left: [Complex], right: [Complex], root: Root) {
  require left.size == n, right.size == n

  zero = Complex { re: zeros, im: zeros }
  var sums = [zero; 2 * n]
  for i in 0..n {
    for j in 0..n { sums[i + j] = sums[i + j].plus_product(left[i], right[j]) }
  }

  for i in 0..n - 1 { left[i] = sums[i].plus_product(sums[i + n], root.spread()) }
  left[n - 1] = sums[n - 1]
}

inline fn split_in_two(edit values: [Complex], root: Root) {
  half = values.size / 2
  for i in 0..half {
    (values[i], values[half + i]) = split(values[i], values[half + i], root)
  }
}

inline fn join_two(edit values: [Complex], root: Root) {
  half = values.size / 2
  for i in 0..half {
    (values[i], values[half + i]) = join(values[i], values[half + i], root)
  }
}

inline fn split_in_four(edit values: [Complex], outer: Root, inner: Root) {
  quarter = values.size / 4
  for i in 0..quarter {
    (j, k, l) = (i + quarter, i + 2 * quarter, i + 3 * quarter)
    (a, c) = split(values[i], values[k], outer)
    (b, d) = split(values[j], values[l], outer)
    (values[i], values[j]) = split(a, b, inner)
    (values[k], values[l]) = split(c, d, inner.times_i())
  }
}

inline fn join_four(edit values: [Complex], outer: Root, inner: Root) {
  quarter = values.size / 4
  for i in 0..quarter {
    (j, k, l) = (i + quarter, i + 2 * quarter, i + 3 * quarter)
    (a, b) = join(values[i], values[j], inner)
    (c, d) = join(values[k], values[l], inner.times_i())
    (values[i], values[k]) = join(a, c, outer)
    (values[j], values[l]) = join(b, d, outer)
  }
}

// Returns low ± root·high.
inline fn split(low: Complex, high: Complex, root: Root) -> (Complex, Complex) {
  sum = low.plus_product(high, root.spread())
  var difference = sum
  for k in 0..lanes {
    difference.re[k] = low.re[k].mul_add(2.0, -sum.re[k])
    difference.im[k] = low.im[k].mul_add(2.0, -sum.im[k])
  }

  (sum, difference)
}

// Returns twice what `split` was given.
inline fn join(sum: Complex, difference: Complex, root: Root) -> (Complex, Complex) {
  var low = sum, high = sum
  for k in 0..lanes {
    low.re[k] = sum.re[k] + difference.re[k]
    low.im[k] = sum.im[k] + difference.im[k]
    (re, im) = (sum.re[k] - difference.re[k], sum.im[k] - difference.im[k])
    high.re[k] = re.mul_add(root.re, im * root.im)
    high.im[k] = re.mul_add(-root.im, im * root.re)
  }

  (low, high)
}

inline fn Complex.plus_product(self, a: Complex, b: Complex) -> Complex {
  var sum = self
  for k in 0..lanes {
    sum.re[k] = a.re[k].mul_add(b.re[k], (-a.im[k]).mul_add(b.im[k], @re[k]))
    sum.im[k] = a.re[k].mul_add(b.im[k], a.im[k].mul_add(b.re[k], @im[k]))
  }

  sum
}

inline fn Root.spread(self) -> Complex { Complex { re: [@re; lanes], im: [@im; lanes] } }

inline fn Root.times_i(self) -> Root { Root { re: -@im, im: @re } }
