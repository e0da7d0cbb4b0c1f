// Why a polynomial can be split, squared in two halves and joined again.
part of squarer

spec fn remainders_in(values: [Remainders], lane: Int) -> [Int] {
  opaque

  claim result.size == values.size
  claim if 0 <= lane < lanes {
    every i, row in values { result[i] == row[lane] }
  }

  values.map(row => if 0 <= lane < lanes { Int(row[lane]) } else { 0 })
}

// Modulo xⁿ − w, a limb that passes the end comes back at the start, times w.
spec fn wrapped_term(limbs: [Int], w: Int, at: Int) -> Int {
  opaque
  if at >= 0 { term(limbs, at) } else { w * term(limbs, at + limbs.size) }
}

// What the lowest `count` limbs add to one coefficient of the square, modulo xⁿ − w.
spec fn wrapped_share(limbs: [Int], w: Int, at: Int, count: Int) -> Int {
  opaque
  share(limbs, limbs, at, count) + w * share(limbs, limbs, at + limbs.size, count)
}

spec fn wrapped_square(limbs: [Int], w: Int, at: Int) -> Int {
  wrapped_share(limbs, w, at, limbs.size)
}

// A square of this size comes out multiplied by this.
spec fn gain(size: Int) -> Int {
  opaque
  if size <= leaf_size { shrinkage } else { 2 * gain(size / 2) }
}

spec fn is_square(square: [Int], limbs: [Int], w: Int) -> Bool {
  opaque
  square.size == limbs.size and every at, value in square {
    are_alike(value, gain(limbs.size) * wrapped_square(limbs, w, at))
  }
}

spec fn are_squares(squares: [Remainders], values: [Remainders], w: Int) -> Bool {
  every k in 0..lanes {
    is_square(remainders_in(squares, k), remainders_in(values, k), w)
  }
}

// The part is the remainder by x^(n/2) − root.
spec fn is_part(part: [Int], limbs: [Int], root: Int) -> Bool {
  opaque
  limbs.size == 2 * part.size
    and every i, value in part { are_alike(value, limbs[i] + root * limbs[part.size + i]) }
}

spec fn are_split(
  left: Remainders,
  right: Remainders,
  low: Remainders,
  high: Remainders,
  root: Int,
) -> Bool {
  opaque
  every k in 0..lanes {
    are_alike(left[k], low[k] + root * high[k]) and are_alike(right[k], low[k] - root * high[k])
  }
}

spec fn are_joined(
  low: Remainders,
  high: Remainders,
  left: Remainders,
  right: Remainders,
  inverse: Int,
) -> Bool {
  opaque
  every k in 0..lanes { is_joined(low[k], high[k], left[k], right[k], inverse) }
}

spec fn is_joined(low: Int, high: Int, left: Int, right: Int, inverse: Int) -> Bool {
  opaque
  are_alike(low, left + right) and are_alike(high, inverse * (left - right))
}

proof fn next_share(limbs: [Int], w: Int, at: Int, count: Int) {
  require count >= 0
  claim wrapped_share(limbs, w, at, 0) == 0
  claim wrapped_share(limbs, w, at, count + 1)
    == wrapped_share(limbs, w, at, count) + term(limbs, count) * wrapped_term(limbs, w, at - count)
}

proof fn term_of_part(part: [Int], limbs: [Int], w: Int, root: Int, at: Int) {
  spec (half, own) = (part.size, wrapped_term(part, root, at))

  require is_part(part, limbs, root), are_alike(root * root, w), -half < at < half

  claim are_alike(own, wrapped_term(limbs, w, at) + root * wrapped_term(limbs, w, at + half))
  claim are_alike(root * own, wrapped_term(limbs, w, at - half) + root * wrapped_term(limbs, w, at))
}

// The part's coefficient takes from two of the whole's.
spec fn folded_share(limbs: [Int], w: Int, root: Int, at: Int, count: Int) -> Int {
  wrapped_share(limbs, w, at, count) + root * wrapped_share(limbs, w, at + limbs.size / 2, count)
}

proof fn share_of_part(part: [Int], limbs: [Int], w: Int, root: Int, at: Int, count: Int) {
  require is_part(part, limbs, root),
    are_alike(root * root, w),
    0 <= at < part.size,
    0 <= count <= part.size
  claim are_alike(
    wrapped_share(part, root, at, count),
    folded_share(limbs, w, root, at, count)
      + folded_share(limbs, w, root, at, part.size + count)
      - folded_share(limbs, w, root, at, part.size),
  )

  (half, i) = (part.size, max(count - 1, 0))
  prove limbs.size / 2 == half
  next_share(part, root, at, i)
  next_share(limbs, w, at, i)
  next_share(limbs, w, at + half, i)
  if count > 0 {
    share_of_part(part, limbs, w, root, at, count - 1)
    next_share(limbs, w, at, half + i)
    next_share(limbs, w, at + half, half + i)
    term_of_part(part, limbs, w, root, at - i)
    middle = wrapped_term(limbs, w, at - i)
    for_low = middle + root * wrapped_term(limbs, w, at - i + half)
    for_high = wrapped_term(limbs, w, at - i - half) + root * middle
    product_of_parts(
      part[i],
      limbs[i],
      limbs[half + i],
      root,
      wrapped_term(part, root, at - i),
      for_low,
      for_high,
    )
    before = folded_share(limbs, w, root, at, i)
      + folded_share(limbs, w, root, at, half + i)
      - folded_share(limbs, w, root, at, half)
    alike_sums(
      wrapped_share(part, root, at, i),
      before,
      part[i] * wrapped_term(part, root, at - i),
      limbs[i] * for_low + limbs[half + i] * for_high,
    )
  }
}

proof fn product_of_parts(
  y: Int,
  low: Int,
  high: Int,
  root: Int,
  other: Int,
  for_low: Int,
  for_high: Int,
) {
  require are_alike(y, low + root * high),
    are_alike(other, for_low),
    are_alike(root * other, for_high)
  claim are_alike(y * other, low * for_low + high * for_high)
}

proof fn square_of_part(square: [Int], part: [Int], limbs: [Int], w: Int, root: Int, at: Int) {
  require is_part(part, limbs, root),
    is_square(square, part, root),
    are_alike(root * root, w),
    0 <= at < square.size
  claim are_alike(
    square[at],
    gain(square.size)
      * (wrapped_square(limbs, w, at) + root * wrapped_square(limbs, w, at + square.size)),
  )

  share_of_part(part, limbs, w, root, at, part.size)
}

proof fn joining_undoes_splitting(
  low: Int,
  high: Int,
  left: Int,
  right: Int,
  root: Int,
  inverse: Int,
  scale: Int,
  a: Int,
  b: Int,
) {
  require is_joined(low, high, left, right, inverse), are_alike(root * inverse, 1)
  require are_alike(left, scale * (a + root * b)), are_alike(right, scale * (a + -root * b))
  claim are_alike(low, 2 * scale * a), are_alike(high, 2 * scale * b)
}

// The limbs were split into two parts, whose squares were then joined.
proof fn square_of_whole(
  square: [Int],
  limbs: [Int],
  parts: ([Int], [Int]),
  squares: ([Int], [Int]),
  w: Int,
  root: Int,
  inverse: Int,
) {
  spec half = squares.0.size

  require limbs.size == 2 * half,
    limbs.size > leaf_size,
    square.size == limbs.size,
    squares.1.size == half
  require are_alike(root * root, w), are_alike(root * inverse, 1)
  require is_part(parts.0, limbs, root), is_square(squares.0, parts.0, root)
  require is_part(parts.1, limbs, -root), is_square(squares.1, parts.1, -root)
  require every i in 0..half {
    is_joined(square[i], square[half + i], squares.0[i], squares.1[i], inverse)
  }

  claim is_square(square, limbs, w)

  prove every at, value in square {
    are_alike(value, 2 * gain(half) * wrapped_square(limbs, w, at))
  } by {
    i = if at < half { at } else { at - half }
    square_of_part(squares.0, parts.0, limbs, w, root, i)
    square_of_part(squares.1, parts.1, limbs, w, -root, i)
    (a, b) = (wrapped_square(limbs, w, i), wrapped_square(limbs, w, i + half))
    joining_undoes_splitting(
      square[i],
      square[half + i],
      squares.0[i],
      squares.1[i],
      root,
      inverse,
      gain(half),
      a,
      b,
    )
  }
}

proof fn squares_of_wholes(
  joined: [Remainders],
  values: [Remainders],
  parts: [Remainders],
  squares: [Remainders],
  w: Int,
  root: Root,
) {
  spec half = values.size / 2

  require values.size == 2 * half,
    values.size > leaf_size,
    joined.size == values.size,
    parts.size == values.size,
    squares.size == values.size
  require are_alike(root.value * root.value, w)
  require every i in 0..half {
    are_split(parts[i], parts[half + i], values[i], values[half + i], root.value)
  }

  require are_squares(squares[..half], parts[..half], root.value),
    are_squares(squares[half..], parts[half..], -root.value)
  require every i in 0..half {
    are_joined(joined[i], joined[half + i], squares[i], squares[half + i], root.inverse)
  }

  claim every k in 0..lanes {
    is_square(remainders_in(joined, k), remainders_in(values, k), w)
  } by {
    lane_parts = (remainders_in(parts[..half], k), remainders_in(parts[half..], k))
    lane_squares = (remainders_in(squares[..half], k), remainders_in(squares[half..], k))
    prove is_part(lane_parts.0, remainders_in(values, k), root.value)
    square_of_whole(
      remainders_in(joined, k),
      remainders_in(values, k),
      lane_parts,
      lane_squares,
      w,
      root.value,
      root.inverse,
    )
  }
}

spec fn is_wrapped_term(row: Remainders, values: [Remainders], w: Int, at: Int) -> Bool {
  opaque
  every k in 0..lanes {
    are_alike(row[k], wrapped_term(remainders_in(values, k), w, at))
  }
}

spec fn is_wrapped_share(
  row: Remainders,
  values: [Remainders],
  w: Int,
  at: Int,
  count: Int,
) -> Bool {
  opaque
  every k in 0..lanes {
    are_alike(row[k], shrinkage * wrapped_share(remainders_in(values, k), w, at, count))
  }
}

spec fn has_product_added(
  after: Remainders,
  before: Remainders,
  a: Remainders,
  b: Remainders,
) -> Bool {
  opaque
  every k in 0..lanes { are_alike(after[k], before[k] + shrinkage * (a[k] * b[k])) }
}

proof fn one_more_product(
  after: Remainders,
  before: Remainders,
  other: Remainders,
  values: [Remainders],
  w: Int,
  at: Int,
  count: Int,
) {
  require 0 <= count < values.size, has_product_added(after, before, values[count], other)
  require is_wrapped_share(before, values, w, at, count),
    is_wrapped_term(other, values, w, at - count)
  claim is_wrapped_share(after, values, w, at, count + 1)
}

proof fn alike_shares(a: [Int], b: [Int], at: Int, count: Int) {
  require a.size >= b.size, every i in 0..a.size { are_alike(a[i], term(b, i)) }
  claim are_alike(share(a, a, at, count), share(b, b, at, count))

  if count > 0 {
    (i, j) = (count - 1, at - (count - 1))
    alike_shares(a, b, at, i)
  }
}

// With enough zeros after the limbs, nothing wraps around.
proof fn square_of_padded(padded: [Int], limbs: [Int], at: Int) {
  require padded.size >= 2 * limbs.size,
    at >= 0,
    every i, value in padded { are_alike(value, term(limbs, i)) }
  claim are_alike(wrapped_square(padded, 1, at), coefficient(limbs, limbs, at))

  size = padded.size
  alike_shares(padded, limbs, at, size)
  alike_shares(padded, limbs, at + size, size)
  same_share(limbs, limbs, at, limbs.size, size)
  same_share(limbs, limbs, at + size, 0, limbs.size)
  same_share(limbs, limbs, at + size, limbs.size, size)
}

spec fn are_raised(values: [Remainders], rows: [Row]) -> Bool {
  every i, value in values {
    every k in 0..lanes {
      value[k] == if i < rows.size { rows[i][k] + modulus } else { 0 }
    }
  }
}

// A coefficient is small enough to be known from its remainder.
proof fn remainders_are_enough(
  row: Row,
  squares: [Remainders],
  values: [Remainders],
  rows: [Row],
  scale: Int,
  at: Int,
) {
  require are_within(rows, base),
    rows.size <= max_rows,
    values.size >= 2 * rows.size,
    are_raised(values, rows)
  require are_squares(squares, values, 1),
    0 <= at < squares.size,
    are_alike(scale * gain(values.size), 1)
  require is_scaled(row, squares[at], scale)
  claim is_coefficient(row, rows, rows, at)

  prove every k in 0..lanes {
    row[k] == coefficient(lane_of(rows, k), lane_of(rows, k), at)
  } by {
    (limbs, padded) = (lane_of(rows, k), remainders_in(values, k))
    (exact, wrapped) = (coefficient(limbs, limbs, at), wrapped_square(padded, 1, at))
    prove is_square(remainders_in(squares, k), padded, 1)
    prove are_alike(remainders_in(squares, k)[at], gain(values.size) * wrapped)
    square_of_padded(padded, limbs, at)
    share_is_bounded(limbs, limbs, at, rows.size)
    combine(
      scale * squares[at][k] - exact,
      squares[at][k] - gain(values.size) * exact,
      scale,
      scale * gain(values.size) - 1,
      exact,
    )
  }
}

spec fn is_scaled(row: Row, remainders: Remainders, scale: Int) -> Bool {
  every k in 0..lanes { stands_for(row[k], scale * remainders[k]) }
}
