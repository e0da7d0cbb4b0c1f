// Long whole numbers, eight side by side, for checking what decimals.stet has made. These use no
// floats, so that their arithmetic can be proved. The wrapping operators only spare the vectors
// a guard, and the claims show that the results are exact.
import cpu/simd512
import ./decimals { lanes }
import ./numeral { Numeral, are_digits, is_numeral, value_of }
import ./squarer { Squarer, max_rows }
import ./theory/polynomial {
  coefficient, low_value, low_value_is_bounded, place, same_low_value, same_share, share,
  share_is_bounded, value_of_parts, value_of_product, value_of_sum, whole_value, zeros_add_nothing,
}

part proofs/integers

pub const base = 1_000_000
const limb_digits = 6

// The same limb of each of the eight numbers.
pub type Row = [Int; lanes]

const zeros: Row = [0; lanes]

// This is 2⁵⁰ over the base, to the nearest.
const reciprocal = 1_125_899_907

// From this many rows, a transform squares faster than the long way.
const rows_to_transform = 400

// A carry reaches this far.
const carry_rows = 3

// This leaves room to carry.
type Bound = Int where 0 <= it <= 1 << 61

// The lowest limbs come first. They may be negative, and no larger in size than `largest`. Sums and
// products let them outgrow the base, since carrying takes longer than adding.
pub type Integers { rows: List<Row>, largest: Bound }
  claim are_within(@rows, @largest)

pub spec fn Integers.value(self, lane: Int) -> Int { value_in(@rows, lane) }

spec fn value_in(rows: [Row], lane: Int) -> Int {
  opaque
  whole_value(lane_of(rows, lane))
}

pub spec fn lane_of(rows: [Row], lane: Int) -> [Int] {
  opaque

  claim result.size == rows.size
  claim if 0 <= lane < lanes {
    every i, row in rows { result[i] == row[lane] }
  }

  rows.map(row => if 0 <= lane < lanes { row[lane] } else { 0 })
}

pub spec fn are_within(rows: [Row], limit: Int) -> Bool {
  every row in rows { is_within(row, limit) }
}

spec fn is_within(row: Row, limit: Int) -> Bool {
  every k in 0..lanes { -limit <= row[k] <= limit }
}

// The rows are the lowest of a·b, before any carrying.
pub spec fn are_coefficients(rows: [Row], a: [Row], b: [Row]) -> Bool {
  every at, row in rows { is_coefficient(row, a, b, at) }
}

pub spec fn is_coefficient(row: Row, a: [Row], b: [Row], at: Int) -> Bool {
  opaque
  every k in 0..lanes { row[k] == coefficient(lane_of(a, k), lane_of(b, k), at) }
}

// Spare lanes have 0.
pub simd fn Integers.from_numerals(numerals: [Numeral]) -> Integers {
  require numerals.size <= lanes
  claim every k, numeral in numerals { result.value(k) == numeral.value() }

  simd512.enable()

  var rows = List<Row>()
  for lane, numeral in reverse numerals {
    invariant spell_limbs(rows),
      every k in lane..numerals.size { has_text(rows, k, numerals[k].digits) }
    invariant every row in rows {
      every k in 0..lane { row[k] == 0 }
    }

    spread(numeral.digits, edit rows, lane)
  }

  spec texts = rows
  for at in 0..rows.size {
    invariant every i in 0..at {
      is_within(rows[i], base) and every k in 0..lanes { rows[i][k] == limb_in(texts[i][k]) }
    }

    var limbs = rows[at]
    for k in 0..lanes { limbs[k] = limb_of(limbs[k]) }
    rows[at] = limbs
  }

  prove every k, numeral in numerals { value_in(rows, k) == numeral.value() } by {
    text_is_read(rows, texts, k, numeral.digits)
  }

  Integers { rows, largest: base }
}

// Puts the text of each limb in a lane, with its last digit in the lowest byte.
inline fn spread(digits: [u8], edit rows: List<Row>, lane: Size) {
  require lane < lanes
  proved require are_digits(digits), spell_limbs(rows), every row in rows { row[lane] == 0 }
  claim spell_limbs(rows), has_text(rows, lane, digits), rows.size >= old rows.size
  claim every i, row in rows {
    every k in 0..lanes {
      k == lane or row[k] == if i < old rows.size { (old rows)[i][k] } else { 0 }
    }
  }

  count = digits.size.ceil_div(limb_digits)
  rows.grow_to(count, zeros)
  prove limb_in(0) == 0
  for at in 0..count {
    rows[at][lane] = bytes_before(digits, digits.size - limb_digits * at)
  }
}

// Returns up to eight bytes, of which the lowest six count.
inline fn bytes_before(digits: [u8], end: Int) -> Int {
  require 0 <= end <= digits.size
  claim limb_in(result) == limb_before(digits, end, limb_digits)
  claim if are_digits(digits) { 0 <= limb_before(digits, end, limb_digits) < base }

  if end >= 8 { return Int.wrap(digits.load_be64(end - 8)) }

  var text = 0
  for at in 0..end { text = 256 * text + digits[at] }
  text
}

inline fn limb_of(text: Int) -> Int {
  claim result == limb_in(text)

  pairs = (text & 0x0f_000f_000f) + 10 * ((text >> 8) & 0x0f_000f_000f)
  (pairs & 0xff) + 100 * ((pairs >> 16) & 0xff) + 10_000 * (pairs >> 32)
}

pub fn Integers.of(values: [u64; lanes]) -> Integers {
  claim every k in 0..lanes { result.value(k) == values[k] }

  var rows = List<Row>(), rest = values
  while rest != [0; lanes] {
    invariant are_within(rows, base)
    invariant every k in 0..lanes { value_in(rows, k) + rest[k] * place(rows.size) == values[k] }

    spec (earlier, whole) = (rows, rest)
    var row = zeros
    for k in 0..lanes { (rest[k], row[k]) = (rest[k] / base, Int(rest[k] % base)) }
    rows.push(row)
    prove every k in 0..lanes { value_in(rows, k) + rest[k] * place(rows.size) == values[k] } by {
      // This spares the prover a long search.
      prove whole[k] == base * rest[k] + row[k]
      one_more_row(rows, earlier, k, earlier.size)
    }
  }

  Integers { rows, largest: base }
}

pub fn Integers.plus(take self, other: Integers) -> Integers {
  claim every k in 0..lanes { result.value(k) == @value(k) + other.value(k) }

  @plus_multiple(other, 1)
}

pub fn Integers.minus(take self, other: Integers) -> Integers {
  claim every k in 0..lanes { result.value(k) == @value(k) - other.value(k) }

  @plus_multiple(other, -1)
}

simd fn Integers.plus_multiple(take self, other: Integers, factor: Int) -> Integers {
  require factor == 1 or factor == -1
  claim every k in 0..lanes { result.value(k) == @value(k) + factor * other.value(k) }

  simd512.enable()

  largest = Bound(@largest + other.largest)
  var rows = take @rows
  rows.grow_to(other.rows.size, zeros)
  spec grown = rows
  for at, row in other.rows {
    invariant every i in 0..at {
      every k in 0..lanes { rows[i][k] == grown[i][k] + factor * other.rows[i][k] }
    }

    var sum = rows[at]
    for k in 0..lanes { sum[k] +%= factor *% row[k] }
    rows[at] = sum
  }

  proof same_values(old @rows, grown)
  prove every k in 0..lanes {
    value_in(rows, k) == value_in(grown, k) + factor * other.value(k)
  } by {
    value_of_sum(lane_of(rows, k), lane_of(grown, k), lane_of(other.rows, k), factor, rows.size)
    zeros_add_nothing(lane_of(other.rows, k), other.rows.size, rows.size)
  }

  Integers { rows, largest }
}

// Multiplies the long way. Both have to be carried first.
pub simd fn Integers.times(self, other: Integers) -> Integers {
  require @largest <= base, other.largest <= base
  claim every k in 0..lanes { result.value(k) == @value(k) * other.value(k) }

  simd512.enable()

  (a, b) = (@rows[..], other.rows[..])
  largest = Bound(a.size * base * base)
  var rows = List<Row>()
  rows.reserve_exact(a.size + b.size + carry_rows)
  for at in 0..a.size + b.size { rows.push(sum_of_products(a, b, at)) }

  proof rows_multiply(rows, a, b)
  Integers { rows, largest }
}

// The number has to be carried first. One that's too long for one transform is squared by halves.
pub fn Integers.squared(self, edit squarer: Squarer, longest: Size = max_rows) -> Integers {
  require @largest <= base, 8 <= longest <= max_rows
  claim every k in 0..lanes { result.value(k) == @value(k) * @value(k) }

  if @rows.size <= longest { return @squared_whole(edit squarer) }

  half = @rows.size / 2
  low = Integers { rows: copy @rows[..half], largest: base }
  high = Integers { rows: copy @rows[half..], largest: base }
  proof values_of_parts(@rows, half)
  first = low.squared(edit squarer, longest)
  last = high.squared(edit squarer, longest)
  middle = low.plus(high).carried().squared(edit squarer, longest).minus(first).minus(last)
  last.shifted(half).plus(middle.carried()).shifted(half).plus(first).carried()
}

fn Integers.shifted(self, count: Size) -> Integers {
  claim every k in 0..lanes { result.value(k) == place(count) * @value(k) }

  rows = List.filled(count, zeros) + @rows
  proof values_of_parts(rows, count)
  proof same_values([], rows[..count])
  prove rows[count..] == @rows
  Integers { rows, largest: @largest }
}

simd fn Integers.squared_whole(self, edit squarer: Squarer) -> Integers {
  require @largest <= base, @rows.size <= max_rows
  claim every k in 0..lanes { result.value(k) == @value(k) * @value(k) }

  simd512.enable()

  a = @rows[..]
  largest = Bound(a.size * base * base)
  if a.size >= rows_to_transform {
    sums = squarer.square(a, carry_rows)
    proof rows_multiply(sums, a, a)
    return Integers { rows: sums, largest }
  }

  var rows = List<Row>()
  rows.reserve_exact(2 * a.size + carry_rows)
  for middle in 0..a.size {
    (even, odd) = sums_around(a, middle)
    rows.push(even)
    rows.push(odd)
  }

  proof rows_multiply(rows, a, a)
  Integers { rows, largest }
}

// Returns rows 2·middle and 2·middle + 1 of the square. Each product of two limbs comes twice.
inline fn sums_around(a: [Row], middle: Size) -> (Row, Row) {
  require middle < a.size
  proved require are_within(a, base), a.size <= max_rows
  claim is_coefficient(result.0, a, a, 2 * middle), is_coefficient(result.1, a, a, 2 * middle + 1)

  reach = min(middle, a.size - 1 - middle)
  var even = zeros, odd = zeros, low = a[middle]
  for j in 1..reach + 1 {
    invariant low == a[middle - j + 1],
      is_within(even, j * base * base),
      is_within(odd, j * base * base)
    invariant every k in 0..lanes {
      2 * odd[k] == share_between(a, a, k, 2 * middle + 1, middle - j + 2, middle + j)
    }

    invariant every k in 0..lanes {
      2 * even[k] + a[middle][k] * a[middle][k]
        == share_between(a, a, k, 2 * middle, middle - j + 1, middle + j)
    }

    high = a[middle + j]
    odd = multiply_add(low, high, odd)
    low = a[middle - j]
    even = multiply_add(low, high, even)
    proof one_more_pair(a, middle - j + 1, middle + j)
    proof one_more_pair(a, middle - j, middle + j)
  }

  end = middle + reach + 1
  proof has_every_product(a, a, 2 * middle, middle - reach, end)
  if end < a.size {
    odd = multiply_add(low, a[end], odd)
    proof one_more_pair(a, middle - reach, end)
    proof has_every_product(a, a, 2 * middle + 1, middle - reach, end + 1)
  }

  proof if end == a.size {
    has_every_product(a, a, 2 * middle + 1, middle - reach + 1, end)
  }

  (multiply_add(a[middle], a[middle], doubled(even)), doubled(odd))
}

inline fn doubled(row: Row) -> Row {
  proved require is_within(row, 1 << 60)
  claim every k in 0..lanes { result[k] == 2 * row[k] }

  var sum = row
  for k in 0..lanes { sum[k] +%= row[k] }
  sum
}

inline fn sum_of_products(a: [Row], b: [Row], at: Size) -> Row {
  proved require are_within(a, base),
    are_within(b, base),
    a.size * base * base <= 1 << 61,
    at < a.size + b.size
  claim is_coefficient(result, a, b, at)

  (from, to) = (max(at + 1 - b.size, 0), min(at + 1, a.size))
  var sum = zeros
  for i in from..to {
    invariant is_within(sum, i * base * base)
    invariant every k in 0..lanes { sum[k] == share_between(a, b, k, at, from, i) }

    sum = multiply_add(a[i], b[at - i], sum)
    proof one_more_product(a, b, at, from, i)
  }

  proof has_every_product(a, b, at, from, to)
  sum
}

// Saying that the limbs fit 32 bits makes their product one instruction.
inline fn multiply_add(a: Row, b: Row, c: Row) -> Row {
  proved require is_within(a, base), is_within(b, base), is_within(c, 1 << 61)
  claim every k in 0..lanes { result[k] == c[k] + a[k] * b[k] }
  claim every k in 0..lanes { -base * base <= result[k] - c[k] <= base * base }

  var sum = c
  for k in 0..lanes { sum[k] +%= Int(i32.wrap(a[k])) * Int(i32.wrap(b[k])) }
  sum
}

// Brings each limb back within the base.
pub simd fn Integers.carried(take self) -> Integers {
  claim every k in 0..lanes { result.value(k) == @value(k) }

  simd512.enable()

  var rows = take @rows, carries = Carries {}
  rows.grow_by(carry_rows, zeros)
  spec grown = rows
  proof same_values(old @rows, grown)
  for at in 0..rows.size {
    invariant carries.are_small(), carries.are_spent_within(rows.size - at)
    invariant every k in 0..lanes { keeps_value(rows, grown, k, at, carries.total(k)) }

    spec (earlier, carried_in) = (rows, carries)
    rows[at] = carries.pass(rows[at])
    prove every k in 0..lanes { keeps_value(rows, grown, k, at + 1, carries.total(k)) } by {
      carrying_keeps_value(rows, earlier, grown, k, at, carried_in.total(k), carries.total(k))
    }
  }

  spec full = rows
  while rows.size > 0 and rows[rows.size - 1] == zeros { rows.pop() }

  proof same_values(rows, full)
  Integers { rows, largest: base }
}

// What three rounds of carrying have for the next row. Each round takes about 20 bits off a limb.
type Carries { first: Row = zeros, second: Row = zeros, third: Row = zeros }

// Swaps a row's excess for that of the rows before. Each round passes on only the row's own, so
// that no row has to wait for another.
inline fn Carries.pass(edit self, row: Row) -> Row {
  proved require @are_small(), is_within(row, 1 << 61)
  claim @are_small(), is_within(result, base)
  claim every k in 0..lanes { result[k] + base * @total(k) == row[k] + (old self).total(k) }
  claim every n in 0..carry_rows {
    if row == zeros and (old self).are_spent_within(n + 1) { @are_spent_within(n) }
  }

  carry_once(carry_once(carry_once(row, edit @first, 31), edit @second, 12), edit @third, 0)
}

inline fn carry_once(row: Row, edit carry: Row, dropped: Int) -> Row {
  require dropped is 0 | 12 | 31
  proved require is_within(row, limits(dropped).limb), is_within(carry, limits(dropped).excess)
  claim is_within(result, limits(dropped).rest + limits(dropped).excess),
    is_within(carry, limits(dropped).excess)
  claim every k in 0..lanes { result[k] + base * carry[k] == row[k] + (old carry)[k] }
  claim if row == zeros { carry == zeros and result == old carry }

  var limbs = zeros
  for k in 0..lanes {
    (excess, rest) = divided(row[k], dropped)
    limbs[k] = rest +% carry[k]
    carry[k] = excess
  }

  limbs
}

// Vectors have no division, so this estimates the quotient by the base from all but the lowest
// bits.
inline fn divided(limb: Int, dropped: Int) -> (Int, Int) {
  require dropped is 0 | 12 | 31
  proved require -limits(dropped).limb <= limb <= limits(dropped).limb
  claim result.0 * base + result.1 == limb, limb != 0 or result.0 == 0
  claim -limits(dropped).excess <= result.0 <= limits(dropped).excess
  claim -limits(dropped).rest <= result.1 <= limits(dropped).rest

  scaled = Int(i32.wrap(limb >> dropped)) * reciprocal
  quotient = (scaled + (1 << (49 - dropped))) >> (50 - dropped)
  (quotient, limb -% quotient *% base)
}

// Says whether they're equal in every lane.
pub fn Integers.equals(take self, other: Integers) -> Bool {
  claim if result {
    every k in 0..lanes { @value(k) == other.value(k) }
  }

  @minus(other).carried().rows.is_empty()
}

// Compares the numbers in one lane. Both have to be carried first.
pub fn Integers.is_less_than(self, other: Integers, lane: Size) -> Bool {
  require @largest <= base, other.largest <= base, lane < lanes
  claim result == (@value(lane) < other.value(lane))

  spec (own, others) = (lane_of(@rows, lane), lane_of(other.rows, lane))
  size = max(@rows.size, other.rows.size)
  proof zeros_add_nothing(own, own.size, size)
  proof zeros_add_nothing(others, others.size, size)

  var gap = 0
  for at in reverse 0..size {
    invariant -2 <= gap <= 2
    invariant other.value(lane) - @value(lane)
      == gap * place(at) + low_value(others, at) - low_value(own, at)

    gap = gap * base + other.limb(at, lane) - @limb(at, lane)

    // Limbs may be negative, so the lower ones can make up for a gap of 2, but for no more.
    if gap.abs() > 2 {
      proof low_value_is_bounded(own, at)
      proof low_value_is_bounded(others, at)
      return gap > 0
    }
  }

  gap > 0
}

inline fn Integers.limb(self, at: Size, lane: Size) -> Int {
  require lane < lanes

  if at < @rows.size { @rows[at][lane] } else { 0 }
}
