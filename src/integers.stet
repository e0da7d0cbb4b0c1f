// Long whole numbers, eight side by side, for checking what decimals.stet has made. These use no
// floats, so that their arithmetic can be proved.
import arrays
import cpu/simd512
import ./decimals { lanes }
import ./numeral { Numeral }
import ./squarer { Squarer, max_rows }

pub const base = 1_000_000
const limb_digits = 6

// The same limb of each of the eight numbers.
pub type Row = [Int; lanes]

const zeros: Row = [0; lanes]

// This is 2⁵⁰ over the base, to the nearest.
const reciprocal = 1_125_899_907

// From this many rows, a transform squares faster than the long way.
const rows_to_transform = 400

// A carry reaches this far.
const carry_rows = 3

// This leaves room to carry.
type Bound = Int where 0 <= it <= 1 << 61

// The lowest limbs come first. They may be negative, and no larger in size than `largest`. Sums and
// products let them outgrow the base, since carrying takes longer than adding.
pub type Integers { rows: List<Row>, largest: Bound }

// Spare lanes have 0.
pub simd fn Integers.from_numerals(numerals: [Numeral]) -> Integers {
  require numerals.size <= lanes

  simd512.enable()

  var rows = List<Row>()
  for lane, numeral in reverse numerals { spread(numeral.digits, edit rows, lane) }
  for edit row in rows {
    var limbs = row
    for k in 0..lanes { limbs[k] = limb_of(limbs[k]) }
    row = limbs
  }

  Integers { rows, largest: base }
}

// Puts the text of each limb in a lane, with its last digit in the lowest byte.
inline fn spread(digits: [u8], edit rows: List<Row>, lane: Size) {
  require lane < lanes

  count = digits.size.ceil_div(limb_digits)
  rows.grow_to(count, zeros)
  var end = digits.size
  for edit row in rows[..count] {
    row[lane] = bytes_before(digits, end)
    end -= limb_digits
  }
}

inline fn bytes_before(digits: [u8], end: Int) -> Int {
  require end <= digits.size

  if end >= 8 { return Int.wrap(digits.load_be64(end - 8)) }

  var text = 0
  for at in 0..end { text = 256 * text + digits[at] }
  text
}

inline fn limb_of(text: Int) -> Int {
  pairs = (text & 0x0f_000f_000f) + 10 * ((text >> 8) & 0x0f_000f_000f)
  (pairs & 0xff) + 100 * ((pairs >> 16) & 0xff) + 10_000 * (pairs >> 32)
}

pub fn Integers.of(values: [u64; lanes]) -> Integers {
  var rows = List<Row>(), rest = values
  while rest != [0; lanes] {
    rows.push(arrays.map(rest, value => Int(value % base)))
    rest = arrays.map(rest, value => value / base)
  }

  Integers { rows, largest: base }
}

pub fn Integers.plus(take self, other: Integers) -> Integers { @plus_multiple(other, 1) }

pub fn Integers.minus(take self, other: Integers) -> Integers { @plus_multiple(other, -1) }

simd fn Integers.plus_multiple(take self, other: Integers, factor: Int) -> Integers {
  simd512.enable()

  largest = Bound(@largest + factor.abs() * other.largest)
  var rows = take @rows
  rows.grow_to(other.rows.size, zeros)
  for i, row in other.rows {
    var sum = rows[i]
    for k in 0..lanes { sum[k] +%= factor *% row[k] }
    rows[i] = sum
  }

  Integers { rows, largest }
}

// Multiplies the long way. Both have been carried.
pub simd fn Integers.times(self, other: Integers) -> Integers {
  require @largest <= base, other.largest <= base

  simd512.enable()

  (a, b) = (@rows[..], other.rows[..])
  largest = Bound(a.size * base * base)
  var rows = List<Row>()
  rows.reserve_exact(a.size + b.size + carry_rows)
  for at in 0..a.size + b.size {
    rows.push(sum_of_products(a, b, at, max(at + 1 - b.size, 0), min(at + 1, a.size)))
  }

  Integers { rows, largest }
}

// It has been carried. A number that's too long for one transform is squared by halves.
pub fn Integers.squared(self, edit squarer: Squarer, longest: Size = max_rows) -> Integers {
  require @largest <= base, 8 <= longest <= max_rows

  if @rows.size <= longest { return @squared_whole(edit squarer) }

  half = @rows.size / 2
  low = Integers { rows: copy @rows[..half], largest: base }
  high = Integers { rows: copy @rows[half..], largest: base }
  first = low.squared(edit squarer, longest)
  last = high.squared(edit squarer, longest)
  middle = low.plus(high).carried().squared(edit squarer, longest).minus(first).minus(last)
  last.shifted(half).plus(middle.carried()).shifted(half).plus(first).carried()
}

fn Integers.shifted(self, count: Size) -> Integers {
  Integers { rows: List.filled(count, zeros) + @rows, largest: @largest }
}

simd fn Integers.squared_whole(self, edit squarer: Squarer) -> Integers {
  require @largest <= base, @rows.size <= max_rows

  simd512.enable()

  a = @rows[..]
  largest = Bound(a.size * base * base)
  if a.size >= rows_to_transform {
    return Integers { rows: squarer.square(a, carry_rows), largest }
  }

  var rows = List<Row>()
  rows.reserve_exact(2 * a.size + carry_rows)
  for middle in 0..a.size {
    (even, odd) = sums_around(a, middle)
    rows.push(even)
    rows.push(odd)
  }

  Integers { rows, largest }
}

// Returns rows 2·middle and 2·middle + 1 of the square. Each product of two limbs comes twice.
inline fn sums_around(a: [Row], middle: Size) -> (Row, Row) {
  require middle < a.size

  reach = min(middle, a.size - 1 - middle)
  var even = zeros, odd = zeros, low = a[middle]
  for j in 1..reach + 1 {
    high = a[middle + j]
    odd = multiply_add(low, high, odd)
    low = a[middle - j]
    even = multiply_add(low, high, even)
  }

  if middle + reach + 1 < a.size { odd = multiply_add(low, a[middle + reach + 1], odd) }
  (multiply_add(a[middle], a[middle], doubled(even)), doubled(odd))
}

inline fn doubled(row: Row) -> Row {
  var sum = row
  for k in 0..lanes { sum[k] +%= row[k] }
  sum
}

inline fn sum_of_products(a: [Row], b: [Row], at: Size, from: Size, to: Size) -> Row {
  require to <= a.size, to <= at + 1, at - from < b.size

  var sum = zeros
  for i in from..to { sum = multiply_add(a[i], b[at - i], sum) }
  sum
}

// Saying that the limbs fit 32 bits makes their product one instruction.
inline fn multiply_add(a: Row, b: Row, c: Row) -> Row {
  var sum = c
  for k in 0..lanes { sum[k] +%= Int(i32.wrap(a[k])) * Int(i32.wrap(b[k])) }
  sum
}

// Brings each limb back within the base.
pub simd fn Integers.carried(take self) -> Integers {
  simd512.enable()

  var rows = take @rows, first = zeros, second = zeros, third = zeros
  rows.grow_by(carry_rows, zeros)
  for edit row in rows {
    row = carry_once(carry_once(carry_once(row, edit first, 31), edit second, 12), edit third, 0)
  }

  while rows.size > 0 and rows[rows.size - 1] == zeros { rows.pop() }
  Integers { rows, largest: base }
}

// Swaps a row's excess for that of the row before. The excess is estimated from all but the
// `dropped` lowest bits, since vectors have no division.
inline fn carry_once(row: Row, edit carry: Row, dropped: Int) -> Row {
  var limbs = zeros
  for k in 0..lanes {
    excess =
      (Int(i32.wrap(row[k] >> dropped)) * reciprocal + (1 << (49 - dropped))) >> (50 - dropped)
    limbs[k] = row[k] -% excess *% base +% carry[k]
    carry[k] = excess
  }

  limbs
}

// Says whether all eight are.
pub fn Integers.equals(take self, other: Integers) -> Bool {
  @minus(other).carried().rows.is_empty()
}
