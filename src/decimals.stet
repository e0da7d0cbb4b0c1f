// Long whole numbers, eight side by side, so that each step on them is one vector instruction.
//
// They're kept in base 1,000,000, so printing them takes no long division. A limb is a float that
// holds a whole number from about −500,000 to 500,000. Floats are exact up to 2⁵³, which leaves
// room to add up 34,000 products of limbs before carrying.
import big { Nat }
import cpu/simd512
import ./fourier { Transformer }

pub const lanes = 8

const base = 1_000_000.0
const limb_digits = 6

// From this many rows in the shorter factor, a transform is faster than the long way.
const rows_to_transform = 96

// Up to here, a remainder times the base is exact.
const max_short_divisor = 9_000_000_000.0

// Adding this to a float of less than 2⁵¹ rounds it to a whole number, which is left in its low
// bits.
const rounder = 6_755_399_441_055_744.0

// The same limb of each of the eight numbers.
pub type Row = [F64; lanes]

// The lowest limbs come first, and the last row isn't all zeros. No limb is more than 51% of the
// base in size, so a number has the sign of its highest limb that isn't 0.
pub type Decimals { rows: List<Row> }

// The limbs of one number, for keeping.
pub type Limbs = List<i32>

// Eight numbers as text, without their signs.
pub type Digits { bytes: List<u8>, width: Size, starts: [Size; lanes] }

pub fn limbs_of(n: Nat) -> Limbs {
  million = Nat.from_u64(1_000_000)
  var limbs = Limbs(), rest = copy n
  while not rest.is_zero() {
    division = rest.add(Nat.from_u64(500_000)).div_rem(million) else panic("a million is zero")
    limbs.push(i32(division.remainder.to_u64() else panic("a remainder is too large")) - 500_000)
    rest = division.quotient
  }

  limbs
}

pub fn Decimals.new() -> Decimals { Decimals { rows: [] } }

// The values are whole numbers of up to 2⁵³.
pub fn Decimals.of(values: Row) -> Decimals { carried([values, [0.0; lanes], [0.0; lanes]]) }

// Puts a number in a lane that has 0.
pub fn Decimals.set_lane(edit self, lane: Size, limbs: [i32]) {
  require lane < lanes

  @rows.grow_to(limbs.size, [0.0; lanes])
  for i, limb in limbs { @rows[i][lane] = F64(limb) }
}

// Adds one number's limbs to the end of a list.
pub fn Decimals.push_lane(self, lane: Size, edit limbs: Limbs) {
  require lane < lanes

  for row in @rows[..@lane_size(lane)] { limbs.push(i32(row[lane])) }
}

fn Decimals.lane_size(self, lane: Size) -> Size {
  require lane < lanes

  (@rows.find_last_where(row => row[lane] != 0.0) else -1) + 1
}

// Returns self + sign·other, where the sign is 1 or −1.
simd fn Decimals.combined(self, sign: F64, other: Decimals) -> Decimals {
  simd512.enable()

  var rows = List<Row>.filled(max(@rows.size, other.rows.size) + 1, [0.0; lanes])
  rows[..@rows.size].copy_from(@rows)
  for i, row in other.rows { rows[i] = multiply_add([sign; lanes], row, rows[i]) }
  carried(rows)
}

pub fn Decimals.plus(self, other: Decimals) -> Decimals { @combined(1.0, other) }

pub fn Decimals.minus(self, other: Decimals) -> Decimals { @combined(-1.0, other) }

// Multiplies two numbers that may both be long.
pub simd fn Decimals.times_long(self, other: Decimals, edit transformer: Transformer) -> Decimals {
  simd512.enable()

  if min(@rows.size, other.rows.size) < rows_to_transform { return @times(other) }

  var sums = List<Row>.filled(@rows.size + other.rows.size + 1, [0.0; lanes])
  if transformer.convolve(edit sums, @rows, other.rows) { return carried(sums) }

  // Shorter factors have smaller rounding errors.
  half = @rows.size / 2
  low = other.times_long(carried(@rows[..half] + [[0.0; lanes]]), edit transformer)
  high = other.times_long(Decimals { rows: copy @rows[half..] }, edit transformer)
  low.plus(Decimals { rows: List<Row>.filled(half, [0.0; lanes]) + high.rows })
}

// Multiplies the long way. One of the two has fewer than 34,000 rows.
pub simd fn Decimals.times(self, other: Decimals) -> Decimals {
  simd512.enable()

  (long, short) = if @rows.size >= other.rows.size {
    (@rows[..], other.rows[..])
  } else {
    (other.rows[..], @rows[..])
  }

  var sums = List<Row>.filled(long.size + short.size + 1, [0.0; lanes]), done = 0
  while short.size - done >= 8 {
    add_product<8>(edit sums[done..], long, short[done..])
    done += 8
  }

  if short.size - done >= 4 {
    add_product<4>(edit sums[done..], long, short[done..])
    done += 4
  }

  if short.size - done >= 2 {
    add_product<2>(edit sums[done..], long, short[done..])
    done += 2
  }

  if short.size > done { add_product<1>(edit sums[done..], long, short[done..]) }
  carried(sums)
}

// Adds `long` times the first n rows of `short`. Those and the unfinished sums stay in registers.
inline fn add_product<n>(edit sums: [Row], long: [Row], short: [Row]) {
  require sums.size >= long.size + n, short.size >= n

  var factors = [[0.0; lanes]; n], pending = [[0.0; lanes]; n]
  for j in 0..n {
    factors[j] = short[j]
    pending[j] = sums[j]
  }

  for i in 0..long.size {
    row = long[i]
    sums[i] = multiply_add(row, factors[0], pending[0])
    for j in 1..n { pending[j - 1] = multiply_add(row, factors[j], pending[j]) }
    pending[n - 1] = sums[i + n]
  }

  for j in 0..n { sums[long.size + j] = pending[j] }
}

// Brings limbs of up to 2⁵³ back within bounds, given enough rows for the result. Each row is split
// twice and passes on only its own excess, so that no row has to wait for the one before.
inline fn carried(take rows: List<Row>) -> Decimals {
  var first_carry = [0.0; lanes], second_carry = [0.0; lanes]
  for edit row in rows {
    var limbs = row
    for k in 0..lanes {
      first = nearest(limbs[k], 1.0 / base)
      once = first.mul_add(-base, limbs[k]) + first_carry[k]
      second = nearest(once, 1.0 / base)
      limbs[k] = second.mul_add(-base, once) + second_carry[k]
      (first_carry[k], second_carry[k]) = (first, second)
    }

    row = limbs
  }

  while rows.size > 0 and is_zero(rows[rows.size - 1]) { rows.pop() }
  Decimals { rows }
}

// Returns the whole number that's nearest to a product.
pub inline fn nearest(a: F64, b: F64) -> F64 { a.mul_add(b, rounder) - rounder }

inline fn multiply_add(a: Row, b: Row, c: Row) -> Row {
  var result = c
  for k in 0..lanes { result[k] = a[k].mul_add(b[k], c[k]) }
  result
}

inline fn is_zero(row: Row) -> Bool {
  var any_set: u64 = 0
  for k in 0..lanes { any_set |= u64(row[k] != 0.0) }
  any_set == 0
}

// Divides by numbers that aren't 0, and that leave no remainder. It stops the program if one does.
pub fn Decimals.divided_exactly(self, divisor: Decimals) -> Decimals {
  if divisor.short_values() is some(values) {
    (quotient, remainders) = @divided_short(values)
    if not is_zero(remainders) { panic("a common factor left a remainder") }
    return quotient
  }

  // Scale the shorter divisors up, so that they all have a highest limb in the same row.
  var scale = List<Row>.filled(divisor.rows.size, [0.0; lanes]), scaled = copy scale
  for lane in 0..lanes {
    shift = scale.size - divisor.lane_size(lane)
    scale[shift][lane] = 1.0
    for i in shift..scale.size { scaled[i][lane] = divisor.rows[i - shift][lane] }
  }

  (quotient, remainder) = @times(carried(scale)).divided_long(scaled)
  if not remainder.rows.is_empty() { panic("a common factor left a remainder") }
  quotient
}

fn Decimals.short_values(self) -> Row? {
  if @rows.size > 2 { return none }

  var values = [0.0; lanes]
  for row in reverse @rows {
    for k in 0..lanes { values[k] = values[k] * base + row[k] }
  }

  if values.all(value => value.abs() <= max_short_divisor) { values } else { none }
}

// Returns the nearest quotients, and the remainders, which may be negative.
pub simd fn Decimals.divided_short(self, divisors: Row) -> (Decimals, Row) {
  simd512.enable()

  var rows = List<Row>.filled(@rows.size + 1, [0.0; lanes])
  var remainders = [0.0; lanes], reciprocals = divisors
  for k in 0..lanes { reciprocals[k] = 1.0 / divisors[k] }
  for i, row in reverse @rows {
    var quotients = [0.0; lanes]
    for k in 0..lanes {
      top = remainders[k].mul_add(base, row[k])
      quotients[k] = nearest(top, reciprocals[k])
      remainders[k] = quotients[k].mul_add(-divisors[k], top)
    }

    rows[i] = quotients
  }

  (carried(rows), remainders)
}

// Each limb of the quotient is estimated from the highest rows, and the next makes up for its
// error. The divisor has two rows or more, and no 0 in the last.
simd fn Decimals.divided_long(self, divisor: [Row]) -> (Decimals, Decimals) {
  size = divisor.size
  var rest = copy @rows
  rest.grow_to(max(rest.size, size) + 2, [0.0; lanes])
  leading = leading_value(divisor)

  var quotient = List<Row>.filled(rest.size - size + 1, [0.0; lanes])
  for i in reverse 0..rest.size - size {
    rest[i + size - 1] = multiply_add(rest[i + size], [base; lanes], rest[i + size - 1])
    rest[i + size] = [0.0; lanes]

    var negated = leading_value(rest[..i + size])
    for k in 0..lanes {
      quotient[i][k] = nearest(negated[k], 1.0 / leading[k])
      negated[k] = -quotient[i][k]
    }

    for j, row in divisor { rest[i + j] = multiply_add(negated, row, rest[i + j]) }
  }

  (carried(quotient), carried(rest))
}

// Returns roughly what the rows stand for, in units of the last.
inline fn leading_value(rows: [Row]) -> Row {
  var value = [0.0; lanes]
  for row in rows.last_items(4) { value = multiply_add(value, [1.0 / base; lanes], row) }
  value
}

pub simd fn Decimals.digits(self) -> Digits {
  simd512.enable()

  var signs = [0.0; lanes]
  for row in reverse @rows {
    var unknown: u64 = 0
    for k in 0..lanes {
      signs[k] = if signs[k] == 0.0 { row[k] } else { signs[k] }
      unknown |= u64(signs[k] == 0.0)
    }

    if unknown == 0 { break }
  }

  for k in 0..lanes {
    signs[k] = if signs[k] < 0.0 { -1.0 } else { 1.0 }
  }

  // Each store has two spare bytes before its six digits, which the next store overwrites.
  width = limb_digits * @rows.size + 8
  var bytes = List<u8>.filled(lanes * width, '0'), borrows = [0; lanes]
  for i, row in @rows {
    var texts = [u64(0); lanes]
    for k in 0..lanes {
      limb = Int.wrap(row[k].mul_add(signs[k], rounder).bits() -% rounder.bits()) +% borrows[k]
      borrows[k] = limb >> 63
      texts[k] = six_digits(u32.wrap(limb +% (borrows[k] & 1_000_000)))
    }

    at = width - 8 - limb_digits * i
    for k in 0..lanes { bytes.store_le64(k * width + at, texts[k]) }
  }

  var starts = [Size(0); lanes]
  for k in 0..lanes {
    starts[k] = min(bytes.skip(k * width, "0"), (k + 1) * width - 1)
  }

  Digits { bytes, width, starts }
}

// Returns the bytes of "00" and then of a limb's six digits, with the first byte lowest. The limb
// is cut into three pairs, and then all three pairs are cut at once.
inline fn six_digits(limb: u32) -> u64 {
  hundreds = (u64(limb) * 42_949_673) >> 32
  first = (u64(limb) * 429_497) >> 32
  pairs =
    (first << 16) | ((hundreds -% 100 * first) <<% 32) | ((u64(limb) -% 100 * hundreds) <<% 48)
  tens = ((pairs *% 103) >> 10) & 0x000f_000f_000f_0000
  tens | ((pairs -% 10 * tens) <<% 8) | 0x3030_3030_3030_3030
}

pub fn Digits.of_lane(self, lane: Size) -> [u8] {
  require lane < lanes

  @bytes[@starts[lane]..(lane + 1) * @width]
}
