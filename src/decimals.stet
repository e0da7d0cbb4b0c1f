// Long whole numbers, eight side by side, so that each step on them is one vector instruction.
//
// They're kept in base 1,000,000, so printing them takes no long division. A limb is a float that
// holds a whole number from about −500,000 to 500,000. Floats are exact up to 2⁵³, which leaves
// room to add up 34,000 products of limbs before carrying.
import big { Nat }
import cpu/simd512
import ./fourier { Transformer }
import ./numeral { Numeral, margin }

pub const lanes = 8

const base = 1_000_000.0
const limb_digits = 6

// From this many rows in the shorter factor, a transform is faster than the long way.
const rows_to_transform = 96

// Up to here, a remainder times the base is exact.
const max_short_divisor = 9_000_000_000.0

// Adding this to a float of less than 2⁵¹ rounds it to a whole number, which is left in its low
// bits.
const rounder = 6_755_399_441_055_744.0

// A product is given this much room to grow, since a sum often follows.
const spare_rows = 4

const eight_zeros: u64 = 0x3030_3030_3030_3030

// The same limb of each of the eight numbers.
pub type Row = [F64; lanes]

pub const zeros: Row = [0.0; lanes]

// The lowest limbs come first, and the last row isn't all zeros. No limb is more than 51% of the
// base in size, so a number has the sign of its highest limb that isn't 0.
pub type Decimals { rows: List<Row> }

// The limbs of one number, for keeping.
pub type Limbs = List<i32>

// Eight numbers as text, without their signs. They come after the margin that a Numeral needs.
pub type Digits { bytes: List<u8>, width: Size, starts: [Size; lanes] }

pub fn limbs_of(n: Nat) -> Limbs {
  million = Nat.from_u64(1_000_000)
  var limbs = Limbs(), rest = copy n
  while not rest.is_zero() {
    division = rest.add(Nat.from_u64(500_000)).div_rem(million) else panic("a million is zero")
    limbs.push(i32(division.remainder.to_u64() else panic("a remainder is too large")) - 500_000)
    rest = division.quotient
  }

  limbs
}

pub fn Decimals.new() -> Decimals { Decimals { rows: [] } }

// The values are whole numbers of up to 2⁵³.
pub fn Decimals.of(values: Row) -> Decimals { carried([values, zeros, zeros]) }

// Puts a number in a lane that has 0.
pub fn Decimals.set_lane(edit self, lane: Size, limbs: [i32]) {
  require lane < lanes

  @rows.grow_to(limbs.size, zeros)
  for i, limb in limbs { @rows[i][lane] = F64(limb) }
}

// Adds one number's limbs to the end of a list.
pub fn Decimals.push_lane(self, lane: Size, edit limbs: Limbs) {
  require lane < lanes

  for row in @rows[..@lane_size(lane)] { limbs.push(i32(row[lane])) }
}

fn Decimals.lane_size(self, lane: Size) -> Size {
  require lane < lanes

  (@rows.find_last_where(row => row[lane] != 0.0) else -1) + 1
}

// Returns a + b and a − b, in the memory that the two had.
pub simd fn sum_and_difference(take a: Decimals, take b: Decimals) -> (Decimals, Decimals) {
  simd512.enable()

  size = max(a.rows.size, b.rows.size) + 1
  var sums = take a.rows, differences = take b.rows
  sums.grow_to(size, zeros)
  differences.grow_to(size, zeros)

  var sum_carry = zeros, difference_carry = zeros
  for i in 0..size {
    var sum = zeros, difference = zeros
    for k in 0..lanes {
      (sum[k], difference[k]) = (sums[i][k] + differences[i][k], sums[i][k] - differences[i][k])
    }

    sums[i] = carry_once(sum, edit sum_carry)
    differences[i] = carry_once(difference, edit difference_carry)
  }

  (trimmed(sums), trimmed(differences))
}

// Multiplies two numbers that may both be long.
pub simd fn Decimals.times_long(self, other: Decimals, edit transformer: Transformer) -> Decimals {
  simd512.enable()

  if min(@rows.size, other.rows.size) < rows_to_transform { return @times(other) }
  if transformer.convolve(@rows, other.rows, spare_rows) is some(sums) { return carried(sums) }

  // Shorter factors have smaller rounding errors.
  half = @rows.size / 2
  low = other.times_long(carried(@rows[..half] + [zeros]), edit transformer)
  high = other.times_long(Decimals { rows: copy @rows[half..] }, edit transformer)
  sum_and_difference(low, Decimals { rows: List.filled(half, zeros) + high.rows }).0
}

pub fn Decimals.times(self, other: Decimals) -> Decimals { Decimals().plus_product(self, other) }

// Multiplies the long way. One of the two factors has fewer than 34,000 rows.
pub simd fn Decimals.plus_product(take self, a: Decimals, b: Decimals) -> Decimals {
  simd512.enable()

  (long, short) = if a.rows.size >= b.rows.size {
    (a.rows[..], b.rows[..])
  } else {
    (b.rows[..], a.rows[..])
  }

  size = max(@rows.size, long.size + short.size) + 1
  var sums = take @rows, done = 0
  if sums.is_empty() { sums.reserve_exact(size + spare_rows) }
  sums.grow_to(size, zeros)

  while short.size - done >= 8 {
    add_product<8>(edit sums[done..], long, short[done..])
    done += 8
  }

  if short.size - done >= 4 {
    add_product<4>(edit sums[done..], long, short[done..])
    done += 4
  }

  if short.size - done >= 2 {
    add_product<2>(edit sums[done..], long, short[done..])
    done += 2
  }

  if short.size > done { add_product<1>(edit sums[done..], long, short[done..]) }
  carried(sums)
}

// Adds `long` times the first n rows of `short`. Those and the unfinished sums stay in registers.
inline fn add_product<n>(edit sums: [Row], long: [Row], short: [Row]) {
  require sums.size >= long.size + n, short.size >= n

  var factors = [zeros; n], pending = [zeros; n]
  for j in 0..n {
    factors[j] = short[j]
    pending[j] = sums[j]
  }

  for i in 0..long.size {
    row = long[i]
    sums[i] = multiply_add(row, factors[0], pending[0])
    for j in 1..n { pending[j - 1] = multiply_add(row, factors[j], pending[j]) }
    pending[n - 1] = sums[i + n]
  }

  for j in 0..n { sums[long.size + j] = pending[j] }
}

// Brings limbs of up to 2⁵³ back within bounds, given enough rows for the result.
inline fn carried(take rows: List<Row>) -> Decimals {
  var first_carry = zeros, second_carry = zeros
  for edit row in rows {
    row = carry_once(carry_once(row, edit first_carry), edit second_carry)
  }

  trimmed(rows)
}

// Swaps a row's excess for that of the row before. It passes on only its own, so that no row has to
// wait for another.
inline fn carry_once(row: Row, edit carry: Row) -> Row {
  var limbs = zeros
  for k in 0..lanes {
    excess = nearest(row[k], 1.0 / base)
    limbs[k] = excess.mul_add(-base, row[k]) + carry[k]
    carry[k] = excess
  }

  limbs
}

inline fn trimmed(take rows: List<Row>) -> Decimals {
  while rows.size > 0 and is_zero(rows[rows.size - 1]) { rows.pop() }
  Decimals { rows }
}

// Returns the whole number that's nearest to a product.
pub inline fn nearest(a: F64, b: F64) -> F64 { a.mul_add(b, rounder) - rounder }

inline fn multiply_add(a: Row, b: Row, c: Row) -> Row {
  var result = c
  for k in 0..lanes { result[k] = a[k].mul_add(b[k], c[k]) }
  result
}

inline fn is_zero(row: Row) -> Bool { row == zeros }

// Divides by numbers that aren't 0, and that leave no remainder. It stops the program if one does.
pub fn Decimals.divided_exactly(take self, divisor: Decimals) -> Decimals {
  if divisor.short_values() is some(values) {
    (quotient, remainders) = @divided_short(values)
    if not is_zero(remainders) { panic("a common factor left a remainder") }
    return quotient
  }

  // Scale the shorter divisors up, so that they all have a highest limb in the same row.
  var scale = List<Row>.filled(divisor.rows.size, zeros), scaled = copy scale
  for lane in 0..lanes {
    shift = scale.size - divisor.lane_size(lane)
    scale[shift][lane] = 1.0
    for i in shift..scale.size { scaled[i][lane] = divisor.rows[i - shift][lane] }
  }

  (quotient, remainder) = @times(carried(scale)).divided_long(scaled)
  if not remainder.rows.is_empty() { panic("a common factor left a remainder") }
  quotient
}

fn Decimals.short_values(self) -> Row? {
  if @rows.size > 2 { return none }

  var values = zeros
  for row in reverse @rows {
    for k in 0..lanes { values[k] = values[k] * base + row[k] }
  }

  if values.all(value => value.abs() <= max_short_divisor) { values } else { none }
}

// Returns the nearest quotients, and the remainders, which may be negative.
pub simd fn Decimals.divided_short(take self, divisors: Row) -> (Decimals, Row) {
  simd512.enable()

  var rows = take @rows, remainders = zeros, reciprocals = zeros
  for k in 0..lanes { reciprocals[k] = 1.0 / divisors[k] }
  for i in reverse 0..rows.size {
    var quotients = zeros
    for k in 0..lanes {
      top = remainders[k].mul_add(base, rows[i][k])
      quotients[k] = nearest(top, reciprocals[k])
      remainders[k] = quotients[k].mul_add(-divisors[k], top)
    }

    rows[i] = quotients
  }

  rows.push(zeros)
  (carried(rows), remainders)
}

// Each limb of the quotient is estimated from the highest rows, and the next makes up for its
// error. The divisor has two rows or more, and no 0 in the last.
simd fn Decimals.divided_long(self, divisor: [Row]) -> (Decimals, Decimals) {
  size = divisor.size
  var rest = copy @rows
  rest.grow_to(max(rest.size, size) + 2, zeros)
  leading = leading_value(divisor)

  var quotient = List<Row>.filled(rest.size - size + 1, zeros)
  for i in reverse 0..rest.size - size {
    rest[i + size - 1] = multiply_add(rest[i + size], [base; lanes], rest[i + size - 1])
    rest[i + size] = zeros

    var negated = leading_value(rest[..i + size])
    for k in 0..lanes {
      quotient[i][k] = nearest(negated[k], 1.0 / leading[k])
      negated[k] = -quotient[i][k]
    }

    for j, row in divisor { rest[i + j] = multiply_add(negated, row, rest[i + j]) }
  }

  (carried(quotient), carried(rest))
}

// Returns roughly what the rows stand for, in units of the last.
inline fn leading_value(rows: [Row]) -> Row {
  var value = zeros
  for row in rows.last_items(4) { value = multiply_add(value, [1.0 / base; lanes], row) }
  value
}

// Says in each lane whether a < b.
pub fn are_less(take a: Decimals, take b: Decimals) -> [Bool; lanes] {
  var is_less = [false; lanes]
  for k, sign in sum_and_difference(a, b).1.signs() { is_less[k] = sign < 0.0 }
  is_less
}

// Returns −1 for each negative number, and 1 for the others.
inline fn Decimals.signs(self) -> Row {
  var signs = zeros
  for row in reverse @rows {
    for k in 0..lanes {
      signs[k] = if signs[k] == 0.0 { row[k] } else { signs[k] }
    }

    if not signs.has(0.0) { break }
  }

  for k in 0..lanes {
    signs[k] = if signs[k] < 0.0 { -1.0 } else { 1.0 }
  }

  signs
}

pub simd fn Decimals.digits(self) -> Digits {
  simd512.enable()

  signs = @signs()

  // Each store has two zeros before its six digits, which the next store overwrites.
  width = limb_digits * max(@rows.size, 1) + 2
  var bytes = List<u8>.filled(margin + lanes * width, '0'), borrows = zeros
  for i, row in @rows {
    var texts = [u64(0); lanes]
    for k in 0..lanes {
      limb = row[k].mul_add(signs[k], -borrows[k])
      borrows[k] = if limb < 0.0 { 1.0 } else { 0.0 }
      texts[k] = six_digits((borrows[k].mul_add(base, limb) + rounder).bits() & 0xf_ffff)
    }

    at = width - 8 - limb_digits * i
    for k in 0..lanes { bytes.store_le64(margin + k * width + at, texts[k]) }
  }

  var starts = [Size(0); lanes]
  for k in 0..lanes {
    start = margin + k * width
    starts[k] = start + leading_zeros(bytes[start..start + width])
  }

  Digits { bytes, width, starts }
}

// Returns the bytes of "00" and then of a limb's six digits, with the first byte lowest. The limb
// becomes a digit and a fraction of 32 bits, and ten times each fraction gives the next digit.
inline fn six_digits(limb: u64) -> u64 {
  require limb <= 0xf_ffff

  digit_bits: u64 = 0xf_0000_0000
  var fixed = ((limb * 2_814_749_768) >> 16) + 1
  var text = (fixed & digit_bits) >> 16
  fixed = (fixed & 0xffff_ffff) * 10
  text |= (fixed & digit_bits) >> 8
  fixed = (fixed & 0xffff_ffff) * 10
  text |= fixed & digit_bits
  fixed = (fixed & 0xffff_ffff) * 10
  text |= (fixed & digit_bits) << 8
  fixed = (fixed & 0xffff_ffff) * 10
  text |= (fixed & digit_bits) << 16
  fixed = (fixed & 0xffff_ffff) * 10
  text | ((fixed & digit_bits) << 24) | eight_zeros
}

// Counts the zeros before the first digit that's needed. There are at least eight bytes.
inline fn leading_zeros(text: [u8]) -> Size {
  var at = 0
  while at < text.size - 8 and text.load_le64(at) == eight_zeros { at = min(at + 8, text.size - 8) }
  at + min((text.load_le64(at) ^ eight_zeros).trailing_zeros() / 8, 7)
}

pub fn Digits.of_lane(self, lane: Size) -> [u8] {
  require lane < lanes

  @bytes[@starts[lane]..margin + (lane + 1) * @width]
}

// Returns none unless the lane has a positive number's digits.
pub fn Digits.numeral(self, lane: Size) -> Numeral? {
  require lane < lanes

  Numeral.checked(@bytes[..margin + (lane + 1) * @width], @starts[lane])
}
