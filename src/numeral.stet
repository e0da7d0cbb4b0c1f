// Reads back the digits that are about to be printed, in much less time than it took to make them.
import masks
import cpu/simd512
import ./primes { pow_mod }
import ./residue { Remainder, Residue, agree, check_prime }
import ./theory/whole { Whole }

part proofs/numeral

// Digits that are this far apart count the same toward a remainder by the prime.
const period = 61

// Digits are loaded this many at a time.
pub const margin = 64

// A column's sum has to fit 26 bits. A list would print terabytes before a side got this long.
const max_digits = 400_000_000

// A logarithm is estimated from this many digits.
const leading_digits = 4

// A float holds this many digits exactly.
const float_digits = 15

// An i128 holds any number of this many digits.
const i128_digits = 38

const ln_10 = F64(10.0).ln()

// The remainder of each column's power of ten.
const weights: List<Remainder> = List.filled_by(64, k => pow_mod(10, 63 - k, check_prime))

// A positive number, in digits with no zero in front.
pub type Numeral { pub readonly digits: [u8], pub readonly residue: Residue }
  claim is_numeral(@digits)
  claim @residue.value() == value_of(@digits)

pub spec fn is_numeral(digits: [u8]) -> Bool {
  opaque
  digits.size > 0 and digits[0] != '0' and are_digits(digits)
}

pub spec fn are_digits(digits: [u8]) -> Bool {
  every digit in digits { '0' <= digit <= '9' }
}

pub spec fn value_of(digits: [u8]) -> Int { value_of_digits(digits, 10) }

pub spec fn Numeral.value(self) -> Int { @residue.value() }

pub proof fn spells_its_value(digits: [u8]) {
  require is_numeral(digits)
  claim value_of(digits) > 0 and digits == signed_decimal(value_of(digits))
}

// Reads the bytes from `start` on. What's in the margin before them doesn't matter.
pub fn Numeral.checked(bytes: [u8], start: Size) -> Numeral? {
  require margin <= start <= bytes.size <= start + max_digits
  claim if result is some(numeral) { numeral.digits == bytes[start..] }

  digits = bytes[start..]
  if digits.is_empty() or digits[0] == '0' { return none }
  remainder = try remainder_of(bytes, start, weights)
  Numeral { digits, residue: Residue(remainder, proof_only(Whole { value: value_of(digits) })) }
}

pub fn Numeral.to_i128(self) -> i128 {
  require @digits.size <= i128_digits
  claim result == @value()

  var value: i128 = 0
  for at, digit in @digits {
    invariant value == value_of(@digits[..at])

    value = 10 * value + (digit - '0')
  }

  value
}

// Returns −1, 0 or 1 as the first number is less than, equal to or greater than the second.
pub fn compare(a: [u8], b: [u8]) -> Int {
  proved require is_numeral(a), is_numeral(b)
  claim (result < 0) == (value_of(a) < value_of(b)), (result > 0) == (value_of(a) > value_of(b))

  if a.size != b.size {
    proof if a.size < b.size { shorter_is_less(a, b) } else { shorter_is_less(b, a) }
    return (a.size - b.size).sign()
  }

  for at in 0..a.size {
    if a[at] != b[at] {
      proof if a[at] < b[at] { first_difference(a, b, at) } else { first_difference(b, a, at) }
      return (Int(a[at]) - b[at]).sign()
    }
  }

  0
}

// Says whether the number's natural logarithm is within a few hundredths of this.
pub fn Numeral.has_logarithm(self, estimate: F64) -> Bool {
  rest = F64(@digits.size - leading_digits) * ln_10
  (F64(leading(@digits)).ln() + rest - estimate).abs() < 0.02
}

// Returns the quotient, to about 13 digits.
pub fn Numeral.rough_ratio(self, other: Numeral) -> F64 {
  (own, others) = (@digits.first_items(float_digits), other.digits.first_items(float_digits))
  exponent = (@digits.size - own.size) - (other.digits.size - others.size)
  float_of(own) / float_of(others) * F64(10.0).powi(exponent)
}

fn float_of(digits: [u8]) -> F64 {
  F64(digits.to_u64() else panic("a numeral isn't all digits"))
}

// A short number is filled out with zeros.
inline fn leading(digits: [u8]) -> Int {
  var value = 0
  for i in 0..leading_digits {
    value = 10 * value + if i < digits.size { Int(digits[i]) - '0' } else { 0 }
  }

  value
}

// Cuts the digits into rows, and adds up each column. Returns none if one of them isn't a digit.
// The weights are passed in, since a constant would be copied to the stack in each call.
simd fn remainder_of(bytes: [u8], start: Size, powers: [Remainder]) -> Remainder? {
  require margin <= start < bytes.size <= start + max_digits, powers.size == 64
  proved require powers == weights
  claim if result is some(remainder) {
    are_digits(bytes[start..]) and remainder == value_of(bytes[start..]).floor_mod(check_prime)
  }

  simd512.enable()

  var columns = Columns {}, at = start, count = (bytes.size - start - 1) % period + 1
  while at < bytes.size {
    invariant if columns.are_valid() { columns.stand_for(bytes[start..at]) }
    invariant if columns.are_valid() { columns.have_rows((at - start + period - 1) / period) }

    spec before = columns
    columns.add(bytes[at + count - margin..at + count], u8(margin - count))
    proof one_more_row(bytes, start, at, at + count, before.total())
    (at, count) = (at + count, period)
  }

  if masks.bitmask_x64(k => columns.largest[k] > 9) != 0 { return none }
  columns.remainder(powers)
}

type Columns { sums: [u32; 64] = [0; 64], largest: [u8; 64] = [0; 64] }

// Adds a row, apart from its first bytes.
inline fn Columns.add(edit self, row: [u8], skipped: u8) {
  require row.size == 64, skipped < 64
  proved require if @are_valid() { @have_rows(max_rows) }
  claim if @are_valid() { (old self).are_valid() and are_digits(row[skipped..]) }
  claim if @are_valid() { @total() == (old self).total() + value_of(row[skipped..]) }
  claim if @are_valid() {
    every k in 0..64 { @sums[k] <= (old @sums)[k] + 9 }
  }

  values = digit_values(row, skipped)
  for k in 0..64 { @largest[k] = max(@largest[k], values[k]) }
  for k in 0..64 { @sums[k] +%= u32(values[k]) }
  proof if @are_valid() { row_adds_up(old @sums, @sums, row, skipped, 64) }
}

inline fn digit_values(row: [u8], skipped: u8) -> [u8; 64] {
  require row.size == 64
  claim every k in 0..64 {
    result[k] == if k < skipped { 0 } else { row[k] -% '0' }
  }

  var values = [u8(0); 64]
  for k in 0..64 {
    value = row[k] -% '0'
    values[k] = if u8(k) < skipped { 0 } else { value }
  }

  values
}

inline fn Columns.remainder(self, powers: [Remainder]) -> Remainder {
  require powers.size == 64
  proved require powers == weights, @have_rows(max_rows)
  claim result == @total().floor_mod(check_prime)

  var low: u64 = 0, high: u64 = 0
  for k in 0..64 {
    invariant low <= k * 9 * max_rows * (1 << 32), high <= k * 9 * max_rows * (1 << 31)
    invariant low + high * (1 << 32) == weighted_sum(@sums, k)

    (low_part, high_part) = split_product(@sums[k], powers[k])
    low +%= low_part
    high +%= high_part
  }

  proof weights_stand_for_powers(@sums, 64)
  wide_remainder(high +% (low >> 32), u32.wrap(low))
}

inline fn split_product(sum: u32, weight: Remainder) -> (u64, u64) {
  claim result.0 + result.1 * (1 << 32) == sum * weight
  claim result.0 <= sum * (1 << 32), result.1 <= sum * (1 << 31)

  (u64(sum) * (u64(weight) & 0xffff_ffff), u64(sum) * (u64(weight) >> 32))
}

inline fn wide_remainder(high: u64, low: u32) -> Remainder {
  claim result == (high * (1 << 32) + low) % check_prime

  Int((high >> 32).div_wide((high <<% 32) + low, check_prime).1)
}
