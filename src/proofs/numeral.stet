// Why adding up columns of digits keeps a number's remainder, and what its first digits tell.
part of numeral

const max_rows = max_digits / period + 1

spec fn Columns.are_valid(self) -> Bool {
  every k in 0..64 { @largest[k] <= 9 }
}

spec fn Columns.have_rows(self, count: Int) -> Bool {
  every k in 0..64 { @sums[k] <= 9 * count }
}

spec fn Columns.total(self) -> Int { read_as_digits(@sums, 64) }

spec fn Columns.stand_for(self, digits: [u8]) -> Bool {
  are_digits(digits) and agree(@total(), value_of(digits))
}

spec fn read_as_digits(sums: [u32; 64], count: Int) -> Int {
  opaque
  if 0 < count <= 64 { 10 * read_as_digits(sums, count - 1) + sums[count - 1] } else { 0 }
}

spec fn weighted_sum(sums: [u32; 64], count: Int) -> Int {
  if not (0 < count <= 64) { return 0 }
  weighted_sum(sums, count - 1) + sums[count - 1] * weights[count - 1]
}

proof fn row_adds_up(before: [u32; 64], after: [u32; 64], row: [u8], skipped: Int, count: Int) {
  require row.size == 64, 0 <= skipped <= 64, 0 <= count <= 64
  require every k in 0..skipped { after[k] == before[k] }
  require every k in skipped..64 { after[k] == before[k] + digit_of(row[k]) }
  claim read_as_digits(after, count)
    == read_as_digits(before, count) + value_of(row[skipped..max(count, skipped)])

  if count > 0 { row_adds_up(before, after, row, skipped, count - 1) }
}

proof fn value_of_parts(bytes: [u8], start: Int, middle: Int, end: Int) {
  require 0 <= start <= middle <= end <= bytes.size
  decreases end
  claim value_of(bytes[start..end])
    == value_of(bytes[start..middle]) * Int(10).power(end - middle) + value_of(bytes[middle..end])

  if end > middle { value_of_parts(bytes, start, middle, end - 1) }
}

proof fn one_more_row(bytes: [u8], start: Int, middle: Int, end: Int, total: Int) {
  require 0 <= start <= middle <= end <= bytes.size, middle == start or end == middle + period
  claim if agree(total, value_of(bytes[start..middle])) {
    agree(total + value_of(bytes[middle..end]), value_of(bytes[start..end]))
  }

  value_of_parts(bytes, start, middle, end)
  weight_is_power(63 - period)
}

proof fn next_weight(k: Int) {
  require 0 <= k < 63
  claim weights[k] == 10 * weights[k + 1] % check_prime
}

proof fn weight_is_power(k: Int) {
  require 0 <= k < 64
  decreases 64 - k
  claim weights[k] == Int(10).power(63 - k) % check_prime

  if k < 63 { weight_is_power(k + 1) }
}

proof fn weights_stand_for_powers(sums: [u32; 64], count: Int) {
  require 1 <= count <= 64
  claim agree(weighted_sum(sums, count), read_as_digits(sums, count) * weights[count - 1])

  if count > 1 {
    weights_stand_for_powers(sums, count - 1)
    next_weight(count - 2)
  }
}

proof fn value_is_below_power(digits: [u8]) {
  require are_digits(digits)
  claim value_of(digits) < Int(10).power(digits.size)

  if digits.size > 0 { value_is_below_power(digits[..digits.size - 1]) }
}

proof fn prefix_bounds(digits: [u8], at: Int) {
  spec prefix = 10 * value_of(digits[0..at]) + digit_of(digits[at])
  spec unit = Int(10).power(digits.size - at - 1)

  require 0 <= at < digits.size, is_numeral(digits)

  claim prefix * unit <= value_of(digits) < (prefix + 1) * unit

  value_of_parts(digits, 0, at + 1, digits.size)
  value_is_below_power(digits[at + 1..digits.size])
}

proof fn shorter_is_less(a: [u8], b: [u8]) {
  require is_numeral(a), is_numeral(b), a.size < b.size
  claim value_of(a) < value_of(b)

  power_grows_with_exponent(10, a.size, b.size - 1)
}

proof fn first_difference(a: [u8], b: [u8], at: Int) {
  require is_numeral(a), is_numeral(b), 0 <= at < a.size, a.size == b.size
  require a[0..at] == b[0..at], a[at] < b[at]
  claim value_of(a) < value_of(b)

  prefix_bounds(a, at)
  prefix_bounds(b, at)
  prove digit_of(a[at]) < digit_of(b[at])
}
