// What each step on rows of limbs does to the numbers in their lanes.
part of integers

// The number that the last `count` bytes of the text spell, going by their low four bits.
spec fn spelled(text: Int, count: Int) -> Int {
  if count <= 0 {
    0
  } else {
    10 * spelled(text.floor_div(256), count - 1) + text.floor_mod(16)
  }
}

spec fn value_before(digits: [u8], end: Int) -> Int {
  opaque
  if 0 < end <= digits.size { value_of(digits[..end]) } else { 0 }
}

spec fn digit_at(digits: [u8], at: Int) -> Int {
  if 0 <= at < digits.size { digits[at] % 16 } else { 0 }
}

spec fn limb_before(digits: [u8], end: Int, count: Int) -> Int {
  if count <= 0 {
    0
  } else {
    10 * limb_before(digits, end - 1, count - 1) + digit_at(digits, end - 1)
  }
}

spec fn limb_at(digits: [u8], at: Int) -> Int {
  opaque
  limb_before(digits, digits.size - limb_digits * at, limb_digits)
}

spec fn limb_in(text: Int) -> Int {
  opaque
  spelled(text, limb_digits)
}

spec fn spell_limbs(rows: [Row]) -> Bool {
  every row in rows {
    every k in 0..lanes { 0 <= limb_in(row[k]) < base }
  }
}

spec fn has_text(rows: [Row], lane: Int, digits: [u8]) -> Bool {
  0 <= lane < lanes and digits.size <= limb_digits * rows.size and every i, row in rows {
    if limb_digits * i < digits.size {
      limb_in(row[lane]) == limb_at(digits, i)
    } else {
      row[lane] == 0
    }
  }
}

proof fn last_digits(digits: [u8], end: Int, count: Int) {
  require are_digits(digits), end <= digits.size, count >= 0
  claim value_before(digits, end)
    == Int(10).power(count) * value_before(digits, end - count) + limb_before(digits, end, count)

  if count > 0 { last_digits(digits, end - 1, count - 1) }
}

proof fn limbs_spell(limbs: [Int], digits: [u8], count: Int) {
  require are_digits(digits),
    0 <= count <= limbs.size,
    every i in 0..count { limbs[i] == limb_at(digits, i) }
  claim value_of(digits)
    == low_value(limbs, count)
      + place(count) * value_before(digits, digits.size - limb_digits * count)

  if count > 0 {
    limbs_spell(limbs, digits, count - 1)
    last_digits(digits, digits.size - limb_digits * (count - 1), limb_digits)
  }
}

proof fn text_is_read(rows: [Row], texts: [Row], lane: Int, digits: [u8]) {
  require is_numeral(digits), has_text(texts, lane, digits), rows.size == texts.size
  require every i, row in rows { row[lane] == limb_in(texts[i][lane]) }
  claim value_in(rows, lane) == value_of(digits)

  count = (digits.size + limb_digits - 1) / limb_digits
  limbs_spell(lane_of(rows, lane), digits, count)
  zeros_add_nothing(lane_of(rows, lane), count, rows.size)
}

// The rows have the same numbers, though one list may end in more zeros.
proof fn same_values(short: [Row], long: [Row]) {
  require short.size <= long.size
  require every i, row in long {
    row == if i < short.size { short[i] } else { zeros }
  }

  claim every k in 0..lanes { value_in(short, k) == value_in(long, k) } by {
    same_low_value(lane_of(short, k), lane_of(long, k), short.size)
    zeros_add_nothing(lane_of(long, k), short.size, long.size)
  }
}

proof fn values_of_parts(rows: [Row], cut: Int) {
  require 0 <= cut <= rows.size
  claim every k in 0..lanes {
    value_in(rows, k) == value_in(rows[..cut], k) + place(cut) * value_in(rows[cut..], k)
  } by {
    same_low_value(lane_of(rows, k), lane_of(rows[..cut], k), cut)
    value_of_parts(lane_of(rows, k), lane_of(rows[cut..], k), cut, rows.size - cut)
  }
}

proof fn rows_multiply(rows: [Row], a: [Row], b: [Row]) {
  require are_within(a, base),
    are_within(b, base),
    rows.size == a.size + b.size,
    are_coefficients(rows, a, b)
  claim every k in 0..lanes { value_in(rows, k) == value_in(a, k) * value_in(b, k) } by {
    value_of_product(lane_of(rows, k), lane_of(a, k), lane_of(b, k))
  }

  claim are_within(rows, a.size * base * base)

  prove every at, row in rows { is_within(row, a.size * base * base) } by {
    prove every k in 0..lanes { -a.size * base * base <= row[k] <= a.size * base * base } by {
      share_is_bounded(lane_of(a, k), lane_of(b, k), at, a.size)
    }
  }
}

// What the limbs of a in this range add to one coefficient.
spec fn share_between(a: [Row], b: [Row], lane: Int, at: Int, from: Int, to: Int) -> Int {
  opaque
  share(lane_of(a, lane), lane_of(b, lane), at, to)
    - share(lane_of(a, lane), lane_of(b, lane), at, from)
}

proof fn one_more_product(a: [Row], b: [Row], at: Int, from: Int, i: Int) {
  require 0 <= i < a.size, 0 <= at - i < b.size
  claim every k in 0..lanes {
    share_between(a, b, k, at, from, i + 1)
      == share_between(a, b, k, at, from, i) + a[i][k] * b[at - i][k]
  }
}

proof fn one_more_pair(a: [Row], low: Int, high: Int) {
  require 0 <= low < high < a.size
  claim every k in 0..lanes {
    share_between(a, a, k, low + high, low, high + 1)
      == share_between(a, a, k, low + high, low + 1, high) + 2 * (a[low][k] * a[high][k])
  }
}

proof fn has_every_product(a: [Row], b: [Row], at: Int, from: Int, to: Int) {
  require 0 <= from <= max(at + 1 - b.size, 0), 0 <= min(at + 1, a.size) <= to <= a.size
  claim every k in 0..lanes {
    share_between(a, b, k, at, from, to) == coefficient(lane_of(a, k), lane_of(b, k), at)
  }
}

// The lowest rows and a carry stand for what as many of the old rows did.
spec fn keeps_value(rows: [Row], before: [Row], lane: Int, count: Int, carry: Int) -> Bool {
  opaque
  low_value(lane_of(rows, lane), count) + carry * place(count)
    == low_value(lane_of(before, lane), count)
}

proof fn one_more_row(rows: [Row], earlier: [Row], lane: Int, at: Int) {
  require 0 <= lane < lanes,
    0 <= at < rows.size,
    at <= earlier.size,
    every i in 0..at { rows[i] == earlier[i] }
  claim low_value(lane_of(rows, lane), at + 1)
    == low_value(lane_of(earlier, lane), at) + rows[at][lane] * place(at)
  claim place(at + 1) == base * place(at)
}

proof fn carrying_keeps_value(
  rows: [Row],
  earlier: [Row],
  before: [Row],
  lane: Int,
  at: Int,
  carry: Int,
  next: Int,
) {
  require 0 <= lane < lanes,
    0 <= at < rows.size,
    earlier.size == rows.size,
    before.size == rows.size
  require every i in 0..at { rows[i] == earlier[i] }
  require keeps_value(earlier, before, lane, at, carry),
    rows[at][lane] + base * next == before[at][lane] + carry
  claim keeps_value(rows, before, lane, at + 1, next)

  one_more_row(rows, earlier, lane, at)
}

// How large a limb can be in one round of carrying, and how large its two parts are then.
spec data Limits { limb: Int, excess: Int, rest: Int }

spec fn limits(dropped: Int) -> Limits {
  match dropped {
    31 => Limits { limb: 1 << 61, excess: 3 << 40, rest: 1 << 32 }
    12 => Limits { limb: 1 << 42, excess: 5 * base, rest: base }
    else => Limits { limb: 6 * base, excess: 6, rest: base - 6 }
  }
}

spec fn Carries.total(self, lane: Int) -> Int {
  if 0 <= lane < lanes { @first[lane] + @second[lane] + @third[lane] } else { 0 }
}

spec fn Carries.are_small(self) -> Bool {
  is_within(@first, limits(31).excess)
    and is_within(@second, limits(12).excess)
    and is_within(@third, limits(0).excess)
}

// Nothing is left to carry after this many rows of zeros.
spec fn Carries.are_spent_within(self, count: Int) -> Bool {
  (count > 2 or @first == zeros)
    and (count > 1 or @second == zeros)
    and (count > 0 or @third == zeros)
}
