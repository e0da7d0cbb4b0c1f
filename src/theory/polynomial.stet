// Limbs as the coefficients of a polynomial, lowest first, for proofs. None of this runs.
import ../integers { base }

pub spec fn term(limbs: [Int], at: Int) -> Int {
  if 0 <= at < limbs.size { limbs[at] } else { 0 }
}

pub spec fn place(at: Int) -> Int {
  opaque
  if at <= 0 { 1 } else { base * place(at - 1) }
}

// The number that the lowest `count` limbs stand for.
pub spec fn low_value(limbs: [Int], count: Int) -> Int {
  opaque
  if count <= 0 { return 0 }
  low_value(limbs, count - 1) + term(limbs, count - 1) * place(count - 1)
}

pub spec fn whole_value(limbs: [Int]) -> Int { low_value(limbs, limbs.size) }

// What the lowest `count` limbs of a add to one coefficient of a·b.
pub spec fn share(a: [Int], b: [Int], at: Int, count: Int) -> Int {
  opaque
  if count <= 0 { return 0 }
  share(a, b, at, count - 1) + term(a, count - 1) * term(b, at - (count - 1))
}

pub spec fn coefficient(a: [Int], b: [Int], at: Int) -> Int { share(a, b, at, a.size) }

pub spec fn are_carried(limbs: [Int]) -> Bool {
  every limb in limbs { -base <= limb <= base }
}

pub proof fn places_multiply(a: Int, b: Int) {
  require a >= 0, b >= 0
  claim place(a + b) == place(a) * place(b)

  if b > 0 { places_multiply(a, b - 1) }
}

pub proof fn zeros_add_nothing(limbs: [Int], from: Int, to: Int) {
  require 0 <= from <= to, every i in from..to { term(limbs, i) == 0 }
  claim low_value(limbs, to) == low_value(limbs, from)

  if to > from { zeros_add_nothing(limbs, from, to - 1) }
}

pub proof fn same_low_value(a: [Int], b: [Int], count: Int) {
  require every i in 0..count { term(a, i) == term(b, i) }
  claim low_value(a, count) == low_value(b, count)

  if count > 0 { same_low_value(a, b, count - 1) }
}

pub proof fn low_value_is_bounded(limbs: [Int], count: Int) {
  require are_carried(limbs)
  claim -3 * place(count) < 2 * low_value(limbs, count) < 3 * place(count)

  if count > 0 { low_value_is_bounded(limbs, count - 1) }
}

pub proof fn value_of_sum(sum: [Int], a: [Int], b: [Int], factor: Int, count: Int) {
  require every i in 0..count { term(sum, i) == term(a, i) + factor * term(b, i) }
  claim low_value(sum, count) == low_value(a, count) + factor * low_value(b, count)

  if count > 0 { value_of_sum(sum, a, b, factor, count - 1) }
}

pub proof fn value_of_parts(limbs: [Int], high: [Int], cut: Int, count: Int) {
  require cut >= 0, count >= 0, every i in 0..count { term(high, i) == term(limbs, cut + i) }
  claim low_value(limbs, cut + count) == low_value(limbs, cut) + place(cut) * low_value(high, count)

  if count > 0 {
    value_of_parts(limbs, high, cut, count - 1)
    places_multiply(cut, count - 1)
  }
}

pub proof fn share_is_bounded(a: [Int], b: [Int], at: Int, count: Int) {
  require are_carried(a), are_carried(b), count >= 0
  claim -count * base * base <= share(a, b, at, count) <= count * base * base

  if count > 0 { share_is_bounded(a, b, at, count - 1) }
}

// Limbs add nothing to a coefficient if their partners would be past either end.
pub proof fn same_share(a: [Int], b: [Int], at: Int, from: Int, to: Int) {
  require 0 <= from <= to, from == to or from >= a.size or from > at or to <= at + 1 - b.size
  claim share(a, b, at, to) == share(a, b, at, from)

  if to > from { same_share(a, b, at, from, to - 1) }
}

pub proof fn value_of_product(product: [Int], a: [Int], b: [Int]) {
  require product.size == a.size + b.size,
    every at, limb in product { limb == coefficient(a, b, at) }
  claim whole_value(product) == whole_value(a) * whole_value(b)

  shares_are_the_product(product, a, b, product.size)
  shares_multiply(a, b, a.size, product.size)
}

// The number that the lowest `size` shares stand for.
spec fn value_of_shares(a: [Int], b: [Int], count: Int, size: Int) -> Int {
  opaque
  if size <= 0 { return 0 }
  value_of_shares(a, b, count, size - 1) + share(a, b, size - 1, count) * place(size - 1)
}

proof fn shares_are_the_product(product: [Int], a: [Int], b: [Int], size: Int) {
  require size <= product.size, every at, limb in product { limb == coefficient(a, b, at) }
  claim low_value(product, size) == value_of_shares(a, b, a.size, size)

  if size > 0 { shares_are_the_product(product, a, b, size - 1) }
}

proof fn shares_multiply(a: [Int], b: [Int], count: Int, size: Int) {
  require count >= 0, size >= count + b.size
  claim value_of_shares(a, b, count, size) == low_value(a, count) * whole_value(b)

  if count > 0 {
    shares_multiply(a, b, count - 1, size)
    one_more_limb(a, b, count - 1, size)
    zeros_add_nothing(b, b.size, size - (count - 1))
  }
}

proof fn one_more_limb(a: [Int], b: [Int], count: Int, size: Int) {
  require count >= 0
  claim value_of_shares(a, b, count + 1, size)
    == value_of_shares(a, b, count, size)
      + term(a, count) * place(count) * low_value(b, size - count)

  if size > 0 { one_more_limb(a, b, count, size - 1) }
  if size > count { places_multiply(count, size - 1 - count) }
}
