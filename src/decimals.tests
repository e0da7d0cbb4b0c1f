import big { Integer }
import random
import ./samples { awkward_digits, integer_from }

type Length = Int where 0 <= it <= 150

// Returns a number for each lane, of either sign.
fn any_numbers(edit rng: random.Rng, max_digits: Size) -> List<Integer> {
  List.filled_by(lanes, _ => {
    number = integer_from("0{awkward_digits(edit rng, max_digits)}")
    if rng.below(2) == 0 { number.neg() } else { number }
  })
}

fn decimals_of(numbers: [Integer]) -> Decimals {
  var decimals = Decimals()
  for lane, n in numbers {
    decimals.set_lane(lane, limbs_of(n.magnitude).map(limb => limb * i32(n.sign())))
  }

  decimals
}

// Reads the limbs one at a time, and checks that they're within bounds.
fn values(decimals: Decimals) -> List<Integer> {
  List.filled_by(lanes, lane => {
    var limbs = Limbs(), value = Integer.from_int(0)
    decimals.push_lane(lane, edit limbs)
    for limb in reverse limbs {
      if limb.abs() > 510_000 { panic("a limb is too large") }
      value = value.mul_int(1_000_000).add_int(limb)
    }

    value
  })
}

test "sums and products are those of the library" (seed: u64, first: Length, second: Length) {
  var rng = random.new(seed)
  (a, b) = (any_numbers(edit rng, first), any_numbers(edit rng, second))
  (x, y) = (decimals_of(a), decimals_of(b))
  (sums, differences) = sum_and_difference(x, y)
  expect values(sums) == List.filled_by(lanes, k => a[k].add(b[k]))
  expect values(differences) == List.filled_by(lanes, k => a[k].sub(b[k]))
  expect values(x.times(y)) == List.filled_by(lanes, k => a[k].mul(b[k]))
  expect values(y.plus_product(x, x)) == List.filled_by(lanes, k => b[k].add(a[k].mul(a[k])))
}

test "a transform gives the product that the long way does" {
  var rng = random.new(1), transformer = Transformer()
  for size in [570, 580, 1000, 3000, 700] {
    (x, y) = (decimals_of(any_numbers(edit rng, size)), decimals_of(any_numbers(edit rng, 900)))
    expect values(x.times_long(y, edit transformer)) == values(x.times(y))
  }
}

test "it does so even for limbs that are too large for it to round" {
  x = Decimals { rows: List.filled_by(1500, i => [F64(499_999 - i % 3); lanes]) }
  var transformer = Transformer()
  expect transformer.convolve(x.rows, x.rows, 0) is none
  expect x.times_long(x, edit transformer).digits() == x.times(x).digits()
}

test "dividing undoes multiplying" (seed: u64, first: Length, second: Length) {
  var rng = random.new(seed)
  a = any_numbers(edit rng, first)
  b = any_numbers(edit rng, each(second, second % 14))
    .map(n => if n.is_zero() { Integer.from_int(1) } else { n })
  expect values(decimals_of(a).times(decimals_of(b)).divided_exactly(decimals_of(b))) == a
}

test "a division that isn't exact has a remainder" {
  million = Integer.from_int(1_000_000)
  numbers = decimals_of(List.filled_by(lanes, k => million.pow(5).add_int(k)))
  expect numbers.divided_short([1000.0; lanes]).1 == [0.0, 1.0, 2.0, 3.0, 4.0, 5.0, 6.0, 7.0]
  remainders = numbers.divided_long(decimals_of(List.filled(lanes, million.pow(2))).rows).1
  expect values(remainders) == List.filled_by(lanes, k => Integer.from_int(k))
}

test "the signs are those of the library" (seed: u64, length: Length) {
  var rng = random.new(seed)
  numbers = any_numbers(edit rng, length)
  signs = decimals_of(numbers).signs()
  for lane, n in numbers {
    expect signs[lane] == if n.sign() < 0 { -1.0 } else { 1.0 }
  }
}

test "numbers are compared exactly, however close they are" (seed: u64, length: Length) {
  var rng = random.new(seed)
  a = any_numbers(edit rng, length)
  b = each(any_numbers(edit rng, length), a.map(n => n.add_int(rng.below(3) - 1)))
  for lane, is_less in are_less(decimals_of(a), decimals_of(b)) {
    expect is_less == (a[lane].compare(b[lane]) < 0)
  }
}

test "the digits are those of the library" (seed: u64, length: Length) {
  var rng = random.new(seed)
  numbers = any_numbers(edit rng, length)
  digits = decimals_of(numbers).digits()
  for lane, n in numbers { expect digits.of_lane(lane) == n.magnitude.decimal().bytes }
}

test "every limb has the right six digits" {
  var wrong = 0
  for limb in 0..1_000_000 {
    var read_back = 0
    for byte in six_digits(u64(limb)).le_bytes() {
      read_back = 10 * read_back + if byte.is_digit() { Int(byte - '0') } else { 1_000_000 }
    }

    wrong += Int(read_back != limb)
  }

  expect wrong == 0
}
