import big { Integer }
import random
import ./numeral { margin }
import ./samples { awkward_digits, integer_from }

type Length = Int where 1 <= it <= 150

// Returns a positive number for each lane, both as it's read and as the library has it.
fn any_numbers(edit rng: random.Rng, max_digits: Size) -> (Integers, List<Integer>) {
  texts = List.filled_by(lanes, _ => {
    digits = "{1 + rng.below(9)}{awkward_digits(edit rng, max_digits - 1)}"
    List.filled(margin, u8('7')) + digits.bytes
  })

  numerals = texts.map(text => Numeral.checked(text, margin) else panic("that isn't a number"))
  (Integers.from_numerals(numerals), numerals.map(numeral => integer_from(numeral.digits)))
}

fn values(numbers: Integers) -> List<Integer> {
  List.filled_by(lanes, lane => {
    var value = Integer.from_int(0)
    for row in reverse numbers.rows { value = value.mul_int(1_000_000).add_int(row[lane]) }
    value
  })
}

test "sums and products are those of the library" (seed: u64, first: Length, second: Length) {
  var rng = random.new(seed), squarer = Squarer()
  ((x, a), (y, b)) = (any_numbers(edit rng, first), any_numbers(edit rng, second))
  expect values(x) == a
  expect values(x.plus(y)) == List.filled_by(lanes, k => a[k].add(b[k]))
  expect values(x.times(y).carried()) == List.filled_by(lanes, k => a[k].mul(b[k]))
  expect values(x.minus(y).carried().squared(edit squarer))
    == List.filled_by(lanes, k => a[k].sub(b[k]).pow(2))
}

test "equal numbers are seen to be, however they were reached" (seed: u64, length: Length) {
  var rng = random.new(seed), squarer = Squarer(), ones = [u64(0); lanes]
  (x, y) = (any_numbers(edit rng, length).0, any_numbers(edit rng, length).0)
  product = x.plus(y).carried().times(x.minus(y).carried())
  expect product.plus(y.squared(edit squarer)).equals(x.squared(edit squarer))
  ones[rng.below(lanes)] = 1
  expect not product.plus(Integers.of(ones)).equals(product)
}

test "numbers are compared exactly, however close they are" (
  seed: u64,
  first: Length,
  second: Length,
) {
  var rng = random.new(seed)
  (x, y) = (any_numbers(edit rng, first).0, any_numbers(edit rng, second).0)
  near = each(x, y, x.plus(y), x.minus(y))
  step = Integers.of([u64(each(0, 1, 2, 3)); lanes])
  (a, b) = (x.plus(step).carried(), near.carried())
  for lane, value in values(a) {
    order = value.compare(values(b)[lane])
    expect a.is_less_than(b, lane) == (order < 0) and b.is_less_than(a, lane) == (order > 0)
  }
}

// The first has the higher limb in its last row, by 2, and yet it's less.
test "lower limbs can outweigh a higher one" {
  a = Integers { rows: [[-base; lanes], [-base; lanes], [2; lanes]], largest: base }
  b = Integers { rows: [[base; lanes], [base; lanes]], largest: base }
  expect a.is_less_than(b, 0) and not b.is_less_than(a, 0)
}

test "any 64 bits can be a number" (numbers: [u64; lanes]) {
  expect values(Integers.of(numbers)) == numbers.map(n => Integer.from_i128(n))
}

test "long squares are those of the library" {
  var rng = random.new(1), squarer = Squarer()
  for size in [2390, 2400, 7000, 3500] {
    (x, a) = any_numbers(edit rng, size)
    expect values(x.squared(edit squarer).carried()) == a.map(n => n.pow(2))
  }
}

test "so are those that are made by halves" (seed: u64, length: Length) {
  var rng = random.new(seed), squarer = Squarer()
  (x, a) = any_numbers(edit rng, 3 * length)
  expect values(x.squared(edit squarer, longest: 8)) == a.map(n => n.pow(2))
}

// If x is 10ⁿ − 1, then x² + x is x·10ⁿ. Its halves have the largest coefficients that there can
// be.
test "the square of seven million nines is right" {
  set_time_limit(120s)
  var squarer = Squarer()
  nines = Integers { rows: List.filled(2 * max_rows, [base - 1; lanes]), largest: base }
  expect nines.squared(edit squarer).plus(nines).equals(nines.shifted(2 * max_rows))
}
