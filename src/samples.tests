// Numbers, points, lattices and triangles for the other tests to use.
import big { Integer, Nat }
import random
import ./curve { Area, Coordinates, Point }
import ./element { Curve }
import ./lattice { Lattice, Vector, span }
import ./numeral { Numeral, margin }
import ./primes { factor }
import ./triangle { Triangle }
import ./written { WrittenSide, WrittenTriangle }

// Returns up to this many digits, with runs of those that make carries go far.
pub fn awkward_digits(edit rng: random.Rng, max_digits: Size) -> Text {
  var text = ""
  size = if rng.below(2) == 0 { max_digits } else { rng.below(max_digits + 1) }
  while text.size < size {
    piece = ["000000", "999999", "500000", "499999", "{rng.below(1_000_000)}"][min(rng.below(8), 4)]
    text.add(piece.repeat(1 + rng.below(3)))
  }

  text[..size]
}

pub fn integer_from(digits: [u8]) -> Integer {
  (Nat.parse_decimal(digits.utf8_lossy(), digits.size)
    else panic("those aren't digits")).to_integer()
}

// Any two numbers give an area that has a triangle. This one has no square factor.
pub fn area_from(small: Int, gap: Int) -> Area {
  large = small + gap
  var area = 1
  for found in factor(small * large * gap * (large + small)) {
    area *= found.prime.pow(found.exponent % 2)
  }

  area
}

// Returns the lattice of these pairs of p and q, and their vectors.
pub fn lattice_of(area: Area, pairs: [(Int, Int)]) -> (Lattice, List<Vector>) {
  curve = Curve(area)
  span(curve, pairs.map(((p, q)) => curve.element(Integer.from_int(p), Integer.from_int(q))))
}

pub fn point_at(area: Area, x: Int, y: Int, z: Int = 1) -> Point {
  at = Coordinates { x: Integer.from_int(x), y: Integer.from_int(y), z: Integer.from_int(z) }
  Point.checked(area, at) else panic("the test's point isn't on the curve")
}

// A sum of multiples of two points for the area 34. They're independent, so no such sum is none.
pub data Sample {
  first: Int where 1 <= it <= 4,
  second: Int where -4 <= it <= 4,
  is_reflected: Bool,
}

pub fn Sample.point(self) -> Point {
  p = point_at(34, -2, 48)
  q = point_at(34, -16, if @second < 0 { -120 } else { 120 })
  var sum = copy p
  for _ in 1..@first { sum = sum.add(p) else panic("a multiple is none") }
  for _ in 0..@second.abs() { sum = sum.add(q) else panic("a sum is none") }
  if @is_reflected { sum.reflected() } else { sum }
}

// This has hundreds or thousands of digits in each of its numbers.
pub fn Sample.long_triangle(self) -> Triangle {
  var point = @point()
  for _ in 0..4 { point = point.add(point) else panic("a double is none") }
  Triangle(point)
}

// A triangle's six numbers, each after the margin that a Numeral needs.
pub type Draft { numbers: List<List<u8>> }

// Takes three sides such as "3/2 20/3 41/6".
pub fn Draft.new(sides: Str) -> Draft {
  numbers = sides.replace("/", " ").words().map(word => List.filled(margin, u8(0)) + word.bytes)
  Draft { numbers }
}

pub fn Draft.of(triangle: Triangle) -> Draft {
  sides = [triangle.short_leg, triangle.long_leg, triangle.hypotenuse]
  Draft(sides.map(side => "{side.numerator}/{side.denominator}").join(" "))
}

// Changes one digit to another that isn't 0.
pub fn Draft.misprint(edit self, number: Size, place: Size) {
  edit bytes = @numbers[number]
  at = margin + place % (bytes.size - margin)
  bytes[at] = if bytes[at] == '9' { '1' } else { bytes[at] + 1 }
}

pub fn Draft.swap_digits(edit self, number: Size, first: Size, second: Size) {
  edit bytes = @numbers[number]
  size = bytes.size - margin
  bytes.swap(margin + first % size, margin + second % size)
}

pub fn Draft.increase(edit self, number: Size, amount: Integer) {
  digits = integer_from(@numbers[number][margin..]).add(amount).decimal()
  @numbers[number].truncate(margin)
  @numbers[number].extend(digits)
}

// A number with a zero in front is refused as it's read, before any other check.
pub fn Draft.is_legible(self) -> Bool {
  @numbers.all(bytes => Numeral.checked(bytes, margin) is not none)
}

pub fn Draft.written(self) -> WrittenTriangle {
  WrittenTriangle { short_leg: @side(0), long_leg: @side(2), hypotenuse: @side(4) }
}

fn Draft.side(self, at: Size) -> WrittenSide {
  WrittenSide {
    top: Numeral.checked(@numbers[at], margin) else panic("that isn't a number"),
    bottom: Numeral.checked(@numbers[at + 1], margin) else panic("that isn't a number"),
  }
}
