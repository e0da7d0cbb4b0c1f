import ./samples { Sample, point_at }

fn sides(point: Point) -> Text {
  triangle = Triangle(point)
  "{triangle.short_leg} {triangle.long_leg} {triangle.hypotenuse}"
}

// This is Euclid's algorithm, so that it shares nothing with the gcd that reduced the fraction.
fn is_in_lowest_terms(side: Fraction) -> Bool {
  var a = copy side.numerator, b = copy side.denominator
  while a.div_rem_floor(b) is some(division) { (a, b) = (b, division.remainder) }
  a.to_int() == 1
}

test "the eight points of one triangle all give it" {
  (x, y) = each((-3, 9), (-2, 8), (12, 36), (18, 72))
  expect sides(point_at(6, x, y * each(1, -1))) == "3 4 5"
}

test "Fibonacci's triangle has the area 5" { expect sides(point_at(5, -4, 6)) == "3/2 20/3 41/6" }

test "the sides are in lowest terms, with the short leg first" (sample: Sample) {
  triangle = Triangle(sample.point())
  (a, b) = (triangle.short_leg, triangle.long_leg)
  expect is_in_lowest_terms(a) and is_in_lowest_terms(b) and is_in_lowest_terms(triangle.hypotenuse)
  expect a.numerator.mul(b.denominator).compare(b.numerator.mul(a.denominator)) < 0
}

test "a shorter hypotenuse isn't simpler if it takes larger numbers to write" {
  expect sides(point_at(34, -2, 48)) == "17/6 24 145/6"
  expect sides(point_at(34, -16, 120)) == "15/2 136/15 353/30"
  (long, short) = (Triangle(point_at(34, -2, 48)), Triangle(point_at(34, -16, 120)))
  expect long.is_simpler_than(short) and not short.is_simpler_than(long)
  expect not long.is_simpler_than(long)
}
