import big { Integer }
import ./curve { Coordinates, Point }
import ./residue { check_prime }
import ./samples { Draft, Sample }
import ./triangle { Triangle }

fn WrittenTriangle.is_true_for(self, area: Area) -> Bool {
  var squarer = Squarer()
  are_true([self], area, edit squarer)
}

fn passes(sides: Str, area: Area) -> Bool { Draft(sides).written().is_true_for(area) }

test passes {
  "3/2 20/3 41/6", 5               => true
  "3/2 20/3 41/6", 6               => false
  "3/2 20/3 43/6", 5               => false
  "3/2 20/3 41/7", 5               => false
  "20/3 3/2 41/6", 5               => false
  "21/14 20/3 287/42", 5           => false
  "3/2 22/3 41/6", 5               => false
  "3/2 20/3 41/6", 5 + check_prime => false
}

test "a true triangle passes, but not with any digit changed" (sample: Sample, place: u8) {
  var draft = Draft.of(Triangle(sample.point()))
  expect draft.written().is_true_for(34) and not draft.written().is_true_for(35)
  draft.misprint(each(0..6), place)
  expect not draft.written().is_true_for(34)
}

test "nor with its legs swapped" (sample: Sample) {
  draft = Draft.of(Triangle(sample.point()))
  sides = draft.written()
  swapped = WrittenTriangle { ..sides, short_leg: sides.long_leg, long_leg: sides.short_leg }
  expect not swapped.is_true_for(34)
}

// The legs of the first differ by 1, and the others are its odd multiples.
test "nor with legs swapped that are almost equal, in any lane" {
  (p, q) = (33_461, 13_860)
  area = p * q * (p * p - q * q)
  at = Coordinates {
    x: Integer.from_int(p * p).mul_int(p * p - q * q),
    y: Integer.from_int(p * p).mul_int(p * p - q * q).mul_int(p * p - q * q),
    z: Integer.from_int(1),
  }

  var point = Point.checked(area, at) else panic("the point isn't on the curve")
  double = point.add(point) else panic("a double is none")
  var drafts = List<Draft>(), squarer = Squarer()
  for _ in 0..lanes {
    drafts.push(Draft.of(Triangle(point)))
    point = point.add(double) else panic("a sum is none")
  }

  var triangles = drafts.map(draft => draft.written())
  expect are_true(triangles, area, edit squarer)
  edit sides = triangles[each(0..lanes)]
  swap(edit sides.short_leg, edit sides.long_leg)
  expect not are_true(triangles, area, edit squarer)
}

test "nor does a long one with its 100th and 161st digits swapped" {
  var draft = Draft.of(Sample { first: 1, second: 1, is_reflected: false }.long_triangle())
  draft.swap_digits(4, 99, 160)
  expect not draft.written().is_true_for(34)
}

test "nor with any two unequal digits swapped" (sample: Sample, place: u16, distance: u8) {
  true_draft = Draft.of(sample.long_triangle())
  for number in 0..6 {
    for step in [1, 61] {
      var draft = copy true_draft
      draft.swap_digits(number, place, Int(place) + Int(distance) * step)
      expect (draft.is_legible() and draft.written().is_true_for(34)) == (draft == true_draft)
    }
  }
}

// No set of remainders would show all of these.
test "nor with a multiple of any modulus added" (sample: Sample, modulus: u32, zeros: u8) {
  amount = Integer.from_int(10).pow(zeros).mul_int(check_prime).mul_int(Int(modulus) + 1)
  true_draft = Draft.of(sample.long_triangle())
  for number in 0..6 {
    var draft = copy true_draft
    draft.increase(number, amount)
    expect not draft.written().is_true_for(34)
  }
}

test "one wrong triangle spoils a batch, in any lane" (samples: [Sample; lanes], place: u16) {
  var drafts = samples.map(sample => Draft.of(Triangle(sample.point()))), squarer = Squarer()
  expect are_true(drafts.map(draft => draft.written()), 34, edit squarer)
  drafts[each(0..lanes)].misprint(place % 6, place / 6)
  expect not are_true(drafts.map(draft => draft.written()), 34, edit squarer)
}

test "a swap is caught in each number of a triangle with over 40,000 digits" {
  set_time_limit(120s)
  var point = Sample { first: 1, second: 0, is_reflected: false }.point()
  for _ in 0..8 { point = point.add(point) else panic("a double is none") }
  true_draft = Draft.of(Triangle(point))
  expect true_draft.written().short_leg.bottom.digits.size > 40_000
  expect true_draft.written().is_true_for(34)
  for number in 0..6 {
    var draft = copy true_draft
    draft.swap_digits(number, 99, 160)
    expect draft.written().is_true_for(34) == (draft == true_draft)
  }
}

// The first has s and t almost as large as they can both be. The second has them far apart.
test "the legs' factors are found for the largest areas" {
  k = 1_239_850_262
  expect passes("{3 * k}/1 {4 * k}/1 {5 * k}/1", 6 * k * k)
  (odd, even) = (3_329_021, (3_329_021 * 3_329_021 - 1) / 2)
  expect passes("{odd}/1 {even}/1 {even + 1}/1", odd * (even / 2))
}
