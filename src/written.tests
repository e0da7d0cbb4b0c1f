import big { Integer }
import ./residue { check_prime }
import ./samples { Draft, Sample }
import ./triangle { Triangle }

fn passes(sides: Str, area: Area) -> Bool { Draft(sides).written().is_true_for(area) }

test passes {
  "3/2 20/3 41/6", 5               => true
  "3/2 20/3 41/6", 6               => false
  "3/2 20/3 43/6", 5               => false
  "3/2 20/3 41/7", 5               => false
  "20/3 3/2 41/6", 5               => false
  "21/14 20/3 287/42", 5           => false
  "3/2 20/3 41/6", 5 + check_prime => false
}

test "a true triangle passes, but not with any digit changed" (sample: Sample, place: u8) {
  var draft = Draft.of(Triangle(sample.point()))
  expect draft.written().is_true_for(34) and not draft.written().is_true_for(35)
  draft.misprint(each(0..6), place)
  expect not draft.written().is_true_for(34)
}

test "nor with its legs swapped" (sample: Sample) {
  draft = Draft.of(Triangle(sample.point()))
  sides = draft.written()
  swapped = WrittenTriangle { ..sides, short_leg: sides.long_leg, long_leg: sides.short_leg }
  expect not swapped.is_true_for(34)
}

test "nor does a long one with its 100th and 161st digits swapped" {
  var draft = Draft.of(Sample { first: 1, second: 1, is_reflected: false }.long_triangle())
  draft.swap_digits(4, 99, 160)
  expect not draft.written().is_true_for(34)
}

test "nor with any two unequal digits swapped" (sample: Sample, place: u16, distance: u8) {
  true_draft = Draft.of(sample.long_triangle())
  var draft = copy true_draft
  draft.swap_digits(each(0..6), place, Int(place) + Int(distance) * each(1, 61))
  expect (draft.is_legible() and draft.written().is_true_for(34)) == (draft == true_draft)
}

// No set of remainders would show all of these.
test "nor with a multiple of any modulus added" (sample: Sample, modulus: u32, zeros: u8) {
  amount = Integer.from_int(10).pow(zeros).mul_int(check_prime).mul_int(Int(modulus) + 1)
  var draft = Draft.of(sample.long_triangle())
  draft.increase(each(0..6), amount)
  expect not draft.written().is_true_for(34)
}
