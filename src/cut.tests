import ./samples { Draft }
import ./search { Hit }

test "a made triangle is shown up to the length that's asked for, and a found one at any length" {
  draft = Draft("1519/492 4920/1519 3344161/747348")
  digits: MaxDigits = each(6, 7, 8)
  var cut = Cut(digits)
  expect cut.admit(:found(Hit { numerator: 1681, denominator: 144 }), draft.written())
  expect cut.admit(:tangent(0), draft.written()) == (digits >= 7)
  expect cut.count_left_out(2) == Int(digits < 7)
}
