import ./listing { list_triangles }
import ./samples { Draft }
import ./search { Hit, find_points }

test "a made triangle is shown up to the length that's asked for, and a found one at any length" {
  draft = Draft("1519/492 4920/1519 3344161/747348")
  digits: MaxDigits = each(6, 7, 8)
  var cut = Cut(digits)
  expect cut.admit(:found(Hit { numerator: 1681, denominator: 144 }), draft.written())
  expect cut.admit(:tangent(0), draft.written()) == (digits >= 7)
  expect cut.count_left_out(2) == Int(digits < 7)
}

// #10 is a chord through #12. Here their sizes say that #10 is the first that's too long.
test "sides are worked out for each triangle that a checked line names" {
  area = 66_942_299_725_290
  hits = find_points(area, 17_757_046_099_350)
  var listed = list_triangles(area, hits, 12) else panic("nothing was found")
  for at, id in copy listed.order {
    listed.entries[id].size = if at < 9 { 1.0 } else { 99.0 }
  }

  expect count_needed(listed.sources(hits, area), listed, 16) == 12
}
