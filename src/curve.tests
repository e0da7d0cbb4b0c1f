import ./samples { Sample, point_at }

fn is_same_sum(a: Point?, b: Point?) -> Bool {
  if a is some(p) and b is some(q) { p.is_same(q) } else { a is none and b is none }
}

test "a tangent doubles a point" {
  point = point_at(5, -4, 6)
  expect is_same_sum(point.add(point), point_at(5, 1681 * 12, -62_279, 1728))
}

test "a chord adds two points" {
  expect is_same_sum(point_at(6, -3, 9).add(point_at(6, -2, -8)), point_at(6, 294, 5040))
}

test "a point that's written in two ways still has a tangent" {
  expect is_same_sum(point_at(6, -3, 9).add(point_at(6, 6, -18, -2)), point_at(6, 50, -35, 8))
}

test "a sum on the x axis or at infinity is none" {
  point = point_at(6, -3, 9)
  expect point.add(point_at(6, -2, 8)) is none
  expect point.add(point.reflected()) is none
}

test "a sum's coordinates share no factor" (p: Sample, q: Sample) {
  sum = p.point().add(q.point()) else return
  expect gcd(sum.at.x, gcd(sum.at.y, sum.at.z)).to_int() == 1
}

test "subtracting a point undoes adding it" (p: Sample, q: Sample) {
  sum = p.point().add(q.point()) else return
  expect is_same_sum(sum.add(q.point().reflected()), p.point())
}

test "points can be added in any order" (first: Sample, second: Sample, third: Sample) {
  (p, q, r) = (first.point(), second.point(), third.point())
  expect is_same_sum(p.add(q), q.add(p))
  if p.add(q) is some(left) and q.add(r) is some(right) {
    expect is_same_sum(left.add(r), p.add(right))
  }
}
