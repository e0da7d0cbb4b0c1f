type Small = Int where 1 <= it <= 250
type Tiny = Int where 1 <= it <= 16

fn found_xs(area: Area, limit: Limit) -> List<(Int, Int)> {
  find_points(area, limit).map(hit => (hit.numerator, hit.denominator))
}

// The plain version. It tries every fraction, and knows nothing of the forms that x can take.
fn plain_xs(area: Small, limit: Small) -> List<(Int, Int)> {
  var xs = List<(Int, Int)>()
  for top in -limit..=limit {
    for bottom in 1..=limit {
      // This is y² times bottom⁴.
      scaled = (top.pow(3) - area * area * top * bottom * bottom) * bottom
      if scaled > 0 and scaled.isqrt().pow(2) == scaled and top.gcd(bottom) == 1 {
        xs.push((top, bottom))
      }
    }
  }

  xs
}

test "it finds what trying every fraction finds" {
  area = each(1..=250)
  expect found_xs(area, 250).sorted() == plain_xs(area, 250)
}

test "it does so for any limit" (area: Small, limit: Small) {
  expect found_xs(area, limit).sorted() == plain_xs(area, limit)
}

// The triangle u² − v², 2uv, u² + v² has a point at x = −v²·(u² − v²).
test "a whole triangle's point is found when it's just within the limit" (v: Tiny, gap: Tiny) {
  u = v + gap
  area = u * v * (u * u - v * v)
  height = v * v * (u * u - v * v)
  expect found_xs(area, height).has((-height, 1))
  expect not found_xs(area, height - 1).has((-height, 1))
}

test "the limit holds for the denominator too" {
  expect found_xs(6, 49).has((-6, 49))
  expect not found_xs(6, 48).has((-6, 49))
}

test "the lowest points come first" {
  expect found_xs(5, 1681) == [(-4, 1), (-5, 9), (25, 4), (45, 1), (1681, 144)]
}

test "prime factors above the limit are left out" {
  expect prime_factors(Int.max_value(), 1_000_000) == [7, 73, 127, 337, 92_737, 649_657]
  expect prime_factors(Int.max_value(), 649_656) == [7, 73, 127, 337, 92_737]
  expect prime_factors(Int.max_value(), 127) == [7, 73, 127]
  expect squarefree_divisors(360, 15).sorted() == [1, 2, 3, 5, 6, 10, 15]
}

test "the largest limit doesn't overflow" {
  most = Int.max_value()
  expect possible_roots(1, most, most) == (1, 3_037_000_499)
  expect possible_roots(1, -most, most) is none
  expect possible_roots(most, -most, most) == (2, 3_037_000_499)
  expect confirm(most, -most, 3_037_000_499) is none
}

test "a point is confirmed when its y is far longer than an Int" {
  expect confirm(5, 11_183_412_793_921, 1_494_696) is not none
  expect confirm(5, 11_183_412_793_921, 1_494_697) is none
}
