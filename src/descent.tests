fn coefficients(area: Area, limit: Positive) -> List<(Int, Int, Int, Int)> {
  classes(area, limit)
    .map(class => (Int(class.conic.a), Int(class.conic.b), Int(class.conic.c), Int(class.d)))
    .sorted()
}

fn squarefree_part(n: Positive) -> Int {
  var part = 1
  for found in factor(n) { part *= found.prime.pow(found.exponent % 2) }
  part
}

test "a curve with one independent point has four classes" {
  expect coefficients(5, 1000) == [(1, 1, 2, 10), (1, 1, 10, 2), (1, 5, 1, 1), (5, 1, 1, 1)]
}

test "few of the 1,024 ways to place five primes are left" {
  expect classes(29_274, 1_000_000_000_000).size == 32
}

test "a small limit rules out the classes of a large area" {
  expect classes(614_889_782_588_491_410, 1000).is_empty()
}

// Each pair gives a point for its own area, and for that area times any square.
test "a point's class is listed, when the point or its partner is just within the limit" {
  large = each(2..=40)
  scale = each(1, 2, 3, 12, 35)
  for small in 1..large {
    if small.gcd(large) > 1 { continue }
    area = squarefree_part(small * large * (large - small) * (large + small)) * scale * scale
    a = area.gcd(large)
    root = (large / a).isqrt()
    expected =
      (a, squarefree_part(small), squarefree_part(large - small), squarefree_part(large + small))
    y = (small / expected.1).isqrt()
    own = reach_in(area, max(area / a * small, root * root), expected)
    expect own.root >= root and own.y >= y
    expect reach_in(area, area / area.gcd(small) * large, expected).partner_root >= root
  }
}

fn reach_in(area: Area, limit: Positive, expected: (Int, Int, Int, Int)) -> Reach {
  for class in classes(area, limit) {
    if (class.conic.a, class.conic.b, class.conic.c, class.d) == expected { return class.reach }
  }

  Reach {}
}
