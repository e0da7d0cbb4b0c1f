import ./samples { lattice_of }
import ./triangle { Triangle }

type Times = Int where -6 <= it <= 6
type Scale = Int where 1 <= it <= 85_000_000

// Compares the sum of these multiples of pairs p and q with the triangle that reducing it gives.
fn check_sum(area: Int, pairs: [(Int, Int)], multiples: [Int]) {
  (spanned, vectors) = lattice_of(area, pairs)
  var vector = 0, scaling = Scaling(spanned)
  for i, times in multiples { vector += times * vectors[i] }

  point = spanned.point_at(vector) else return
  Element { p, q, .. } = spanned.curve.element_of(point)
  expect p.mul(p).add(q.mul(q)).mul_int(scaling.enlargement(spanned, vector))
    == Triangle(point).hypotenuse.numerator
}

test "it agrees with reducing the hypotenuse, for any scale" (scale: Scale, times: [Times; 3]) {
  check_sum(1254 * scale * scale, [(11, 8), (22, 3), (19, 8)], times.map(n => Int(n)))
}

// These have many primes, a high power of one, the core's own, or some that divide a p² + q².
test "it does so where much cancels" (first: Times, second: Times) {
  scale = each(9_699_690, 209_563_200, 1 << 27, 129_140_163, 44_100, 29 * 29 * 37 * 13 * 17)
  check_sum(210 * scale * scale, [(5, 2), (6, 1)], [first, second])
}

test "it does so for the largest scale that has a triangle" {
  scale = (Int.max_value() / 5).isqrt()
  check_sum(5 * scale * scale, [(5, 4)], [each(1..=30)])
}
