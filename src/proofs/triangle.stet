// The algebra that leads from a point to a right triangle of its area.
part of triangle

spec fn absolute(n: Int) -> Int { max(n, -n) }

// The legs a / scale and b / scale have this area.
spec fn has_scaled_area(a: Int, b: Int, scale: Int, area: Int) -> Bool {
  opaque
  a * b == 2 * area * scale * scale
}

proof fn euclid_is_right(u: Int, v: Int, a: Int, b: Int, c: Int) {
  require v != 0, a == u * u - v * v, b == u * v * 2, c == u * u + v * v
  claim c > 0
  claim is_pythagorean(absolute(a), absolute(b), c) and is_pythagorean(absolute(b), absolute(a), c)
}

proof fn euclid_has_area(area: Int, x: Int, y: Int, z: Int, a: Int, b: Int, scale: Int) {
  require area > 0, y != 0, z != 0, cubic(area, x, y, z) == 0
  require a == x * x - (z * area) * (z * area), b == x * (z * area) * 2, scale == y * z
  claim a != 0 and b != 0 and scale != 0
  claim has_scaled_area(absolute(a), absolute(b), absolute(scale), area)
  claim has_scaled_area(absolute(b), absolute(a), absolute(scale), area)

  prove a * b - 2 * area * scale * scale == 2 * area * z * cubic(area, x, y, z)
}

proof fn fractions_are_right(
  p: Fraction,
  q: Fraction,
  r: Fraction,
  a: Int,
  b: Int,
  c: Int,
  scale: Int,
) {
  require scale > 0, is_pythagorean(a, b, c)
  require p.has_value(a, scale), q.has_value(b, scale), r.has_value(c, scale)
  claim is_right(p, q, r)

  (dp, dq, dr) = (p.denominator.value(), q.denominator.value(), r.denominator.value())
  (x, y, z) =
    (p.numerator.value() * dq * dr, q.numerator.value() * dp * dr, r.numerator.value() * dp * dq)
  common = dp * dq * dr
  prove x * scale == a * common
  prove y * scale == b * common
  prove z * scale == c * common
  scaling_keeps_right_angle(a, b, c, common)
  scaling_keeps_right_angle(x, y, z, scale)
}

proof fn scaling_keeps_right_angle(a: Int, b: Int, c: Int, factor: Int) {
  require factor > 0
  claim is_pythagorean(a * factor, b * factor, c * factor) == is_pythagorean(a, b, c)
}
