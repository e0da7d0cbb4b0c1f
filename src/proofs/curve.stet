// The algebra that keeps a sum of points on the curve.
part of curve

// The cubic's gradient at (x, y, z), times (u, v, w).
spec fn rate(area: Int, x: Int, y: Int, z: Int, u: Int, v: Int, w: Int) -> Int {
  opaque
  (3 * x * x - area * area * z * z) * u - 2 * y * z * v - (2 * area * area * x * z + y * y) * w
}

spec fn Coordinates.rate_value(self, q: Coordinates, area: Int) -> Int {
  rate(area, @x.value(), @y.value(), @z.value(), q.x.value(), q.y.value(), q.z.value())
}

proof fn cubic_on_line(area: Int, p: Coordinates, q: Coordinates, s: Int, t: Int) {
  claim cubic(
    area,
    s * p.x.value() + t * q.x.value(),
    s * p.y.value() + t * q.y.value(),
    s * p.z.value() + t * q.z.value(),
  )
    == s * s * s * p.cubic_value(area)
      + s * s * t * p.rate_value(q, area)
      + s * t * t * q.rate_value(p, area)
      + t * t * t * q.cubic_value(area)

  (x, y, z) = (p.x.value(), p.y.value(), p.z.value())
  (u, v, w) = (q.x.value(), q.y.value(), q.z.value())
  cubic_of_sum(area, s * x, s * y, s * z, t * u, t * v, t * w)
  cubic_scales(area, x, y, z, s)
  cubic_scales(area, u, v, w, t)
  rate_scales(area, x, y, z, u, v, w, s, t)
  rate_scales(area, u, v, w, x, y, z, t, s)
}

proof fn cubic_of_sum(area: Int, x: Int, y: Int, z: Int, u: Int, v: Int, w: Int) {
  claim cubic(area, x + u, y + v, z + w)
    == cubic(area, x, y, z)
      + rate(area, x, y, z, u, v, w)
      + rate(area, u, v, w, x, y, z)
      + cubic(area, u, v, w)
}

proof fn cubic_scales(area: Int, x: Int, y: Int, z: Int, s: Int) {
  claim cubic(area, s * x, s * y, s * z) == s * s * s * cubic(area, x, y, z)
}

proof fn rate_scales(area: Int, x: Int, y: Int, z: Int, u: Int, v: Int, w: Int, s: Int, t: Int) {
  claim rate(area, s * x, s * y, s * z, t * u, t * v, t * w)
    == s * s * t * rate(area, x, y, z, u, v, w)

  rate_is_linear(area, s * x, s * y, s * z, u, v, w, t)
}

proof fn rate_is_linear(area: Int, x: Int, y: Int, z: Int, u: Int, v: Int, w: Int, t: Int) {
  claim rate(area, x, y, z, t * u, t * v, t * w) == t * rate(area, x, y, z, u, v, w)
}

proof fn mirror_keeps_cubic(area: Int, x: Int, y: Int, z: Int) {
  claim cubic(area, x, -y, z) == cubic(area, x, y, z)
}
