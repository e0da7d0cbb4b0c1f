// The algebra that keeps a sum of points on the curve, and makes it the textbook's.
part of curve

// The cubic's gradient at (x, y, z), times (u, v, w).
spec fn rate(area: Int, x: Int, y: Int, z: Int, u: Int, v: Int, w: Int) -> Int {
  opaque
  (3 * x * x - area * area * z * z) * u - 2 * y * z * v - (2 * area * area * x * z + y * y) * w
}

spec fn Coordinates.rate_value(self, q: Coordinates, area: Int) -> Int {
  rate(area, @x.value(), @y.value(), @z.value(), q.x.value(), q.y.value(), q.z.value())
}

proof fn cubic_on_line(area: Int, p: Coordinates, q: Coordinates, s: Int, t: Int) {
  claim cubic(
    area,
    s * p.x.value() + t * q.x.value(),
    s * p.y.value() + t * q.y.value(),
    s * p.z.value() + t * q.z.value(),
  )
    == s * s * s * p.cubic_value(area)
      + s * s * t * p.rate_value(q, area)
      + s * t * t * q.rate_value(p, area)
      + t * t * t * q.cubic_value(area)

  (x, y, z) = (p.x.value(), p.y.value(), p.z.value())
  (u, v, w) = (q.x.value(), q.y.value(), q.z.value())
  cubic_of_sum(area, s * x, s * y, s * z, t * u, t * v, t * w)
  cubic_scales(area, x, y, z, s)
  cubic_scales(area, u, v, w, t)
  rate_scales(area, x, y, z, u, v, w, s, t)
  rate_scales(area, u, v, w, x, y, z, t, s)
}

proof fn cubic_of_sum(area: Int, x: Int, y: Int, z: Int, u: Int, v: Int, w: Int) {
  claim cubic(area, x + u, y + v, z + w)
    == cubic(area, x, y, z)
      + rate(area, x, y, z, u, v, w)
      + rate(area, u, v, w, x, y, z)
      + cubic(area, u, v, w)
}

proof fn cubic_scales(area: Int, x: Int, y: Int, z: Int, s: Int) {
  claim cubic(area, s * x, s * y, s * z) == s * s * s * cubic(area, x, y, z)
}

proof fn rate_scales(area: Int, x: Int, y: Int, z: Int, u: Int, v: Int, w: Int, s: Int, t: Int) {
  claim rate(area, s * x, s * y, s * z, t * u, t * v, t * w)
    == s * s * t * rate(area, x, y, z, u, v, w)

  rate_is_linear(area, s * x, s * y, s * z, u, v, w, t)
}

proof fn rate_is_linear(area: Int, x: Int, y: Int, z: Int, u: Int, v: Int, w: Int, t: Int) {
  claim rate(area, x, y, z, t * u, t * v, t * w) == t * rate(area, x, y, z, u, v, w)
}

proof fn mirror_keeps_cubic(area: Int, x: Int, y: Int, z: Int) {
  claim cubic(area, x, -y, z) == cubic(area, x, y, z)
}

spec fn Triple.times(self, n: Int) -> Triple {
  opaque
  Triple { x: n * @x, y: n * @y, z: n * @z }
}

spec fn mixed(s: Int, p: Triple, t: Int, q: Triple) -> Triple {
  Triple { x: s * p.x + t * q.x, y: s * p.y + t * q.y, z: s * p.z + t * q.z }
}

proof fn scaling_keeps_point(p: Triple, q: Triple, factor: Int) {
  require p.is_same(q)
  claim p.reflected().is_same(q.times(factor).reflected())
}

proof fn tangent_has_slope(area: Int, p: Triple, rise: Int, run: Int) {
  spec s = cubic(area, -run, -rise, 0)
  spec t = -rate(area, -run, -rise, 0, p.x, p.y, p.z)
  claim mixed(s, p, t, Triple { x: -run, y: -rise, z: 0 }).times(-p.z).reflected()
    == sum_by_slope(p, p, rise, run)
}

proof fn rate_on_chord(
  n: Int,
  p: Triple,
  q: Triple,
  rise: Int,
  run: Int,
  toward: Int,
  at_p: Int,
  at_q: Int,
) {
  spec (x, y, z, u, v, w) = (p.x, p.y, p.z, q.x, q.y, q.z)

  require rise == v * z - y * w, run == u * z - x * w
  require toward == (3 * x * x - n * z * z) * u - 2 * y * z * v - (2 * n * x * z + y * y) * w
  require at_p == x * x * x - n * x * z * z - y * y * z,
    at_q == u * u * u - n * u * w * w - v * v * w

  claim z * w * w * toward
    == rise * rise * z * w
      - (2 * x * w + u * z) * run * run
      + z * z * z * at_q
      + 2 * w * w * w * at_p
}

proof fn chord_has_slope(area: Int, p: Triple, q: Triple) {
  spec s = rate(area, q.x, q.y, q.z, p.x, p.y, p.z)
  spec t = -rate(area, p.x, p.y, p.z, q.x, q.y, q.z)
  spec (rise, run) = (q.y * p.z - p.y * q.z, q.x * p.z - p.x * q.z)

  require cubic(area, p.x, p.y, p.z) == 0, cubic(area, q.x, q.y, q.z) == 0, p.z != 0, q.z != 0

  claim mixed(s, p, t, q).times(-p.z * p.z * q.z * q.z).reflected() == sum_by_slope(p, q, rise, run)

  rate_on_chord(area * area, p, q, rise, run, -t, 0, 0)
  rate_on_chord(area * area, q, p, -rise, -run, s, 0, 0)
  weights_give_sum(p, q, rise, run, q.z * p.z * p.z * s, -p.z * q.z * q.z * t)
}

proof fn weights_give_sum(p: Triple, q: Triple, rise: Int, run: Int, u: Int, v: Int) {
  require rise == q.y * p.z - p.y * q.z, run == q.x * p.z - p.x * q.z
  require u == rise * rise * p.z * q.z - (2 * q.x * p.z + p.x * q.z) * run * run
  require v == rise * rise * p.z * q.z - (2 * p.x * q.z + q.x * p.z) * run * run
  claim mixed(-q.z * u, p, p.z * v, q).reflected() == sum_by_slope(p, q, rise, run)

  x = rise * rise * p.z * q.z - (p.x * q.z + q.x * p.z) * run * run
  prove v == x - p.x * q.z * run * run, u == v - run * run * run
  prove p.z * v * q.x - q.z * u * p.x == x * run
  prove p.z * v * q.y - q.z * u * p.y == p.y * q.z * run * run * run + rise * v
}

proof fn scaling_keeps_zeros(p: Triple, factor: Int, q: Triple) {
  require factor != 0, p.times(factor).reflected() == q
  claim (p.y == 0) == (q.y == 0), (p.z == 0) == (q.z == 0)
}
