// Why a scaled point's triangle is the point's own, scaled.
part of verdict

spec fn has_x(at: Triple, top: Int, bottom: Int, area: Int) -> Bool {
  opaque
  at.x == top * bottom
    and at.z == bottom * bottom
    and at.y * at.y == cleared_cubic(top, bottom, area)
}

proof fn scaling_keeps_hypotenuse(c: Fraction, at: Triple, hit: Hit, base: Int, scale: Int) {
  spec (u, v) = (hit.numerator, hit.denominator)
  spec (top, area, cube) = (u * (scale * scale), base * scale * scale, scale * scale * scale)

  require scale > 0, c.value().is_reduced(), is_hypotenuse_of(c, at, area), has_x(at, top, v, area)

  claim is_hypotenuse_at(c.value(), hit, base, scale)

  hypotenuse_loses_bottom(c, at, top, v, area)
  terms_scale(u, v, base, scale)
  rest = scale * cleared_sum(u, v, base) * c.value().bottom
  squares_lose_scale(c.value().top, max(at.y, -at.y), cleared_cubic(u, v, base), rest, cube)
}

proof fn hypotenuse_loses_bottom(c: Fraction, at: Triple, top: Int, bottom: Int, area: Int) {
  spec y = max(at.y, -at.y)

  require bottom > 0, is_hypotenuse_of(c, at, area), has_x(at, top, bottom, area)

  claim c.value().top * y == cleared_sum(top, bottom, area) * c.value().bottom
  claim y * y == cleared_cubic(top, bottom, area)

  prove max(at.y * at.z, -(at.y * at.z)) == y * at.z
  divisors.cancel(at.z, c.value().top * y, cleared_sum(top, bottom, area) * c.value().bottom)
}

proof fn terms_scale(u: Int, v: Int, base: Int, scale: Int) {
  spec (top, area, cube) = (u * (scale * scale), base * scale * scale, scale * scale * scale)
  claim cleared_sum(top, v, area) == cube * scale * cleared_sum(u, v, base)
  claim cleared_cubic(top, v, area) == cube * cube * cleared_cubic(u, v, base)
}

proof fn squares_lose_scale(top: Int, y: Int, cubic: Int, rest: Int, cube: Int) {
  require cube > 0, top * y == cube * rest, y * y == cube * cube * cubic
  claim top * top * cubic == rest * rest

  divisors.cancel(cube * cube, top * top * cubic, rest * rest)
}
