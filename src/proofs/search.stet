// Why no point is lost between the classes, the families, the sieve and the confirming step.
part of search

spec fn is_at(class: Class, target: Target, area: Int, limit: Int, root: Int, y: Int) -> Bool {
  class.has(target, area, limit) and target.roots.root == root and target.roots.y == max(y, -y)
}

spec fn has_target(hits: [Hit], target: Target) -> Bool {
  any hit in hits {
    hit.numerator == target.numerator and hit.denominator == target.denominator
  }
}

spec fn is_square_times(n: Int, factor: Int) -> Bool {
  opaque
  factor > 0 and n % factor == 0 and any w: Whole { w.value * w.value == n / factor }
}

proof fn target_passes(class: Class, target: Target, area: Int, limit: Int) {
  spec (root, y) = (target.roots.root, target.roots.y)
  spec (large, small) = (class.conic.a * root * root, class.conic.b * y * y)

  require class.has(target, area, limit)

  claim class.conic.a > 0 and are_coprime(area / class.conic.a, root)
  claim are_coprime(large, small), is_square_times(large + small, class.d)

  unfold class.has(target, area, limit)
  unfold class.is_solved_by(target.roots)
  square_times(large + small, class.d, Whole { value: target.roots.w })
}

proof fn square_times(n: Int, factor: Int, w: Whole) {
  require factor > 0, n == factor * w.value * w.value
  claim is_square_times(n, factor)
}

spec fn has_wanted(hits: [Hit], wanted: Wanted) -> Bool {
  any hit in hits {
    hit.numerator == wanted.numerator and hit.denominator == wanted.denominator
  }
}

spec fn is_in(family: Family, class: Class, target: Target, area: Int, limit: Int) -> Bool {
  (root, y) = (target.roots.root, target.roots.y)
  class.has(target, area, limit)
    and class.reach.covers(root, y)
    and family.is_reduced(class.conic)
    and family.gives(root, y)
}

spec fn has_pair_for(survivors: [(Int, Int)], family: Family, target: Target) -> Bool {
  any (s, t) in survivors {
    family.gives_at(Pair { s, t }, target.roots.root, target.roots.y)
  }
}

proof fn roots_solve_conic(class: Class, target: Target, area: Int, limit: Int) {
  spec roots = target.roots

  require class.has(target, area, limit)

  claim class.conic.is_solved_by(Solution { x: roots.root, y: roots.y, z: roots.z }),
    roots.root > 0,
    roots.y > 0
}

proof fn opposite_gives(family: Family, pair: Pair, x: Int, y: Int) {
  require family.gives_at(pair, x, y)
  claim family.gives_at(Pair { s: -pair.s, t: -pair.t }, x, y)

  divisors.coprime_factors(-pair.s, -1, -pair.t, -1)
}

proof fn value_is_square(a: Int, b: Int, d: Int, x: Int, y: Int, w: Int) {
  require a * x * x + b * y * y == d * w * w, are_coprime(a * x * x, b * y * y)
  claim is_square(d * a * x * x + d * b * y * y), x % 2 != 0 or y % 2 != 0

  divisors.is_square_of(d * a * x * x + d * b * y * y, d * w)
  divisors.coprime_factors(x, a * x, y, b * y)
  divisors.not_both_even(x, y)
}

proof fn pair_is_wanted(
  family: Family,
  class: Class,
  target: Target,
  area: Int,
  limit: Int,
  pair: Pair,
) {
  require is_in(family, class, target, area, limit), pair.s >= 0
  require family.gives_at(pair, target.roots.root, target.roots.y)
  claim is_wanted(class, family, pair)

  y = family.y.value(pair.s, pair.t)
  unfold class.is_solved_by(target.roots)
  value_is_square(class.conic.a, class.conic.b, class.d, target.roots.root, y, target.roots.w)
}

proof fn target_survives(
  family: Family,
  class: Class,
  target: Target,
  area: Int,
  limit: Int,
  survivors: [(Int, Int)],
) {
  require is_in(family, class, target, area, limit)
  require every pair: Pair {
    if is_wanted(class, family, pair) { has_pair(survivors, pair) }
  }

  claim has_pair_for(survivors, family, target)

  (root, y) = (target.roots.root, target.roots.y)
  prove every pair: Pair {
    if family.gives_at(pair, root, y) { has_pair_for(survivors, family, target) }
  } by {
    kept = if pair.s < 0 { Pair { s: -pair.s, t: -pair.t } } else { pair }
    opposite_gives(family, pair, root, y)
    pair_is_wanted(family, class, target, area, limit, kept)
  }
}

// ## From a point's x to its `large` and `small`

spec fn wanted_for(hit: Hit, area: Int) -> Wanted {
  (top, bottom) = (max(hit.numerator, -hit.numerator), area * hit.denominator)
  split = reduced_split(area, max(top, bottom), min(top, bottom))
  Wanted { numerator: hit.numerator, denominator: hit.denominator, split }
}

spec fn reduced_split(area: Int, large: Int, small: Int) -> descent.Split {
  opaque

  claim result.area == area

  common = divisors.common_factor(large, small)
  descent.Split {
    area,
    large: divisors.quotient(large, common),
    small: divisors.quotient(small, common),
  }
}

proof fn split_is_a_point(area: Int, large: Int, small: Int, root: Int) {
  spec split = reduced_split(area, large, small)

  require area > 0,
    0 < small < large,
    root > 0,
    area * (root * root) == large * small * (large * large - small * small)

  claim split.is_point(), large * split.small == small * split.large

  common = divisors.common_factor(large, small)
  square = common * common
  divisors.coprime_quotients(large, small)
  product_scales(large, small, common, split.large, split.small, split.product())
  prove every p: Whole {
    (exponents.exponent(p.value, area) + split.times(p.value).total()) % 2 == 0
  } by {
    descent.exponent_of_all(split, p.value)
    exponents.exponent_of_product(p.value, area, root * root)
    exponents.exponent_of_product(p.value, square, square)
    exponents.exponent_of_product(p.value, square * square, split.product())
  }
}

proof fn product_scales(large: Int, small: Int, common: Int, p: Int, q: Int, product: Int) {
  require large == common * p, small == common * q, product == (p * q) * ((p - q) * (p + q))
  claim large * small * (large * large - small * small)
    == (common * common) * (common * common) * product
}

// The value of y² is positive where −area < x < 0, and where x > area.
proof fn where_value_is_positive(top: Int, bottom: Int, large: Int, small: Int) {
  spec value = top * bottom * (top * top - bottom * bottom)

  require bottom > 0,
    value > 0,
    large == max(max(top, -top), bottom),
    small == min(max(top, -top), bottom)

  claim -bottom < top < 0 or bottom < top, value == large * small * (large * large - small * small)
}

proof fn point_is_wanted(hit: Hit, area: Int, limit: Int) {
  require area > 0, hit.is_within(area, limit)
  claim wanted_for(hit, area).is_within(area, limit)

  Hit { numerator: top, denominator } = hit
  bottom = area * denominator
  (large, small) = (max(max(top, -top), bottom), min(max(top, -top), bottom))
  scaled = top * denominator * (top * top - area * area * denominator * denominator)
  divisors.has_square_root(scaled)
  where_value_is_positive(top, bottom, large, small)
  split_is_a_point(area, large, small, divisors.square_root(scaled))
}
