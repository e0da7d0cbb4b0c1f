// What a class's points are in lowest terms, and so how large their roots can be.
part of descent

proof fn own_terms(top: Int, bottom: Int, a: Int, root: Int, shared: Int, small: Int) {
  require a > 0, root > 0, bottom > 0, -top * (a * root * root) == a * shared * small * bottom
  require are_coprime(top, bottom), are_coprime(shared, root), are_coprime(a * root * root, small)
  claim top == -small * shared, bottom == root * root

  divisors.coprime_factors(root, a * root, -small, -1)
  divisors.coprime_to_product(root, -small, shared)
  divisors.same_lowest_terms(top, bottom, -small * shared, root * root)
}

// Here `shared` and `small` have had their common factor taken out.
proof fn partner_terms(
  top: Int,
  bottom: Int,
  a: Int,
  root: Int,
  common: Int,
  shared: Int,
  small: Int,
) {
  spec large = a * root * root

  require common > 0,
    small > 0,
    bottom > 0,
    top * (common * small) == a * (common * shared) * large * bottom
  require are_coprime(top, bottom), are_coprime(shared, small), are_coprime(large, common * small)

  claim top == large * (a * shared), bottom == small

  divisors.coprime_factors(large, 1, small, common)
  divisors.coprime_factors(a, root * root, small, 1)
  divisors.coprime_to_product(small, a, shared)
  divisors.same_lowest_terms(top, bottom, large * (a * shared), small)
}

pub proof fn in_lowest_terms(class: Class, target: Target, area: Int, limit: Int, common: Int) {
  spec (a, root) = (class.conic.a, target.roots.root)
  spec small = class.conic.b * target.roots.y * target.roots.y
  spec shared = area / a

  require class.has(target, area, limit), a != 0, common > 0
  require shared == common * (shared / common), small == common * (small / common)
  require are_coprime(shared / common, small / common)

  claim shared > 0,
    area / common > 0,
    area / common == a * (shared / common),
    -limit <= target.numerator <= limit
  claim if target.numerator < 0 {
    target.numerator == -small * shared and target.denominator == root * root
  } else {
    target.numerator == a * root * root * (area / common) and target.denominator == small / common
  }

  if target.numerator < 0 {
    own_terms(target.numerator, target.denominator, a, root, shared, small)
  } else {
    partner_terms(
      target.numerator,
      target.denominator,
      a,
      root,
      common,
      shared / common,
      small / common,
    )
  }
}

proof fn greatest_leaves_coprime(a: Int, b: Int) {
  spec common = divisors.common_factor(a, b)

  require a > 0, b > 0

  claim common > 0
    and are_coprime(a / common, b / common)
    and a == common * (a / common)
    and b == common * (b / common)
    and a / common > 0
    and b / common > 0
    and common <= b

  divisors.coprime_quotients(a, b)
}

proof fn has_positive_parts(class: Class, target: Target, area: Int, limit: Int) {
  spec (a, root) = (class.conic.a, target.roots.root)

  require class.has(target, area, limit)

  claim a > 0 and area / a > 0 and area == a * (area / a) and class.conic.b > 0
  claim 0 < class.conic.b * target.roots.y * target.roots.y < a * root * root
  claim class.is_solved_by(target.roots),
    root > 0,
    target.roots.y > 0,
    0 < target.denominator <= limit
}

pub proof fn small_is_bounded(class: Class, target: Target, area: Int, limit: Int) {
  spec small = class.conic.b * target.roots.y * target.roots.y
  spec large = class.conic.a * target.roots.root * target.roots.root

  require class.has(target, area, limit)

  claim 0 < small < large, small <= limit

  has_positive_parts(class, target, area, limit)
  shared = area / class.conic.a
  common = divisors.common_factor(shared, small)
  greatest_leaves_coprime(shared, small)
  in_lowest_terms(class, target, area, limit, common)
}

proof fn large_is_at_least(class: Class, roots: Roots, root: Int) {
  require class.is_solved_by(roots), roots.root <= root
  claim class.conic.a * root * root >= class.conic.b + class.conic.c
}

// A factor of c·d can't cancel against `small`.
proof fn stays_in_partner(
  class: Class,
  roots: Roots,
  left_in: Int,
  common: Int,
  shared: Int,
  small: Int,
) {
  require class.is_solved_by(roots), class.conic.b * roots.y * roots.y == common * small
  require left_in > 0,
    shared > 0,
    divisors.divides(left_in, common * shared),
    divisors.divides(left_in, class.conic.c * class.d)
  claim left_in <= shared

  (large, whole, c, d) =
    (class.conic.a * roots.root * roots.root, common * small, class.conic.c, class.d)
  divisors.coprime_parts(large, whole, common, c, (small, roots.z * roots.z), (small, 0))
  divisors.coprime_parts(large, whole, common, d, (-small, roots.w * roots.w), (small, 0))
  divisors.coprime_to_product(common, c, d)
  divisors.coprime_factors(left_in, divisors.quotient(c * d, left_in), common, 1)
  divisors.divides_other_factor(left_in, common, shared)
}

proof fn partner_is_bounded(
  a: Int,
  square: Int,
  common: Int,
  shared: Int,
  left_in: Int,
  limit: Int,
) {
  require a > 0,
    square > 0,
    0 < left_in <= shared,
    common < a * square,
    a * square * (a * shared) <= limit
  claim a * common * shared < limit, square <= limit / a / a / left_in, square <= limit

  divisors.is_within_quotient(a * square * left_in, a, limit)
}

proof fn target_is_bounded(class: Class, target: Target, area: Int, limit: Int, left_in: Int) {
  spec (a, b, root, y) = (class.conic.a, class.conic.b, target.roots.root, target.roots.y)
  spec shared = area / a
  spec cd = class.conic.c * class.d

  require class.has(target, area, limit), a != 0, shared != 0, left_in > 0
  require shared % left_in == 0, cd % shared % left_in == 0

  claim class.is_solved_by(target.roots), root > 0, y > 0, root * root <= limit
  claim y * y <= limit / shared / max(b, 1) and b > 0
    or (area < limit and root * root <= limit / a / a / left_in)

  small = b * y * y
  common = divisors.common_factor(shared, small)
  has_positive_parts(class, target, area, limit)
  greatest_leaves_coprime(shared, small)
  in_lowest_terms(class, target, area, limit, common)
  if target.numerator < 0 {
    divisors.is_within_quotient(small, shared, limit)
    return
  }

  divisors.divides_sum(left_in, cd, shared, cd / shared, cd % shared, 1)
  stays_in_partner(class, target.roots, left_in, common, shared / common, small / common)
  partner_is_bounded(a, root * root, common, shared / common, left_in, limit)
}
