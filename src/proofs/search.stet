// Why no point is lost between the classes, the families, the sieve and the confirming step.
part of search

spec fn is_at(class: Class, target: Target, area: Int, limit: Int, root: Int, y: Int) -> Bool {
  class.has(target, area, limit) and target.roots.root == root and target.roots.y == max(y, -y)
}

spec fn has_target(hits: [Hit], target: Target) -> Bool {
  any hit in hits {
    hit.numerator == target.numerator and hit.denominator == target.denominator
  }
}

spec fn is_square_times(n: Int, factor: Int) -> Bool {
  opaque
  factor > 0 and n % factor == 0 and any w: Whole { w.value * w.value == n / factor }
}

proof fn target_passes(class: Class, target: Target, area: Int, limit: Int) {
  spec (root, y) = (target.roots.root, target.roots.y)
  spec (large, small) = (class.conic.a * root * root, class.conic.b * y * y)

  require class.has(target, area, limit)

  claim class.conic.a > 0 and are_coprime(area / class.conic.a, root)
  claim are_coprime(large, small), is_square_times(large + small, class.d)

  unfold class.has(target, area, limit)
  unfold class.is_solved_by(target.roots)
  square_times(large + small, class.d, Whole { value: target.roots.w })
}

proof fn square_times(n: Int, factor: Int, w: Whole) {
  require factor > 0, n == factor * w.value * w.value
  claim is_square_times(n, factor)

  prove n % factor == 0 and w.value * w.value == n / factor
}
