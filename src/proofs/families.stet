// Why a frame's families have every solution in its lattice.
part of conic

// This is a·b·c times `Conic.inner`.
spec fn Conic.product(self, v: Solution, u: Vector) -> Int {
  opaque
  @b * v.y * u.y + @c * v.z * u.z - @a * v.x * u.x
}

// One coordinate of a frame's three vectors.
spec data Column { start: Int, across: Int, end: Int }

spec fn Frame.xs(self) -> Column { Column { start: @start.x, across: @across.x, end: @end.x } }
spec fn Frame.ys(self) -> Column { Column { start: @start.y, across: @across.y, end: @end.y } }
spec fn Frame.zs(self) -> Column { Column { start: @start.z, across: @across.z, end: @end.z } }

spec fn pairing(p: Column, q: Column) -> Int {
  2 * p.across * q.across - p.start * q.end - p.end * q.start
}

spec fn Frame.is_for(self, conic: Conic) -> Bool {
  opaque
  (xs, ys, zs) = (@xs(), @ys(), @zs())
  @start.x > 0
    and pairing(xs, xs) == -2 * conic.b * conic.c
    and pairing(ys, ys) == 2 * conic.a * conic.c
    and pairing(zs, zs) == 2 * conic.a * conic.b
    and pairing(xs, ys) == 0
    and pairing(ys, zs) == 0
    and pairing(zs, xs) == 0
}

// The solution is in the frame's lattice.
spec fn Frame.has(self, conic: Conic, v: Solution) -> Bool {
  conic.pairs_up(v, @start) and conic.pairs_up(v, @across) and conic.pairs_up(v, @end)
}

spec fn Conic.pairs_up(self, v: Solution, u: Vector) -> Bool {
  opaque
  divides(@a * @b * @c, @product(v, u))
}

// ## Changes of s and t

spec fn Family.stands_for(self, other: Family) -> Bool {
  (every conic: Conic {
    if other.x.is_positive(conic) { @x.is_positive(conic) }
  })
    and every v: Solution {
      if other.gives(size(v.x), size(v.y)) { @gives(size(v.x), size(v.y)) }
    }
}

spec fn Form.is_shifted(self, form: Form, times: Int) -> Bool {
  @ss == form.ss
    and @st == form.st + 2 * times * form.ss
    and @tt == form.tt + times * (form.st + times * form.ss)
}

spec fn Family.is_shifted(self, family: Family, times: Int) -> Bool {
  @x.is_shifted(family.x, times) and @y.is_shifted(family.y, times)
}

spec fn Form.is_swapped(self, form: Form) -> Bool {
  @ss == form.tt and @st == form.st and @tt == form.ss
}

spec fn Family.is_swapped(self, family: Family) -> Bool {
  @x.is_swapped(family.x) and @y.is_swapped(family.y)
}

spec fn Form.is_halved(self, form: Form) -> Bool {
  @ss == 2 * form.ss and @st == form.st and 2 * @tt == form.tt
}

proof fn shifted_value(form: Form, shifted: Form, times: Int, s: Int, t: Int) {
  require shifted.is_shifted(form, times)
  claim shifted.value(s - times * t, t) == form.value(s, t)
}

proof fn shifted_gives_at(family: Family, shifted: Family, times: Int, pair: Pair, x: Int, y: Int) {
  spec moved = Pair { s: pair.s - times * pair.t, t: pair.t }

  require shifted.is_shifted(family, times), family.gives_at(pair, x, y)

  claim shifted.gives_at(moved, x, y), shifted.gives(x, y)

  shifted_value(family.x, shifted.x, times, pair.s, pair.t)
  shifted_value(family.y, shifted.y, times, pair.s, pair.t)
  divisors.coprime_parts(pair.s, pair.t, moved.s, moved.t, (1, times), (0, 1))
}

proof fn shifted_gives(family: Family, shifted: Family, times: Int) {
  require shifted.is_shifted(family, times)
  claim shifted.stands_for(family)

  prove every v: Solution {
    if family.gives(size(v.x), size(v.y)) { shifted.gives(size(v.x), size(v.y)) }
  } by {
    (x, y) = (size(v.x), size(v.y))
    prove every pair: Pair {
      if family.gives_at(pair, x, y) { shifted.gives(x, y) }
    } by {
      shifted_gives_at(family, shifted, times, pair, x, y)
    }
  }
}

proof fn swapped_gives_at(family: Family, swapped: Family, pair: Pair, x: Int, y: Int) {
  spec moved = Pair { s: pair.t, t: pair.s }

  require swapped.is_swapped(family), family.gives_at(pair, x, y)

  claim swapped.gives_at(moved, x, y), swapped.gives(x, y)
}

proof fn swapped_gives(family: Family, swapped: Family) {
  require swapped.is_swapped(family)
  claim swapped.stands_for(family)

  prove every v: Solution {
    if family.gives(size(v.x), size(v.y)) { swapped.gives(size(v.x), size(v.y)) }
  } by {
    (x, y) = (size(v.x), size(v.y))
    prove every pair: Pair {
      if family.gives_at(pair, x, y) { swapped.gives(x, y) }
    } by {
      swapped_gives_at(family, swapped, pair, x, y)
    }
  }
}

// ## Halves

spec fn Family.gives_twice(self, x: Int, y: Int) -> Bool {
  opaque

  claim if result { @x.tt % 2 == 0 and @y.tt % 2 == 0 }

  @x.tt % 2 == 0
    and @y.tt % 2 == 0
    and any pair: Pair { pair.s % 2 == 0 and @gives_at(pair, 2 * x, 2 * y) }
}

proof fn halved_value(form: Form, half: Form, s: Int, half_s: Int, t: Int) {
  require half.is_halved(form), s == 2 * half_s
  claim 2 * half.value(half_s, t) == form.value(s, t)
}

proof fn half_gives(conic: Conic, whole: Family, half: Family, x: Int, y: Int) {
  require half.x.is_halved(whole.x), half.y.is_halved(whole.y)
  require whole.x.is_positive(conic), whole.gives_twice(x, y)
  claim half.x.is_positive(conic), half.gives(x, y)

  prove every pair: Pair {
    if pair.s % 2 == 0 and whole.gives_at(pair, 2 * x, 2 * y) { half.gives(x, y) }
  } by {
    halved_value(whole.x, half.x, pair.s, pair.s / 2, pair.t)
    halved_value(whole.y, half.y, pair.s, pair.s / 2, pair.t)
    divisors.coprime_parts(pair.s, pair.t, pair.s / 2, pair.t, (2, 0), (0, 1))
  }
}

proof fn even_gives_twice(family: Family, pair: Pair, x: Int, y: Int) {
  require family.gives_at(pair, 2 * x, 2 * y)
  claim if pair.s % 2 == 0 { family.gives_twice(x, y) } by {
    divisors.not_both_even(pair.s, pair.t)
  }
}

// ## A solution's s and t

// One coordinate of 2v = m·start + 2h·across + n·end. The conic here is k.x·x² + k.y·y² + k.z·z².
proof fn coordinate_of_sum(
  k: Solution,
  v: Solution,
  p: Column,
  q: Column,
  r: Column,
  m: Int,
  h: Int,
  n: Int,
) {
  spec whole = -k.x * k.y * k.z

  require whole != 0, pairing(p, p) == -2 * k.y * k.z, pairing(p, q) == 0, pairing(r, p) == 0
  require k.x * v.x * p.start + k.y * v.y * q.start + k.z * v.z * r.start == -n * whole
  require k.x * v.x * p.across + k.y * v.y * q.across + k.z * v.z * r.across == h * whole
  require k.x * v.x * p.end + k.y * v.y * q.end + k.z * v.z * r.end == -m * whole

  claim 2 * v.x == m * p.start + 2 * h * p.across + n * p.end

  divisors.cancel(whole, 2 * v.x, m * p.start + 2 * h * p.across + n * p.end)
}

spec fn Conic.share(self, v: Solution, u: Vector) -> Int { quotient(@product(v, u), @a * @b * @c) }

proof fn has_share(conic: Conic, v: Solution, u: Vector) {
  require conic.pairs_up(v, u)
  claim conic.b * v.y * u.y + conic.c * v.z * u.z - conic.a * v.x * u.x
    == conic.a * conic.b * conic.c * conic.share(v, u)
}

proof fn weighted_sum_of_sum(
  frame: Frame,
  w: Solution,
  v: Solution,
  m: Int,
  h: Int,
  n: Int,
  whole: Int,
) {
  spec (s, a, e) = (frame.start, frame.across, frame.end)

  require whole != 0, w.x * v.x + w.y * v.y + w.z * v.z == 0
  require v.x == m * s.x + 2 * h * a.x + n * e.x, w.x * s.x + w.y * s.y + w.z * s.z == -n * whole
  require v.y == m * s.y + 2 * h * a.y + n * e.y, w.x * a.x + w.y * a.y + w.z * a.z == h * whole
  require v.z == m * s.z + 2 * h * a.z + n * e.z, w.x * e.x + w.y * e.y + w.z * e.z == -m * whole

  claim h * h == m * n
}

proof fn is_a_sum(conic: Conic, frame: Frame, v: Solution, m: Int, h: Int, n: Int) {
  require conic.is_solved_by(v), frame.is_for(conic), frame.has(conic, v)
  require m == -conic.share(v, frame.end),
    h == conic.share(v, frame.across),
    n == -conic.share(v, frame.start)
  claim 2 * v.x == m * frame.start.x + 2 * h * frame.across.x + n * frame.end.x
  claim 2 * v.y == m * frame.start.y + 2 * h * frame.across.y + n * frame.end.y
  claim h * h == m * n

  Conic { a, b, c, .. } = conic
  (xs, ys, zs) = (frame.xs(), frame.ys(), frame.zs())
  prove a * b * c > 0
  has_share(conic, v, frame.start)
  has_share(conic, v, frame.across)
  has_share(conic, v, frame.end)
  k = Solution { x: -a, y: b, z: c }
  coordinate_of_sum(k, v, xs, ys, zs, m, h, n)
  coordinate_of_sum(k.turned(), v.turned(), ys, zs, xs, m, h, n)
  coordinate_of_sum(k.turned().turned(), v.turned().turned(), zs, xs, ys, m, h, n)
  weighted_sum_of_sum(
    frame,
    Solution { x: -a * v.x, y: b * v.y, z: c * v.z },
    Solution { x: 2 * v.x, y: 2 * v.y, z: 2 * v.z },
    m,
    h,
    n,
    a * b * c,
  )
}

spec fn Solution.turned(self) -> Solution { Solution { x: @y, y: @z, z: @x } }

// If h² = mn, then m, h and n are the same multiple of s², st and t². This returns all three.
spec fn as_squares(m: Int, h: Int, n: Int) -> (Int, Int, Int) {
  opaque
  if m == 0 { return (n, 0, 1) }
  common = divisors.common_factor(m, h)
  (quotient(common, quotient(m, common)), quotient(m, common), quotient(h, common))
}

proof fn are_squares(m: Int, h: Int, n: Int, times: Int, s: Int, t: Int) {
  require h * h == m * n, (times, s, t) == as_squares(m, h, n)
  claim are_coprime(s, t), m == times * s * s, h == times * s * t, n == times * t * t

  unfold as_squares(m, h, n)
  if m == 0 { return }

  common = divisors.common_factor(m, h)
  divisors.coprime_quotients(m, h)
  divisors.cancel(common, t * t * common, s * n)
  divisors.coprime_to_product(s, t, t)

  // Since s shares no factor with t, this leaves it to divide the common factor.
  divisors.is_multiple(s, t * t * common, n)
  divisors.divides_other_factor(s, t * t, common)
  divisors.has_quotient(s, common)
}

proof fn value_is_not_negative(form: Form, conic: Conic, s: Int, t: Int) {
  require form.is_positive(conic)
  claim form.value(s, t) >= 0

  middle = 2 * form.ss * s + form.st * t
  prove 4 * form.ss * form.value(s, t) == middle * middle + 4 * (conic.b * conic.c) * (t * t)
}

proof fn times_is_small(x: Int, y: Int, times: Int, for_x: Int, for_y: Int) {
  require are_coprime(x, y), 2 * x == times * for_x, 2 * y == times * for_y, for_x >= 0
  claim (for_x == size(x) and size(for_y) == size(y))
    or (for_x == 2 * size(x) and size(for_y) == 2 * size(y))

  (i, j) = divisors.bezout(x, y)
  divisors.coprime_sum(x, y)
  prove times * (for_x * i + for_y * j) == 2
  prove times == 1 or times == -1 or times == 2 or times == -2
}

proof fn frame_gives(
  conic: Conic,
  frame: Frame,
  v: Solution,
  whole: Family,
  shifted: Family,
  swapped: Family,
) {
  spec (x, y) = (size(v.x), size(v.y))

  require conic.is_solved_by(v), frame.is_for(conic), frame.has(conic, v)
  require whole.x.ss == frame.start.x, whole.x.st == 2 * frame.across.x, whole.x.tt == frame.end.x
  require whole.y.ss == frame.start.y, whole.y.st == 2 * frame.across.y, whole.y.tt == frame.end.y
  require shifted.is_shifted(whole, 1), swapped.is_swapped(whole)

  claim whole.x.is_positive(conic)
  claim whole.gives(x, y)
    or whole.gives_twice(x, y)
    or shifted.gives_twice(x, y)
    or swapped.gives_twice(x, y)

  prove whole.x.is_positive(conic) and are_coprime(v.x, v.y) by {
    divisors.coprime_factors(v.x, conic.a * v.x, v.y, conic.b * v.y)
  }

  (m, h, n) =
    (-conic.share(v, frame.end), conic.share(v, frame.across), -conic.share(v, frame.start))
  (times, s, t) = as_squares(m, h, n)
  pair = Pair { s, t }
  prove whole.gives_at(pair, x, y) or whole.gives_at(pair, 2 * x, 2 * y) by {
    is_a_sum(conic, frame, v, m, h, n)
    are_squares(m, h, n, times, s, t)
    multiple_of_value(whole.x, m, h, n, times, s, t)
    multiple_of_value(whole.y, m, h, n, times, s, t)
    value_is_not_negative(whole.x, conic, s, t)
    times_is_small(v.x, v.y, times, whole.x.value(s, t), whole.y.value(s, t))
  }

  if whole.gives_at(pair, x, y) { return }

  shifted_gives_at(whole, shifted, 1, pair, 2 * x, 2 * y)
  swapped_gives_at(whole, swapped, pair, 2 * x, 2 * y)
  even_gives_twice(whole, pair, x, y)
  even_gives_twice(shifted, Pair { s: s - t, t }, x, y)
  even_gives_twice(swapped, Pair { s: t, t: s }, x, y)
}

proof fn multiple_of_value(form: Form, m: Int, h: Int, n: Int, times: Int, s: Int, t: Int) {
  require m == times * s * s, h == times * s * t, n == times * t * t
  claim m * form.ss + h * form.st + n * form.tt == times * form.value(s, t)
}
