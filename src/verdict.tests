import ./fraction { Fraction }
import ./plain/search as plain_search

type Small = Int where 1 <= it <= 300
type Scale = Int where 1 <= it <= 30
type Moderate = Int where 1 <= it <= 30_000

fn described(area: Area, limit: Limit) -> Text {
  match decide(area, limit, Counter(core_and_scale(area).0)) {
    :impossible(core, counts) => "core {core}: {counts.even} {counts.odd}"
    :found(t) => "{t.short_leg} {t.long_leg} {t.hypotenuse}"
    :scaled(t, core, scale) => "{t.short_leg} {t.long_leg} {t.hypotenuse} from {core} by {scale}"
    :open => "open"
  }
}

fn plain_candidates(area: Area, scale: Positive, limit: Limit) -> List<List<Fraction>> {
  plain_search.find_points(area, limit).map(hit => {
    triangle = Triangle(hit.point)
    [triangle.short_leg, triangle.long_leg, triangle.hypotenuse].map(
      side => Fraction(side.numerator.mul_int(scale), side.denominator)
    )
  })
}

fn simplicity(hypotenuse: Fraction) -> List<i128> {
  [hypotenuse.numerator, hypotenuse.denominator].map(n => n.to_i128() else panic("too long"))
}

// Gives the verdict as README.md defines it, by the plain search. It searches impossible areas too.
fn plainly_described(area: Area, limit: Limit) -> Text {
  (core, scale) = core_and_scale(area)
  counts = Counter(core).counts(core)
  own = plain_candidates(area, 1, limit)
  candidates = own + plain_candidates(core, scale, limit)
  if candidates.is_empty() and counts.even != counts.odd {
    return "core {core}: {counts.even} {counts.odd}"
  }

  sides = candidates.min_by(candidate => simplicity(candidate[2])) else return "open"
  note = if own.has(sides) { "" } else { " from {core} by {scale}" }
  "{sides[0]} {sides[1]} {sides[2]}{note}"
}

test "an impossible area has its core's counts, whatever the limit" {
  expect described(18, each(1, 5, Int.max_value())) == "core 2: 2 0"
}

test "a core's triangle is only called scaled until the area's own search finds it" {
  expect described(600, 100) == "30 40 50 from 6 by 10"
  expect described(600, 199) == "30 40 50 from 6 by 10"
  expect described(600, 200) == "30 40 50"
}

test "an area's own search can find what its core's doesn't" {
  expect described(22, 2) == "open"
  expect described(198, 2) == "99/35 140 4901/35"
}

test "triangles are compared after they're scaled" {
  expect described(34, 16) == "17/6 24 145/6"
  expect described(850, 16) == "75/2 136/3 353/6 from 34 by 5"
}

test "an area is open even if both counts are 0" {
  expect Counter(157).counts(157) == Counts { even: 0, odd: 0 }
  expect described(157, 1_000_000) == "open"
}

test "each small area has the plain version's verdict" {
  (area, limit) = (each(1..=200), each(3, 2000))
  expect described(area, limit) == plainly_described(area, limit)
}

test "so has any other" (base: Small, scale: Scale, limit: Moderate) {
  area = base * scale * scale
  expect described(area, limit) == plainly_described(area, limit)
}

// These cores have several triangles each, and the scale changes which is the simplest.
test "so has an area with many candidates" {
  (scale, limit) = (each(2, 3, 5, 6, 7, 30), each(16, 3000))
  area = each(34, 41, 210, 1254) * scale * scale
  expect described(area, limit) == plainly_described(area, limit)
}
