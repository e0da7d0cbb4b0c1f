import ./plain/search as plain
import ./samples { area_from }

type Small = Int where 1 <= it <= 250
type Tiny = Int where 1 <= it <= 16

fn found_xs(area: Area, limit: Limit) -> List<(Int, Int)> {
  find_points(area, limit).map(hit => (hit.numerator, hit.denominator))
}

// The plain version. It tries every fraction, and knows nothing of the forms that x can take.
fn plain_xs(area: Small, limit: Small) -> List<(Int, Int)> {
  var xs = List<(Int, Int)>()
  for top in -limit..=limit {
    for bottom in 1..=limit {
      // This is y² times bottom⁴.
      scaled = (top.pow(3) - area * area * top * bottom * bottom) * bottom
      if scaled > 0 and scaled.isqrt().pow(2) == scaled and top.gcd(bottom) == 1 {
        xs.push((top, bottom))
      }
    }
  }

  xs
}

test "it finds what trying every fraction finds" {
  area = each(1..=250)
  expect found_xs(area, 250).sorted() == plain_xs(area, 250)
}

test "it does so for any limit" (area: Small, limit: Small) {
  expect found_xs(area, limit).sorted() == plain_xs(area, limit)
}

// The triangle u² − v², 2uv, u² + v² has a point at x = −v²·(u² − v²).
test "a whole triangle's point is found when it's just within the limit" (v: Tiny, gap: Tiny) {
  u = v + gap
  area = u * v * (u * u - v * v)
  height = v * v * (u * u - v * v)
  expect found_xs(area, height).has((-height, 1))
  expect not found_xs(area, height - 1).has((-height, 1))
}

test "the limit holds for the denominator too" {
  expect found_xs(6, 49).has((-6, 49))
  expect not found_xs(6, 48).has((-6, 49))
}

test "the lowest points come first" {
  expect found_xs(5, 1681) == [(-4, 1), (-5, 9), (25, 4), (45, 1), (1681, 144)]
}

type Moderate = Int where 1 <= it <= 3_000_000
type Leg = Int where 1 <= it <= 2000

fn agrees_with_plain(area: Area, limit: Limit) -> Bool {
  found_xs(area, limit)
    == plain.find_points(area, limit).map(hit => (hit.numerator, hit.denominator))
}

test "it finds what the plain search finds" {
  area = each(6, 34, 41, 210, 600, 1254, 29_274, 48_272_239, 6_611_719_866, 6 * 720_720 * 720_720)
  expect agrees_with_plain(area, 30_000_000)
}

test "it does so for any area" (area: Area, limit: Moderate) {
  expect agrees_with_plain(area, limit)
}

// The area has no square factor, or else any that fits.
test "a point is found whatever its area" (small: Leg, gap: Leg, scale: Leg, is_scaled: Bool) {
  large = small + gap
  var area = area_from(small, gap)
  if is_scaled { area = area.checked_mul(scale * scale) else return }

  top = area.checked_mul(small) else return
  common = top.gcd(large)
  if top / common > 1_000_000_000_000 { return }
  x = (-top / common, large / common)
  height = max(-x.0, x.1)
  expect found_xs(area, height).has(x)
  expect height == 1 or not found_xs(area, height - 1).has(x)
}
