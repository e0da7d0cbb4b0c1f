import ./element { Curve }
import ./primes { factor }

type Small = Int where 1 <= it <= 1500
type Surveyed = Int where 1 <= it <= 1_000_000

// Tries every x, y and z in the equations as Tunnell's theorem states them.
fn plain_counts(core: Int) -> Counts {
  var counts = Counts {}
  reach = core.isqrt()
  for x in -reach..=reach {
    for y in -reach..=reach {
      for z in -reach..=reach {
        is_solution = if core % 2 == 1 {
          2 * x * x + y * y + 8 * z * z == core
        } else {
          4 * x * x + y * y + 8 * z * z == core / 2
        }

        if is_solution and z % 2 == 0 { counts.even += 1 }
        if is_solution and z % 2 != 0 { counts.odd += 1 }
      }
    }
  }

  counts
}

test "a core has no square factor, and makes the area with its scale" (area: Surveyed) {
  (core, scale) = core_and_scale(area)
  expect core * scale * scale == area
  expect factor(core).all(found => found.exponent == 1)
}

test "a list's curve has the same core and scale" (area: Surveyed) {
  (core, scale) = core_and_scale(area)
  expect Curve(area) == Curve { area, core, scale }
}

expect core_and_scale(1) == (1, 1)
expect core_and_scale(600) == (6, 10)
expect core_and_scale(1_000_000) == (1, 1000)

test "some small and large cores have their known counts" {
  counter = Counter(1_000_000)
  expect counter.counts(1) == Counts { even: 2, odd: 0 }
  expect counter.counts(2) == Counts { even: 2, odd: 0 }
  expect counter.counts(3) == Counts { even: 4, odd: 0 }
  expect counter.counts(19) == Counts { even: 4, odd: 8 }
  expect counter.counts(999_994) == Counts { even: 488, odd: 520 }
  expect counter.counts(999_995) == Counts { even: 2896, odd: 2864 }
}

test "the counts are those of trying every x, y and z, in a table of any size" (
  core: Small,
  spare: u8,
) {
  expected = plain_counts(core)
  expect Counter(core).counts(core) == expected
  expect Counter(core + spare).counts(core) == expected
}

test "the test rules out 432 of the areas up to 1,000" {
  counter = Counter(1000)
  all_counts = List.filled_by(1000, i => counter.counts(core_and_scale(i + 1).0))
  expect all_counts.count(counts => counts.even != counts.odd) == 432
}
