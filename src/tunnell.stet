// Tunnell's test. An area has no triangle if its core's equation has different numbers of solutions
// with an even z and with an odd z.
//
// The equation is 2x² + y² + 8z² = core for an odd core, and 4x² + y² + 8z² = core/2 for an even
// one. Every core shares one table for y² + 8z², which leaves only x to try.
import ./curve { Area }
import ./primes { Positive }

// How many solutions have an even z, and how many an odd z.
pub data Counts { even: u32 = 0, odd: u32 = 0 }

// Returns the core and the largest scale for which the area is core·scale².
pub fn core_and_scale(area: Area) -> (Positive, Positive) {
  var scale = area.isqrt()
  while area % (scale * scale) != 0 { scale -= 1 }
  (area / (scale * scale), scale)
}

// Item n counts the solutions of y² + 8z² = n.
pub type Counter { by_total: List<Counts> }

// Returns a counter for the cores up to `last`.
pub fn Counter.new(last: Positive) -> Counter {
  var by_total = List.filled(last + 1, Counts {})
  reach = last.isqrt()
  for z in -reach..reach + 1 { add_row(edit by_total, z, reach) }
  Counter { by_total }
}

fn add_row(edit by_total: [Counts], z: Int, reach: Int) {
  for y in -reach..reach + 1 {
    total = y * y + 8 * z * z
    if total < by_total.size {
      if z % 2 == 0 { by_total[total].even += 1 } else { by_total[total].odd += 1 }
    }
  }
}

pub fn Counter.counts(self, core: Positive) -> Counts {
  require core < @by_total.size

  (weight, total) = if core % 2 == 1 { (2, core) } else { (4, core / 2) }
  reach = (total / weight).isqrt()
  var counts = Counts {}
  for x in -reach..reach + 1 {
    rest = @by_total[total - weight * x * x]
    counts.even += rest.even
    counts.odd += rest.odd
  }

  counts
}
