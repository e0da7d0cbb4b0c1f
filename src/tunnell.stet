// Tunnell's test. An area has no triangle if its core's equation has different numbers of solutions
// with an even z and with an odd z.
//
// The equation is 2x² + y² + 8z² = core for an odd core, and 4x² + y² + 8z² = core/2 for an even
// one. Every core shares one table for y² + 8z², which leaves only x to try.
import ./curve { Area }
import ./primes { Positive }

part proofs/tunnell

// How many solutions have an even z, and how many an odd z.
pub data Counts { even: u32 = 0, odd: u32 = 0 }

pub spec fn is_core(area: Int, core: Int, scale: Int) -> Bool {
  opaque
  scale >= 1
    and area == core * scale * scale
    and every k in scale + 1..=area { area % (k * k) != 0 }
}

pub spec fn solves(core: Int, x: Int, y: Int, z: Int) -> Bool {
  if core % 2 == 1 {
    2 * x * x + y * y + 8 * z * z == core
  } else {
    4 * x * x + y * y + 8 * z * z == core / 2
  }
}

// How many solutions have a z that leaves this remainder by 2.
pub spec fn solutions(core: Int, parity: Int) -> Int {
  opaque
  all = range_list(-core, core + 1)
  all.sum(x => all.sum(z => all.count(y => solves(core, x, y, z) and z.floor_mod(2) == parity)))
}

// So that count leaves none out.
pub proof fn no_solution_is_further_out(core: Int, x: Int, y: Int, z: Int) {
  require core >= 1, solves(core, x, y, z)
  claim -core <= x <= core, -core <= y <= core, -core <= z <= core
}

// Returns the core and the largest scale for which the area is core·scale².
//
// `Curve.new` does this by factoring, but the factors aren't proved to be primes, and a verdict of
// "impossible" mustn't rest on that. A survey's areas are small enough to try every scale.
pub fn core_and_scale(area: Area) -> (Positive, Positive) {
  claim is_core(area, result.0, result.1)

  var scale = area.isqrt()
  while area % (scale * scale) != 0 { scale -= 1 }

  (area / (scale * scale), scale)
}

// Item n counts the solutions of y² + 8z² = n.
pub type Counter { by_total: List<Counts>, reach: Size }
  claim @by_total.size <= (@reach + 1) * (@reach + 1)
  claim every n, counts in @by_total {
    counts.even == pairs(n, 0, @reach, @reach + 1) and counts.odd == pairs(n, 1, @reach, @reach + 1)
  }

// Returns a counter for the cores up to `last`.
pub fn Counter.new(last: Positive) -> Counter {
  var by_total = List.filled(last + 1, Counts {})
  reach = last.isqrt()
  for z in -reach..reach + 1 {
    invariant every n, counts in by_total {
      counts.even == pairs(n, 0, reach, z) and counts.odd == pairs(n, 1, reach, z)
    }

    add_row(edit by_total, z, reach)
  }

  Counter { by_total, reach }
}

fn add_row(edit by_total: [Counts], z: Int, reach: Size) {
  claim every n, counts in by_total {
    counts.even == (old by_total)[n].even + row(n, 0, z, -reach, reach + 1)
      and counts.odd == (old by_total)[n].odd + row(n, 1, z, -reach, reach + 1)
  }

  for y in -reach..reach + 1 {
    invariant every n, counts in by_total {
      counts.even == (old by_total)[n].even + row(n, 0, z, -reach, y)
        and counts.odd == (old by_total)[n].odd + row(n, 1, z, -reach, y)
    }

    total = y * y + 8 * z * z
    if total < by_total.size {
      if z % 2 == 0 { by_total[total].even += 1 } else { by_total[total].odd += 1 }
    }
  }
}

pub fn Counter.counts(self, core: Positive) -> Counts {
  require core < @by_total.size
  claim result.even == solutions(core, 0), result.odd == solutions(core, 1)

  (weight, total) = if core % 2 == 1 { (2, core) } else { (4, core / 2) }
  reach = (total / weight).isqrt()
  var counts = Counts {}
  for x in -reach..reach + 1 {
    invariant counts.even == planes(core, 0, -reach, x), counts.odd == planes(core, 1, -reach, x)

    proof plane_is_in_table(core, 0, x, total - weight * x * x, @reach)
    proof plane_is_in_table(core, 1, x, total - weight * x * x, @reach)
    rest = @by_total[total - weight * x * x]
    counts.even += rest.even
    counts.odd += rest.odd
  }

  proof planes_are_all(core, 0, reach)
  proof planes_are_all(core, 1, reach)
  counts
}
