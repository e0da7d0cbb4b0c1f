// Works out how much of an area's square factor cancels in a hypotenuse, with no long arithmetic.
//
// The hypotenuse is scale·s/w, where s = p² + q² shares no factor with w. So only w's remainder by
// the scale matters, and points can be added by their remainders alone. The formulas in sides.stet
// won't do for that, since they divide. These are the ones for Weierstrass's sigma functions.
import big { Integer }
import ./element { Curve, Element }
import ./lattice { Lattice, Vector }

// An element's w and s, and the difference r and the sum t of its legs p² − q² and 2pq. They're
// remainders by the scale, and may all be multiplied by a number that shares no factor with it.
data Remainders { w: Int, s: Int, r: Int, t: Int }

const origin = Remainders { w: 0, s: 1, r: 1, t: 1 }

// It keeps each generator's multiples, from 0 up to the largest that's been needed.
pub type Scaling { multiples: List<List<Remainders>> }

pub fn Scaling.new(lattice: Lattice) -> Scaling {
  Scaling {
    multiples: lattice.generators.map(generator => first_multiples(lattice.curve, generator)),
  }
}

fn first_multiples(curve: Curve, element: Element) -> List<Remainders> {
  scale = curve.scale
  (p, q) = (remainder(element.p, scale), remainder(element.q, scale))
  (odd_leg, even_leg) = (p * p - q * q, 2 * p * q)
  own = Remainders {
    w: remainder(element.w, scale),
    s: (p * p + q * q) % scale,
    r: (odd_leg - even_leg) % scale,
    t: (odd_leg + even_leg) % scale,
  }

  [origin, own]
}

fn remainder(n: Integer, scale: Int) -> Int {
  division = n.div_rem_floor(Integer.from_int(scale)) else panic("the scale is zero")
  division.remainder.to_int() else panic("a remainder is too large")
}

// Returns the factor by which the area's scale enlarges the numerator of this vector's hypotenuse.
pub fn Scaling.enlargement(edit self, lattice: Lattice, vector: Vector) -> Int {
  var total = origin, rest = vector
  for edit known in @multiples {
    (times, after) = lattice.first_and_rest(rest)
    while known.size <= times.abs() {
      known.push(sum(lattice.curve, known[known.size - 1], known[1]))
    }

    term = Remainders { ..known[times.abs()], w: times.sign() * known[times.abs()].w }
    total = sum(lattice.curve, total, term)
    rest = after
  }

  lattice.curve.scale / total.w.gcd(lattice.curve.scale)
}

// No prime divides both the s and the w of a − b, so some s + k·w shares no factor with the scale.
fn sum(curve: Curve, a: Remainders, b: Remainders) -> Remainders {
  if a == origin { return b }
  if b == origin { return a }

  scale = curve.scale
  step = sum_times_w(scale, a, b)
  var total = sum_times_s(curve, a, b)
  for _ in 0..scale {
    if total.s.gcd(scale).gcd(total.w) == 1 { return total }
    total = Remainders {
      w: (total.w + step.w) % scale,
      s: (total.s + step.s) % scale,
      r: (total.r + step.r) % scale,
      t: (total.t + step.t) % scale,
    }
  }

  panic("a sum's remainders all share a factor")
}

// Returns a + b, times the s of a − b.
fn sum_times_s(curve: Curve, a: Remainders, b: Remainders) -> Remainders {
  // For any element, s² − r² and t² − s² are both gap·w².
  (scale, gap) = (curve.scale, curve.core % curve.scale * 4 % curve.scale)
  (gap_a, gap_b) = (gap * a.w % scale, gap * b.w % scale)
  Remainders {
    w: (product(a.s, a.w, b.r, b.t, scale) + product(a.r, a.t, b.s, b.w, scale)) % scale,
    s: (product(a.s, a.s, b.s, b.s, scale) + product(gap_a, a.w, gap_b, b.w, scale)) % scale,
    r: (product(a.s, a.r, b.s, b.r, scale) - product(gap_a, a.t, b.w, b.t, scale)) % scale,
    t: (product(a.s, a.t, b.s, b.t, scale) + product(gap_a, a.r, b.w, b.r, scale)) % scale,
  }
}

// Returns a + b, times the w of a − b.
fn sum_times_w(scale: Int, a: Remainders, b: Remainders) -> Remainders {
  Remainders {
    w: (product(a.w, a.w, b.s, b.s, scale) - product(a.s, a.s, b.w, b.w, scale)) % scale,
    s: (product(a.w, a.s, b.r, b.t, scale) - product(a.r, a.t, b.w, b.s, scale)) % scale,
    r: (product(a.w, a.r, b.s, b.t, scale) - product(a.s, a.t, b.w, b.r, scale)) % scale,
    t: (product(a.w, a.t, b.s, b.r, scale) - product(a.s, a.r, b.w, b.t, scale)) % scale,
  }
}

// This is less than scale² in size. Five of those fit an Int, since no core below 5 has a triangle.
inline fn product(a: Int, b: Int, c: Int, d: Int, scale: Int) -> Int {
  (a * b % scale) * (c * d % scale)
}
