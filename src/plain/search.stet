// The plain version of ../search.stet, which the tests compare that with.
//
// Finds the points on an area's curve whose x has a numerator and a denominator within a limit.
//
// A point's x is numerator / root² in lowest terms, and numerator·(numerator² − area²·root⁴) is a
// square. A prime that divides both of those factors divides the area, so any other prime comes an
// even number of times in the numerator. That leaves only the numerators ±divisor·base², where the
// divisor is a product of different primes of the area.
import big { Integer }
import parallel
import ../curve { Area, Coordinates, Point, cubic, square }
import ./sieve { Root, Sieve, Whole, curve_value, is_solution }

part proofs/search

// Some numerators take longer than others, so there are many more parts than cores.
const parts = 256

pub type Limit = Int where it >= 1
type Numerator = Int where it > Int.min_value()

// A point with y > 0, and its x in lowest terms.
pub data Hit { numerator: Int, denominator: Int, point: Point }

// Returns the points in order of their height, which is the least limit that finds them.
pub fn find_points(area: Area, limit: Limit) -> List<Hit> {
  claim are_for_area(result, area)

  sieve = Sieve(area)
  var hits = List<Hit>()
  for divisor in squarefree_divisors(area, limit) {
    hits.append(hits_for_divisor(sieve, divisor, limit))
  }

  hits.sort_by(hit => (max(hit.numerator.abs(), hit.denominator), hit.denominator, hit.numerator))
  hits
}

pub spec fn are_for_area(hits: [Hit], area: Int) -> Bool {
  every hit in hits { hit.point.area == area }
}

// Shares the bases out among the cores.
fn hits_for_divisor(sieve: Sieve, divisor: Int, limit: Limit) -> List<Hit> {
  claim are_for_area(result, sieve.area)

  last_base = (limit / divisor).isqrt()
  shares = parallel.filled_by(min(last_base, parts), part => {
    var share = List<Hit>()
    for base in part + 1..last_base + 1 by parts {
      invariant are_for_area(share, sieve.area)

      share.append(hits_for_numerator(sieve, divisor * base * base, limit))
      share.append(hits_for_numerator(sieve, -divisor * base * base, limit))
    }

    share
  })

  shares.flat_map(share => share)
}

fn hits_for_numerator(sieve: Sieve, numerator: Numerator, limit: Limit) -> List<Hit> {
  claim are_for_area(result, sieve.area)

  // No point with this numerator is missed, if its denominator is within the limit.
  claim every root: Root {
    if root * root <= limit and is_point(sieve.area, numerator, root) {
      any hit in result { hit.is_at(numerator, root) }
    }
  }

  (first, last) = possible_roots(sieve.area, numerator, limit) else return []
  sieve.survivors(numerator, first, last).filter_map(root => confirm(sieve.area, numerator, root))
}

// A point off the x axis has the x numerator / root², in lowest terms.
spec fn is_point(area: Area, numerator: Numerator, root: Root) -> Bool {
  root > 0
    and numerator.gcd(root) == 1
    and is_solution(area, numerator, root)
    and curve_value(area, numerator, root) > 0
}

spec fn Hit.is_at(self, numerator: Int, root: Int) -> Bool {
  @numerator == numerator and @denominator == root * root
}

// Returns the first and the last root for which y² is positive, which is where x > area or
// −area < x < 0. Returns none if there's no such root within the limit.
fn possible_roots(area: Area, numerator: Numerator, limit: Limit) -> (Root, Root)? {
  claim every root: Root {
    if 0 < root and root * root <= limit and curve_value(area, numerator, root) > 0 {
      result is some((low, high)) and low <= root <= high
    }
  }

  first = if numerator > 0 { 1 } else { (-numerator / area).isqrt() + 1 }
  last = if numerator > 0 { ((numerator - 1) / area).isqrt() } else { limit.isqrt() }
  prove every root: Root {
    if 0 < root and root * root <= limit and curve_value(area, numerator, root) > 0 {
      first <= root <= last
    }
  } by {
    where_value_is_positive(area, numerator, root)
  }

  if first > last { return none }
  (first, last)
}

// Settles a candidate that survived the sieve, by taking the long square root of (y·root³)².
fn confirm(area: Area, numerator: Numerator, root: Root) -> Hit? {
  claim if result is some(hit) { hit.point.area == area }
  claim if is_point(area, numerator, root) { result is some(hit) and hit.is_at(numerator, root) }

  // Each x is tried in its lowest terms too, so this one would be a repeat.
  if numerator.gcd(root) != 1 { return none }

  denominator = root * root
  (top, bottom) = (Integer.from_int(numerator), Integer.from_int(denominator))
  y_squared = top.mul(square(top).sub(square(bottom.mul_int(area))))
  prove y_squared.value() == curve_value(area, numerator, root)
  y = try exact_square_root(y_squared)
  proof solution_is_on_curve(area, numerator, root, y.value())
  point = try Point.checked(area, Coordinates { x: top.mul_int(root), y, z: bottom.mul_int(root) })
  Hit { numerator, denominator, point }
}

// Returns none if n isn't a square. The library's square root isn't proved, so this checks it.
fn exact_square_root(n: Integer) -> Integer? {
  require not n.negative
  claim if result is some(y) { y.value() * y.value() == n.value() }
  claim if result is none {
    every y: Whole { y.value * y.value != n.value() }
  }

  root = n.magnitude.sqrt().to_integer()
  versus_n = square(root).compare(n)
  if versus_n == 0 { return root }
  if versus_n > 0 or square(root.add_int(1)).compare(n) <= 0 { panic("a square root is wrong") }
  proof no_square_between(root.value(), n.value())
  none
}

// Returns the divisors of the area, up to the limit, in which no prime comes twice.
fn squarefree_divisors(area: Area, limit: Limit) -> List<Int> {
  var divisors: List<Int> = [1]
  for prime in prime_factors(area, limit) {
    divisors.append(
      divisors.filter(divisor => divisor <= limit / prime).map(divisor => divisor * prime)
    )
  }

  divisors
}

// Returns the area's prime factors up to the limit, once each.
fn prime_factors(area: Area, limit: Limit) -> List<Int> {
  var factors = List<Int>(), rest: Int = area, trial = 2
  while trial <= limit and i128(trial) * trial <= rest {
    if rest % trial == 0 {
      factors.push(trial)
      while rest % trial == 0 { rest /= trial }
    }

    trial += if trial == 2 { 1 } else { 2 }
  }

  // What's left is 1 or a prime, or else all of its factors are above the limit.
  if 1 < rest <= limit { factors.push(rest) }
  factors
}
