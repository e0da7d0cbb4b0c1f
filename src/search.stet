// Finds the points on an area's curve whose x has a numerator and a denominator within a limit.
//
// The points fall into classes (descent.stet), and a class's candidates come in families that are
// quadratic in two numbers (conic.stet). Those two only have to run up to about the limit's fourth
// root, so there are about as many candidates to sieve as the limit's square root.
import big { Integer }
import ./conic { Family, Pair, Solution }
import ./curve { Area }
import ./descent { Class, Target, Wanted }
import ./fraction { exact_square_root }
import ./primes { Positive, are_prime, factor }
import ./sieve { Sieve, has_pair, is_solution, is_wanted }
import ./theory/divisors { are_coprime, gcd_leaves_coprime, is_square }
import ./theory/exponents
import ./theory/whole { Whole }

part proofs/search

pub type Limit = Int where it >= 1

// The x of a point off the x axis, in lowest terms. The claims rely on the denominator's type,
// since 0/0 would pass for an x of every triangle.
pub data Hit { numerator: Int, denominator: Positive }

// There's a point off the x axis at this x, which is in lowest terms and within the limit.
pub spec fn Hit.is_within(self, area: Int, limit: Int) -> Bool {
  opaque
  (top, bottom) = (@numerator, @denominator)

  // This is y² times bottom⁴.
  scaled = top * bottom * (top * top - area * area * bottom * bottom)
  -limit <= top <= limit
    and 0 < bottom <= limit
    and are_coprime(top, bottom)
    and scaled > 0
    and is_square(scaled)
}

// These keep a slip in that definition from making the search's claim empty.
pub proof fn known_points_are_within() {
  claim Hit { numerator: -4, denominator: 1 }.is_within(5, 4)
  claim Hit { numerator: -5, denominator: 9 }.is_within(5, 9)
  claim Hit { numerator: 25, denominator: 4 }.is_within(5, 25)

  divisors.is_square_of(36, 6)
  divisors.is_square_of(90_000, 300)
  divisors.is_square_of(22_500, 150)
}

// Returns the points in order of their height, which is the least limit that finds them.
pub fn find_points(area: Area, limit: Limit) -> List<Hit> {
  // No point is missed.
  claim every hit: Hit {
    if are_prime(factor(area)) and hit.is_within(area, limit) { result.has(hit) }
  }

  classes = descent.classes(area, limit)
  var sieve = Sieve(), hits = List<Hit>()
  for at, class in classes {
    invariant every wanted: Wanted {
      if any done in classes[..at] { done.reaches(wanted, area, limit) } {
        has_wanted(hits, wanted)
      }
    }

    search_class(edit hits, edit sieve, area, limit, class)
  }

  prove every hit: Hit {
    if are_prime(factor(area)) and hit.is_within(area, limit) { hits.has(hit) }
  } by {
    point_is_wanted(hit, area, limit)
    prove has_wanted(hits, wanted_for(hit, area))
  }

  hits.sort_by(hit => (max(hit.numerator.abs(), hit.denominator), hit.denominator, hit.numerator))
  hits.dedup()
  hits
}

fn search_class(edit hits: List<Hit>, edit sieve: Sieve, area: Area, limit: Limit, class: Class) {
  claim (old hits).is_prefix_of(hits)
  claim every wanted: Wanted {
    if class.reaches(wanted, area, limit) { has_wanted(hits, wanted) }
  }

  families = class.conic.families()
  for at, family in families {
    invariant every target: Target {
      if any done in families[..at] { is_in(done, class, target, area, limit) } {
        has_target(hits, target)
      }
    }

    confirm_all(edit hits, area, limit, class, family, sieve.survivors(class, family))
  }

  prove every wanted: Wanted {
    if class.reaches(wanted, area, limit) { has_wanted(hits, wanted) }
  } by {
    roots_solve_conic(class, class.target(wanted), area, limit)
  }
}

fn confirm_all(
  edit hits: List<Hit>,
  area: Area,
  limit: Limit,
  class: Class,
  family: Family,
  survivors: [(Int, Int)],
) {
  proved require every pair: Pair {
    if is_wanted(class, family, pair) { has_pair(survivors, pair) }
  }

  claim (old hits).is_prefix_of(hits)
  claim every target: Target {
    if is_in(family, class, target, area, limit) { has_target(hits, target) }
  }

  for at, (s, t) in survivors {
    invariant every target: Target {
      if is_in(family, class, target, area, limit)
          and has_pair_for(survivors[..at], family, target) {
        has_target(hits, target)
      }
    }

    (root, y) = (family.x.at(s, t), family.y.at(s, t))

    if class.reach.has(root, y) and share_no_factor(s, t) {
      confirm(edit hits, area, limit, class, Int(root), y)
    }
  }

  prove every target: Target {
    if is_in(family, class, target, area, limit) { has_pair_for(survivors, family, target) }
  } by {
    target_survives(family, class, target, area, limit, survivors)
  }
}

// Settles a candidate that survived the sieve, by taking a long square root. If it's a point, this
// adds its x and its partner −area²/x, whichever are within the limit.
fn confirm(edit hits: List<Hit>, area: Area, limit: Limit, class: Class, root: Int, y: i128) {
  claim (old hits).is_prefix_of(hits)
  claim every target: Target {
    if is_at(class, target, area, limit, root, y) { has_target(hits, target) }
  }

  (large, small) = (class.conic.a * root * root, class.conic.b * y * y)

  prove every target: Target {
    if is_at(class, target, area, limit, root, y) { 0 < small < large and small <= limit }
  } by {
    descent.small_is_bounded(class, target, area, limit)
  }

  // Both the numerator of x and that of its partner are at least `small`.
  if small == 0 or small >= large or small > limit { return }

  // A candidate that isn't in lowest terms here comes up somewhere else, where it is.
  shared = Int(area / class.conic.a)
  prove every target: Target {
    if is_at(class, target, area, limit, root, y) {
      are_coprime(shared, root)
        and are_coprime(large, small)
        and is_square_times(large + small, class.d)
    }
  } by {
    target_passes(class, target, area, limit)
  }

  if not share_no_factor(shared, root) or not is_lowest(large, Int(small)) { return }

  common = shared.gcd(Int(small))
  prove every target: Target {
    if is_at(class, target, area, limit, root, y) {
      shared > 0
        and area / common > 0
        and -limit <= target.numerator <= limit
        and ((target.numerator == -small * shared and target.denominator == root * root)
          or (target.numerator == large * (area / common) and target.denominator == small / common))
    }
  } by {
    gcd_leaves_coprime(common, shared, small)
    descent.in_lowest_terms(class, target, area, limit, common)
  }

  own = scaled_within(small, shared, limit)
  partner = scaled_within(large, area / common, limit)
  if own is none and partner is none { return }

  if not has_square_quotient(large + small, class.d) { return }
  if own is some(top) { hits.push(Hit { numerator: -top, denominator: root * root }) }
  if partner is some(top) {
    hits.push(Hit { numerator: top, denominator: Int(small) / common })
  }
}

fn is_lowest(top: i128, bottom: Int) -> Bool {
  claim if are_coprime(top, bottom) { result }

  rest = Int(top % bottom)
  proof if are_coprime(top, bottom) {
    divisors.coprime_parts(top, bottom, rest, bottom, (1, top / bottom), (0, 1))
  }

  share_no_factor(rest, bottom)
}

fn share_no_factor(a: Int, b: Int) -> Bool {
  claim if are_coprime(a, b) { result }

  common = a.gcd(b)
  proof if are_coprime(a, b) { divisors.divides_by_remainder(common, a) }

  common == 1
}

fn has_square_quotient(n: i128, times: i128) -> Bool {
  claim if is_square_times(n, times) { result }

  n % times == 0 and exact_square_root(Integer.from_i128(n / times)) is not none
}

// Returns the product, if it's within the limit.
fn scaled_within(n: i128, times: Int, limit: Limit) -> Int? {
  claim if n > 0 and times > 0 and n * times <= limit {
    result is some(product) and product == n * times
  }

  if n <= limit and n * times <= limit { Int(n * times) } else { none }
}
