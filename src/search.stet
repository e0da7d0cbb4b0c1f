// Finds the points on an area's curve whose x has a numerator and a denominator within a limit.
//
// The points fall into classes (descent.stet), and a class's candidates come in families that are
// quadratic in two numbers (conic.stet). Those two only have to run up to about the limit's fourth
// root, so there are about as many candidates to sieve as the limit's square root.
import big { Integer }
import ./curve { Area }
import ./descent { Class, Target }
import ./divisors { are_coprime, gcd_leaves_coprime }
import ./fraction { Whole, exact_square_root }
import ./sieve { Sieve }

part proofs/search

pub type Limit = Int where it >= 1

// The x of a point off the x axis, in lowest terms.
pub data Hit { numerator: Int, denominator: Int }

// Returns the points in order of their height, which is the least limit that finds them.
pub fn find_points(area: Area, limit: Limit) -> List<Hit> {
  var sieve = Sieve(), hits = List<Hit>()
  for class in descent.classes(area, limit) {
    for family in class.conic.families() {
      for (s, t) in sieve.survivors(class, family) {
        (root, y) = (family.x.at(s, t), family.y.at(s, t))
        if class.reach.has(root, y) and s.gcd(t) == 1 {
          confirm(edit hits, area, limit, class, Int(root), y)
        }
      }
    }
  }

  hits.sort_by(hit => (max(hit.numerator.abs(), hit.denominator), hit.denominator, hit.numerator))
  hits.dedup()
  hits
}

// Settles a candidate that survived the sieve, by taking a long square root. If it's a point, this
// adds its x and its partner −area²/x, whichever are within the limit.
fn confirm(edit hits: List<Hit>, area: Area, limit: Limit, class: Class, root: Int, y: i128) {
  claim (old hits).is_prefix_of(hits)
  claim every target: Target {
    if is_at(class, target, area, limit, root, y) { has_target(hits, target) }
  }

  (large, small) = (class.conic.a * root * root, class.conic.b * y * y)

  prove every target: Target {
    if is_at(class, target, area, limit, root, y) { 0 < small < large and small <= limit }
  } by {
    descent.small_is_bounded(class, target, area, limit)
    unfold class.is_solved_by(target.roots)
  }

  // Both the numerator of x and that of its partner are at least `small`.
  if small == 0 or small >= large or small > limit { return }

  // A candidate that isn't in lowest terms here comes up somewhere else, where it is.
  shared = Int(area / class.conic.a)
  prove every target: Target {
    if is_at(class, target, area, limit, root, y) {
      are_coprime(shared, root)
        and are_coprime(large, small)
        and is_square_times(large + small, class.d)
    }
  } by {
    target_passes(class, target, area, limit)
  }

  if not is_lowest(shared, root) or not is_lowest(large, Int(small)) { return }

  common = shared.gcd(Int(small))
  prove every target: Target {
    if is_at(class, target, area, limit, root, y) {
      shared > 0
        and area / common > 0
        and -limit <= target.numerator <= limit
        and ((target.numerator == -small * shared and target.denominator == root * root)
          or (target.numerator == large * (area / common) and target.denominator == small / common))
    }
  } by {
    gcd_leaves_coprime(common, shared, small)
    descent.in_lowest_terms(class, target, area, limit, common)
  }

  own = scaled_within(small, shared, limit)
  partner = scaled_within(large, area / common, limit)
  if own is none and partner is none { return }

  if not has_square_quotient(large + small, class.d) { return }
  if own is some(top) { hits.push(Hit { numerator: -top, denominator: root * root }) }
  if partner is some(top) {
    hits.push(Hit { numerator: top, denominator: Int(small) / common })
  }
}

fn is_lowest(top: i128, bottom: Int) -> Bool {
  require bottom > 0
  claim if are_coprime(top, bottom) { result }

  rest = Int(top % bottom)
  common = rest.gcd(bottom)
  proof if are_coprime(top, bottom) {
    divisors.coprime_parts(top, bottom, rest, bottom, (1, top / bottom), (0, 1))
    gcd_leaves_coprime(common, rest, bottom)
  }

  common == 1
}

fn has_square_quotient(n: i128, factor: i128) -> Bool {
  claim if is_square_times(n, factor) { result }

  proof unfold is_square_times(n, factor)
  n % factor == 0 and exact_square_root(Integer.from_i128(n / factor)) is not none
}

// Returns the product, if it's within the limit.
fn scaled_within(n: i128, factor: Int, limit: Limit) -> Int? {
  claim if n > 0 and factor > 0 and n * factor <= limit {
    result is some(product) and product == n * factor
  }

  if n <= limit and n * factor <= limit { Int(n * factor) } else { none }
}
