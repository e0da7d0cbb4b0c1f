// Finds the points on an area's curve whose x has a numerator and a denominator within a limit.
//
// The points fall into classes (descent.stet), and a class's candidates come in families that are
// quadratic in two numbers (conic.stet). Those two only have to run up to about the limit's fourth
// root, so there are about as many candidates to sieve as the limit's square root.
import big { Integer }
import ./curve { Area }
import ./descent { Class }
import ./fraction { exact_square_root }
import ./sieve { Sieve }

pub type Limit = Int where it >= 1

// The x of a point off the x axis, in lowest terms.
pub data Hit { numerator: Int, denominator: Int }

// Returns the points in order of their height, which is the least limit that finds them.
pub fn find_points(area: Area, limit: Limit) -> List<Hit> {
  var sieve = Sieve(), hits = List<Hit>()
  for class in descent.classes(area, limit) {
    for family in class.conic.families() {
      for (s, t) in sieve.survivors(class, family) {
        (root, y) = (family.x.at(s, t), family.y.at(s, t))
        if class.reach.has(root, y) and s.gcd(t) == 1 {
          confirm(edit hits, area, limit, class, Int(root), y)
        }
      }
    }
  }

  hits.sort_by(hit => (max(hit.numerator.abs(), hit.denominator), hit.denominator, hit.numerator))
  hits.dedup()
  hits
}

// Settles a candidate that survived the sieve, by taking a long square root. If it's a point, this
// adds its x and its partner −area²/x, whichever are within the limit.
fn confirm(edit hits: List<Hit>, area: Area, limit: Limit, class: Class, root: Int, y: i128) {
  (large, small) = (class.conic.a * root * root, class.conic.b * y * y)

  // Both the numerator of x and that of its partner are at least `small`.
  if small == 0 or small >= large or small > limit { return }

  // A candidate that isn't in lowest terms here comes up somewhere else, where it is.
  shared = Int(area / class.conic.a)
  if shared.gcd(root) > 1 or Int(large % small).gcd(Int(small)) > 1 { return }

  common = shared.gcd(Int(small))
  own = scaled_within(small, shared, limit)
  partner = scaled_within(large, area / common, limit)
  if own is none and partner is none { return }

  sum = large + small
  if sum % class.d != 0 or exact_square_root(Integer.from_i128(sum / class.d)) is none { return }
  if own is some(top) { hits.push(Hit { numerator: -top, denominator: root * root }) }
  if partner is some(top) {
    hits.push(Hit { numerator: top, denominator: Int(small) / common })
  }
}

// Returns the product, if it's within the limit.
fn scaled_within(n: i128, factor: Int, limit: Limit) -> Int? {
  if n <= limit and n * factor <= limit { Int(n * factor) } else { none }
}
