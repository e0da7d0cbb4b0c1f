// Sorts the points of an area's curve into a few classes, each of which lies over a conic.
//
// Each triangle has a point with −area < x < 0. Write that x as −area·small/large in lowest terms.
// It's on the curve if small·large·(large − small)·(large + small) is the area times a square.
// Those four share no factor but 2, so each is a square times a few of the area's primes:
//
//     large = a·root²    small = b·y²    large − small = c·z²    large + small = d·w²
//
// Here root² is the denominator of x, and a is the factor that `large` shares with the area. A
// class is one choice of a, b, c and d. Most choices have no points, as their remainders show.
import ./conic { Conic, PrimePower }
import ./curve { Area }
import ./parity { Equation, Solutions, flipped, overlap }
import ./primes {
  Factor, Positive, are_distinct, are_factors_of, are_prime, factor, is_square_mod, lists,
}
import ./theory/divisors { are_coprime, divides, square_root }
import ./theory/euler { not_square }
import ./theory/exponents { exponent, is_power_of, is_prime }
import ./theory/whole { Whole }

part proofs/classes, proofs/placements, proofs/reach

// Where a prime that comes an odd number of times in the area goes. A case's position has two bits,
// which say whether the prime comes an odd number of times in a·b, and in a·c.
type Place = in_d | in_b | in_c | in_a

// The conic is a·root² = b·y² + c·z².
pub data Class { conic: Conic, d: i128, reach: Reach = Reach {} }

// A point is only within the limit if its root and its y are at most `root` and `y` in size. Its
// partner is only if the root is at most `partner_root`, which is never more than `root`.
pub data Reach { root: Int = 0, y: Int = 0, partner_root: Int = 0 }

pub spec data Split { area: Int, large: Int, small: Int }

// The product of the area and the four numbers is a square.
pub spec fn Split.is_point(self) -> Bool {
  opaque

  claim if result { @area > 0 and 0 < @small < @large }

  @area > 0 and 0 < @small < @large and are_coprime(@large, @small) and every p: Whole {
    (exponent(p.value, @area) + @times(p.value).total()) % 2 == 0
  }
}

// How many times a prime divides each of four numbers.
pub spec data Times { a: Int = 0, b: Int = 0, c: Int = 0, d: Int = 0 }

pub spec fn Times.total(self) -> Int { @a + @b + @c + @d }

pub spec fn Split.times(self, p: Int) -> Times {
  Times {
    a: exponent(p, @large),
    b: exponent(p, @small),
    c: exponent(p, @large - @small),
    d: exponent(p, @large + @small),
  }
}

// The four square roots in a class's equations.
pub spec data Roots { root: Int, y: Int, z: Int, w: Int }

// A point's x in lowest terms, and the roots that it has in its class.
pub spec data Target { numerator: Int, denominator: Int, roots: Roots }

pub spec fn Class.is_solved_by(self, roots: Roots) -> Bool {
  opaque
  Roots { root, y, z, w } = roots
  (large, small) = (@conic.a * root * root, @conic.b * y * y)
  root > 0
    and y > 0
    and z > 0
    and w > 0
    and @conic.a > 0
    and @conic.b > 0
    and @conic.c > 0
    and @d > 0
    and large - small == @conic.c * z * z
    and large + small == @d * w * w
    and are_coprime(large, small)
}

// The target is −area·small/large or its partner area·large/small, and is within the limit.
pub spec fn Class.has(self, target: Target, area: Int, limit: Int) -> Bool {
  opaque
  Target { numerator, denominator, roots } = target
  (large, small) = (@conic.a * roots.root * roots.root, @conic.b * roots.y * roots.y)
  @is_solved_by(roots)
    and @conic.a > 0
    and area > 0
    and area % @conic.a == 0
    and are_coprime(area / @conic.a, roots.root)
    and -limit <= numerator <= limit
    and 0 < denominator <= limit
    and are_coprime(numerator, denominator)
    and if numerator < 0 {
      -numerator * large == area * small * denominator
    } else {
      numerator * small == area * large * denominator
    }
}

// A point's x in lowest terms, and its `large` and `small`.
pub spec data Wanted { numerator: Int, denominator: Int, split: Split }

pub spec fn Wanted.is_within(self, area: Int, limit: Int) -> Bool {
  opaque

  claim if result { @split.is_point() and @split.area == area }

  Split { large, small, .. } = @split
  @split.is_point()
    and @split.area == area
    and -limit <= @numerator <= limit
    and 0 < @denominator <= limit
    and are_coprime(@numerator, @denominator)
    and if @numerator < 0 {
      -@numerator * large == area * small * @denominator
    } else {
      @numerator * small == area * large * @denominator
    }
}

pub spec fn Class.target(self, wanted: Wanted) -> Target {
  Target {
    numerator: wanted.numerator,
    denominator: wanted.denominator,
    roots: @roots(wanted.split),
  }
}

pub spec fn Class.reaches(self, wanted: Wanted, area: Int, limit: Int) -> Bool {
  opaque
  target = @target(wanted)
  @has(target, area, limit)
    and @conic.has_its_powers()
    and @reach.covers(target.roots.root, target.roots.y)
}

// Returns each class that may have a point within the limit, or a point x whose partner −area²/x is
// within it. Every point with x > 0 is such a partner.
pub fn classes(area: Area, limit: Positive) -> List<Class> {
  claim every wanted: Wanted {
    if are_prime(factor(area)) and wanted.is_within(area, limit) {
      any class in result { class.reaches(wanted, area, limit) }
    }
  }

  factors = factor(area)
  placed = placed_primes(factors)
  ways = placements(placed)
  var found = List<Class>()
  for at, bits in ways {
    invariant every wanted: Wanted {
      if are_prime(factors)
          and wanted.is_within(area, limit)
          and ways[..at].has(wanted.split.bits(placed)) {
        any class in found { class.reaches(wanted, area, limit) }
      }
    }

    push_possible(edit found, classes_for(factors, placed, bits), area, limit)
  }

  found
}

// If 2 comes an even number of times, it can still be in both c and d, which is written as :in_c.
fn placed_primes(factors: [Factor]) -> List<Factor> {
  claim every area: Int {
    if are_factors_of(factors, area) { are_placed(result, area) }
  }

  var placed = factors.filter(found => found.exponent % 2 == 1)
  if not placed.any(found => found.prime == 2) { placed.push(Factor { prime: 2, exponent: 2 }) }
  prove if are_distinct(factors) { are_distinct(placed) }

  placed
}

fn push_possible(edit found: List<Class>, candidates: [Class], area: Area, limit: Positive) {
  claim (old found).is_prefix_of(found)
  claim every wanted: Wanted {
    if wanted.is_within(area, limit) and has_class(candidates, wanted.split) {
      any class in found { class.reaches(wanted, area, limit) }
    }
  }

  for class in candidates {
    if with_reach(class, area, limit) is some(kept) { found.push(kept) }
  }
}

fn with_reach(class: Class, area: Area, limit: Positive) -> Class? {
  claim every wanted: Wanted {
    if wanted.is_within(area, limit) and class.is_for(wanted.split) {
      result is some(kept) and kept.reaches(wanted, area, limit)
    }
  }

  prove every wanted: Wanted {
    if wanted.is_within(area, limit) and class.is_for(wanted.split) {
      class.has(class.target(wanted), area, limit) and class.conic.has_its_powers()
    }
  } by {
    class_has_target(class, wanted, area, limit)
  }

  reach = try reach_of(class, area, limit)
  if not is_possible(class) { return none }

  kept = Class { ..class, reach }
  prove every wanted: Wanted {
    if wanted.is_within(area, limit) and class.is_for(wanted.split) {
      kept.reaches(wanted, area, limit)
    }
  } by {
    reach_changes_nothing(class, kept, wanted, area, limit)
  }

  kept
}

pub spec fn Reach.covers(self, root: Int, y: Int) -> Bool {
  0 < root <= @root and (root <= @partner_root or -@y <= y <= @y)
}

pub fn Reach.has(self, root: i128, y: i128) -> Bool {
  claim if @covers(root, y) { result }

  root <= @partner_root or (root <= @root and -@y <= y <= @y)
}

// Returns the ways to place the primes, with two bits for each, that the remainders by the odd ones
// allow. Each odd prime asks two products of the others to be squares, which is a linear condition
// on the bits. These are the rows of Monsky's matrix.
fn placements(placed: [Factor]) -> List<u64> {
  require placed.size < 32
  claim every split: Split {
    if split.suits(placed) { result.has(split.bits(placed)) }
  }

  var solutions = Solutions(2 * placed.size)

  for i, own in placed {
    invariant every split: Split {
      if split.suits(placed) { solutions.has(split.bits(placed)) }
    }

    if own.prime != 2 {
      (first, second) = equations(placed, i)
      solutions.keep(first)
      solutions.keep(second)
    } else if own.exponent % 2 == 0 {
      not_in_ab = Equation { mask: flipped(0, 2 * i, 1), parity: 0 }
      prove every split: Split {
        if split.suits(placed) { not_in_ab.holds(split.bits(placed)) }
      } by {
        even_two_is_not_in_ab(split, placed, i)
      }

      solutions.keep(not_in_ab)
    }
  }

  solutions.list()
}

fn equations(placed: [Factor], at: Size) -> (Equation, Equation) {
  require at < placed.size < 32, placed[at].prime != 2
  claim every split: Split {
    if split.suits(placed) {
      result.0.holds(split.bits(placed)) and result.1.holds(split.bits(placed))
    }
  }

  // Each of these is 1 for a number that isn't a square modulo this prime.
  prime = placed[at].prime
  (minus_one, two) = (Int(not is_square_mod(-1, prime)), Int(not is_square_mod(2, prime)))
  var in_ab: u64 = 0, in_ac: u64 = 0, rest_of_area = 0
  for j, other in placed {
    invariant every split: Split {
      if split.suits(placed) {
        overlap(split.bits(placed), in_ab) == sign_by_primes(split.for_ab(), prime, placed, j)
          and overlap(split.bits(placed), in_ac) == sign_by_primes(split.for_ac(), prime, placed, j)
          and rest_of_area == sign_by_primes(split.area, prime, placed, j)
      }
    }

    sign = Int(other.prime != prime and not is_square_mod(other.prime, prime))
    prove every split: Split {
      if split.suits(placed) { split.adds_signs(prime, placed, j, sign) }
    } by {
      bits_add_signs(split, prime, placed, j, sign)
    }

    (in_ab, in_ac) = (flipped(in_ab, 2 * j, sign), flipped(in_ac, 2 * j + 1, sign))
    if other.exponent % 2 == 1 { rest_of_area = (rest_of_area + sign) % 2 }
  }

  prove every split: Split {
    if split.suits(placed) { split.meets_equations(placed, at) }
  } by {
    equations_are_met(split, placed, at)
  }

  in_ab = flipped(flipped(in_ab, 2 * at, (rest_of_area + minus_one) % 2), 2 * at + 1, minus_one)
  in_ac = flipped(flipped(in_ac, 2 * at, two), 2 * at + 1, rest_of_area)
  (Equation { mask: in_ab, parity: minus_one }, Equation { mask: in_ac, parity: two })
}

// Returns a class for each square factor of the area that a can have as well as its placed primes.
fn classes_for(factors: [Factor], placed: [Factor], bits: u64) -> List<Class> {
  claim every split: Split {
    if split.has_bits(placed, bits) and are_factors_of(factors, split.area) {
      has_class(result, split)
    }
  }

  var all: List<Class> = [first_class(placed, bits)]
  for at in 0..factors.size {
    invariant every split: Split {
      if split.has_bits(placed, bits) and are_factors_of(factors, split.area) {
        any class in all { class.is_partly_for(split, factors[..at]) }
      }
    }

    add_squares(edit all, factors, at)
  }

  prove every split: Split {
    if split.has_bits(placed, bits) and are_factors_of(factors, split.area) {
      has_class(all, split)
    }
  } by {
    prove every class in all {
      if class.is_partly_for(split, factors) { class.is_for(split) }
    } by {
      no_factor_is_left(class, split, factors)
    }
  }

  all
}

fn first_class(placed: [Factor], bits: u64) -> Class {
  require placed.size < 32
  claim every split: Split {
    if split.has_bits(placed, bits) { result.is_partly_for(split, []) }
  }

  var class = Class { conic: Conic { a: 1, b: 1, c: 1, powers: [] }, d: 1 }
  proof nothing_is_placed(class, placed)
  for i, own in placed {
    invariant every split: Split {
      if split.has_bits(placed, bits) { class.has_placed(split, placed, i) }
    }

    spec before = class
    place = place_at(bits, i)
    if own.exponent % 2 == 0 and place is not :in_d { class.place(:in_d, own.prime, 1) }
    spec middle = class
    if own.exponent % 2 == 1 or place is not :in_d { class.place(place, own.prime, 1) }
    prove every split: Split {
      if split.has_bits(placed, bits) { class.has_placed(split, placed, i + 1) }
    } by {
      one_more_is_placed(before, middle, class, split, placed, i, place)
    }
  }

  prove every split: Split {
    if split.has_bits(placed, bits) { class.is_partly_for(split, []) }
  } by {
    all_are_placed(class, split, placed)
  }

  class
}

fn place_at(bits: u64, at: Size) -> Place {
  require at < 32
  claim result.is_in_ab() == has_bit(bits, 2 * at), result.is_in_ac() == has_bit(bits, 2 * at + 1)

  Place.all[Int((bits >> (2 * at)) & 3)]
}

// Adds the classes whose a has an even power of one more prime.
fn add_squares(edit all: List<Class>, factors: [Factor], at: Size) {
  require at < factors.size
  claim every split: Split {
    if split.is_point()
        and are_factors_of(factors, split.area)
        and has_partial_class(old all, split, factors[..at]) {
      has_partial_class(all, split, factors[..at + 1])
    }
  }

  for i in 0..all.size {
    more = with_squares(all[i], factors[at])
    prove every split: Split {
      if split.is_point()
          and are_factors_of(factors, split.area)
          and all[i].is_partly_for(split, factors[..at]) {
        all[i].is_partly_for(split, factors[..at + 1])
          or has_partial_class(more, split, factors[..at + 1])
      }
    } by {
      one_more_square(all[i], more, split, factors, at)
    }

    all.append(more)
  }
}

fn with_squares(class: Class, own: Factor) -> List<Class> {
  claim class.has_squares(result, own)

  if own.exponent < 2 or (class.conic.b * class.conic.c * class.d) % own.prime == 0 { return [] }

  var more = List<Class>()
  for done in 0..own.exponent / 2 {
    invariant more.size == done,
      every i in 0..done { more[i].follows(class, :in_a, own.prime, 2 * i + 2) }

    var next = copy class
    next.place(:in_a, own.prime, 2 * done + 2)
    more.push(next)
  }

  more
}

// Multiplies one of the four coefficients by a power of a prime.
fn Class.place(edit self, place: Place, prime: Positive, times: Positive) {
  claim @follows(old self, place, prime, times)

  value = prime.pow(times)
  match place {
    :in_a => @conic.a *= value
    :in_b => @conic.b *= value
    :in_c => @conic.c *= value
    :in_d => @d *= value
  }

  if place is not :in_d { multiply_power(edit @conic.powers, prime, value) }
  proof placing_follows(old self, self, place, prime, times)
}

fn multiply_power(edit powers: List<PrimePower>, prime: Positive, value: Positive) {
  claim are_multiplied(old powers, powers, prime, value)

  if powers.find_where(power => power.prime == prime) is some(at) {
    powers[at].value *= value
  } else {
    powers.push(PrimePower { prime, value })
  }
}

// A point's numerator is −shared·b·y². Its partner's is area·large over the gcd of `shared` and
// `small`, which has no prime of c or d. Returns none if neither can be within the limit.
fn reach_of(class: Class, area: Area, limit: Positive) -> Reach? {
  claim every target: Target {
    if class.has(target, area, limit) {
      result is some(reach) and reach.covers(target.roots.root, target.roots.y)
    }
  }

  Conic { a, b, c, .. } = class.conic
  shared = Int(area / a)
  left_in = shared.gcd(Int(c * class.d % shared))
  partner_root = if area < limit { Int(limit / a / a / left_in).isqrt() } else { 0 }
  y = Int(limit / shared / b).isqrt()
  root = if y > 0 { limit.isqrt() } else { partner_root }
  prove every target: Target {
    if class.has(target, area, limit) {
      a * root * root >= b + c
        and Reach { root, y, partner_root }.covers(target.roots.root, target.roots.y)
    }
  } by {
    target_is_bounded(class, target, area, limit, left_in)
    divisors.smaller_square(target.roots.y, y + 1)
    divisors.smaller_square(target.roots.root, partner_root + 1)
    large_is_at_least(class, target.roots, root)
  }

  if a * root * root < b + c { none } else { Reach { root, y, partner_root } }
}

// Tries the remainders that `placements` doesn't: those by 16, and by a's square factors.
fn is_possible(class: Class) -> Bool {
  claim every split: Split {
    if split.is_point() and class.is_for(split) { result }
  }

  conic = class.conic
  (a, b, c, d) = (Int(conic.a % 16), Int(conic.b % 16), Int(conic.c % 16), Int(class.d % 16))
  prove every split: Split {
    if split.is_point() and class.is_for(split) {
      fit_sixteen(a, b, c, d, class.roots(split).squares()) and every power in conic.powers {
        power.value == power.prime or class.suits_square(power.prime)
      }
    }
  } by {
    roots_solve(class, split)
    squares_fit_sixteen(class, class.roots(split))
    prove every power in conic.powers {
      power.value == power.prime or class.suits_square(power.prime)
    } by {
      square_factor_suits(class, split, power)
    }
  }

  passes_sixteen(a, b, c, d)
    and conic.powers.all(power => power.value == power.prime or class.allows_square(power.prime))
}

fn passes_sixteen(a: Int, b: Int, c: Int, d: Int) -> Bool {
  claim every own: Roots {
    if fit_sixteen(a, b, c, d, own) { result }
  }

  squares = [0, 1, 4, 9]
  squares.any(root_squared => squares.any(y_squared => {
    (large, small) = (a * root_squared, b * y_squared)
    (large % 2 != 0 or small % 2 != 0)
      and is_square_times(large - small, c)
      and is_square_times(large + small, d)
  }))
}

// This is modulo 16.
inline fn is_square_times(n: Int, times: Int) -> Bool {
  claim result == fits_a_square(n, times)

  n % 16 == 0 or (n - times) % 16 == 0 or (n - 4 * times) % 16 == 0 or (n - 9 * times) % 16 == 0
}

fn Class.allows_square(self, prime: Positive) -> Bool {
  claim result == @suits_square(prime)

  is_square_mod(Int(@conic.b * @d % prime), prime)
}
