// Writes all the whole solutions of a·x² = b·y² + c·z² as quadratic forms in two numbers.
//
// Modulo each prime power of a coefficient, the equation splits into two linear ones. Choosing one
// of them for every prime leaves a lattice of vectors (x, y, z), and each solution with no common
// factor is in one of those lattices. On a lattice, b·y² + c·z² − a·x² is a·b·c times a form whose
// determinant is −1, so a short basis leads to one solution, and that leads to all the others.
import ./primes { Positive, inverse_mod, is_root_mod, mul_mod, square_roots_mod }
import ./theory/divisors { are_coprime, divides, quotient }
import ./theory/exponents { exponent, is_power_of }
import ./theory/whole { Whole }

part proofs/congruences, proofs/families

// A step of reduction has to shrink a squared length to this share, so rounding can't make it loop.
const progress = 0.99

pub data PrimePower { prime: Positive, value: Positive }

// No two coefficients share a factor, and `powers` has the highest power of each of their primes.
pub data Conic { a: i128, b: i128, c: i128, powers: List<PrimePower> }

// ss·s² + st·s·t + tt·t²
pub data Form { ss: i128, st: i128, tt: i128 }

// Some of a conic's solutions, one for each s and t. The form of x is positive and reduced:
// |st| ≤ ss ≤ tt, and its discriminant is −4·b·c.
pub data Family { x: Form, y: Form }

pub spec fn Family.is_reduced(self, conic: Conic) -> Bool {
  -@x.ss <= @x.st <= @x.ss <= @x.tt and @x.is_positive(conic)
}

pub spec fn Form.is_positive(self, conic: Conic) -> Bool {
  opaque

  claim if result { @ss > 0 and @tt > 0 }

  @ss > 0 and conic.b * conic.c > 0 and 4 * @ss * @tt - @st * @st == 4 * conic.b * conic.c
}

pub spec data Pair { s: Int, t: Int }

pub spec data Solution { x: Int, y: Int, z: Int }

pub spec fn Conic.is_solved_by(self, v: Solution) -> Bool {
  opaque
  @a > 0
    and @b > 0
    and @c > 0
    and v.x != 0
    and v.y != 0
    and v.z != 0
    and @a * v.x * v.x == @b * v.y * v.y + @c * v.z * v.z
    and are_coprime(@a * v.x * v.x, @b * v.y * v.y)
}

pub spec fn Conic.exponent(self, p: Int) -> Int {
  exponent(p, @a) + exponent(p, @b) + exponent(p, @c)
}

pub spec fn Conic.has_its_powers(self) -> Bool {
  opaque
  (every power in @powers {
    is_power_of(power.prime, power.value)
      and exponent(power.prime, power.value) == @exponent(power.prime)
  })
    and every p: Whole {
      @exponent(p.value) == 0 or any power in @powers { power.prime == p.value }
    }
}

// The pair gives this x, and this y apart from its sign.
pub spec fn Family.gives_at(self, pair: Pair, x: Int, y: Int) -> Bool {
  opaque
  are_coprime(pair.s, pair.t)
    and @x.value(pair.s, pair.t) == x
    and size(@y.value(pair.s, pair.t)) == y
}

pub spec fn Family.gives(self, x: Int, y: Int) -> Bool {
  opaque
  any pair: Pair { @gives_at(pair, x, y) }
}

pub spec fn Conic.is_given(self, families: [Family], v: Solution) -> Bool {
  any family in families {
    family.is_reduced(self) and family.gives(size(v.x), size(v.y))
  }
}

pub spec fn size(n: Int) -> Int { max(n, -n) }

data Vector { x: i128, y: i128, z: i128 }

// It holds for the vectors where the weighted sum of the coordinates is a multiple of the power.
data Congruence { weights: Vector, power: PrimePower }

// A lattice's solutions are s²·start + 2st·across + t²·end, and halves of those.
data Frame { start: Vector, across: Vector, end: Vector }

type Basis = [Vector; 3]
type Axis = Int where 0 <= it < 3

// Every solution with no common factor is given by one of these families, apart from its signs, and
// by an s and t that share no factor.
pub fn Conic.families(self) -> List<Family> {
  claim every v: Solution {
    if @has_its_powers() and @is_solved_by(v) { @is_given(result, v) }
  }

  choices = @congruences()
  if choices.any(choice => choice.is_empty()) { return [] }

  var families = List<Family>(), chosen = List<Congruence>()
  all_vectors = [
    Vector { x: 1, y: 0, z: 0 },
    Vector { x: 0, y: 1, z: 0 },
    Vector { x: 0, y: 0, z: 1 },
  ]
  @push_families(edit families, all_vectors, edit chosen, choices)
  families
}

pub fn Form.at(self, s: Int, t: Int) -> i128 {
  claim result == @value(s, t)

  (@ss * s + @st * t) * s + @tt * t * t
}

pub spec fn Form.value(self, s: Int, t: Int) -> Int {
  opaque
  @ss * s * s + @st * s * t + @tt * t * t
}

// Returns the congruences to choose from, for each prime.
fn Conic.congruences(self) -> List<List<Congruence>> {
  claim result.size == @powers.size
  claim every v: Solution {
    if @has_its_powers() and @is_solved_by(v) {
      any u: Solution { u.mirrors(v) and @can_serve(result, u) }
    }
  }

  // Changing the signs of x, y and z can undo the choice for one prime of any two coefficients.
  first = @powers.find_where(power => power.prime != 2) else -1
  second = @powers.find_where(
    power => power.prime != 2 and @axis_of(power) != @axis_of(@powers[first])
  ) else -1
  var choices = List<List<Congruence>>()
  for at, power in @powers { choices.push(@choice(power, at == first or at == second)) }

  prove every v: Solution {
    if @has_its_powers() and @is_solved_by(v) {
      any u: Solution { u.mirrors(v) and @can_serve(choices, u) }
    }
  } by {
    some_mirror_is_served(self, choices, first, second, v)
  }

  choices
}

// Says which coefficient has this power.
fn Conic.axis_of(self, power: PrimePower) -> Axis {
  claim result == @axis(power.prime)

  if @a % power.prime == 0 { 0 } else if @b % power.prime == 0 { 1 } else { 2 }
}

fn Conic.choice(self, power: PrimePower, is_fixed: Bool) -> List<Congruence> {
  proved require power.prime != 2 or not is_fixed
  claim @is_choice(result, power, is_fixed)

  axis = @axis_of(power)
  product = match axis {
    0 => -@b * @c
    1 => @a * @c
    else => @a * @b
  }

  square = Int(product.floor_mod(power.value))
  var roots = square_roots_mod(square, power.prime, power.value)
  if is_fixed { roots.truncate(1) }

  choice = roots.map(root => {
    weights = match axis {
      0 => Vector { x: 0, y: @b, z: root }
      1 => Vector { x: @a, y: 0, z: root }
      else => Vector { x: @a, y: root, z: 0 }
    }

    Congruence { weights, power }
  })

  prove every at, root in roots { @is_congruence(choice[at], power, root) }
  choice
}

// Adds the families of each lattice that the remaining choices lead to.
fn Conic.push_families(
  self,
  edit families: List<Family>,
  basis: Basis,
  edit chosen: List<Congruence>,
  choices: [List<Congruence>],
) {
  proved require chosen.size <= choices.size, choices.size == @powers.size
  claim (old families).is_prefix_of(families), chosen == old chosen
  claim every v: Solution {
    if @can_serve(choices, v) and @all_serve(old chosen, v) { @is_given(families, v) }
  }

  if chosen.size < choices.size {
    choice = choices[chosen.size]
    for congruence in choice {
      chosen.push(congruence)
      @push_families(edit families, congruence.restrict(basis), edit chosen, choices)
      chosen.pop()
    }

    return
  }

  frame = @frame(basis)
  if not chosen.all(congruence => congruence.holds_for(frame)) {
    panic("a frame isn't in its lattice")
  }

  prove every v: Solution {
    if @can_serve(choices, v) and @all_serve(chosen, v) { frame.has(self, v) }
  } by {
    all_powers_divide(self, chosen, v, frame.start)
    all_powers_divide(self, chosen, v, frame.across)
  }

  @push_families_of(edit families, frame)
}

fn Congruence.holds_for(self, frame: Frame) -> Bool {
  claim if result {
    @holds(frame.start) and @holds(frame.across) and @holds(frame.end)
  }

  @remainder(frame.start) == 0 and @remainder(frame.across) == 0 and @remainder(frame.end) == 0
}

// The way to the frame isn't proved, so this checks the equations that the proof needs of it.
fn Conic.frame(self, basis: Basis) -> Frame {
  claim result.is_for(self)

  (solution, across) = @first_solution(@shortened(basis))
  start = if solution.x < 0 { solution.minus(2, solution) } else { solution }
  x = (@b * @c + across.x * across.x) / start.x
  y = (2 * across.x * across.y - x * start.y) / start.x
  z = (2 * across.x * across.z - x * start.z) / start.x
  xs = Form { ss: start.x, st: 2 * across.x, tt: x }
  ys = Form { ss: start.y, st: 2 * across.y, tt: y }
  zs = Form { ss: start.z, st: 2 * across.z, tt: z }
  is_right = start.x > 0
    and xs.pairing(xs) == -2 * @b * @c
    and ys.pairing(ys) == 2 * @a * @c
    and zs.pairing(zs) == 2 * @a * @b
    and xs.pairing(ys) == 0
    and ys.pairing(zs) == 0
    and zs.pairing(xs) == 0
  if not is_right { panic("a frame is wrong") }
  Frame { start, across, end: Vector { x, y, z } }
}

// With the same form twice, this is half of its discriminant.
fn Form.pairing(self, other: Form) -> i128 {
  claim result == @st / 2 * other.st - @ss * other.tt - @tt * other.ss

  @st / 2 * other.st - @ss * other.tt - @tt * other.ss
}

fn Conic.push_families_of(self, edit families: List<Family>, frame: Frame) {
  proved require frame.is_for(self)
  claim (old families).is_prefix_of(families)
  claim every v: Solution {
    if @is_solved_by(v) and frame.has(self, v) { @is_given(families, v) }
  }

  Frame { start, across, end } = frame
  whole = Family {
    x: Form { ss: start.x, st: 2 * across.x, tt: end.x },
    y: Form { ss: start.y, st: 2 * across.y, tt: end.y },
  }

  // Those with an even s, an even s − t or an even t may all be twice another solution.
  (shifted, swapped) = (whole.shifted(1), whole.swapped())
  prove every v: Solution {
    (x, y) = (size(v.x), size(v.y))
    if @is_solved_by(v) and frame.has(self, v) {
      whole.x.is_positive(self)
        and (whole.gives(x, y)
          or whole.gives_twice(x, y)
          or shifted.gives_twice(x, y)
          or swapped.gives_twice(x, y))
    }
  } by {
    frame_gives(self, frame, v, whole, shifted, swapped)
  }

  families.push(whole.reduced())
  @push_half(edit families, whole)
  @push_half(edit families, shifted)
  @push_half(edit families, swapped)
}

fn Conic.push_half(self, edit families: List<Family>, whole: Family) {
  claim (old families).is_prefix_of(families)
  claim every v: Solution {
    if whole.x.is_positive(self) and whole.gives_twice(size(v.x), size(v.y)) {
      @is_given(families, v)
    }
  }

  if whole.x.tt % 2 != 0 or whole.y.tt % 2 != 0 { return }

  half = Family { x: whole.x.halved(), y: whole.y.halved() }
  prove every v: Solution {
    if whole.x.is_positive(self) and whole.gives_twice(size(v.x), size(v.y)) {
      half.x.is_positive(self) and half.gives(size(v.x), size(v.y))
    }
  } by {
    half_gives(self, whole, half, size(v.x), size(v.y))
  }

  families.push(half.reduced())
}

// Returns a basis of the vectors in this lattice for which the congruence holds.
fn Congruence.restrict(self, basis: Basis) -> Basis {
  modulus = @power.value
  remainders = [@remainder(basis[0]), @remainder(basis[1]), @remainder(basis[2])]
  pivot = remainders.find_where(remainder => remainder % @power.prime != 0)
    else panic("two coefficients share a prime")
  inverse = inverse_mod(remainders[pivot], modulus)

  var restricted = basis
  for i in 0..3 {
    times = if i == pivot { 1 - modulus } else { mul_mod(remainders[i], inverse, modulus) }
    restricted[i] = basis[i].minus(times, basis[pivot])
  }

  restricted
}

fn Congruence.remainder(self, v: Vector) -> Int {
  claim (result == 0) == @holds(v)

  modulus = @power.value
  (x, y, z) = (shrunk(v.x, modulus), shrunk(v.y, modulus), shrunk(v.z, modulus))
  sum = @weights.x * x + @weights.y * y + @weights.z * z

  // Shrinking the coordinates keeps the sum from overflowing, and doesn't change its remainder.
  proof {
    whole = @weights.x * v.x + @weights.y * v.y + @weights.z * v.z
    prove divisors.are_congruent(sum, whole, modulus)
    divisors.divides_by_remainder(modulus, whole)
    unfold @holds(v)
  }

  shrunk(sum, modulus).floor_mod(modulus)
}

// Returns an Int that has the same remainder.
inline fn shrunk(n: i128, modulus: Positive) -> Int {
  claim divisors.are_congruent(result, n, modulus)

  Int.of(n) else Int(n.floor_mod(modulus))
}

fn Vector.minus(self, times: i128, other: Vector) -> Vector {
  Vector { x: @x - times * other.x, y: @y - times * other.y, z: @z - times * other.z }
}

// Returns a basis of the same lattice that's short by a·x² + b·y² + c·z², shortest first. Floats
// only choose the steps, so their rounding can't change the lattice.
fn Conic.shortened(self, basis: Basis) -> Basis {
  scale = [F64(@a).sqrt(), F64(@b).sqrt(), F64(@c).sqrt()]
  var first = Measured(basis[0], scale), second = Measured(basis[1], scale)
  var third = Measured(basis[2], scale)
  loop {
    if second.norm < first.norm { swap(edit first, edit second) }
    second = second.minus(first.dot(second) / first.norm, first, scale)
    if second.norm < progress * first.norm { continue }

    lean = first.dot(second) / first.norm
    along_second =
      (second.dot(third) - lean * first.dot(third)) / (second.norm - lean * lean * first.norm)
    before = third.norm
    third = third.minus(along_second, second, scale)
    third = third.minus(first.dot(third) / first.norm, first, scale)
    if third.norm < progress * second.norm {
      swap(edit second, edit third)
    } else if third.norm >= progress * before {
      return [first.exact, second.exact, third.exact]
    }
  }
}

// A vector, and where it is in a space whose axes are stretched by the coefficients' square roots.
data Measured { exact: Vector, at: [F64; 3], norm: F64 }

fn Measured.new(exact: Vector, scale: [F64; 3]) -> Measured {
  at = [F64(exact.x) * scale[0], F64(exact.y) * scale[1], F64(exact.z) * scale[2]]
  Measured { exact, at, norm: at[0] * at[0] + at[1] * at[1] + at[2] * at[2] }
}

fn Measured.dot(self, other: Measured) -> F64 {
  @at[0] * other.at[0] + @at[1] * other.at[1] + @at[2] * other.at[2]
}

fn Measured.minus(self, times: F64, other: Measured, scale: [F64; 3]) -> Measured {
  if times.abs() <= 0.5 { return self }
  Measured(@exact.minus(i128(times.round()), other.exact), scale)
}

// The inner product on a lattice. A solution's product with itself is 0.
fn Conic.inner(self, u: Vector, v: Vector) -> i128 {
  (@b * u.y * v.y + @c * u.z * v.z - @a * u.x * v.x) / (@a * @b * @c)
}

// Returns a solution, and a vector whose inner products with it and with itself are 0 and 1. The
// first vector of a short basis has a product with itself of 0, 1 or −1.
fn Conic.first_solution(self, basis: Basis) -> (Vector, Vector) {
  var axes = basis
  if @inner(axes[0], axes[0]) == 0 {
    // This is Euclid's algorithm.
    while @inner(axes[0], axes[1]) != 0 {
      @cancel(edit axes, 2, 1, 0)
      axes.swap(1, 2)
    }

    return (axes[0], axes[1])
  }

  // Reduce the plane at right angles to the first vector, as Gauss did.
  @cancel(edit axes, 1, 0, 0)
  @cancel(edit axes, 2, 0, 0)
  loop {
    square = @inner(axes[1], axes[1])
    if square == 0 { return (axes[1], axes[0]) }
    @cancel(edit axes, 2, 1, 1)
    if square.abs() == 1 { break }
    axes.swap(1, 2)
  }

  // Now the three are at right angles, and their products with themselves are −1, 1 and 1.
  axes.sort_by(axis => @inner(axis, axis))
  (axes[0].minus(1, axes[1]), axes[2])
}

// Subtracts the multiple of one axis from another that brings its product with a third nearest
// to 0.
fn Conic.cancel(self, edit axes: Basis, changed: Axis, subtracted: Axis, judge: Axis) {
  times =
    nearest_quotient(@inner(axes[judge], axes[changed]), @inner(axes[judge], axes[subtracted]))
  axes[changed] = axes[changed].minus(times, axes[subtracted])
}

fn nearest_quotient(top: i128, bottom: i128) -> i128 {
  claim if bottom > 0 { -bottom <= 2 * (top - result * bottom) <= bottom }

  (2 * top + bottom).floor_div(2 * bottom)
}

// Puts s + times·t in place of s.
fn Family.shifted(self, times: i128) -> Family {
  claim result.is_shifted(self, times), result.stands_for(self)

  shifted = Family { x: @x.shifted(times), y: @y.shifted(times) }
  proof shifted_gives(self, shifted, times)
  shifted
}

fn Form.shifted(self, times: i128) -> Form {
  claim result.is_shifted(self, times)

  half_way = @st + times * @ss
  Form { ss: @ss, st: half_way + times * @ss, tt: @tt + times * half_way }
}

// Exchanges s and t.
fn Family.swapped(self) -> Family {
  claim result.is_swapped(self), result.stands_for(self)

  swapped = Family {
    x: Form { ..@x, ss: @x.tt, tt: @x.ss },
    y: Form { ..@y, ss: @y.tt, tt: @y.ss },
  }

  proof swapped_gives(self, swapped)
  swapped
}

// Puts 2s in place of s, and halves the value.
fn Form.halved(self) -> Form { Form { ss: 2 * @ss, st: @st, tt: @tt / 2 } }

// Returns the same solutions, with the smallest x at the smallest s and t.
fn Family.reduced(self) -> Family {
  claim result.stands_for(self)
  claim if result.x.ss > 0 { -result.x.ss <= result.x.st <= result.x.ss <= result.x.tt }

  var family = self
  loop {
    family = family.shifted(-nearest_quotient(family.x.st, 2 * family.x.ss))
    if family.x.ss <= family.x.tt { return family }
    family = family.swapped()
  }
}
