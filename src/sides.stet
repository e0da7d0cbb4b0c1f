// Works out the exact sides of the triangles that vectors stand for, eight triangles at a time.
//
// An element's p, q, p − q and p + q are α·a², β·b², γ·c² and δ·d², where α·β·γ·δ is the area's
// core. The chord through two points gives those four roots for their sum, each times the same root
// for their difference, with no other factor in common:
//
//     α·a₊·a₋ = p₁p₂ + q₁q₂        γ·c₊·c₋ = (p₁p₂ − q₁q₂) − (q₁p₂ + p₁q₂)
//     β·b₊·b₋ = q₁p₂ − p₁q₂        δ·d₊·d₋ = (p₁p₂ − q₁q₂) + (q₁p₂ + p₁q₂)
//
// So each vector is split into two halves whose difference is short. The halves' numbers have a
// quarter as many digits, and no long gcd is ever needed.
import big { Integer }
import ./decimals { Decimals, Digits, Limbs, Row, are_less, lanes, limbs_of, sum_and_difference }
import ./element { Element }
import ./fourier { Transformer }
import ./fraction { exact_square_root, gcd }
import ./written { WrittenSide, WrittenTriangle }
import ./lattice { Lattice, Vector }

// An angle is right to about 10⁻¹⁵ times the sum of the coordinates.
const angle_tolerance = 0.000_000_001

// Where a number's limbs are in the workshop's list.
type Stored { start: Size, end: Size }
const nothing = Stored { start: 0, end: 0 }

type Pair { p: Stored, q: Stored }

// What the vectors with one parity share. They all have the α, β, γ and δ of that difference.
type Difference {
  divisors: [Stored; 4],  // its α·a, β·b, γ·c and δ·d
  alpha: Stored,
  beta: Stored,
  alpha_delta: Stored,
  beta_gamma: Stored,
  gamma_delta: Stored,
  twice_alpha_beta: Stored,
}

// Where a vector's halves and their difference are in the workshop's lists.
pub type Recipe { vector: Vector, first: u32, second: u32, difference: u32 }

type Roots { a: Decimals, b: Decimals, c: Decimals, d: Decimals }

pub data Side { numerators: Digits, denominators: Digits }

// The legs are from p² − q² and 2pq, and either may be the shorter.
pub data Sides { legs: [Side; 2], hypotenuse: Side, is_second_shorter: [Bool; lanes] }

// Reads back one triangle's digits. Returns none if a side isn't a positive fraction.
pub fn Sides.written(self, lane: Size) -> WrittenTriangle? {
  short = Int(@is_second_shorter[lane])
  WrittenTriangle {
    short_leg: try @legs[short].written(lane),
    long_leg: try @legs[1 - short].written(lane),
    hypotenuse: try @hypotenuse.written(lane),
  }
}

fn Side.written(self, lane: Size) -> WrittenSide? {
  WrittenSide { top: try @numerators.numeral(lane), bottom: try @denominators.numeral(lane) }
}

// It keeps the halves and differences that it has worked out.
pub type Workshop {
  pub readonly lattice: Lattice,
  limbs: Limbs = [],
  pairs: List<Pair> = [],
  pair_places: Map<Vector, u32> = Map(),
  differences: List<Difference> = [],
  difference_places: Map<Vector, u32> = Map(),
  transformer: Transformer = Transformer(),
}

pub fn Workshop.new(take lattice: Lattice) -> Workshop {
  var workshop = Workshop { lattice }
  _ = workshop.add_pair(0, Pair { p: workshop.store(Integer.from_int(1)), q: nothing })
  workshop
}

// Works out the vectors' halves. It's quickest with many vectors, in order of their size.
pub fn Workshop.recipes(edit self, vectors: [Vector]) -> List<Recipe> {
  claim result.size == vectors.size

  var planned = List<Recipe>(), done = 0
  recipes = vectors.map(vector => @plan(vector, edit planned))
  while done < planned.size {
    // A batch has to stop short of a pair whose halves are in it.
    next = planned[done..].first_items(lanes)
    count = next.find_where(recipe => not @has_halves(recipe)) else next.size
    @make_pairs(next[..count])
    done += count
  }

  recipes
}

fn Workshop.has_halves(self, recipe: Recipe) -> Bool {
  @pairs[recipe.first].p != nothing and @pairs[recipe.second].p != nothing
}

// Adds the halves that aren't known yet to `planned`, each after its own halves.
fn Workshop.plan(edit self, vector: Vector, edit planned: List<Recipe>) -> Recipe {
  // The halves mustn't be equal, so an even vector's differ by twice the first generator.
  parity = @lattice.parity(vector)
  apart = if parity == 0 { 2 } else { parity }

  // This comes first, since it also adds the difference's own pair, which is where halving ends.
  difference = @difference_places.get(apart) else @add_difference(apart)
  first = @place_of_pair(((vector + apart) / 2).abs(), edit planned)
  second = @place_of_pair(((vector - apart) / 2).abs(), edit planned)
  Recipe { vector, first, second, difference }
}

fn Workshop.place_of_pair(edit self, vector: Vector, edit planned: List<Recipe>) -> u32 {
  if @pair_places.get(vector) is some(place) { return place }
  if vector == 2 or vector == @lattice.parity(vector) {
    _ = @add_difference(vector)
    return @pair_places[vector]
  }

  recipe = @plan(vector, edit planned)
  planned.push(recipe)
  @add_pair(vector, Pair { p: nothing, q: nothing })
}

fn Workshop.add_pair(edit self, vector: Vector, pair: Pair) -> u32 {
  place = u32(@pairs.size)
  @pairs.push(pair)
  @pair_places[vector] = place
  place
}

// There are few differences and they're short, so they're worked out the slow way.
fn Workshop.add_difference(edit self, vector: Vector) -> u32 {
  Element { p, q, .. } = @lattice.element_at(vector) else panic("a difference is 0")
  parts = [copy p, copy q, p.sub(q), p.add(q)]
  core = Integer.from_int(@lattice.curve.core)
  (alpha, beta) = (gcd(parts[0], core), gcd(parts[1], core))
  (gamma, delta) = (gcd(parts[2], core), gcd(parts[3], core))

  var divisors = [nothing; 4]
  for i, part in parts {
    root = exact_square_root(part.mul(gcd(part, core))) else panic("a part isn't a square")
    divisors[i] = @store(root)
  }

  _ = @add_pair(vector, Pair { p: @store(p), q: @store(q) })
  difference = Difference {
    divisors,
    alpha: @store(alpha),
    beta: @store(beta),
    alpha_delta: @store(alpha.mul(delta)),
    beta_gamma: @store(beta.mul(gamma)),
    gamma_delta: @store(gamma.mul(delta)),
    twice_alpha_beta: @store(alpha.mul(beta).mul_int(2)),
  }

  place = u32(@differences.size)
  @differences.push(difference)
  @difference_places[vector] = place
  place
}

fn Workshop.store(edit self, n: Integer) -> Stored {
  start = @limbs.size
  @limbs.append(limbs_of(n.magnitude))
  Stored { start, end: @limbs.size }
}

fn Workshop.store_lane(edit self, numbers: Decimals, lane: Size) -> Stored {
  start = @limbs.size
  numbers.push_lane(lane, edit @limbs)
  Stored { start, end: @limbs.size }
}

// Returns one stored number for each recipe. Spare lanes repeat the last.
inline fn Workshop.gather(self, batch: [Recipe], pick: fn(Recipe) -> Stored) -> Decimals {
  var numbers = Decimals()
  for lane in reverse 0..lanes {
    stored = pick(batch[min(lane, batch.size - 1)])
    numbers.set_lane(lane, @limbs[stored.start..stored.end])
  }

  numbers
}

fn Workshop.roots(edit self, batch: [Recipe]) -> Roots {
  p1 = @gather(batch, recipe => @pairs[recipe.first].p)
  q1 = @gather(batch, recipe => @pairs[recipe.first].q)
  p2 = @gather(batch, recipe => @pairs[recipe.second].p)
  q2 = @gather(batch, recipe => @pairs[recipe.second].q)
  (pp, qq) = (p1.times_long(p2, edit @transformer), q1.times_long(q2, edit @transformer))
  (qp, pq) = (q1.times_long(p2, edit @transformer), p1.times_long(q2, edit @transformer))
  (for_a, real) = sum_and_difference(pp, qq)
  (imaginary, for_b) = sum_and_difference(qp, pq)
  (for_d, for_c) = sum_and_difference(real, imaginary)
  Roots {
    a: for_a.divided_exactly(@divisors(batch, 0)),
    b: for_b.divided_exactly(@divisors(batch, 1)),
    c: for_c.divided_exactly(@divisors(batch, 2)),
    d: for_d.divided_exactly(@divisors(batch, 3)),
  }
}

fn Workshop.divisors(self, batch: [Recipe], part: Size) -> Decimals {
  @gather(batch, recipe => @differences[recipe.difference].divisors[part])
}

fn Workshop.make_pairs(edit self, batch: [Recipe]) {
  Roots { a, b, .. } = @roots(batch)
  alpha = @gather(batch, recipe => @differences[recipe.difference].alpha)
  beta = @gather(batch, recipe => @differences[recipe.difference].beta)
  p = a.times(alpha).times_long(a, edit @transformer)
  q = b.times(beta).times_long(b, edit @transformer)
  for lane, recipe in batch {
    pair = Pair { p: @store_lane(p, lane), q: @store_lane(q, lane) }
    @pairs[@pair_places[recipe.vector]] = pair
  }
}

// Returns the sides for up to eight recipes. For the area's core they're γδ·cd/ab, 2αβ·ab/cd and
// (p² + q²)/abcd, and those are in lowest terms. So only the area's scale can cancel.
pub fn Workshop.sides(edit self, batch: [Recipe]) -> Sides {
  require 0 < batch.size <= lanes

  // The hypotenuse comes first, since it needs the most room to work in.
  roots = @roots(batch)
  hypotenuse = @hypotenuse(batch, roots)

  ab = roots.a.times_long(roots.b, edit @transformer)
  cd = roots.c.times_long(roots.d, edit @transformer)
  gamma_delta = @gather(batch, recipe => @differences[recipe.difference].gamma_delta)
  twice_alpha_beta = @gather(batch, recipe => @differences[recipe.difference].twice_alpha_beta)
  legs = [@scaled(cd.times(gamma_delta), ab), @scaled(ab.times(twice_alpha_beta), cd)]

  is_second_shorter = @is_second_leg_shorter(batch) else {
    // These are p² − q² and 2pq.
    first = cd.times(gamma_delta).times_long(cd, edit @transformer)
    second = ab.times(twice_alpha_beta).times_long(ab, edit @transformer)
    are_less(second, first)
  }

  Sides { legs, hypotenuse, is_second_shorter }
}

// Says whether the first vector's triangle is simpler than the second's, by their exact digits.
pub fn Workshop.is_simpler(edit self, first: Vector, second: Vector) -> Bool {
  batch = @recipes([first, second])
  roots = @roots(batch)
  Side { numerators, denominators } = @hypotenuse(batch, roots)
  for numbers in [numerators, denominators] {
    (a, b) = (numbers.of_lane(0), numbers.of_lane(1))
    if a != b { return (a.size, a) < (b.size, b) }
  }

  false
}

// With u = ad and v = bc, p² + q² is αδ·u² − βγ·v², or (αδ·u + βγ·v)(u − v) + (αδ − βγ)·uv.
fn Workshop.hypotenuse(edit self, batch: [Recipe], roots: Roots) -> Side {
  alpha_delta = @gather(batch, recipe => @differences[recipe.difference].alpha_delta)
  beta_gamma = @gather(batch, recipe => @differences[recipe.difference].beta_gamma)
  u = roots.a.times_long(roots.d, edit @transformer)
  v = roots.b.times_long(roots.c, edit @transformer)
  uv = u.times_long(v, edit @transformer)
  weighted = u.times(alpha_delta).plus_product(v, beta_gamma)
  difference = sum_and_difference(u, v).1
  squares = weighted.times_long(difference, edit @transformer)
    .plus_product(uv, sum_and_difference(alpha_delta, beta_gamma).1)
  @scaled(squares, uv)
}

// Returns scale·top/bottom in lowest terms, where top/bottom is.
fn Workshop.scaled(self, top: Decimals, bottom: Decimals) -> Side {
  scale = @lattice.curve.scale
  if scale == 1 {
    return Side { numerators: top.digits(), denominators: bottom.digits() }
  }

  shared = @shared_with_scale(bottom)
  var rest = [F64(scale); lanes]
  for lane in 0..lanes { rest[lane] /= shared[lane] }
  Side {
    numerators: top.times(Decimals.of(rest)).digits(),
    denominators: bottom.divided_exactly(Decimals.of(shared)).digits(),
  }
}

// Returns each number's gcd with the area's scale.
fn Workshop.shared_with_scale(self, numbers: Decimals) -> Row {
  scale = @lattice.curve.scale
  var shared = numbers.divided_short([F64(scale); lanes]).1
  for edit value in shared { value = F64(Int(value).gcd(scale)) }
  shared
}

// The legs are equal at a quarter of a turn, and 2pq is the shorter on the side toward 0. Returns
// none if any of the angles is too close to call.
fn Workshop.is_second_leg_shorter(self, batch: [Recipe]) -> [Bool; lanes]? {
  var is_shorter = [false; lanes]
  for lane, recipe in batch {
    angle = @lattice.angle(recipe.vector)
    from_zero = (angle - angle.round()).abs()
    if (from_zero - 0.25).abs() <= angle_tolerance { return none }
    is_shorter[lane] = from_zero < 0.25
  }

  is_shorter
}
