import ./curve { Area }
import ./samples { lattice_of }
import ./scaling { Scaling }
import ./triangle { Triangle }

type Times = Int where -5 <= it <= 5
type Moderate = Int where 1 <= it <= 20_000

fn workshop_for(area: Area, pairs: [(Int, Int)]) -> (Workshop, List<Vector>) {
  (spanned, vectors) = lattice_of(area, pairs)
  (Workshop(spanned), vectors)
}

fn text_of(side: Side, lane: Size) -> Text {
  (top, bottom) = (side.numerators.of_lane(lane), side.denominators.of_lane(lane))
  "{top.utf8_lossy()}/{bottom.utf8_lossy()}"
}

// Compares each triangle with the one that reducing its point gives.
fn check_sides(edit workshop: Workshop, vectors: [Vector]) {
  recipes = workshop.recipes(vectors.filter(vector => vector != 0))
  var scaling = Scaling(workshop.lattice)
  for batch in recipes.chunks(lanes) {
    sides = workshop.sides(batch)
    for lane, recipe in batch {
      plain = Triangle(workshop.lattice.point_at(recipe.vector) else panic("a vector is 0"))
      short = Int(sides.is_second_shorter[lane])
      expect [sides.legs[short], sides.legs[1 - short], sides.hypotenuse].map(s => text_of(s, lane))
        == [plain.short_leg, plain.long_leg, plain.hypotenuse].map(
          side => "{side.numerator}/{side.denominator}"
        )

      Element { p, q, .. } = workshop.lattice.element_at(recipe.vector) else panic("a vector is 0")
      enlargement = scaling.enlargement(workshop.lattice, recipe.vector)
      expect p.mul(p).add(q.mul(q)).mul_int(enlargement) == plain.hypotenuse.numerator
    }
  }
}

test "sums of two points have the plain version's sides" (sums: [(Times, Times); 10]) {
  scale = each(1, 60, 209_563_200)
  var (workshop, vectors) = workshop_for(210 * scale * scale, [(5, 2), (6, 1)])
  check_sides(edit workshop, sums.map(((m, n)) => m * vectors[0] + n * vectors[1]))
}

test "so do the multiples of a point of any area" (q: Moderate, gap: Moderate) {
  p = q + 2 * gap - 1
  if p.gcd(q) > 1 { return }
  var (workshop, vectors) = workshop_for(p * q * (p - q) * (p + q), [(p, q)])
  check_sides(edit workshop, [1, 2, 3, 4, 7].map(times => times * vectors[0]))
}

test "so do sides with thousands of digits" {
  var (workshop, vectors) = workshop_for(6, [(2, 1)])
  check_sides(edit workshop, [83 * vectors[0], 90 * vectors[0]])
}

// These are Pell numbers, whose legs differ by 1.
test "the shorter leg is known when the two are almost equal" {
  (p, q) = each((13_860, 5741), (33_461, 13_860))
  var (workshop, vectors) = workshop_for(p * q * (p - q) * (p + q), [(p, q)])
  check_sides(edit workshop, [vectors[0], 3 * vectors[0]])
}

// One such triangle has all of its batch compared exactly, so the others' shapes are tried too.
test "it's known for the rest of their batch as well" (others: [Times; 7]) {
  (area, p, q) =
    each((122_261_486_084_598, 195_025, 80_782), (43_869_141_307_765_893, 470_832, 195_025))
  var (workshop, vectors) = workshop_for(area, [(p, q)])
  expect workshop.is_second_leg_shorter(workshop.recipes(vectors)) is none
  check_sides(edit workshop, others.map(times => times * vectors[0]) + vectors)
}
