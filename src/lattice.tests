import big { Integer }
import ./curve { Area }
import ./element { logarithm }
import ./search { find_points }
import ./triangle { Triangle }

type Times = Int where -3 <= it <= 3

fn found_elements(area: Area, limit: Int) -> List<Element> {
  curve = Curve(area)
  Set.of(find_points(area, limit).map(hit => curve.pair_at(hit.numerator, hit.denominator)))
    .keys()
    .map(((p, q)) => curve.element(Integer.from_i128(p), Integer.from_i128(q)))
}

fn Lattice.vector_of(self, coordinates: [Times]) -> Vector {
  @nearest_vector(coordinates[..@generators.size].map(c => F64(c)))
}

test "there's a generator for each independent point, and each vector leads back to its element" {
  (area, rank) = each((6, 1), (600, 1), (34, 2), (1254, 3), (29_274, 4), (48_272_239, 5))
  elements = found_elements(area, 100_000_000_000)
  (lattice, vectors) = span(Curve(area), elements)
  expect lattice.generators.size == rank
  for i, vector in vectors { expect lattice.element_at(vector) == elements[i] }
}

test "elaborate points can come in any order" (sums: [[Times; 2]; 4]) {
  whole = span(Curve(34), found_elements(34, 100)).0
  elements = sums.filter_map(sum => whole.element_at(whole.vector_of(sum)))
  (lattice, vectors) = span(Curve(34), elements)
  expect lattice.generators.size <= 2
  for i, vector in vectors { expect lattice.element_at(vector) == elements[i] }
}

test "a hypotenuse's size is estimated to 13 digits" (coordinates: [Times; 4]) {
  area = each(5, 101, 34, 1254, 29_274)
  lattice =
    span(Curve(area), found_elements(area, if area == 101 { 4_000_000_000 } else { 100_000 })).0
  vector = lattice.vector_of(coordinates)
  exact = logarithm(Triangle(lattice.point_at(vector) else return).hypotenuse.numerator)
  expect lattice.log_of_hypotenuse(vector).is_near(exact, 1e-13 * exact)
}

test "the parity has each coordinate's remainder by 2" (coordinates: [Times; 4]) {
  lattice = span(Curve(29_274), found_elements(29_274, 30_000)).0
  expect lattice.parity(lattice.vector_of(coordinates))
    == lattice.vector_of(coordinates.map(c => Times(c.floor_mod(2))))
}
