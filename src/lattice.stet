// Names each sum of some points by how many times it has each of a few independent ones.
//
// A chord or a tangent is then one addition of Ints, and a few floats tell how elaborate its
// triangle is before any long arithmetic is done.
import ./curve { Point }
import ./element { Curve, Element }

// Heights are right to about 10⁻¹³, and an independent point is more than 10⁻³ from the others.
const tolerance = 0.000_001

// The coordinates are the signed digits of this number, in a base that's a power of two. So vectors
// add as Ints do, and v and −v have the same triangle.
pub type Vector = Int

pub type Lattice {
  pub readonly curve: Curve,
  pub readonly generators: List<Element>,
  products: List<List<F64>>,  // the generators' inner products
  digit_bits: Size,
  ones: Vector,  // the sum of the generators
}

// Returns the lattice that the elements generate, and each one's vector. It's quickest if the
// simplest come first.
pub fn span(curve: Curve, elements: [Element]) -> (Lattice, List<Vector>) {
  claim result.1.size == elements.size

  var lattice = Lattice(curve, []), vectors = List<Vector>()
  while vectors.size < elements.size {
    next = elements[vectors.size]
    (coordinates, distance) = lattice.project(next)
    if distance < tolerance and coordinates.all(c => offset(c) < tolerance) {
      vectors.push(lattice.nearest_vector(coordinates))
    } else {
      lattice = lattice.refined(next, coordinates, distance).shortened()
      vectors.clear()
    }
  }

  (lattice, vectors)
}

fn offset(coordinate: F64) -> F64 { (coordinate - coordinate.round()).abs() }

fn Lattice.new(curve: Curve, take generators: List<Element>) -> Lattice {
  var products = List<List<F64>>()
  for i, generator in generators {
    products.push(generators[..i].map(other => curve.inner(generator, other)) + [generator.height])
    for j in 0..i { products[j].push(products[i][j]) }
  }

  digit_bits = 63 / max(generators.size, 1)
  var ones = 0
  for i in 0..generators.size { ones += 1 << (digit_bits * i) }
  Lattice { curve, generators, products, digit_bits, ones }
}

// Returns the coordinates of the element's shadow on the generators' span, and the height of what's
// left over.
fn Lattice.project(self, next: Element) -> (List<F64>, F64) {
  wanted = @generators.map(generator => @curve.inner(next, generator))

  // This is Gauss and Jordan's elimination.
  var rows = copy @products, coordinates = copy wanted
  for i in 0..rows.size {
    for j in 0..rows.size {
      if j == i { continue }
      times = rows[j][i] / rows[i][i]
      for k in 0..rows.size { rows[j][k] -= times * rows[i][k] }
      coordinates[j] -= times * coordinates[i]
    }
  }

  var distance = next.height
  for i in 0..rows.size {
    coordinates[i] /= rows[i][i]
    distance -= coordinates[i] * wanted[i]
  }

  (coordinates, distance)
}

// Takes in an element that isn't in the lattice. If it's a fractional sum of the generators, it
// replaces one of them, which at least halves the size of a cell.
fn Lattice.refined(self, next: Element, coordinates: [F64], distance: F64) -> Lattice {
  var generators = copy @generators
  rest = @plus(next, -@nearest_vector(coordinates))
  if distance >= tolerance {
    generators.push(rest)
  } else {
    generators[coordinates.find_max_by(c => offset(c)) else panic("a point has no height")] = rest
  }

  Lattice(@curve, generators)
}

// Returns the same lattice, with no generator that another could make much lower.
fn Lattice.shortened(take self) -> Lattice {
  for i, row in @products {
    for j, product in row {
      times = product / @products[j][j]
      if j != i and times.abs() > 0.6 {
        var generators = copy @generators
        generators[i] = @plus(generators[i], -Int(times.round()) * (1 << (@digit_bits * j)))
        return Lattice(@curve, generators).shortened()
      }
    }
  }

  self
}

fn Lattice.plus(self, start: Element, vector: Vector) -> Element {
  other = @point_at(vector) else return start
  @curve.element_of(@curve.point_of(start).add(other) else panic("a new point is in the lattice"))
}

fn Lattice.nearest_vector(self, coordinates: [F64]) -> Vector {
  var vector = 0
  for i, coordinate in coordinates {
    vector += @with_room(Int(coordinate.round())) * (1 << (@digit_bits * i))
  }

  vector
}

// A coordinate needs room to be added to another. With seven generators, which is the most that any
// area is known to have, a list would need some 10¹² triangles to run out of it.
inline fn Lattice.with_room(self, coordinate: Int) -> Int {
  if coordinate.abs() >= 1 << (@digit_bits - 2) { panic("a coordinate is too large") }
  coordinate
}

// Returns the first coordinate, and a vector of the others.
pub inline fn Lattice.first_and_rest(self, vector: Vector) -> (Int, Vector) {
  spare_bits = 64 - @digit_bits
  first = (vector <<% spare_bits) >> spare_bits
  (first, (vector - first) >> @digit_bits)
}

// Returns the vector of zeros and ones whose coordinates are odd where this one's are.
pub fn Lattice.parity(self, vector: Vector) -> Vector {
  // Adding this makes every digit positive, so that none borrows from the next.
  (vector + (@ones << (@digit_bits - 2))) & @ones
}

// Returns the logarithm of the element's p² + q², to about 14 digits.
pub fn Lattice.log_of_hypotenuse(self, vector: Vector) -> F64 {
  var height = 0.0, rest = vector
  for i, generator in @generators {
    var later = rest, sum = 0.0
    for product in @products[i][i..] {
      (coordinate, after) = @first_and_rest(later)
      sum += F64(coordinate) * product
      later = after
    }

    (coordinate, after) = @first_and_rest(rest)
    own = F64(@with_room(coordinate))
    height += own * (2.0 * sum - own * generator.height)
    rest = after
  }

  element.log_of_hypotenuse(height, @angle(vector))
}

pub fn Lattice.angle(self, vector: Vector) -> F64 {
  var angle = 0.0, rest = vector
  for generator in @generators {
    (coordinate, after) = @first_and_rest(rest)
    angle += F64(coordinate) * generator.angle
    rest = after
  }

  angle
}

pub fn Lattice.element_at(self, vector: Vector) -> Element? {
  @curve.element_of(try @point_at(vector))
}

// Returns the exact point, or none for the vector 0. This is slow, since it reduces every sum.
pub fn Lattice.point_at(self, vector: Vector) -> Point? {
  var sum: Point? = none, rest = vector
  for generator in @generators {
    (coordinate, after) = @first_and_rest(rest)
    if coordinate != 0 {
      sum = sum_of(sum, multiple(@curve.point_of(generator), coordinate))
    }

    rest = after
  }

  sum
}

// Doubles and adds, from the highest bit down.
fn multiple(point: Point, times: Int) -> Point? {
  step = if times < 0 { point.reflected() } else { copy point }
  var sum: Point? = none
  for bit in reverse 0..times.abs().bit_width() {
    sum = sum_of(sum, sum)
    if (times.abs() >> bit) % 2 == 1 { sum = sum_of(sum, step) }
  }

  sum
}

// None is the point at infinity.
fn sum_of(a: Point?, b: Point?) -> Point? {
  first = a else return b
  second = b else return a
  first.add(second)
}
