// Chooses more triangles to make from those that the search found, and puts them all in order.
//
// Adding every point to every other would take time that grows with the square of their number. So
// each is only added to a few generators, from which all the others can be reached. It's all done
// with vectors and estimated sizes, and the sides are left for the report to ask for.
import big { Integer }
import ./curve { Area }
import ./decimals { lanes }
import ./element { Curve }
import ./lattice { Lattice, Vector, span }
import ./search { Hit }
import ./sides { Workshop }
import ./triangle { Triangle }
import ./vector_set { VectorSet }

// Sizes that differ by less than this share are compared exactly. It's a hundred times their error.
const doubt = 0.000_000_000_01

// An entry's id is its place in the list of entries.
pub type Id = u32

pub type Origin = found(hit: u32) | tangent(Id) | chord(Id, Id)

// The size is close to the logarithm of the hypotenuse's numerator.
pub data Entry { vector: Vector, size: F64, origin: Origin }

// `order` has the ids, simplest first.
pub data Listing { entries: List<Entry>, order: List<Id>, workshop: Workshop }

// The triangles that have come up so far, each known by the positive one of its two vectors.
type Pool {
  workshop: Workshop,
  found: VectorSet = VectorSet(),
  reached: VectorSet = VectorSet(),  // those that a chord or a tangent has led to
  generators: List<Id> = [],
  most_elaborate: Id = 0,  // of the generators, which always begin with the first entry
  listed: List<Entry> = [],
  unmeasured: List<Entry> = [],
  unlisted: Heap<Entry> = Heap(),
}

// Lists the triangle of each hit and `more` others, with none twice. With no hits there's nothing
// to make them from, and it returns none.
pub fn list_triangles(area: Area, hits: [Hit], more: Size) -> Listing? {
  if hits.is_empty() { return none }

  var pool = Pool(area, hits), combined = 0
  for _ in 0..more {
    while combined < pool.listed.size {
      pool.combine(Id(combined))
      combined += 1
    }

    pool.list_simplest()
  }

  Pool { workshop, listed, .. } = take pool
  var order = List.filled_by(listed.size, id => Id(id))
  order.sort_with((a, b) => comes_before(workshop.lattice, listed[a], listed[b]))
  Listing { entries: listed, order, workshop }
}

// Starts with the first hit of each triangle.
fn Pool.new(area: Area, hits: [Hit]) -> Pool {
  curve = Curve(area)
  var firsts =
    List.filled_by(hits.size, i => (curve.pair_at(hits[i].numerator, hits[i].denominator), u32(i)))
  firsts.sort()
  firsts.dedup_by(first => first.0)

  elements = firsts.map((((p, q), _)) => curve.element(Integer.from_i128(p), Integer.from_i128(q)))
  (spanned, vectors) = span(curve, elements)
  var pool = Pool { workshop: Workshop(spanned) }
  for i, vector in vectors {
    if not pool.found.add(vector.abs()) { panic("two triangles have the same vector") }
    pool.unmeasured.push(Entry { vector: vector.abs(), size: 0.0, origin: :found(firsts[i].1) })
  }

  for _ in vectors { pool.list_simplest() }
  pool
}

inline fn comes_before(lattice: Lattice, a: Entry, b: Entry) -> Bool {
  if (a.size - b.size).abs() > doubt * a.size { return a.size < b.size }
  a.vector != b.vector
    and triangle_at(lattice, a.vector).is_simpler_than(triangle_at(lattice, b.vector))
}

fn triangle_at(lattice: Lattice, vector: Vector) -> Triangle {
  Triangle(lattice.point_at(vector) else panic("a triangle's vector is 0"))
}

// An entry becomes a generator if the others haven't led to it. It also does if it's simpler than
// one of them, since it then leads to simple triangles that they would only reach by a detour.
fn Pool.combine(edit self, id: Id) {
  entry = @listed[id]
  is_generator = (entry.origin is :found(_) and not @reached.has(entry.vector))
    or comes_before(@workshop.lattice, entry, @listed[@most_elaborate])
  if is_generator {
    @generators.push(id)
    if comes_before(@workshop.lattice, @listed[@most_elaborate], entry) { @most_elaborate = id }

    @offer(2 * entry.vector, :tangent(id))
    for other in 0..id { @offer_chords(id, Id(other)) }
  } else {
    for i in 0..@generators.size { @offer_chords(id, @generators[i]) }
  }
}

// A point's mirror image has the same triangle, but leads to a different one.
inline fn Pool.offer_chords(edit self, a: Id, b: Id) {
  @offer(@listed[a].vector + @listed[b].vector, :chord(a, b))
  @offer((@listed[a].vector - @listed[b].vector).abs(), :chord(a, b))
}

inline fn Pool.offer(edit self, vector: Vector, origin: Origin) {
  if @reached.add(vector) and not @found.has(vector) {
    @unmeasured.push(Entry { vector, size: 0.0, origin })
  }
}

fn Pool.list_simplest(edit self) {
  @measure()
  for entry in @unmeasured {
    @unlisted.push(entry, (a, b) => comes_before(@workshop.lattice, a, b))
  }

  @unmeasured.clear()

  // A point off the x axis has endlessly many different multiples.
  simplest = @unlisted.pop((a, b) => comes_before(@workshop.lattice, a, b))
  @listed.push(simplest else panic("there are no more sums"))
}

fn Pool.measure(edit self) {
  for edit entry in @unmeasured {
    entry.size = @workshop.lattice.log_of_hypotenuse(entry.vector)
  }

  if @workshop.lattice.curve.scale == 1 { return }

  // How much of the scale cancels can't be estimated.
  recipes = @workshop.recipes(@unmeasured.map(entry => entry.vector))
  for first in 0..recipes.size by lanes {
    batch = recipes[first..].first_items(lanes)
    factors = @workshop.enlargements(batch)
    for lane in 0..batch.size { @unmeasured[first + lane].size += factors[lane].ln() }
  }
}
