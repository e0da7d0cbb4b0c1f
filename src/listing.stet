// Chooses more triangles to make from those that the search found, and puts them all in order.
//
// Adding every point to every other would take time that grows with the square of their number. So
// each is only added to a few generators, from which all the others can be reached. It's all done
// with vectors and estimated sizes, and the sides are left until they're printed.
import big { Integer }
import ./curve { Area }
import ./element { Curve }
import ./lattice { Lattice, Vector, span }
import ./rules { Source, has_shape, have_one_triangle }
import ./scaling { Scaling }
import ./search { Hit }
import ./sides { Workshop }
import ./vector_set { VectorSet }

// Sizes that differ by less than this share are compared exactly. It's a hundred times their error.
const doubt = 0.000_000_000_01

// An entry's id is its place in the list of entries.
pub type Id = u32

pub type Origin = found(hit: u32) | tangent(Id) | chord(Id, Id)

// The size is close to the logarithm of the hypotenuse's numerator.
pub data Entry { vector: Vector, size: F64, origin: Origin }

// `order` has the ids, simplest first.
pub data Listing { entries: List<Entry>, order: List<Id>, lattice: Lattice }

// The triangles that have come up so far, each known by the positive one of its two vectors.
type Pool {
  lattice: Lattice,
  scaling: Scaling,
  found: VectorSet = VectorSet(),
  reached: VectorSet = VectorSet(),  // those that a chord or a tangent has led to
  generators: List<Id> = [],
  most_elaborate: Id = 0,  // of the generators, which always begin with the first entry
  listed: List<Entry> = [],
  unmeasured: List<Entry> = [],
  unlisted: Heap<Entry> = Heap(),
}

// Lists the triangle of each hit and `more` others, with none twice. With no hits there's nothing
// to make them from, and it returns none.
pub fn list_triangles(area: Area, hits: [Hit], more: Size) -> Listing? {
  claim (result is none) == hits.is_empty()
  claim if result is some(listing) { listing.has_all(hits, area) }

  if hits.is_empty() { return none }

  var pool = Pool(area, hits), combined = 0
  for _ in 0..more {
    while combined < pool.listed.size {
      pool.combine(Id(combined))
      combined += 1
    }

    pool.list_simplest()
  }

  Pool { lattice, listed, .. } = take pool
  var order = List.filled_by(listed.size, id => Id(id))
  order.sort_with((a, b) => comes_before(lattice, listed[a], listed[b]))

  Listing { entries: listed, order, lattice }
}

// Returns what each triangle's first line says of it, in the list's order.
pub fn Listing.sources(self, hits: [Hit], area: Area) -> List<Source> {
  proved require @has_all(hits, area)
  claim every hit in hits {
    any source in result { source.stands_for(hit, area) }
  }

  var places = List<Id>.filled(@order.size, 0)
  for index, id in @order { places[id] = Id(index) }
  @order.map(id => source_of(@entries[id].origin, hits, places))
}

// `places` has each entry's place in the printed list, by its id.
fn source_of(origin: Origin, hits: [Hit], places: [Id]) -> Source {
  match origin {
    :found(at) => :found(hits[at])
    :tangent(id) => :tangent(places[id])
    :chord(a, b) => :chord(min(places[a], places[b]), max(places[a], places[b]))
  }
}

// Each hit's triangle has an entry, and that has a place in the order.
pub spec fn Listing.has_all(self, hits: [Hit], area: Int) -> Bool {
  stand_for_all(@entries, hits, area) and every at in 0..@entries.size {
    any id in @order { id == at }
  }
}

pub spec fn stand_for_all(entries: [Entry], hits: [Hit], area: Int) -> Bool {
  every hit in hits {
    any entry in entries { entry.origin.stands_for(hit, hits, area) }
  }
}

pub spec fn Origin.stands_for(self, hit: Hit, hits: [Hit], area: Int) -> Bool {
  self is :found(at) and at < hits.size and have_one_triangle(hit, hits[at], area)
}

// Returns each triangle's p and q, and the place of its first hit.
fn first_hits(curve: Curve, hits: [Hit]) -> List<((i128, i128), u32)> {
  claim every hit in hits {
    any first in result { Origin.found(first.1).stands_for(hit, hits, curve.area) }
  }

  var firsts =
    List.filled_by(hits.size, i => (curve.pair_at(hits[i].numerator, hits[i].denominator), u32(i)))
  spec all = firsts
  prove every i, hit in hits { all[i].1 == i and has_shape(hit, all[i].0, curve.area) }
  firsts.sort()
  firsts.dedup_by(first => first.0)
  prove every first in firsts {
    first.1 < hits.size and has_shape(hits[first.1], first.0, curve.area)
  }

  prove every each in all {
    any first in firsts { first.0 == each.0 }
  }

  firsts
}

// Starts with the first hit of each triangle.
fn Pool.new(area: Area, hits: [Hit]) -> Pool {
  claim stand_for_all(result.listed, hits, area)

  curve = Curve(area)
  firsts = first_hits(curve, hits)
  elements = firsts.map((((p, q), _)) => curve.element(Integer.from_i128(p), Integer.from_i128(q)))
  (spanned, vectors) = span(curve, elements)
  var pool = Pool { scaling: Scaling(spanned), lattice: spanned }
  for i, vector in vectors {
    invariant pool.unmeasured.size == i, pool.unlisted.items().size == 0
    invariant every j in 0..i { pool.unmeasured[j].origin == :found(firsts[j].1) }

    if not pool.found.add(vector.abs()) { panic("two triangles have the same vector") }
    pool.unmeasured.push(Entry { vector: vector.abs(), size: 0.0, origin: :found(firsts[i].1) })
  }

  for done in 0..vectors.size {
    invariant pool.waiting() == vectors.size - done
    invariant every first in firsts { pool.holds(:found(first.1)) }

    pool.list_simplest()
  }

  pool
}

spec fn Pool.waiting(self) -> Int { @unmeasured.size + @unlisted.items().size }

spec fn Pool.holds(self, origin: Origin) -> Bool {
  has_origin(@listed, origin)
    or has_origin(@unmeasured, origin)
    or has_origin(@unlisted.items(), origin)
}

spec fn has_origin(entries: [Entry], origin: Origin) -> Bool {
  any entry in entries { entry.origin == origin }
}

inline fn comes_before(lattice: Lattice, a: Entry, b: Entry) -> Bool {
  if (a.size - b.size).abs() > doubt * a.size { return a.size < b.size }
  a.vector != b.vector and is_exactly_simpler(lattice, a.vector, b.vector)
}

// Far down a list these have millions of digits, which the slow arithmetic would take minutes over.
fn is_exactly_simpler(lattice: Lattice, a: Vector, b: Vector) -> Bool {
  var workshop = Workshop(lattice)
  workshop.is_simpler(a, b)
}

// An entry becomes a generator if the others haven't led to it. It also does if it's simpler than
// one of them, since it then leads to simple triangles that they would only reach by a detour.
fn Pool.combine(edit self, id: Id) {
  entry = @listed[id]
  is_generator = (entry.origin is :found(_) and not @reached.has(entry.vector))
    or comes_before(@lattice, entry, @listed[@most_elaborate])
  if is_generator {
    @generators.push(id)
    if comes_before(@lattice, @listed[@most_elaborate], entry) { @most_elaborate = id }

    @offer(2 * entry.vector, :tangent(id))
    for other in 0..id { @offer_chords(id, Id(other)) }
  } else {
    for i in 0..@generators.size { @offer_chords(id, @generators[i]) }
  }
}

// A point's mirror image has the same triangle, but leads to a different one.
inline fn Pool.offer_chords(edit self, a: Id, b: Id) {
  @offer(@listed[a].vector + @listed[b].vector, :chord(a, b))
  @offer((@listed[a].vector - @listed[b].vector).abs(), :chord(a, b))
}

inline fn Pool.offer(edit self, vector: Vector, origin: Origin) {
  if @reached.add(vector) and not @found.has(vector) {
    @unmeasured.push(Entry { vector, size: 0.0, origin })
  }
}

fn Pool.list_simplest(edit self) {
  claim @waiting() == (old self).waiting() - 1, (old @listed).is_prefix_of(@listed)
  claim every origin: Origin {
    if (old self).holds(origin) { @holds(origin) }
  }

  @measure()
  for at, entry in @unmeasured {
    invariant is_permutation(@unlisted.items(), (old @unlisted).items() + @unmeasured[..at])

    @unlisted.push(entry, (a, b) => comes_before(@lattice, a, b))
  }

  @unmeasured.clear()

  // A point off the x axis has endlessly many different multiples.
  simplest = @unlisted.pop((a, b) => comes_before(@lattice, a, b))
  @listed.push(simplest else panic("there are no more sums"))
}

fn Pool.measure(edit self) {
  claim @unmeasured.size == old @unmeasured.size
  claim every at, entry in old @unmeasured { @unmeasured[at].origin == entry.origin }

  for edit entry in @unmeasured {
    entry.size = @lattice.log_of_hypotenuse(entry.vector)
    if @lattice.curve.scale > 1 {
      entry.size += F64(@scaling.enlargement(@lattice, entry.vector)).ln()
    }
  }
}
