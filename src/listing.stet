// Makes more triangles from those that the search found, and puts them all in order.
//
// Adding every point to every other would take time that grows with the square of their number. So
// each is only added to a few generators, from which all the others can be reached.
import ./curve { Point }
import ./fraction { Fraction }
import ./search { Hit }
import ./triangle { Triangle }

// A tangent or a chord names other entries by their ids.
pub type Origin = found(numerator: Int, denominator: Int) | tangent(Size) | chord(Size, Size)

pub data Entry { id: Size, origin: Origin, point: Point, triangle: Triangle }

// The triangles that have come up so far. Eight points give the same one, so it's known by its
// hypotenuse.
type Pool {
  seen: Set<Fraction> = Set(),
  reached: Set<Fraction> = Set(),  // those that a chord or a tangent has led to
  unlisted: Heap<Entry> = Heap(),
}

// Returns the triangle of each hit and `more` others, simplest first and with none twice. With no
// hits there's nothing to make them from, and the list is empty.
pub fn list_triangles(hits: [Hit], more: Size) -> List<Entry> {
  if hits.is_empty() { return [] }

  var pool = Pool {}
  var listed = List<Entry>()
  for hit in hits {
    origin = Origin.found(hit.numerator, hit.denominator)
    if pool.new_entry(hit.point, Triangle(hit.point), origin) is some(entry) { listed.push(entry) }
  }

  listed.sort_with(comes_before)

  var generators = List<Entry>(), combined = 0
  for _ in 0..more {
    while combined < listed.size {
      pool.combine(listed[combined], listed[..combined], edit generators)
      combined += 1
    }

    // A point off the x axis has endlessly many different multiples.
    listed.push(pool.unlisted.pop(comes_before) else panic("there are no more sums"))
  }

  listed.sort_with(comes_before)
  listed
}

fn comes_before(a: Entry, b: Entry) -> Bool { a.triangle.is_simpler_than(b.triangle) }

// An entry becomes a generator if the others haven't led to it. It also does if it's simpler than
// one of them, since it then leads to simple triangles that they would only reach by a detour.
fn Pool.combine(edit self, entry: Entry, earlier: [Entry], edit generators: List<Entry>) {
  is_generator = not @reached.has(entry.triangle.hypotenuse)
    or generators.any(generator => comes_before(entry, generator))
  if is_generator {
    generators.push(entry)
    @offer(entry.point.add(entry.point), :tangent(entry.id))
    for other in earlier { @offer_chords(entry, other) }
  } else {
    for other in generators { @offer_chords(entry, other) }
  }
}

// A point's mirror image has the same triangle, but leads to a different one.
fn Pool.offer_chords(edit self, a: Entry, b: Entry) {
  @offer(a.point.add(b.point), :chord(a.id, b.id))
  @offer(a.point.add(b.point.reflected()), :chord(a.id, b.id))
}

fn Pool.offer(edit self, sum: Point?, origin: Origin) {
  point = sum else return
  triangle = Triangle(point)
  @reached.add(triangle.hypotenuse)
  if @new_entry(point, triangle, origin) is some(entry) { @unlisted.push(entry, comes_before) }
}

// Returns none if the triangle has come up before.
fn Pool.new_entry(edit self, point: Point, triangle: Triangle, origin: Origin) -> Entry? {
  if not @seen.add(triangle.hypotenuse) { return none }
  Entry { id: @seen.size, origin, point, triangle }
}
