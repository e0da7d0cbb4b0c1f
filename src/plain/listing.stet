// The plain version of ../listing.stet, which the tests compare that with.
//
// Makes more triangles from those that the search found, and puts them all in order.
//
// Adding every point to every other would take time that grows with the square of their number. So
// each is only added to a few generators, from which all the others can be reached.
import ../curve { Area, Point }
import ../fraction { Fraction }
import ./search { Hit, are_for_area }
import ../triangle { Triangle, is_simpler }

// A tangent or a chord names other entries by their ids.
pub type Origin = found(numerator: Int, denominator: Int) | tangent(Size) | chord(Size, Size)

pub data Entry { id: Size, origin: Origin, point: Point, triangle: Triangle }

// The triangles that have come up so far. Eight points give the same one, so it's known by its
// hypotenuse.
type Pool {
  area: Area,
  seen: Set<Fraction> = Set(),
  reached: Set<Fraction> = Set(),  // those that a chord or a tangent has led to
  unlisted: Heap<Entry> = Heap(),
}
  claim have_area(@unlisted.items(), @area)

pub spec fn have_area(entries: [Entry], area: Int) -> Bool {
  every entry in entries { entry.triangle.area == area and entry.point.area == area }
}

pub spec fn are_in_order(entries: [Entry]) -> Bool {
  every i in 1..entries.size { not is_simpler(entries[i].triangle, entries[i - 1].triangle) }
}

// Returns the triangle of each hit and `more` others, simplest first and with none twice. With no
// hits there's nothing to make them from, and the list is empty.
pub fn list_triangles(area: Area, hits: [Hit], more: Size) -> List<Entry> {
  proved require are_for_area(hits, area)
  claim have_area(result, area)
  claim are_in_order(result)

  if hits.is_empty() { return [] }

  var pool = Pool { area }
  var listed = List<Entry>()
  for hit in hits {
    invariant pool.area == area and have_area(listed, area)

    origin = Origin.found(hit.numerator, hit.denominator)
    if pool.new_entry(hit.point, Triangle(hit.point), origin) is some(entry) { listed.push(entry) }
  }

  listed.sort_with(comes_before)

  var generators = List<Entry>(), combined = 0
  for _ in 0..more {
    invariant pool.area == area and have_area(listed, area) and have_area(generators, area)

    while combined < listed.size {
      pool.combine(listed[combined], listed[..combined], edit generators)
      combined += 1
    }

    // A point off the x axis has endlessly many different multiples.
    listed.push(pool.unlisted.pop(comes_before) else panic("there are no more sums"))
  }

  listed.sort_with(comes_before)
  listed
}

fn comes_before(a: Entry, b: Entry) -> Bool { a.triangle.is_simpler_than(b.triangle) }

// An entry becomes a generator if the others haven't led to it. It also does if it's simpler than
// one of them, since it then leads to simple triangles that they would only reach by a detour.
fn Pool.combine(edit self, entry: Entry, earlier: [Entry], edit generators: List<Entry>) {
  proved require have_area([entry], @area) and have_area(generators, @area)
  claim have_area(generators, @area)

  is_generator = not @reached.has(entry.triangle.hypotenuse)
    or generators.any(generator => comes_before(entry, generator))
  if is_generator {
    generators.push(entry)
    @offer(entry.point.add(entry.point), :tangent(entry.id))
    for other in earlier { @offer_chords(entry, other) }
  } else {
    for other in generators { @offer_chords(entry, other) }
  }
}

// A point's mirror image has the same triangle, but leads to a different one.
fn Pool.offer_chords(edit self, a: Entry, b: Entry) {
  proved require a.point.area == @area

  @offer(a.point.add(b.point), :chord(a.id, b.id))
  @offer(a.point.add(b.point.reflected()), :chord(a.id, b.id))
}

fn Pool.offer(edit self, sum: Point?, origin: Origin) {
  proved require if sum is some(point) { point.area == @area }

  point = sum else return
  triangle = Triangle(point)
  @reached.add(triangle.hypotenuse)
  if @new_entry(point, triangle, origin) is some(entry) { @unlisted.push(entry, comes_before) }
}

// Returns none if the triangle has come up before.
fn Pool.new_entry(edit self, point: Point, triangle: Triangle, origin: Origin) -> Entry? {
  if not @seen.add(triangle.hypotenuse) { return none }
  Entry { id: @seen.size, origin, point, triangle }
}
