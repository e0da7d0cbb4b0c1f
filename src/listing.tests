import ./search { find_points }
import ./triangle { Triangle }

// Their curves have from one to four independent points, and the last has a square factor.
const areas: List<Area> = [5, 6, 7, 34, 41, 210, 1254, 29_274, 600]

fn listing_for(area: Area, limit: Int, more: Size) -> Listing {
  list_triangles(area, find_points(area, limit), more) else panic("nothing was found")
}

fn triangle_at(lattice: Lattice, vector: Vector) -> Triangle {
  Triangle(lattice.point_at(vector) else panic("a triangle's vector is 0"))
}

test "with no points there are no triangles" { expect list_triangles(6, [], 5) is none }

test "the triangles have the area that was asked for, and come simplest first" {
  area = each(areas)
  listing = listing_for(area, 20_000, 15)
  triangles = listing.order.map(id => triangle_at(listing.lattice, listing.entries[id].vector))
  for i in 1..triangles.size {
    expect triangles[i].area == area and triangles[i - 1].is_simpler_than(triangles[i])
  }
}

test "sizes that are too close to call are settled exactly" {
  listing = listing_for(34, 100, 6)
  for i, first in listing.order {
    for j, second in listing.order {
      a = Entry { ..listing.entries[first], size: 9.0 }
      b = Entry { ..listing.entries[second], size: 9.0 - 1e-12 }
      expect comes_before(listing.lattice, a, b) == (i < j)
    }
  }
}

test "so are any two, whatever their lengths and the area's square factor" {
  listing = listing_for(each(areas), 20_000, 6)
  vectors = listing.order.map(id => listing.entries[id].vector).first_items(8)
  for i, a in vectors {
    for j, b in vectors { expect is_exactly_simpler(listing.lattice, a, b) == (i < j) }
  }
}

test "elaborate points lead back to the simplest triangles" {
  simple = listing_for(34, 100, 20)
  hits = find_points(34, 1_000_000_000_000).filter(hit => hit.numerator.abs() > 1_000_000)
  elaborate = list_triangles(34, hits, 20) else panic("nothing was found")
  for i in 0..10 {
    expect triangle_at(simple.lattice, simple.entries[simple.order[i]].vector)
      == triangle_at(elaborate.lattice, elaborate.entries[elaborate.order[i]].vector)
  }
}
