import ../curve { Area }
import ../samples { point_at }
import ./search { find_points }

fn hypotenuses(entries: [Entry]) -> List<Text> {
  entries.map(entry => "{entry.triangle.hypotenuse}")
}

fn gives(sum: Point?, entry: Entry) -> Bool {
  sum is some(point) and Triangle(point) == entry.triangle
}

// Their curves have from one to four independent points, and the last has a square factor.
const areas: List<Area> = [5, 6, 7, 34, 41, 210, 1254, 29_274, 600]

test "one point leads to its multiples" {
  entries = list_triangles(6, find_points(6, 3), 3)
  expect hypotenuses(entries) == ["5", "1201/70", "7776485/1319901", "2094350404801/241717895860"]
}

test "with no points there are no triangles" { expect list_triangles(6, [], 5).is_empty() }

test "every triangle that was found is listed, with as many more as were asked for" {
  area = each(areas)
  hits = find_points(area, 20_000)
  more = each(0, 1, 7)
  entries = list_triangles(area, hits, more)
  found = Set.of(hits.map(hit => "{Triangle(hit.point).hypotenuse}"))
  expect Set.of(hypotenuses(entries.filter(entry => entry.origin is :found(_, _)))) == found
  expect entries.size == found.size + more
  for i in 1..entries.size {
    expect entries[i - 1].triangle.is_simpler_than(entries[i].triangle)
  }
}

test "each triangle comes from the entries that it names" {
  area = each(areas)
  entries = list_triangles(area, find_points(area, 1000), 12)
  points = Map.of(entries, entry => (entry.id, entry.point))
  expect points.size == entries.size
  for entry in entries {
    match entry.origin {
      :found(numerator, denominator) =>
        expect entry.point.at.x.mul_int(denominator) == entry.point.at.z.mul_int(numerator)
      :tangent(id) => expect gives(points[id].add(points[id]), entry)
      :chord(a, b) => expect gives(points[a].add(points[b]), entry)
        or gives(points[a].add(points[b].reflected()), entry)
    }
  }
}

test "elaborate points lead back to the simplest triangles" {
  (p, q) = (point_at(34, -2, 48), point_at(34, -16, 120))
  p_q = p.add(q) else panic("p + q is none")
  first = p_q.add(p) else panic("2p + q is none")
  second = first.add(p_q) else panic("3p + 2q is none")
  hits = [first, second].map(point => Hit { numerator: 0, denominator: 1, point })
  expect hypotenuses(list_triangles(34, hits, 20))[..10]
    == hypotenuses(list_triangles(34, find_points(34, 100), 20))[..10]
}
