import ./curve { Point }
import ./element { logarithm }
import ./samples { Draft, point_at }
import ./search { Hit }
import ./triangle { Triangle }

fn sum(a: Point, b: Point) -> Point { a.add(b) else panic("a sum is none") }

// Five triangles of area 34, simplest first. The first line names two later triangles.
fn true_list() -> List<(Source, Triangle)> {
  (p, q) = (point_at(34, -2, 48), point_at(34, -16, 120))
  [
    (:chord(1, 2), Triangle(p)),
    (:found(Hit { numerator: -16, denominator: 1 }), Triangle(q)),
    (:chord(0, 1), Triangle(sum(p, q.reflected()))),
    (:chord(0, 1), Triangle(sum(p, q))),
    (:tangent(0), Triangle(sum(p, p))),
  ]
}

fn size_of(triangle: Triangle) -> F64 { logarithm(triangle.hypotenuse.numerator) }

fn audit_all(list: [(Source, Triangle)], area: Area = 34) {
  var audit = Audit(area)
  for batch in list.chunks(3) {
    drafts = batch.map(entry => Draft.of(entry.1))
    sizes = batch.map(entry => size_of(entry.1))
    audit.admit(batch.map(entry => entry.0), sizes, drafts.map(draft => draft.written()))
  }

  audit.finish()
}

test "a true list passes, but not for another area" {
  expect audit_all(true_list()) succeeds
  expect audit_all(true_list(), 35) fails :wrong_sides
}

test "a triangle can't come twice, or after a more elaborate one" {
  list = true_list()
  expect audit_all(list + [list[each(0..5)]]) fails :out_of_order
}

test "a line that names the wrong x, tangent or chord is caught" {
  var list = true_list()
  list[each(0..5)].0 = each(
    Source.found(Hit { numerator: -15, denominator: 1 }),
    :tangent(1),
    :tangent(5),
    :chord(0, 0),
    :chord(1, 4),
    :chord(1, 5),
  )
  expect audit_all(list) fails :wrong_source
}

test "so is one that names another triangle's x" {
  var list = true_list()
  list[each(0, 2, 3, 4)].0 = list[1].0
  expect audit_all(list) fails :wrong_source
}

test "a hypotenuse that's twice its expected size is caught, anywhere in a batch" {
  list = true_list()
  drafts = list.map(entry => Draft.of(entry.1))
  var audit = Audit(34), sizes = list.map(entry => size_of(entry.1))
  sizes[each(0..5)] -= F64(2.0).ln()
  expect audit.admit(
    list.map(entry => entry.0),
    sizes,
    drafts.map(draft => draft.written()),
  ) fails :wrong_size
}
