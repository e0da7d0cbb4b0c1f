import ./samples { Sample }
import ./triangle { Triangle }

const curve_34 = Curve(34)

// The sample's triangle may come from a point that's no element's, but its double's doesn't.
fn doubled(sample: Sample) -> Element {
  curve_34.element_of(sample.point().add(sample.point()) else panic("a double is none"))
}

fn turns_apart(a: F64, b: F64) -> F64 { (a - b - (a - b).round()).abs() }

test "an area is a square times a core" {
  expect Curve(600) == Curve { area: 600, core: 6, scale: 10 }
}

test "the four values of x of one triangle have the same pair" {
  expect Curve(6).pair_at(each(-3, -2, 12, 18), 1) == (2, 1)
  expect Curve(5).pair_at(-5, 9) == (5, 4)
}

test "a pair's point has its triangle" {
  curve = Curve(24)
  point = curve.point_of(curve.element(Integer.from_int(2), Integer.from_int(1)))
  expect "{Triangle(point).hypotenuse}" == "10"
}

test "adding points adds their angles, and their heights as squares" (
  first: Sample,
  second: Sample,
) {
  (a, b) = (doubled(first), doubled(second))
  sum = curve_34.element_of(curve_34.point_of(a).add(curve_34.point_of(b)) else return)
  expect turns_apart(sum.angle, a.angle + b.angle) < 1e-14
  expect sum.height.is_near(a.height + 2.0 * curve_34.inner(a, b) + b.height, 1e-11)
}

test "a height and an angle give the size of the hypotenuse" (sample: Sample) {
  a = doubled(sample)
  exact = logarithm(Triangle(curve_34.point_of(a)).hypotenuse.numerator)
  expect log_of_hypotenuse(a.height, a.angle).is_near(exact, 1e-14 * exact)
}
