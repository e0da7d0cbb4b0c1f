// Points for the other tests to use.
import big { Integer }
import ./curve { Area, Coordinates, Point }

pub fn point_at(area: Area, x: Int, y: Int, z: Int = 1) -> Point {
  at = Coordinates { x: Integer.from_int(x), y: Integer.from_int(y), z: Integer.from_int(z) }
  Point.checked(area, at) else panic("the test's point isn't on the curve")
}

// A sum of multiples of two points for the area 34. They're independent, so no such sum is none.
pub data Sample {
  first: Int where 1 <= it <= 4,
  second: Int where -4 <= it <= 4,
  is_reflected: Bool,
}

pub fn Sample.point(self) -> Point {
  p = point_at(34, -2, 48)
  q = point_at(34, -16, if @second < 0 { -120 } else { 120 })
  var sum = copy p
  for _ in 1..@first { sum = sum.add(p) else panic("a multiple is none") }
  for _ in 0..@second.abs() { sum = sum.add(q) else panic("a sum is none") }
  if @is_reflected { sum.reflected() } else { sum }
}
