// The plain version of ../report.stet and ../cut.stet, which the tests compare a printed list with.
import io
import ../curve { Area }
import ./listing { Entry, Origin }
import ./search { Limit }

// Passes the report to `add` a triangle at a time, since the whole of it can be very long.
pub fn write(
  area: Area,
  limit: Limit,
  digits: Int?,
  entries: [Entry],
  add: fn([u8]) fails io.Error,
) {
  add("Right triangles of area {area} come from points on {equation(area)}.\n")
  add("Searched every x whose numerator and denominator are within {limit.with_commas()}.\n")
  add(summary(entries))

  var numbers = Map<Size, Int>(), left_out = 0
  for index, entry in entries { numbers[entry.id] = index + 1 }
  for index, entry in entries {
    length = "{entry.triangle.hypotenuse.numerator}".size
    if length > (digits else length) and entry.origin is not :found(_, _) {
      left_out += 1
      continue
    }

    add("\n#{index + 1}, {describe(entry.origin, numbers)}\n")
    add("  leg         {entry.triangle.short_leg}\n")
    add("  leg         {entry.triangle.long_leg}\n")
    add("  hypotenuse  {entry.triangle.hypotenuse}\n")
  }

  if left_out > 0 and digits is some(most) {
    triangles = if left_out == 1 { "triangle" } else { "triangles" }
    unit = if most == 1 { "digit" } else { "digits" }
    add("\nLeft out {left_out} {triangles} with more than {most} {unit}.\n")
  }
}

fn equation(area: Area) -> Text {
  if area == 1 { "y^2 = x^3 - x" } else { "y^2 = x^3 - {i128(area) * area}x" }
}

fn summary(entries: [Entry]) -> Text {
  if entries.is_empty() {
    return "Found no triangle within this limit.\n"
      + "That doesn't prove that there is none: this search can't see beyond its limit.\n"
  }

  found = entries.count(entry => entry.origin is :found(_, _))
  made = entries.size - found
  rest = if made == 0 { "" } else { ", and made {made} more by chords and tangents" }
  "Found {found.with_noun("triangle", "triangles")}{rest}.\n"
}

// `numbers` has the number that each entry is printed with, by its id.
fn describe(origin: Origin, numbers: Map<Size, Int>) -> Text {
  match origin {
    :found(numerator, 1) => "found at x = {numerator}"
    :found(numerator, denominator) => "found at x = {numerator}/{denominator}"
    :tangent(id) => "from the tangent at #{numbers[id]}"
    :chord(a, b) => {
      (first, second) = (min(numbers[a], numbers[b]), max(numbers[a], numbers[b]))
      "from a chord through #{first} and #{second}"
    }
  }
}
