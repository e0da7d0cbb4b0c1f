// The words of a list.
import ./curve { Area }
import ./cut { MaxDigits }
import ./numeral { spells_its_value }
import ./output { text_of_ratio }
import ./rules { Printed, Ratio, Source, count_shown }
import ./search { Limit }
import ./written { WrittenSide, WrittenTriangle }

part proofs/report

pub const nothing_found = "Found no triangle within this limit.\n"
  + "That doesn't prove that there is none: this search can't see beyond its limit.\n"

// The start of a list, as far as its sides were worked out and checked, and the whole list's size.
pub spec data Checked { start: List<Printed>, size: Int }

// The list is checked to its end, or else to a triangle that's too long.
pub spec fn Checked.is_far_enough(self, digits: Int?) -> Bool {
  @start.size == @size
    or (0 < @start.size < @size and @start[@start.size - 1].is_longer_than(digits))
}

// The text is the whole report of this list. An empty one says that it proves nothing.
pub spec fn is_report(
  text: [u8]?,
  area: Area,
  limit: Limit,
  digits: MaxDigits?,
  list: Checked,
) -> Bool {
  opaque
  found = list.start.count(printed => printed.source is :found(_))
  shown = count_shown(list.start, digits)
  if list.size == 0 {
    return text == heading(area, limit).bytes + nothing_found.bytes
  }

  0 <= found <= list.size <= Int.max_value()
    and 0 <= shown <= list.size
    and text
      == heading(area, limit).bytes
        + summary(found, list.size - found).bytes
        + text_of_all(list.start, digits)
        + ending(list.size - shown, digits).bytes
}

pub fn heading(area: Area, limit: Limit) -> Text {
  term = if area == 1 { "x" } else { "{i128(area) * area}x" }
  "Right triangles of area {area} come from points on y^2 = x^3 - {term}.\n"
    + "Searched every x whose numerator and denominator are within {limit.with_commas()}.\n"
}

pub fn summary(found: Int, made: Int) -> Text {
  rest = if made == 0 { "" } else { ", and made {made} more by chords and tangents" }
  "Found {found.with_noun("triangle", "triangles")}{rest}.\n"
}

pub fn ending(left_out: Int, digits: MaxDigits?) -> Text {
  most = digits else return ""
  if left_out == 0 { return "" }
  "\nLeft out {counted(left_out, "triangle")} with more than {counted(most, "digit")}.\n"
}

// Unlike with_noun, this puts no commas in the number.
fn counted(count: Int, noun: Str) -> Text {
  if count == 1 { "1 {noun}" } else { "{count} {noun}s" }
}

pub fn push_triangle(edit text: List<u8>, at: Size, source: Source, triangle: WrittenTriangle) {
  claim text == old text + text_of_one(at, Printed { source, sides: triangle.value() })

  text.extend("\n#")
  text.extend_number(at + 1, 10)
  push_source(edit text, source)
  push_side(edit text, "\n  leg         ", triangle.short_leg)
  push_side(edit text, "\n  leg         ", triangle.long_leg)
  push_side(edit text, "\n  hypotenuse  ", triangle.hypotenuse)
  text.push('\n')
}

fn push_source(edit text: List<u8>, source: Source) {
  claim text == old text + text_of_source(source)

  match source {
    :found(hit) => {
      text.extend(", found at x = {hit.numerator}")
      if hit.denominator != 1 { text.extend("/{hit.denominator}") }
    }
    :tangent(at) => text.extend(", from the tangent at #{at + 1}")
    :chord(a, b) => {
      text.extend(", from a chord through #")
      text.extend_number(a + 1, 10)
      text.extend(" and #")
      text.extend_number(b + 1, 10)
    }
  }
}

inline fn push_side(edit text: List<u8>, label: Str, side: WrittenSide) {
  claim text == old text + label.bytes + text_of_ratio(side.value())

  proof spells_its_value(side.top.digits)
  proof spells_its_value(side.bottom.digits)
  text.extend(label)
  text.extend(side.top.digits)
  if side.bottom.digits != "1".bytes {
    text.push('/')
    text.extend(side.bottom.digits)
  }
}
