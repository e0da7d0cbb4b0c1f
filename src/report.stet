// The words that the command prints.
import io
import ./audit { Audit }
import ./curve { Area }
import ./decimals { lanes }
import ./listing { Id, Listing, Origin }
import ./rules { Source }
import ./search { Hit, Limit }
import ./written { WrittenSide }

// Text is passed on once there's this much of it. Small writes are slow, and large ones take
// memory.
const piece_size = 1 << 16

// Passes the report to `add` a piece at a time, since the whole of it can be very long.
pub fn write(
  area: Area,
  limit: Limit,
  hits: [Hit],
  take listing: Listing?,
  add: fn([u8]) fails io.Error,
) {
  add("Right triangles of area {area} come from points on {equation(area)}.\n")
  add("Searched every x whose numerator and denominator are within {limit.with_commas()}.\n")
  match take listing {
    some(listed) => write_triangles(area, hits, listed, add)
    none => {
      add("Found no triangle within this limit.\n")
      add("That doesn't prove that there is none: this search can't see beyond its limit.\n")
    }
  }
}

fn equation(area: Area) -> Text {
  if area == 1 { "y^2 = x^3 - x" } else { "y^2 = x^3 - {i128(area) * area}x" }
}

fn write_triangles(area: Area, hits: [Hit], take listing: Listing, add: fn([u8]) fails io.Error) {
  found = listing.entries.count(entry => entry.origin is :found(_))
  made = listing.entries.size - found
  rest = if made == 0 { "" } else { ", and made {made} more by chords and tangents" }
  add("Found {found.with_noun("triangle", "triangles")}{rest}.\n")

  var places = List<Id>.filled(listing.order.size, 0)
  for index, id in listing.order { places[id] = Id(index) }

  recipes = listing.workshop.recipes(listing.order.map(id => listing.entries[id].vector))
  var text = List<u8>(), audit = Audit(area)
  for first in 0..recipes.size by lanes {
    batch = recipes[first..].first_items(lanes)
    sides = listing.workshop.sides(batch)
    for lane in 0..batch.size {
      triangle = sides.written(lane) else panic("a side isn't a positive fraction")
      source = source_of(listing.entries[listing.order[first + lane]].origin, hits, places)
      audit.admit(source, triangle) catch fault { panic("a triangle failed its check: {fault}") }

      text.extend("\n#")
      text.extend_number(first + lane + 1, 10)
      push_source(edit text, source)

      text.extend("\n  leg         ")
      push_side(edit text, triangle.short_leg)
      text.extend("\n  leg         ")
      push_side(edit text, triangle.long_leg)
      text.extend("\n  hypotenuse  ")
      push_side(edit text, triangle.hypotenuse)
      text.push('\n')
      if text.size >= piece_size {
        add(text)
        text.clear()
      }
    }
  }

  audit.finish() catch fault { panic("a triangle failed its check: {fault}") }
  add(text)
}

// `places` has each entry's place in the printed list, by its id.
fn source_of(origin: Origin, hits: [Hit], places: [Id]) -> Source {
  match origin {
    :found(at) => :found(hits[at])
    :tangent(id) => :tangent(places[id])
    :chord(a, b) => :chord(min(places[a], places[b]), max(places[a], places[b]))
  }
}

fn push_source(edit text: List<u8>, source: Source) {
  match source {
    :found(hit) => {
      text.extend(", found at x = {hit.numerator}")
      if hit.denominator != 1 { text.extend("/{hit.denominator}") }
    }
    :tangent(at) => text.extend(", from the tangent at #{at + 1}")
    :chord(a, b) => {
      text.extend(", from a chord through #")
      text.extend_number(a + 1, 10)
      text.extend(" and #")
      text.extend_number(b + 1, 10)
    }
  }
}

fn push_side(edit text: List<u8>, side: WrittenSide) {
  text.extend(side.top.digits)
  if side.bottom.digits != "1".bytes {
    text.push('/')
    text.extend(side.bottom.digits)
  }
}
