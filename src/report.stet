// The words that the command prints.
import io
import ./audit { Audit }
import ./curve { Area }
import ./decimals { lanes }
import ./listing { Id, Listing, Origin }
import ./numeral { spells_its_value }
import ./rules { Printed, Ratio, Source, are_true_and_in_order, has_true_source, shows }
import ./search { Hit, Limit }
import ./sides { Recipe, Workshop }
import ./written { WrittenSide, WrittenTriangle }

part proofs/report

// The most digits that a made triangle can have in its hypotenuse's numerator, and still be shown.
pub type MaxDigits = Int where 1 <= it <= 1_000_000

// Text is passed on once there's this much of it. Small writes are slow, and large ones take
// memory.
const piece_size = 1 << 16

// Recipes are made for this many triangles at a time. That's quicker than a batch at a time, and
// doesn't make the start of a long list wait for its end.
const group_size = 32 * lanes

const nothing_found = "Found no triangle within this limit.\n"
  + "That doesn't prove that there is none: this search can't see beyond its limit.\n"

// The text is the whole report of this list. An empty one says that it proves nothing.
pub spec fn is_report(
  text: [u8]?,
  area: Area,
  limit: Limit,
  digits: MaxDigits?,
  list: [Printed],
) -> Bool {
  opaque
  found = list.count(printed => printed.source is :found(_))
  left_out = list.count(printed => not printed.is_shown(digits))
  if list.size == 0 {
    return text == heading(area, limit).bytes + nothing_found.bytes
  }

  0 <= found <= list.size <= Int.max_value()
    and 0 <= left_out <= list.size
    and text
      == heading(area, limit).bytes
        + summary(found, list.size - found).bytes
        + text_of_all(list, digits)
        + ending(left_out, digits).bytes
}

// Returns the triangles that it checked, for claims. It stops the program if one fails its check.
pub fn print(
  area: Area,
  limit: Limit,
  digits: MaxDigits?,
  hits: [Hit],
  listing: Listing?,
) -> ProofOnly<List<Printed>> {
  proved require if listing is some(listed) { listed.has_all(hits, area) }
  proved require (listing is none) == hits.is_empty()
  claim if succeeds { is_report(io.printed(), area, limit, digits, result) }
  claim if succeeds { are_true_and_in_order(result, area) }
  claim if succeeds {
    every at in 0..result.size { has_true_source(result, at, area) }
  }

  claim if succeeds {
    every hit in hits { shows(result, hit, area) }
  }

  var text = heading(area, limit).into_bytes()
  listed = listing else {
    send(text + nothing_found.bytes)
    return proof_only([])
  }

  sources = sources_of(listed, hits, area)
  found = sources.count(source => source is :found(_))
  text.extend(summary(found, sources.size - found))

  list = print_triangles(text, area, digits, sources, listed)
  list
}

fn heading(area: Area, limit: Limit) -> Text {
  term = if area == 1 { "x" } else { "{i128(area) * area}x" }
  "Right triangles of area {area} come from points on y^2 = x^3 - {term}.\n"
    + "Searched every x whose numerator and denominator are within {limit.with_commas()}.\n"
}

fn summary(found: Int, made: Int) -> Text {
  rest = if made == 0 { "" } else { ", and made {made} more by chords and tangents" }
  "Found {found.with_noun("triangle", "triangles")}{rest}.\n"
}

fn ending(left_out: Int, digits: MaxDigits?) -> Text {
  most = digits else return ""
  if left_out == 0 { return "" }
  "\nLeft out {counted(left_out, "triangle")} with more than {counted(most, "digit")}.\n"
}

// Unlike with_noun, this puts no commas in the number.
fn counted(count: Int, noun: Str) -> Text {
  if count == 1 { "1 {noun}" } else { "{count} {noun}s" }
}

fn sources_of(listing: Listing, hits: [Hit], area: Area) -> List<Source> {
  proved require listing.has_all(hits, area)
  claim every hit in hits {
    any source in result { stands_for(source, hit, area) }
  }

  var places = List<Id>.filled(listing.order.size, 0)
  for index, id in listing.order { places[id] = Id(index) }
  listing.order.map(id => source_of(listing.entries[id].origin, hits, places))
}

// `places` has each entry's place in the printed list, by its id.
fn source_of(origin: Origin, hits: [Hit], places: [Id]) -> Source {
  match origin {
    :found(at) => :found(hits[at])
    :tangent(id) => :tangent(places[id])
    :chord(a, b) => :chord(min(places[a], places[b]), max(places[a], places[b]))
  }
}

// Prints the text and then the triangles, a piece at a time, since the whole can be very long.
fn print_triangles(
  take text: List<u8>,
  area: Area,
  digits: MaxDigits?,
  sources: [Source],
  listing: Listing,
) -> ProofOnly<List<Printed>> {
  require sources.size == listing.order.size
  claim if succeeds {
    left_out = result.count(printed => not printed.is_shown(digits))
    io.printed() == old text + text_of_all(result, digits) + ending(left_out, digits).bytes
  }

  claim if succeeds {
    have_sources(result, sources) and are_true_and_in_order(result, area)
  }

  claim if succeeds {
    every at in 0..result.size { has_true_source(result, at, area) }
  }

  vectors = listing.order.map(id => listing.entries[id].vector)
  var workshop = Workshop(listing.lattice), recipes = List<Recipe>()
  var audit = Audit(area), first = 0, shown = 0
  while first < vectors.size {
    invariant audit.area == area, have_sources(audit.list, sources[..first])
    invariant sent() + text == old text + text_of_all(audit.list, digits)

    if first % group_size == 0 {
      recipes = workshop.recipes(vectors[first..].first_items(group_size))
    }

    batch = recipes[first % group_size..].first_items(lanes)
    sides = workshop.sides(batch)
    triangles = List.filled_by(
      batch.size,
      lane => sides.written(lane) else panic("a side isn't a positive fraction"),
    )
    audit.admit(sources[first..first + batch.size], triangles) catch fault {
      panic("a triangle failed its check: {fault}")
    }

    for at in first..first + batch.size {
      invariant sent() + text == old text + text_of_all(audit.list[..at], digits)

      triangle = triangles[at - first]

      // A gcd would take too long, but a factor that was left in makes the number at least twice
      // the size that its point's height gives.
      size = listing.entries[listing.order[at]].size
      if not triangle.hypotenuse.top.has_logarithm(size) {
        panic("a hypotenuse has the wrong size")
      }

      // Each point that's found has to be shown, which outranks the limit on digits.
      if is_too_long(triangle, digits) and sources[at] is not :found(_) { continue }

      shown += 1
      push_triangle(edit text, at, sources[at], triangle)
      if text.size >= piece_size {
        send(text)
        text.clear()
      }
    }

    first += batch.size
  }

  audit.finish() catch fault { panic("a triangle failed its check: {fault}") }
  text.extend(ending(sources.size - shown, digits))
  send(text)
  audit.list
}

fn is_too_long(triangle: WrittenTriangle, digits: MaxDigits?) -> Bool {
  digits is some(most) and triangle.hypotenuse.top.digits.size > most
}

pub fn send(text: [u8]) {
  claim if succeeds { sent() == text }

  io.with_stdout(add => add(text))
}

fn push_triangle(edit text: List<u8>, at: Size, source: Source, triangle: WrittenTriangle) {
  claim text == old text + text_of_one(at, Printed { source, sides: triangle.value() })

  text.extend("\n#")
  text.extend_number(at + 1, 10)
  push_source(edit text, source)
  push_side(edit text, "\n  leg         ", triangle.short_leg)
  push_side(edit text, "\n  leg         ", triangle.long_leg)
  push_side(edit text, "\n  hypotenuse  ", triangle.hypotenuse)
  text.push('\n')
}

fn push_source(edit text: List<u8>, source: Source) {
  claim text == old text + text_of_source(source)

  match source {
    :found(hit) => {
      text.extend(", found at x = {hit.numerator}")
      if hit.denominator != 1 { text.extend("/{hit.denominator}") }
    }
    :tangent(at) => text.extend(", from the tangent at #{at + 1}")
    :chord(a, b) => {
      text.extend(", from a chord through #")
      text.extend_number(a + 1, 10)
      text.extend(" and #")
      text.extend_number(b + 1, 10)
    }
  }
}

inline fn push_side(edit text: List<u8>, label: Str, side: WrittenSide) {
  claim text == old text + label.bytes + text_of_ratio(side.value())

  proof spells_its_value(side.top.digits)
  proof spells_its_value(side.bottom.digits)
  text.extend(label)
  text.extend(side.top.digits)
  if side.bottom.digits != "1".bytes {
    text.push('/')
    text.extend(side.bottom.digits)
  }
}
