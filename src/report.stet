// The words that the command prints.
import big { Integer, Nat }
import io
import ./audit { Audit, Fault, is_extended }
import ./batches { Batches }
import ./curve { Area }
import ./cut { Cut, MaxDigits, count_needed }
import ./listing { Id, Listing, Origin }
import ./numeral { spells_its_value }
import ./output { send, send_if_full, sent, text_of_ratio }
import ./rules {
  Printed, Ratio, Source, are_true_and_in_order, count_shown, has_true_source, shows,
}
import ./search { Hit, Limit }
import ./sides { Workshop }
import ./written { WrittenSide, WrittenTriangle }

part proofs/report

const nothing_found = "Found no triangle within this limit.\n"
  + "That doesn't prove that there is none: this search can't see beyond its limit.\n"

// The start of a list, as far as its sides were worked out and checked, and the whole list's size.
pub spec data Checked { start: List<Printed>, size: Int }

// The list is checked to its end, or else to a triangle that's too long.
pub spec fn Checked.is_far_enough(self, digits: Int?) -> Bool {
  @start.size == @size
    or (0 < @start.size < @size and @start[@start.size - 1].is_longer_than(digits))
}

// The text is the whole report of this list. An empty one says that it proves nothing.
pub spec fn is_report(
  text: [u8]?,
  area: Area,
  limit: Limit,
  digits: MaxDigits?,
  list: Checked,
) -> Bool {
  opaque
  found = list.start.count(printed => printed.source is :found(_))
  shown = count_shown(list.start, digits)
  if list.size == 0 {
    return text == heading(area, limit).bytes + nothing_found.bytes
  }

  0 <= found <= list.size <= Int.max_value()
    and 0 <= shown <= list.size
    and text
      == heading(area, limit).bytes
        + summary(found, list.size - found).bytes
        + text_of_all(list.start, digits)
        + ending(list.size - shown, digits).bytes
}

// Returns the triangles that it checked, for claims. It stops the program if one fails its check.
pub fn print(
  area: Area,
  limit: Limit,
  digits: MaxDigits?,
  hits: [Hit],
  listing: Listing?,
) -> ProofOnly<Checked> {
  proved require if listing is some(listed) { listed.has_all(hits, area) }
  proved require (listing is none) == hits.is_empty()
  claim if succeeds { is_report(io.printed(), area, limit, digits, result) }
  claim if succeeds and listing is some(listed) { result.size == listed.order.size }
  claim if succeeds {
    result.is_far_enough(digits) and are_true_and_in_order(result.start, area)
  }

  claim if succeeds {
    every at in 0..result.start.size { has_true_source(result.start, at, area) }
  }

  claim if succeeds {
    every hit in hits { shows(result.start, hit, area) }
  }

  var text = heading(area, limit).into_bytes()
  listed = listing else {
    send(text + nothing_found.bytes)
    return proof_only(Checked { start: [], size: 0 })
  }

  sources = sources_of(listed, hits, area)
  found = sources.count(source => source is :found(_))
  text.extend(summary(found, sources.size - found))

  needed = count_needed(sources, listed, digits)
  start = print_triangles(text, area, digits, sources[..needed], listed)
  prove start.count(printed => printed.source is :found(_)) == found by {
    same_found(start, sources)
  }

  proof_only(Checked { start, size: sources.size })
}

fn heading(area: Area, limit: Limit) -> Text {
  term = if area == 1 { "x" } else { "{i128(area) * area}x" }
  "Right triangles of area {area} come from points on y^2 = x^3 - {term}.\n"
    + "Searched every x whose numerator and denominator are within {limit.with_commas()}.\n"
}

fn summary(found: Int, made: Int) -> Text {
  rest = if made == 0 { "" } else { ", and made {made} more by chords and tangents" }
  "Found {found.with_noun("triangle", "triangles")}{rest}.\n"
}

fn ending(left_out: Int, digits: MaxDigits?) -> Text {
  most = digits else return ""
  if left_out == 0 { return "" }
  "\nLeft out {counted(left_out, "triangle")} with more than {counted(most, "digit")}.\n"
}

// Unlike with_noun, this puts no commas in the number.
fn counted(count: Int, noun: Str) -> Text {
  if count == 1 { "1 {noun}" } else { "{count} {noun}s" }
}

fn sources_of(listing: Listing, hits: [Hit], area: Area) -> List<Source> {
  proved require listing.has_all(hits, area)
  claim every hit in hits {
    any source in result { stands_for(source, hit, area) }
  }

  var places = List<Id>.filled(listing.order.size, 0)
  for index, id in listing.order { places[id] = Id(index) }
  listing.order.map(id => source_of(listing.entries[id].origin, hits, places))
}

// `places` has each entry's place in the printed list, by its id.
fn source_of(origin: Origin, hits: [Hit], places: [Id]) -> Source {
  match origin {
    :found(at) => :found(hits[at])
    :tangent(id) => :tangent(places[id])
    :chord(a, b) => :chord(min(places[a], places[b]), max(places[a], places[b]))
  }
}

// Prints the text and then the triangles, a piece at a time, since the whole can be very long. The
// sources are for the start of the list, and the rest of it is counted as left out.
fn print_triangles(
  take text: List<u8>,
  area: Area,
  digits: MaxDigits?,
  sources: [Source],
  listing: Listing,
) -> ProofOnly<List<Printed>> {
  require sources.size <= listing.order.size
  claim if succeeds {
    left_out = listing.order.size - count_shown(result, digits)
    io.printed() == old text + text_of_all(result, digits) + ending(left_out, digits).bytes
  }

  claim if succeeds {
    Checked { start: result, size: listing.order.size }.is_far_enough(digits)
  }

  claim if succeeds {
    have_sources(result, sources) and are_true_and_in_order(result, area)
  }

  claim if succeeds {
    every at in 0..result.size { has_true_source(result, at, area) }
  }

  // The library's arithmetic is slow on long sides, so only a few short points may use it.
  claim never uses Nat.gcd except [Workshop.add_difference]
  claim never uses Integer.mul except [Workshop.add_difference]

  var batches = Batches(listing, sources.size), audit = Audit(area), cut = Cut(digits), first = 0
  while first < sources.size {
    invariant audit.area == area, have_sources(audit.list, sources[..first])
    invariant cut.digits == digits, cut.list == audit.list
    invariant sent() + text == old text + text_of_all(audit.list, digits)

    batch = batches.next()
    triangles = batch.triangles()
    their_sources = sources[first..first + triangles.size]
    audit.admit(their_sources, batch.sizes, triangles) catch fault { stop_at(fault) }
    print_batch(edit text, edit cut, first, their_sources, triangles)
    proof text_splits(cut.list, first, digits)
    first += triangles.size
  }

  audit.finish() catch fault { stop_at(fault) }
  text.extend(ending(cut.count_left_out(listing.order.size), digits))
  send(text)
  audit.list
}

fn stop_at(fault: Fault) { panic("a triangle failed its check: {fault}") }

// Prints those that the cut lets through. `first` is the batch's place in the list.
fn print_batch(
  edit text: List<u8>,
  edit cut: Cut,
  first: Size,
  sources: [Source],
  triangles: [WrittenTriangle],
) {
  require sources.size == triangles.size
  proved require first == cut.list.size
  claim cut.digits == old cut.digits
  claim if succeeds { is_extended(cut.list, old cut.list, sources, triangles) }
  claim if succeeds {
    sent() + text == old text + text_from(cut.list, first, cut.digits)
  }

  for lane, triangle in triangles {
    invariant cut.digits == old cut.digits
    invariant is_extended(cut.list, old cut.list, sources[..lane], triangles[..lane])
    invariant sent() + text == old text + text_from(cut.list, first, cut.digits)

    if cut.admit(sources[lane], triangle) {
      push_triangle(edit text, first + lane, sources[lane], triangle)
      send_if_full(edit text)
    }
  }
}

fn push_triangle(edit text: List<u8>, at: Size, source: Source, triangle: WrittenTriangle) {
  claim text == old text + text_of_one(at, Printed { source, sides: triangle.value() })

  text.extend("\n#")
  text.extend_number(at + 1, 10)
  push_source(edit text, source)
  push_side(edit text, "\n  leg         ", triangle.short_leg)
  push_side(edit text, "\n  leg         ", triangle.long_leg)
  push_side(edit text, "\n  hypotenuse  ", triangle.hypotenuse)
  text.push('\n')
}

fn push_source(edit text: List<u8>, source: Source) {
  claim text == old text + text_of_source(source)

  match source {
    :found(hit) => {
      text.extend(", found at x = {hit.numerator}")
      if hit.denominator != 1 { text.extend("/{hit.denominator}") }
    }
    :tangent(at) => text.extend(", from the tangent at #{at + 1}")
    :chord(a, b) => {
      text.extend(", from a chord through #")
      text.extend_number(a + 1, 10)
      text.extend(" and #")
      text.extend_number(b + 1, 10)
    }
  }
}

inline fn push_side(edit text: List<u8>, label: Str, side: WrittenSide) {
  claim text == old text + label.bytes + text_of_ratio(side.value())

  proof spells_its_value(side.top.digits)
  proof spells_its_value(side.bottom.digits)
  text.extend(label)
  text.extend(side.top.digits)
  if side.bottom.digits != "1".bytes {
    text.push('/')
    text.extend(side.bottom.digits)
  }
}
