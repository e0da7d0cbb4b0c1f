// Prints a list. Each batch of triangles is worked out, audited, cut by --digits and then written.
import big { Integer, Nat }
import io
import ./audit { Audit, Fault, is_extended }
import ./batches { Batches }
import ./curve { Area }
import ./cut { Cut, MaxDigits, count_needed }
import ./listing { Listing }
import ./output { send, send_if_full, sent }
import ./report {
  Checked, ending, heading, is_report, nothing_found, push_triangle, summary, text_from,
  text_of_all, text_splits,
}
import ./rules { Printed, Source, are_true_and_in_order, count_shown, has_true_source, shows }
import ./search { Hit, Limit }
import ./sides { Workshop }
import ./written { WrittenTriangle }

part proofs/printing

// Returns the triangles that it checked, for claims. It stops the program if one fails its check.
pub fn print(
  area: Area,
  limit: Limit,
  digits: MaxDigits?,
  hits: [Hit],
  listing: Listing?,
) -> ProofOnly<Checked> {
  proved require if listing is some(listed) { listed.has_all(hits, area) }
  proved require (listing is none) == hits.is_empty()
  claim if succeeds { is_report(io.printed(), area, limit, digits, result) }
  claim if succeeds and listing is some(listed) { result.size == listed.order.size }
  claim if succeeds {
    result.is_far_enough(digits) and are_true_and_in_order(result.start, area)
  }

  claim if succeeds {
    every at in 0..result.start.size { has_true_source(result.start, at, area) }
  }

  claim if succeeds {
    every hit in hits { shows(result.start, hit, area) }
  }

  var text = heading(area, limit).into_bytes()
  listed = listing else {
    send(text + nothing_found.bytes)
    return proof_only(Checked { start: [], size: 0 })
  }

  sources = listed.sources(hits, area)
  found = sources.count(source => source is :found(_))
  text.extend(summary(found, sources.size - found))

  needed = count_needed(sources, listed, digits)
  start = print_triangles(text, area, digits, sources[..needed], listed)
  prove start.count(printed => printed.source is :found(_)) == found by {
    same_found(start, sources)
  }

  proof_only(Checked { start, size: sources.size })
}

// Prints the text and then the triangles, a piece at a time, since the whole can be very long. The
// sources are for the start of the list, and the rest of it is counted as left out.
fn print_triangles(
  take text: List<u8>,
  area: Area,
  digits: MaxDigits?,
  sources: [Source],
  listing: Listing,
) -> ProofOnly<List<Printed>> {
  require sources.size <= listing.order.size
  claim if succeeds {
    left_out = listing.order.size - count_shown(result, digits)
    io.printed() == old text + text_of_all(result, digits) + ending(left_out, digits).bytes
  }

  claim if succeeds {
    Checked { start: result, size: listing.order.size }.is_far_enough(digits)
  }

  claim if succeeds {
    have_sources(result, sources) and are_true_and_in_order(result, area)
  }

  claim if succeeds {
    every at in 0..result.size { has_true_source(result, at, area) }
  }

  // The library's arithmetic is slow on long sides, so only a few short points may use it.
  claim never uses Nat.gcd except [Workshop.add_difference]
  claim never uses Integer.mul except [Workshop.add_difference]

  var batches = Batches(listing, sources.size), audit = Audit(area), cut = Cut(digits), first = 0
  while first < sources.size {
    invariant audit.area == area, have_sources(audit.list, sources[..first])
    invariant cut.digits == digits, cut.list == audit.list
    invariant sent() + text == old text + text_of_all(audit.list, digits)

    batch = batches.next()
    triangles = batch.triangles()
    their_sources = sources[first..first + triangles.size]
    audit.admit(their_sources, batch.sizes, triangles) catch fault { stop_at(fault) }
    print_batch(edit text, edit cut, first, their_sources, triangles)
    proof text_splits(cut.list, first, digits)
    first += triangles.size
  }

  audit.finish() catch fault { stop_at(fault) }
  text.extend(ending(cut.count_left_out(listing.order.size), digits))
  send(text)
  audit.list
}

fn stop_at(fault: Fault) { panic("a triangle failed its check: {fault}") }

// Prints those that the cut lets through. `first` is the batch's place in the list.
fn print_batch(
  edit text: List<u8>,
  edit cut: Cut,
  first: Size,
  sources: [Source],
  triangles: [WrittenTriangle],
) {
  require sources.size == triangles.size
  proved require first == cut.list.size
  claim cut.digits == old cut.digits
  claim if succeeds { is_extended(cut.list, old cut.list, sources, triangles) }
  claim if succeeds {
    sent() + text == old text + text_from(cut.list, first, cut.digits)
  }

  for lane, triangle in triangles {
    invariant cut.digits == old cut.digits
    invariant is_extended(cut.list, old cut.list, sources[..lane], triangles[..lane])
    invariant sent() + text == old text + text_from(cut.list, first, cut.digits)

    if cut.admit(sources[lane], triangle) {
      push_triangle(edit text, first + lane, sources[lane], triangle)
      send_if_full(edit text)
    }
  }
}
