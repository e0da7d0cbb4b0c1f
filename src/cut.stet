// Applies --digits, which cuts the long triangles out of a list.
import ./listing { Listing }
import ./numeral { spells_its_value }
import ./rules { Printed, Source, count_shown }
import ./written { WrittenTriangle }

// The most digits that a made triangle can have in its hypotenuse's numerator, and still be shown.
pub type MaxDigits = Int where 1 <= it <= 1_000_000

// Returns how many triangles need their sides worked out, from the start of the list. That's up to
// the first that's surely too long, since the list is in order, and the last that was found. It
// also takes in any that their lines name, since a line is checked against those.
pub fn count_needed(sources: [Source], listing: Listing, digits: MaxDigits?) -> Size {
  require sources.size == listing.order.size
  claim result <= sources.size
  claim every source in sources[result..] { source is not :found(_) }

  most = digits else return sources.size

  // A size is only an estimate, so this has a digit to spare.
  too_large = F64(most + 1) * F64(10.0).ln()
  too_long =
    listing.order.find_where(id => listing.entries[id].size > too_large) else return sources.size
  last_found = sources.find_last_where(source => source is :found(_)) else 0
  var last = max(too_long, last_found)
  for at, source in sources {
    if at <= last and source is :tangent(named) | :chord(_, named) { last = max(last, named) }
  }

  sources[..=last].size
}

// Goes through a list from its start, and decides which triangles are shown.
pub type Cut {
  pub readonly digits: MaxDigits?,
  pub readonly list: ProofOnly<List<Printed>> = proof_only([]),  // those that it has seen
  seen: Size = 0,
  shown: Size = 0,
  is_last_too_long: Bool = false,
}
  claim @seen == @list.size, @shown == count_shown(@list, @digits)
  claim if @is_last_too_long { @seen > 0 and @list[@seen - 1].is_longer_than(@digits) }

pub fn Cut.new(digits: MaxDigits?) -> Cut {
  claim result.digits == digits, result.list.size == 0

  Cut { digits }
}

// Takes the list's next triangle, and says whether to show it.
pub fn Cut.admit(edit self, source: Source, triangle: WrittenTriangle) -> Bool {
  spec printed = Printed { source, sides: triangle.value() }

  claim @digits == old @digits, @list == old @list + [printed]
  claim result == printed.is_shown(@digits)

  @is_last_too_long = is_too_long(triangle, @digits)

  // Each point that's found has to be shown, however long its triangle is.
  is_shown = source is :found(_) or not @is_last_too_long
  @seen += 1
  @shown += Int(is_shown)
  @list = proof_only(@list + [printed])
  is_shown
}

// Counts those that are left out of a list of this size, including any that it hasn't seen.
pub fn Cut.count_left_out(self, size: Size) -> Int {
  claim result == size - count_shown(@list, @digits)
  claim @list.size >= size or (@list.size > 0 and @list[@list.size - 1].is_longer_than(@digits))

  if @seen < size and not @is_last_too_long { panic("a list was cut too soon") }
  size - @shown
}

fn is_too_long(triangle: WrittenTriangle, digits: MaxDigits?) -> Bool {
  claim every source: Source {
    result == Printed { source, sides: triangle.value() }.is_longer_than(digits)
  }

  proof spells_its_value(triangle.hypotenuse.top.digits)
  digits is some(most) and triangle.hypotenuse.top.digits.size > most
}
