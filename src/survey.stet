// Prints a verdict for each area in a range.
import io
import ./curve { Area }
import ./output { send, sent, text_of_ratio }
import ./search { Limit }
import ./triangle { Triangle }
import ./tunnell { Counter }
import ./verdict { Verdict, decide }

part proofs/survey

pub type Last = Int where 1 <= it <= 1_000_000

const about_open = "An open area passes Tunnell's test, so a triangle is expected but not proved. "
  + "A larger limit may find one.\n"

data Tally { with_triangle: Int = 0, impossible: Int = 0, open: Int = 0 }

// The text is the whole survey, and each area in it has the right verdict.
pub spec fn is_survey(
  text: [u8]?,
  first: Area,
  last: Last,
  limit: Limit,
  verdicts: [Verdict],
) -> Bool {
  opaque
  verdicts.size == last - first + 1
    and are_right(verdicts, first, limit)
    and text
      == heading(first, last, limit).bytes
        + text_of_lines(first, verdicts)
        + text_of_summary(verdicts)
}

// Each line is sent by itself, since the next area's search may take seconds. Returns the verdicts,
// for claims.
pub fn print(first: Area, last: Last, limit: Limit) -> ProofOnly<List<Verdict>> {
  require first <= last
  claim if succeeds { is_survey(io.printed(), first, last, limit, result) }

  opening = heading(first, last, limit)
  send(opening)
  counter = Counter(last)
  var tally = Tally {}, verdicts: ProofOnly<List<Verdict>> = proof_only([])
  for area in first..last + 1 {
    invariant verdicts.size == area - first,
      are_right(verdicts, first, limit),
      tally.is_of(verdicts)
    invariant sent() == opening.bytes + text_of_lines(first, verdicts)

    verdict = decide(area, limit, counter)
    send(line(area, verdict))
    tally.add(verdict)
    verdicts = proof_only(verdicts + [verdict])
  }

  send(tally.summary())
  verdicts
}

fn heading(first: Area, last: Last, limit: Limit) -> Text {
  "Areas {first} to {last}, searched within {limit.with_commas()}.\n"
}

fn line(area: Area, verdict: Verdict) -> Text {
  claim result.bytes == text_of_line(area, verdict)

  words = match verdict {
    :impossible(core, counts) =>
      "impossible by Tunnell's theorem (core {core}: {counts.even} even, {counts.odd} odd)"
    :found(triangle) => sides(triangle)
    :scaled(triangle, core, scale) => "{sides(triangle)} (area {core} scaled by {scale})"
    :open => "open"
  }

  "{area}: {words}\n"
}

fn sides(triangle: Triangle) -> Text {
  claim result.bytes == text_of_sides(triangle)

  "{triangle.short_leg}, {triangle.long_leg}, {triangle.hypotenuse}"
}

fn Tally.add(edit self, verdict: Verdict) {
  match verdict {
    :found(_) | :scaled(_, _, _) => @with_triangle += 1
    :impossible(_, _) => @impossible += 1
    :open => @open += 1
  }
}

fn Tally.summary(self) -> Text {
  claim result.bytes == text_of_totals(@with_triangle, @impossible, @open)

  totals = "{@with_triangle} with a triangle, {@impossible} impossible, {@open} open.\n"
  if @open > 0 { totals + about_open } else { totals }
}
