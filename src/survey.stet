// Prints a verdict for each area in a range.
import io
import ./curve { Area }
import ./search { Limit }
import ./triangle { Triangle }
import ./tunnell { Counter }
import ./verdict { Verdict, decide }

pub type Last = Int where 1 <= it <= 1_000_000

const about_open = "An open area passes Tunnell's test, so a triangle is expected but not proved. "
  + "A larger limit may find one.\n"

data Tally { with_triangle: Int = 0, impossible: Int = 0, open: Int = 0 }

// Each line is sent by itself, since the next area's search may take seconds.
pub fn print(first: Area, last: Last, limit: Limit) {
  require first <= last

  send("Areas {first} to {last}, searched within {limit.with_commas()}.\n")
  counter = Counter(last)
  var tally = Tally {}
  for area in first..last + 1 {
    verdict = decide(area, limit, counter)
    send(line(area, verdict))
    tally.add(verdict)
  }

  send(tally.summary())
}

fn send(text: [u8]) { io.with_stdout(add => add(text)) }

fn line(area: Area, verdict: Verdict) -> Text {
  words = match verdict {
    :impossible(core, counts) =>
      "impossible by Tunnell's theorem (core {core}: {counts.even} even, {counts.odd} odd)"
    :found(triangle) => sides(triangle)
    :scaled(triangle, core, scale) => "{sides(triangle)} (area {core} scaled by {scale})"
    :open => "open"
  }

  "{area}: {words}\n"
}

fn sides(triangle: Triangle) -> Text {
  "{triangle.short_leg}, {triangle.long_leg}, {triangle.hypotenuse}"
}

fn Tally.add(edit self, verdict: Verdict) {
  match verdict {
    :found(_) | :scaled(_, _, _) => @with_triangle += 1
    :impossible(_, _) => @impossible += 1
    :open => @open += 1
  }
}

fn Tally.summary(self) -> Text {
  totals = "{@with_triangle} with a triangle, {@impossible} impossible, {@open} open.\n"
  if @open > 0 { totals + about_open } else { totals }
}
