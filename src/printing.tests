// These compare all that's printed with what the plain version prints.
import sim
import system { FakeStdout }
import tasks
import ./listing { list_triangles }
import ./plain/listing as plain_listing
import ./plain/report as plain_report
import ./plain/search as plain_search
import ./samples { area_from }
import ./search { find_points }

type Small = Int where 1 <= it <= 60
type Moderate = Int where 1 <= it <= 300_000
type More = Int where 0 <= it <= 16
type Short = Int where 1 <= it <= 40

with Stdout, Console = FakeStdout()

fn printed(area: Area, limit: Limit, more: Size, digits: MaxDigits? = none) -> Text {
  hits = find_points(area, limit)
  _ = print(area, limit, digits, hits, list_triangles(area, hits, more))
  Stdout.out.utf8_lossy()
}

fn plainly_printed(area: Area, limit: Limit, more: Size, digits: MaxDigits? = none) -> Text {
  var output = List<u8>()
  entries = plain_listing.list_triangles(area, plain_search.find_points(area, limit), more)
  plain_report.write(area, limit, digits, entries, piece => output.extend(piece))
  output.into_text_lossy()
}

test "long lists are the plain version's" {
  (area, limit, more) = each(
    (6, 10, 50),
    (34, 100, 150),
    (1254, 1_000_000, 200),
    (29_274, 100_000, 400),
    (29_274 * 900, 10_000_000, 200),
    (48_272_239, 30_000_000, 30),
  )
  expect printed(area, limit, more) == plainly_printed(area, limit, more)
}

test "so is the list for each small area" {
  area = each(1..=130)
  expect printed(area, 20_000, 4) == plainly_printed(area, 20_000, 4)
}

// A square factor changes which points are found.
test "so is any other" (small: Small, gap: Small, scale: Small, limit: Moderate, more: More) {
  area = area_from(small, gap) * scale * scale
  expect printed(area, limit, more) == plainly_printed(area, limit, more)
}

test "so is any list that's cut to a length" (
  small: Small,
  gap: Small,
  scale: Small,
  limit: Moderate,
  more: More,
  digits: Short,
) {
  area = area_from(small, gap) * scale * scale
  expect printed(area, limit, more, digits) == plainly_printed(area, limit, more, digits)
}

// In each of these lists, a line names a longer triangle.
test "so is each cut of a list that isn't made in order" {
  (area, limit) = each((41, 100), (154, 100), (616, 1000), (890, 10_000))
  digits = each(1..=12)
  expect printed(area, limit, 12, digits) == plainly_printed(area, limit, 12, digits)
}

type Slip = nothing | swapped | repeated | other_source | other_size | other_area

// Prints a list that has been spoiled in one way, and says whether the program stopped.
fn stops_at(slip: Slip) -> Bool {
  hits = find_points(34, 100)
  var listed = list_triangles(34, hits, 5) else panic("nothing was found")
  last = listed.order[listed.order.size - 1]
  match slip {
    :swapped => listed.order.swap(3, 4)
    :repeated => listed.entries[last] = listed.entries[listed.order[listed.order.size - 2]]
    :other_source => listed.entries[last].origin = :chord(0, 1)
    :other_size => listed.entries[last].size -= F64(2.0).ln()
    :nothing | :other_area => {}
  }

  area = if slip is :other_area { 35 } else { 34 }
  tasks.isolated(() => { _ = print(area, 100, none, hits, listed) }) catch tasks.StopReport(_) {
    return true
  }

  false
}

test "a short list with a slip in it stops the program before anything is printed" {
  slip = each(Slip.all)
  sim.allow_panics(Int(slip is not :nothing))
  expect stops_at(slip) == (slip is not :nothing)
  expect Stdout.out.is_empty() == (slip is not :nothing)
}

test "a list that's cut before a triangle that's too long stops the program" {
  hits = find_points(5, 1000)
  listed = list_triangles(5, hits, 5) else panic("nothing was found")
  sources = listed.sources(hits, 5)
  sim.allow_panics(1)
  expect tasks.isolated(() => {
    _ = print_triangles([], 5, 10, sources[..2], listed)
  }) fails tasks.StopReport(_)

  expect Stdout.out.is_empty()
}
