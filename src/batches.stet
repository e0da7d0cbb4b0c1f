// Works out the sides of a list's triangles in their order, eight at a time, as they're needed.
import ./decimals { lanes }
import ./listing { Id, Listing }
import ./sides { Recipe, Sides, Workshop }
import ./written { WrittenTriangle }

// Recipes are made for this many triangles at a time. That's quicker than a batch at a time, and
// doesn't make the start of a long list wait for its end.
const group_size = 32 * lanes

// `sizes` has the listing's estimate for each triangle, so it also says how many there are.
pub type Batch { sides: Sides, pub readonly sizes: List<F64> }

pub type Batches {
  listing: read Listing,
  ids: [Id],
  workshop: Workshop,
  recipes: List<Recipe> = [],  // of the current group
  done: Size = 0,
}

// The batches are of the list's first `count` triangles.
pub fn Batches.new(listing: Listing, count: Size) -> Batches {
  Batches { listing, ids: listing.order[..count], workshop: Workshop(listing.lattice) }
}

pub fn Batches.next(edit self) -> Batch {
  require @done < @ids.size

  rest = @ids[@done..]
  if @done % group_size == 0 {
    @recipes =
      @workshop.recipes(rest.first_items(group_size).map(id => @listing.entries[id].vector))
  }

  sides = @workshop.sides(@recipes[@done % group_size..].first_items(lanes))
  sizes = rest.first_items(lanes).map(id => @listing.entries[id].size)
  @done += sizes.size
  Batch { sides, sizes }
}

// Reads back the digits of each triangle.
pub fn Batch.triangles(self) -> List<WrittenTriangle> {
  List.filled_by(
    @sizes.size,
    lane => @sides.written(lane) else panic("a side isn't a positive fraction"),
  )
}
