// A set of positive vectors. The ones that come up lie close together, so it keeps a word of bits
// for each run of 64 of them, which makes it several times smaller and faster than the library's
// Set.
import ./lattice { Vector }

// Bit k is for the vector 64·number + k − 32. A run with no bits is a free slot.
type Run { number: Int = 0, bits: u64 = 0 }

// Each run is in the first free slot from where its hash points. At most a quarter of the slots are
// taken, so that's nearly always the first one tried.
pub type VectorSet { slots: List<Run>, hash_bits: Int where 1 <= it <= 56, taken: Size }

pub fn VectorSet.new() -> VectorSet {
  VectorSet { slots: List.filled(16, Run {}), hash_bits: 4, taken: 0 }
}

pub fn VectorSet.has(self, vector: Vector) -> Bool {
  run = run_of(vector)
  (@slots[@place_of(run.number)].bits & run.bits) != 0
}

// Returns false if the vector was there already.
pub inline fn VectorSet.add(edit self, vector: Vector) -> Bool {
  run = run_of(vector)
  place = @place_of(run.number)
  before = @slots[place].bits
  if (before & run.bits) != 0 { return false }

  @slots[place] = Run { number: run.number, bits: before | run.bits }
  @taken += Int(before == 0)
  if 4 * @taken > @slots.size { @grow() }
  true
}

// The offset keeps a first coordinate's small negative values in the same run as its positive ones.
inline fn run_of(vector: Vector) -> Run {
  Run { number: (vector + 32) >> 6, bits: u64(1) << ((vector + 32) & 63) }
}

inline fn VectorSet.place_of(self, number: Int) -> Size {
  var place = Int((u64.wrap(number) *% 0x9e37_79b9_7f4a_7c15) >> (64 - @hash_bits))
  while @slots[place].number != number and @slots[place].bits != 0 {
    place = (place + 1) & (@slots.size - 1)
  }

  place
}

fn VectorSet.grow(edit self) {
  runs = replace(edit @slots, List.filled(2 * @slots.size, Run {}))
  @hash_bits += 1
  for run in runs {
    if run.bits != 0 { @slots[@place_of(run.number)] = run }
  }
}
