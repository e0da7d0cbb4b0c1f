// Solves linear equations in bits.
part proofs/parity

// An odd number of the mask's bits are set if `parity` is 1, and an even number if it's 0.
pub data Equation { mask: u64, parity: Int }

// The numbers whose bits are those of `start`, with any of the `steps` flipped. A solution takes
// the steps that are at the places of its own bits.
pub type Solutions { start: u64, steps: List<u64> }

pub spec fn overlap(bits: u64, mask: u64) -> Int {
  opaque

  claim 0 <= result <= 1, if mask == 0 or bits == 0 { result == 0 }

  parity_of(bits & mask)
}

pub spec fn Equation.holds(self, bits: u64) -> Bool { overlap(bits, @mask) == @parity }

pub spec fn Solutions.has(self, bits: u64) -> Bool {
  opaque
  bits == @start ^ combined(@steps, bits, @steps.size)
}

pub spec fn fits(bits: u64, count: Int) -> Bool {
  opaque
  0 <= count < 64 and bits >> count == 0
}

// Starts with every number that has this many bits.
pub fn Solutions.new(count: Size) -> Solutions {
  require count < 64
  claim every bits: u64 {
    if fits(bits, count) { result.has(bits) }
  }

  all = Solutions { start: 0, steps: List.filled_by(count, bit => u64(1) << bit) }
  prove every bits: u64 {
    if fits(bits, count) { all.has(bits) }
  } by {
    single_bits_combine(all.steps, bits, count)
  }

  all
}

// If the equation contradicts the earlier ones, nothing changes.
pub fn Solutions.keep(edit self, equation: Equation) {
  claim every bits: u64 {
    if (old self).has(bits) and equation.holds(bits) { @has(bits) }
  }

  mask = equation.mask
  pivot = @steps.first_where(step => parity_of(step & mask) == 1) else return
  kept = Solutions {
    start: if parity_of(@start & mask) == equation.parity { @start } else { @start ^ pivot },
    steps: @steps.map(step => cleared(step, pivot, mask)),
  }

  prove every bits: u64 {
    if @has(bits) and equation.holds(bits) { kept.has(bits) }
  } by {
    cleared_steps_combine(@steps, kept.steps, pivot, mask, bits, @steps.size)
    flips_commute(@start, combined(@steps, bits, @steps.size), pivot)
    overlaps_add_up(@start, combined(@steps, bits, @steps.size), mask)
  }

  self = kept
}

fn cleared(step: u64, pivot: u64, mask: u64) -> u64 {
  claim result == without(step, pivot, mask)

  if parity_of(step & mask) == 1 { step ^ pivot } else { step }
}

pub fn Solutions.list(self) -> List<u64> {
  claim every bits: u64 {
    if @has(bits) { result.has(bits) }
  }

  var all: List<u64> = [@start]
  for at, step in @steps {
    invariant every bits: u64 {
      if @has(bits) { all.has(@start ^ combined(@steps, bits, at)) }
    }

    spec before = all
    if step != 0 { all = doubled(all, step) }
    prove every bits: u64 {
      if @has(bits) { all.has(@start ^ combined(@steps, bits, at + 1)) }
    } by {
      known = @start ^ combined(@steps, bits, at)
      prove before.has(known), all.has(known), all.has(known ^ step)
      prove @start ^ combined(@steps, bits, at + 1)
        == if has_bit(bits, at) { known ^ step } else { known }
    }
  }

  all
}

fn doubled(all: [u64], step: u64) -> List<u64> {
  claim every bits in all { result.has(bits) and result.has(bits ^ step) }

  more = all.map(bits => bits ^ step)
  all + more
}

// Flips one bit of a mask if `times` is 1.
pub fn flipped(mask: u64, bit: Size, times: Int) -> u64 {
  require bit < 64, 0 <= times <= 1
  claim every bits: u64 {
    overlap(bits, result) == (overlap(bits, mask) + if has_bit(bits, bit) { times } else { 0 }) % 2
  }

  if times == 0 { return mask }

  next = mask ^ (u64(1) << bit)
  prove every bits: u64 {
    overlap(bits, next) == (overlap(bits, mask) + Int(has_bit(bits, bit))) % 2
  } by {
    one_more_bit(bits, mask, bit)
  }

  next
}

inline fn parity_of(bits: u64) -> Int {
  var folded = bits ^ (bits >> 32)
  folded ^= folded >> 16
  folded ^= folded >> 8
  folded ^= folded >> 4
  folded ^= folded >> 2
  Int((folded ^ (folded >> 1)) & 1)
}
