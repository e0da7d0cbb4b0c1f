// Why eliminating a step keeps every solution.
part of parity

spec fn combined(steps: [u64], bits: u64, count: Int) -> u64 {
  opaque

  claim if count == 0 { result == 0 }

  if not (0 < count <= steps.size) { return 0 }
  combined(steps, bits, count - 1) ^ if has_bit(bits, count - 1) { steps[count - 1] } else { 0 }
}

spec fn without(step: u64, pivot: u64, mask: u64) -> u64 {
  if overlap(step, mask) == 1 { step ^ pivot } else { step }
}

proof fn parities_add_up(a: u64, b: u64) {
  claim (parity_of(a ^ b) == 0) == (parity_of(a) == parity_of(b)) by bits
}

proof fn overlaps_add_up(a: u64, b: u64, mask: u64) {
  claim (overlap(a ^ b, mask) == 0) == (overlap(a, mask) == overlap(b, mask))

  parities_add_up(a & mask, b & mask)
}

proof fn one_more_bit(bits: u64, mask: u64, bit: Int) {
  require 0 <= bit < 64
  claim (overlap(bits, mask ^ (u64(1) << bit)) != overlap(bits, mask)) == has_bit(bits, bit)

  single = u64(1) << bit
  parities_add_up(bits & mask, bits & single)
  prove bits & (mask ^ single) == (bits & mask) ^ (bits & single)
  prove (parity_of(bits & single) == 1) == has_bit(bits, bit) by bits
}

proof fn single_bits_combine(steps: [u64], bits: u64, count: Int) {
  require 0 <= count <= steps.size < 64, every bit, step in steps { step == u64(1) << bit }
  claim combined(steps, bits, count) == bits ^ ((bits >> count) <<% count)

  if count > 0 {
    single_bits_combine(steps, bits, count - 1)
    next_low_bit(bits, count)
  }
}

proof fn next_low_bit(bits: u64, count: Int) {
  spec last = count - 1

  require 0 < count < 64

  claim bits ^ ((bits >> count) <<% count)
    == (bits ^ ((bits >> last) <<% last)) ^ if has_bit(bits, last) { u64(1) << last } else { 0 }
}

proof fn clearing_is_linear(a: u64, b: u64, pivot: u64, mask: u64) {
  claim without(a, pivot, mask) ^ without(b, pivot, mask) == without(a ^ b, pivot, mask)

  overlaps_add_up(a, b, mask)
  flips_commute(a, b, pivot)
}

proof fn flips_commute(a: u64, b: u64, c: u64) {
  claim (a ^ c) ^ (b ^ c) == a ^ b, (a ^ c) ^ b == (a ^ b) ^ c, a ^ (b ^ c) == (a ^ b) ^ c
}

proof fn cleared_steps_combine(
  before: [u64],
  after: [u64],
  pivot: u64,
  mask: u64,
  bits: u64,
  count: Int,
) {
  require 0 <= count <= before.size, after.size == before.size
  require every at, step in before { after[at] == without(step, pivot, mask) }
  claim combined(after, bits, count) == without(combined(before, bits, count), pivot, mask)

  if count > 0 {
    cleared_steps_combine(before, after, pivot, mask, bits, count - 1)
    clearing_is_linear(combined(before, bits, count - 1), before[count - 1], pivot, mask)
  }
}
