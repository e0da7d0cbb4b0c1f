// Why no pair that the tables keep is lost to the box, a skipped block or a shifted word.
part of sieve

spec fn solves(class: Class, family: Family, pair: Pair) -> Bool {
  is_solution(class.d * class.conic.a, class.d * class.conic.b, family, pair)
}

spec fn is_in_box(family: Family, reach: Reach, pair: Pair, last_s: Int, last_t: Int) -> Bool {
  0 <= pair.s <= last_s
    and -last_t <= pair.t <= last_t
    and reach.covers(family.x.value(pair.s, pair.t), family.y.value(pair.s, pair.t))
}

spec fn is_in_strip(tables: [Table], pair: Pair, first_t: Int) -> Bool {
  first_t <= pair.t < first_t + 64 and all_keep(tables, pair, first_t)
}

spec fn is_in_block(pair: Pair, first_s: Int, first_t: Int) -> Bool {
  first_s <= pair.s < first_s + block_words and first_t <= pair.t < first_t + 64
}

spec fn is_marked(block: [u64; block_words], pair: Pair, first_s: Int, first_t: Int) -> Bool {
  is_in_block(pair, first_s, first_t) and has_bit(block[pair.s - first_s], pair.t - first_t)
}

// ## The box

proof fn first_is_least(class: Class, family: Family, pair: Pair) {
  claim if is_wanted(class, family, pair) { family.x.ss <= class.reach.root } by {
    reduced_is_at_least(family.x.ss, family.x.st, family.x.tt, pair.s, pair.t)
  }
}

proof fn reduced_is_at_least(a: Int, b: Int, c: Int, s: Int, t: Int) {
  require -a <= b <= a <= c, s != 0 or t != 0
  claim a * s * s + b * s * t + c * t * t >= a

  cross = size(s * t)
  prove b * s * t >= -a * cross, c * t * t >= a * t * t
}

proof fn within_ellipse(a: Int, b: Int, c: Int, bc: Int, s: Int, t: Int, root: Int, last: Int) {
  require a > 0, bc > 0, 4 * a * c - b * b == 4 * bc, a * s * s + b * s * t + c * t * t <= root
  require root >= 0, last >= 0, a * root / bc < (last + 1) * (last + 1)
  claim -last <= t <= last

  value = a * s * s + b * s * t + c * t * t

  // Completing the square leaves t by itself.
  prove 4 * a * value == (2 * a * s + b * t) * (2 * a * s + b * t) + 4 * bc * t * t
  prove (2 * a * s + b * t) * (2 * a * s + b * t) >= 0, a * value <= a * root
  divisors.is_within_quotient(t * t, bc, a * root)
}

proof fn ellipse_is_in_box(class: Class, family: Family, pair: Pair, last_s: Int, last_t: Int) {
  spec (x, root, bc) = (family.x, class.reach.root, class.conic.b * class.conic.c)

  require is_wanted(class, family, pair), last_s >= 0, last_t >= 0, bc != 0
  require x.ss * root / bc < (last_t + 1) * (last_t + 1)
  require if last_t == 0 { last_s == 1 } else { x.tt * root / bc < (last_s + 1) * (last_s + 1) }

  claim is_in_box(family, class.reach, pair, last_s, last_t), solves(class, family, pair)

  within_ellipse(x.ss, x.st, x.tt, bc, pair.s, pair.t, root, last_t)
  if last_t == 0 {
    unfold is_solution(class.d * class.conic.a, class.d * class.conic.b, family, pair)
    divisors.is_multiple(pair.s, pair.s, 1)
    divisors.is_multiple(pair.s, pair.t, 0)
  } else {
    within_ellipse(x.tt, x.st, x.ss, bc, pair.t, pair.s, root, last_s)
  }
}

// ## Skipped blocks

spec fn is_in_blocks(pair: Pair, first_s: Int, half: Int, first_t: Int) -> Bool {
  first_s <= pair.s < first_s + 2 * half and first_t <= pair.t < first_t + 64
}

spec fn Strip.is_for(self, form: Form, t: Int) -> Bool {
  opaque
  @form == form
    and @linear == form.st * t
    and @constant == form.tt * t * t
    and @t_slope == 2 * form.tt * t
}

spec fn Strip.floor(self, s: Int, half: Int) -> Int {
  opaque
  size((@form.ss * s + @linear) * s + @constant)
    - most_change(@form, 2 * @form.ss * s + @linear, @form.st * s + @t_slope, half)
}

spec fn most_change(form: Form, s_slope: Int, t_slope: Int, half: Int) -> Int {
  half * (size(s_slope) + size(form.ss) * half + 32 * size(form.st))
    + 32 * (size(t_slope) + 32 * size(form.tt))
}

proof fn product_is_within(a: Int, b: Int, most: Int) {
  require -most <= b <= most
  claim -most * size(a) <= a * b <= most * size(a)
}

proof fn floor_is_below(
  strip: Strip,
  form: Form,
  pair: Pair,
  first_s: Int,
  half: Int,
  first_t: Int,
) {
  require strip.is_for(form, first_t + 32), is_in_blocks(pair, first_s, half, first_t)
  claim strip.floor(first_s + half, half) <= size(form.value(pair.s, pair.t))

  (s, t) = (first_s + half, first_t + 32)
  (s_slope, t_slope) = (2 * form.ss * s + strip.linear, form.st * s + strip.t_slope)
  change = form.value(pair.s, pair.t) - ((form.ss * s + strip.linear) * s + strip.constant)
  change_is_within(form, s_slope, t_slope, half, pair.s - s, pair.t - t, change)
}

proof fn change_is_within(
  form: Form,
  s_slope: Int,
  t_slope: Int,
  half: Int,
  u: Int,
  v: Int,
  change: Int,
) {
  require -half <= u <= half, -32 <= v <= 32
  require change == s_slope * u + t_slope * v + form.ss * u * u + form.st * u * v + form.tt * v * v
  claim size(change) <= most_change(form, s_slope, t_slope, half)

  product_is_within(s_slope, u, half)
  product_is_within(t_slope, v, 32)
  product_is_within(form.ss, u * u, half * half)
  product_is_within(form.st, u * v, 32 * half)
  product_is_within(form.tt, v * v, 1024)
}

// ## The tables' words

spec fn Table.repeats(self) -> Bool {
  opaque
  every at in 0..@modulus + block_words { @words[at] == @words[at % @modulus] }
}

spec fn all_repeat(tables: [Table]) -> Bool {
  every table in tables { table.repeats() }
}

spec fn all_keep(tables: [Table], pair: Pair, first_t: Int) -> Bool {
  opaque
  every table in tables { table.keeps(pair, first_t) }
}

spec fn Sieve.is_safe(self, weights: Weights, family: Family) -> Bool {
  @count <= @tables.size and every i in 0..@count {
    @tables[i].repeats() and @tables[i].keeps_solutions(weights.0, weights.1, family, 0)
  }
}

proof fn same_word_keeps(before: Table, after: Table, pair: Pair) {
  spec s = pair.s.floor_mod(before.modulus)

  require before.keeps(pair, 0), after.modulus == before.modulus, after.words[s] == before.words[s]

  claim after.keeps(pair, 0), after.words[s] != 0

  prove has_bit(before.words[s], pair.t.floor_mod(before.modulus))
}

spec fn rotated(word: u64, down: Int, up: Int) -> u64 {
  opaque
  if 0 <= down < 64 and 0 <= up < 64 { (word >> down) | (word <<% up) } else { 0 }
}

spec fn Table.is_moved(self, before: Table, distance: Int) -> Bool {
  opaque
  down = distance.floor_mod(@modulus)
  @modulus == before.modulus and every at in 0..@modulus + block_words {
    @words[at] == rotated(before.words[at], down, @modulus - down)
  }
}

proof fn one_moves(before: Table, after: Table, pair: Pair, from: Int, to: Int) {
  require after.is_moved(before, to - from), before.keeps(pair, from)
  claim after.keeps(pair, to)

  m = before.modulus
  (s, down) = (pair.s.floor_mod(m), (to - from).floor_mod(m))
  unfold after.is_moved(before, to - from)
  prove every bit in 0..64 {
    if are_congruent(to + bit, pair.t, m) { has_bit(after.words[s], bit) }
  } by {
    source = if bit + down < 64 { bit + down } else { bit + down - m }
    prove are_congruent(from + source, pair.t, m)
  }
}

proof fn all_move(before: [Table], after: [Table], from: Int, to: Int) {
  require before.size == after.size, all_repeat(before)
  require every i in 0..after.size { after[i].is_moved(before[i], to - from) }
  claim every i in 0..after.size { after[i].repeats() and after[i].modulus == before[i].modulus }

  claim every pair: Pair {
    if all_keep(before, pair, from) { all_keep(after, pair, to) }
  } by {
    prove every i in 0..after.size { after[i].keeps(pair, to) } by {
      one_moves(before[i], after[i], pair, from, to)
    }
  }
}

spec fn Strides.are_for(self, tables: [Table]) -> Bool {
  tables.size <= 32 and every i, table in tables {
    @moduli[i] == table.modulus and @steps[i] == block_words % table.modulus
  }
}

spec fn are_offsets(offsets: [u8; 32], tables: [Table], first_s: Int) -> Bool {
  tables.size <= 32 and every i, table in tables { offsets[i] == first_s % table.modulus }
}

proof fn strides_move_offsets(strides: Strides, tables: [Table], offsets: [u8; 32], first_s: Int) {
  require first_s >= 0, strides.are_for(tables), are_offsets(offsets, tables, first_s)
  claim every i, table in tables {
    sum_mod(offsets[i], strides.steps[i], strides.moduli[i])
      == (first_s + block_words) % table.modulus
  }
}

spec fn all_have_bit(tables: [Table], offsets: [u8; 32], k: Int, bit: Int) -> Bool {
  tables.size <= 32 and 0 <= k < block_words and every i, table in tables {
    offsets[i] < 64 and has_bit(table.words[offsets[i] + k], bit)
  }
}

spec fn keeps_common_bits(
  block: [u64; block_words],
  tables: [Table],
  offsets: [u8; 32],
  in_range: u64,
) -> Bool {
  every k in 0..block_words {
    every bit in 0..64 {
      if has_bit(in_range, bit) and all_have_bit(tables, offsets, k, bit) { has_bit(block[k], bit) }
    }
  }
}

proof fn pair_is_in_every_table(
  tables: [Table],
  offsets: [u8; 32],
  pair: Pair,
  first_s: Int,
  first_t: Int,
) {
  require all_repeat(tables), all_keep(tables, pair, first_t), are_offsets(offsets, tables, first_s)
  require first_s >= 0, is_in_block(pair, first_s, first_t)
  claim all_have_bit(tables, offsets, pair.s - first_s, pair.t - first_t)

  prove every i, table in tables {
    has_bit(table.words[offsets[i] + pair.s - first_s], pair.t - first_t)
  }
}
