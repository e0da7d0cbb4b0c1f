import ./curve { Area }

type Small = Int where 1 <= it <= 100_000
type Extent = Int where 0 <= it <= 70
type Count = Int where 0 <= it <= 4

fn value_mod(class: Class, family: Family, s: Int, t: Int, modulus: Int) -> Int {
  (x, y) = (family.x.at(s, t) % modulus, family.y.at(s, t) % modulus)
  Int(class.d * (class.conic.a % modulus * x * x + class.conic.b % modulus * y * y) % modulus)
}

// The plain version, which tries one candidate at a time.
fn plain_passes(class: Class, family: Family, s: Int, t: Int, modulus: Int) -> Bool {
  is_multiple = if modulus == 16 {
    family.x.at(s, t) % 2 == 0 and family.y.at(s, t) % 2 == 0
  } else {
    s % modulus == 0 and t % modulus == 0
  }

  value = value_mod(class, family, s, t, modulus)
  not is_multiple and List.filled_by(modulus, n => n * n % modulus).has(value)
}

fn first_family(area: Area, pick: u8) -> (Class, Family)? {
  classes = descent.classes(area, Int.max_value())
  class = try classes.get(pick % max(classes.size, 1))
  (class, try class.conic.families().last())
}

// With only a few moduli, many candidates survive, so a bit that's out of place will show.
test "it keeps the same pairs as the plain version" (
  area: Small,
  pick: u8,
  count: Count,
  last_s: Extent,
  last_t: Extent,
) {
  (class, family) = first_family(area, pick) else return
  var expected = List<(Int, Int)>(), sieve = Sieve()
  has_any = sieve.fill(class, family, count)
  moduli = sieve.tables[..sieve.count].map(table => table.modulus)
  for s in 0..=last_s {
    for t in -last_t..=last_t {
      if moduli.all(modulus => plain_passes(class, family, s, t, modulus)) { expected.push((s, t)) }
    }
  }

  everywhere = Reach { partner_root: Int.max_value() }
  survivors = if has_any { sieve.sift(family, everywhere, last_s, last_t) } else { [] }

  expect survivors.sorted() == expected and (sieve.count > count or not has_any)
}

test "every table has the plain version's bits, for any area" (area: Area, pick: u8) {
  (class, family) = first_family(area, pick) else return
  var sieve = Sieve()
  _ = sieve.fill(class, family, max_tables)
  for table in sieve.tables[..sieve.count] {
    for s in [0, 1, pick % table.modulus, table.modulus - 1] {
      for t in 0..64 {
        is_set = ((table.words[s] >> t) & 1) == 1
        expect is_set == plain_passes(class, family, s, t, table.modulus)
      }
    }
  }
}

test "the sieve never discards a true solution" {
  area = each(5, 6, 34, 41, 210, 1254, 29_274)
  var sieve = Sieve()
  for class in descent.classes(area, 1_000_000) {
    for family in class.conic.families() {
      survivors = sieve.survivors(class, family)
      for s in 0..=40 {
        for t in -40..=40 {
          (x, y) = (family.x.at(s, t), family.y.at(s, t))
          if not class.reach.has(x, y) or s.gcd(t) > 1 or (x % 2 == 0 and y % 2 == 0) { continue }
          value = Int(class.d * (class.conic.a * x * x + class.conic.b * y * y))
          if value.isqrt().pow(2) == value { expect survivors.has((s, t)) }
        }
      }
    }
  }
}

test "no block that has a pair within reach is skipped" {
  area = each(5, 157, 210)
  var sieve = Sieve()
  for class in descent.classes(area, 3_000_000_000) {
    family = class.conic.families()[0]
    kept = Set.of(sieve.sift(family, class.reach, 250, 250))
    var missed = 0
    for s in 0..=250 {
      for t in -250..=250 {
        missed += Int(
          class.reach.has(family.x.at(s, t), family.y.at(s, t)) and not kept.has((s, t))
        )
      }
    }

    expect missed == 0
  }
}
