import big { Integer }
import ./primes { factor }

type Side = Int where 1 <= it <= 2_000_000

fn conic_of(a: Positive, b: Positive, c: Positive) -> Conic {
  powers = [a, b, c]
    .flat_map(coefficient => factor(coefficient))
    .map(found => PrimePower { prime: found.prime, value: found.prime.pow(found.exponent) })
  Conic { a, b, c, powers }
}

fn share_no_factor(a: Int, b: Int, c: Int) -> Bool {
  a.gcd(b) == 1 and a.gcd(c) == 1 and b.gcd(c) == 1
}

// Returns each x and |y| that the families give, up to this x.
fn solutions(conic: Conic, last_x: Int) -> Set<(Int, Int)> {
  var found = Set<(Int, Int)>()
  reach = (2 * last_x).isqrt()
  for family in conic.families() {
    for s in -reach..=reach {
      for t in 0..=reach {
        x = family.x.at(s, t)
        if x <= last_x and s.gcd(t) == 1 { found.add((Int(x), Int(family.y.at(s, t).abs()))) }
      }
    }
  }

  found
}

test "the families have every solution that trying every x and y finds" {
  (a, b, c) = (each(1, 2, 5, 13, 16, 25, 65, 72), each(1, 2, 3, 7, 11), each(1, 2, 7, 14, 23))
  if not share_no_factor(a, b, c) { return }
  found = solutions(conic_of(a, b, c), 60)
  for x in 1..=60 {
    for y in 1..=(a * x * x / b).isqrt() {
      rest = a * x * x - b * y * y
      if rest % c == 0 and (rest / c).isqrt().pow(2) == rest / c and (a * x).gcd(b * y) == 1 {
        expect found.has((x, y))
      }
    }
  }
}

fn term(coefficient: i128, n: i128) -> Integer {
  Integer.from_i128(n).pow(2).mul(Integer.from_i128(coefficient))
}

fn is_solution(conic: Conic, x: i128, y: i128) -> Bool {
  z_squared = term(conic.a, x).sub(term(conic.b, y)).mul(Integer.from_i128(conic.c))
  not z_squared.negative and z_squared.magnitude.sqrt().pow(2) == z_squared.magnitude
}

// Each of these conics has the solution (1, 1, 1), and some have coefficients near the largest.
test "large and lopsided conics have reduced families of true solutions" (p: Side, q: Side) {
  (b, c) = each((Int(p), Int(q)), (1, p * 1000 + q), (p * 1000 + q, 1))
  if not share_no_factor(b + c, b, c) { return }
  conic = conic_of(b + c, b, c)
  for family in conic.families() {
    x = family.x
    expect x.st.abs() <= x.ss <= x.tt and x.st * x.st - 4 * x.ss * x.tt == -4 * conic.b * conic.c
    for (s, t) in [(1, 0), (0, 1), (-3, 2)] {
      expect is_solution(conic, x.at(s, t), family.y.at(s, t))
    }
  }

  expect solutions(conic, 1).has((1, 1))
}

test "one coefficient can be as large as an Int" (n: Positive) {
  root = max(n.isqrt() - 1, 1)
  conic = each(conic_of(1, 1, n), conic_of(1, n, 1), conic_of(root * root + 1, 1, 1))
  families = conic.families()
  expect families.any(family => family.x.at(1, 0) == 1)
  for family in families {
    expect is_solution(conic, family.x.at(2, 1), family.y.at(2, 1))
  }
}

test "a conic with no solution has no families" { expect conic_of(3, 1, 1).families().is_empty() }
