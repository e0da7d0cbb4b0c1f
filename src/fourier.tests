import random

type Count = Int where 1 <= it <= 170

fn any_rows(edit rng: random.Rng, count: Size) -> List<Row> {
  List.filled_by(count, _ => {
    var row = [0.0; lanes]
    for edit limb in row { limb = F64(rng.below(1_020_001) - 510_000) }
    row
  })
}

test "it gives the sums that the long way does" (seed: u64, first: Count, second: Count) {
  var rng = random.new(seed), transformer = Transformer()
  (a, b) = (any_rows(edit rng, first), any_rows(edit rng, second))
  var expected = List.filled(first + second, zeros)
  for i, x in a {
    for j, y in b {
      for k in 0..lanes { expected[i + j][k] += x[k] * y[k] }
    }
  }

  expect transformer.convolve(a, b, 1) == expected
}
