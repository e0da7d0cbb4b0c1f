import random

type Count = Int where 1 <= it <= 170

test "it gives the sums that the long way does" (seed: u64, count: Count) {
  var rng = random.new(seed), squarer = Squarer()
  rows = List.filled_by(count, _ => {
    var row = [0; lanes]
    for edit limb in row { limb = rng.below(2_000_001) - 1_000_000 }
    row
  })

  var expected = List.filled(2 * count, [0; lanes])
  for i, x in rows {
    for j, y in rows {
      for k in 0..lanes { expected[i + j][k] += x[k] * y[k] }
    }
  }

  expect squarer.square(rows, 0) == expected
}

test "so does the longest square, of the largest limbs" {
  set_time_limit(120s)
  var squarer = Squarer(), wrong = 0
  for at, row in squarer.square(List.filled(max_rows, [1_000_000; lanes]), 0) {
    wrong += Int(row != [min(at + 1, 2 * max_rows - 1 - at) * 1_000_000_000_000; lanes])
  }

  expect wrong == 0
}
