test "it agrees with the library's Set" (digits: List<(u8, u8)>) {
  var set = VectorSet(), model = Set<Vector>()
  for (high, low) in digits {
    vector = (Int(high % 8) << 40) + low % 100 + 1
    expect set.has(vector) == model.has(vector)
    expect set.add(vector) == model.add(vector)
  }
}

test "it keeps every vector as it grows" {
  var set = VectorSet()
  for n in 1..=5000 { expect set.add(3 * n) }
  for n in 1..=15_000 { expect set.has(n) == (n % 3 == 0) }
}
