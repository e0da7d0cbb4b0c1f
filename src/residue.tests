test "an identity holds, and a near miss doesn't" (first: Int, second: Int) {
  (a, b) = (Residue.from_int(first), Residue.from_int(second))
  (product, difference) = (a.plus(b).times(a.minus(b)), a.squared().minus(b.squared()))
  expect product.agrees_with(difference)
  expect not product.agrees_with(difference.plus(Residue.from_int(1)))
}
