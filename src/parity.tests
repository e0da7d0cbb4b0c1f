test "it lists the numbers that trying every one finds" (masks: [u8; 5], planted: u8) {
  equations = masks.map(mask => Equation { mask, parity: (mask & planted).count_ones() % 2 })
  var solutions = Solutions(8)
  for equation in equations { solutions.keep(equation) }
  expected = List
    .filled_by(256, bits => u64(bits))
    .filter(bits => equations.all(each => (bits & each.mask).count_ones() % 2 == each.parity))
  expect solutions.list().sorted() == expected
}
