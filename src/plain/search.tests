test "prime factors above the limit are left out" {
  expect prime_factors(Int.max_value(), 1_000_000) == [7, 73, 127, 337, 92_737, 649_657]
  expect prime_factors(Int.max_value(), 649_656) == [7, 73, 127, 337, 92_737]
  expect prime_factors(Int.max_value(), 127) == [7, 73, 127]
  expect squarefree_divisors(360, 15).sorted() == [1, 2, 3, 5, 6, 10, 15]
}

test "the largest limit doesn't overflow" {
  most = Int.max_value()
  expect possible_roots(1, most, most) == (1, 3_037_000_499)
  expect possible_roots(1, -most, most) is none
  expect possible_roots(most, -most, most) == (2, 3_037_000_499)
  expect confirm(most, -most, 3_037_000_499) is none
}

test "a point is confirmed when its y is far longer than an Int" {
  expect confirm(5, 11_183_412_793_921, 1_494_696) is not none
  expect confirm(5, 11_183_412_793_921, 1_494_697) is none
}
