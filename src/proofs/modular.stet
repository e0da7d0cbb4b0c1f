// Sums and products of numbers that have the same remainders.
part of modular

pub proof fn combine(n: Int, a: Int, x: Int, b: Int, y: Int) {
  require is_multiple(a), is_multiple(b), n == a * x + b * y
  claim is_multiple(n)
}

pub proof fn alike_sums(a: Int, b: Int, c: Int, d: Int) {
  require are_alike(a, b), are_alike(c, d)
  claim are_alike(a + c, b + d)
}

pub proof fn alike_factor(product: Int, factor: Int, a: Int, b: Int) {
  require are_alike(product, factor * a), are_alike(a, b)
  claim are_alike(product, factor * b)
}
