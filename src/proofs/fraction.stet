// Why a number whose square root was rounded down isn't a square.
part of fraction

proof fn smaller_square(a: Int, b: Int) {
  claim if b >= 0 and a * a < b * b { a < b }
}

proof fn no_square_between(root: Int, n: Int) {
  require root >= 0, root * root < n < (root + 1) * (root + 1)
  claim every y: Whole { y.value * y.value != n } by {
    smaller_square(root, max(y.value, -y.value))
  }
}
