// Why no point is lost before the sieve or after it.
part of search

proof fn where_value_is_positive(area: Int, numerator: Int, root: Int) {
  require area > 0, curve_value(area, numerator, root) > 0
  claim if numerator > 0 {
    root * root <= (numerator - 1) / area
  } else {
    root * root > -numerator / area
  }

  scaled = area * (root * root)
  if numerator > 0 { smaller_square(scaled, numerator) } else { smaller_square(-numerator, scaled) }
}

proof fn smaller_square(a: Int, b: Int) {
  claim if b >= 0 and a * a < b * b { a < b }
}

proof fn no_square_between(root: Int, n: Int) {
  require root >= 0, root * root < n < (root + 1) * (root + 1)
  claim every y: Whole { y.value * y.value != n } by {
    smaller_square(root, max(y.value, -y.value))
  }
}

proof fn solution_is_on_curve(area: Int, numerator: Int, root: Int, y: Int) {
  require y * y == curve_value(area, numerator, root)
  claim cubic(area, numerator * root, y, root * root * root) == 0

  prove cubic(area, numerator * root, y, root * root * root)
    == root * root * root * (curve_value(area, numerator, root) - y * y)
}
