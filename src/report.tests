// These run the command, and have the whole text of its list.
import server/scenarios
import ./commands { expect_lines }

test "it prints each triangle, and where it came from" with scenarios {
  expected = """
    Right triangles of area 5 come from points on y^2 = x^3 - 25x.
    Searched every x whose numerator and denominator are within 1,000.
    Found 1 triangle, and made 2 more by chords and tangents.

    #1, found at x = -4
      leg         3/2
      leg         20/3
      hypotenuse  41/6

    #2, from the tangent at #1
      leg         1519/492
      leg         4920/1519
      hypotenuse  3344161/747348

    #3, from a chord through #1 and #2
      leg         35254340/25353117
      leg         25353117/3525434
      hypotenuse  654686219104361/89380740677778
    """
  expect_lines("5 1000 --more 2", expected)
}

test "it can print just what it found" with scenarios {
  expected = """
    Right triangles of area 5 come from points on y^2 = x^3 - 25x.
    Searched every x whose numerator and denominator are within 1,681.
    Found 2 triangles.

    #1, found at x = -4
      leg         3/2
      leg         20/3
      hypotenuse  41/6

    #2, found at x = 1681/144
      leg         1519/492
      leg         4920/1519
      hypotenuse  3344161/747348
    """
  expect_lines("5 1681 -m 0", expected)
}

// No triangle has the area 1, but one far beyond this limit has the area 157.
test "an empty search isn't presented as a proof" with scenarios {
  (area, term) = each((1, "x"), (157, "24649x"))
  expected = """
    Right triangles of area {area} come from points on y^2 = x^3 - {term}.
    Searched every x whose numerator and denominator are within 100.
    Found no triangle within this limit.
    That doesn't prove that there is none: this search can't see beyond its limit.
    """
  expect_lines("{area} 100", expected)
}

test "the largest area's square is written in full" with scenarios {
  expected = """
    Right triangles of area 9223372036854775807 come from points on y^2 = x^3 - 85070591730234615847396907784232501249x.
    Searched every x whose numerator and denominator are within 1,000.
    Found no triangle within this limit.
    That doesn't prove that there is none: this search can't see beyond its limit.
    """
  expect_lines("9223372036854775807 1000", expected)
}
