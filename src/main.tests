// These try the command line. What a run prints is in report.tests, cut.tests and survey.tests.
import server/scenarios { run_command }
import ./commands { expect_lines, expect_refusal, expect_refusal_saying, expect_same, with_tool }

// The help, and where options can go.

test "the help has all of its text, even beside a clash or a wrong value" with scenarios {
  expected = """
    usage: triangles [options] AREA LIMIT
    Searches for right triangles whose sides are fractions and whose area is a given whole number.
      AREA          the area that the triangles have
      LIMIT         the largest numerator and denominator to try for x on the curve
      -m, --more N  how many more triangles to make from those that are found (0 to 100000) (5 by default)
      --digits N    leave out the triangles that have more than N digits in the hypotenuse's numerator, apart from
                    those that the search found (1 to 1000000)
      --to LAST     survey the areas from AREA to LAST, without --more or --digits: give each one's simplest
                    triangle, or say that it's impossible or open (1 to 1000000)
      -h, --help
    """
  arguments = each(
    "--help",
    "-h",
    "5 100 --help",
    "5 100 --to 7 --more 5 --help",
    "5 100 --to 7 --digits 5 --help",
    "5 ten --help",
  )
  expect_lines(arguments, expected)
}

test "options can come first, with their values attached" with scenarios {
  expected = """
    Right triangles of area 5 come from points on y^2 = x^3 - 25x.
    Searched every x whose numerator and denominator are within 100.
    Found 1 triangle, and made 1 more by chords and tangents.

    #1, found at x = -4
      leg         3/2
      leg         20/3
      hypotenuse  41/6

    Left out 1 triangle with more than 3 digits.
    """
  expect_lines("--digits=3 -m1 -- 5 100", expected)
}

// The range of each number.

test "a number that's missing or out of range is refused" with scenarios {
  arguments =
    each("", "5", "0 10", "-5 10", "5 0", "2.5 10", "5 ten", "9223372036854775808 10", "5 10 -m -1")
  expect_refusal(arguments, "triangles: ")
}

test "a limit with an exponent is refused by name" with scenarios {
  expect_refusal("5 1e6", "LIMIT")
}

test "--more goes up to 100,000" with scenarios { expect_same("1 100 --more 100000", "1 100") }

test "one more than 100,000 extra triangles is refused" with scenarios {
  expect_refusal("1 100 -m 100001", "--more")
}

// The area 1 has no triangle, so a run that isn't refused still ends at once.
test "any count is taken up to 100,000, and refused above it" (drawn: u64, shift: u8)
    with scenarios {
  count = drawn >> (shift % 64)
  option = each("--more ", "--more=", "-m ")
  arguments = "1 100 {option}{count}"
  if count > 100_000 { return expect_refusal(arguments, "--more") }
  with_tool(() => {
    outcome = run_command(arguments)
    expect outcome.exit_code == 0 and outcome.stderr == ""
  })
}

test "the refusal gives the ceiling, even where there are triangles to find" with scenarios {
  arguments = each("6 10 --more 1000000000", "34 100 --more 1000000", "6 10 -m 9223372036854775807")
  expect_refusal_saying(arguments, "--more must be 0 to 100000")
}

test "--digits goes up to 1,000,000" with scenarios {
  expect_same("5 1000 --digits 1000000", "5 1000")
}

test "any other number of digits is refused by name" with scenarios {
  option = each("--digits ", "--digits=")
  value = each("0", "-1", "1000001", "1,000", "2.5", "1e3", "ten", "", "9223372036854775808")
  expect_refusal("5 1000 {option}{value}", "--digits")
}

test "a last area that's out of range is refused by name" with scenarios {
  arguments = each(
    "1 100 --to 1000001",
    "5 100 --to 4",
    "1 100 --to 0",
    "1 100 --to -1",
    "1 100 --to ten",
    "1 100 --to",
    "1 100 --to 9223372036854775808",
    "1000001 100 --to 1000000",
    "1000001 100 --to 1000001",
  )
  expect_refusal(arguments, "--to")
}

// Options that clash.

test "--to is refused with --more, whatever its value" with scenarios {
  to = each("--to 7", "--to=7")
  more = each("--more ", "--more=", "-m ", "-m") + each("5", "0", "100001", "-1", "ten", "")
  arguments = each("5 100 {to} {more}", "{more} {to} 5 100")
  expect_refusal_saying(arguments, "--to can't be used with --more")
}

test "--digits is refused with --to, whatever their values" with scenarios {
  to = each("--to 7", "--to=7", "--to 4", "--to ten", "--to")
  digits = each("--digits 10", "--digits=10", "--digits 0", "--digits")
  arguments = each("5 1000 {to} {digits}", "{digits} {to} 5 1000")
  expect_refusal_saying(arguments, "--to can't be used with --digits")
}

test "with --more as well, the refusal names all three" with scenarios {
  arguments = each("5 1000 --to 7 -m 5 --digits 10", "5 100 --to 7 -mten --digits=0")
  expect_refusal_saying(arguments, "--to can't be used with --more or --digits")
}
