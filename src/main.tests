// These tests run the real main on a simulated machine.
import server/scenarios { CommandResult, run_command }

fn with_tool(scene: fn()) { scenarios.run(main, autostart: false, scene) }

// The run succeeds, and prints just these lines.
fn expect_lines(arguments: Str, lines: Str) {
  with_tool(() => {
    expect run_command(arguments) == CommandResult { stdout: "{lines}\n" }
  })
}

// Both runs succeed, and they print the same.
fn expect_same(arguments: Str, other: Str) {
  with_tool(() => {
    outcome = run_command(arguments)
    expect outcome.exit_code == 0 and outcome == run_command(other)
  })
}

// The run is refused, by a message that has these words in it.
fn expect_refusal(arguments: Str, words: Str) {
  with_tool(() => {
    outcome = run_command(arguments)
    expect outcome.exit_code == 2 and outcome.stdout == "" and outcome.stderr.contains(words)
  })
}

fn expect_refusal_saying(arguments: Str, message: Str) {
  stderr = "triangles: {message} (see --help)\n"
  with_tool(() => {
    expect run_command(arguments) == CommandResult { exit_code: 2, stderr }
  })
}

test "it prints each triangle, and where it came from" with scenarios {
  expected = """
    Right triangles of area 5 come from points on y^2 = x^3 - 25x.
    Searched every x whose numerator and denominator are within 1,000.
    Found 1 triangle, and made 2 more by chords and tangents.

    #1, found at x = -4
      leg         3/2
      leg         20/3
      hypotenuse  41/6

    #2, from the tangent at #1
      leg         1519/492
      leg         4920/1519
      hypotenuse  3344161/747348

    #3, from a chord through #1 and #2
      leg         35254340/25353117
      leg         25353117/3525434
      hypotenuse  654686219104361/89380740677778
    """
  expect_lines("5 1000 --more 2", expected)
}

test "it can print just what it found" with scenarios {
  expected = """
    Right triangles of area 5 come from points on y^2 = x^3 - 25x.
    Searched every x whose numerator and denominator are within 1,681.
    Found 2 triangles.

    #1, found at x = -4
      leg         3/2
      leg         20/3
      hypotenuse  41/6

    #2, found at x = 1681/144
      leg         1519/492
      leg         4920/1519
      hypotenuse  3344161/747348
    """
  expect_lines("5 1681 -m 0", expected)
}

// No triangle has the area 1, but one far beyond this limit has the area 157.
test "an empty search isn't presented as a proof" with scenarios {
  (area, term) = each((1, "x"), (157, "24649x"))
  expected = """
    Right triangles of area {area} come from points on y^2 = x^3 - {term}.
    Searched every x whose numerator and denominator are within 100.
    Found no triangle within this limit.
    That doesn't prove that there is none: this search can't see beyond its limit.
    """
  expect_lines("{area} 100", expected)
}

test "the largest area's square is written in full" with scenarios {
  expected = """
    Right triangles of area 9223372036854775807 come from points on y^2 = x^3 - 85070591730234615847396907784232501249x.
    Searched every x whose numerator and denominator are within 1,000.
    Found no triangle within this limit.
    That doesn't prove that there is none: this search can't see beyond its limit.
    """
  expect_lines("9223372036854775807 1000", expected)
}

test "a number that's missing or out of range is refused" with scenarios {
  arguments =
    each("", "5", "0 10", "-5 10", "5 0", "2.5 10", "5 ten", "9223372036854775808 10", "5 10 -m -1")
  expect_refusal(arguments, "triangles: ")
}

test "a limit with an exponent is refused by name" with scenarios {
  expect_refusal("5 1e6", "LIMIT")
}

test "options can come first, with their values attached" with scenarios {
  expected = """
    Right triangles of area 5 come from points on y^2 = x^3 - 25x.
    Searched every x whose numerator and denominator are within 100.
    Found 1 triangle, and made 1 more by chords and tangents.

    #1, found at x = -4
      leg         3/2
      leg         20/3
      hypotenuse  41/6

    Left out 1 triangle with more than 3 digits.
    """
  expect_lines("--digits=3 -m1 -- 5 100", expected)
}

test "one more than 100,000 extra triangles is refused" with scenarios {
  expect_refusal("1 100 -m 100001", "--more")
}

// The area 1 has no triangle, so a run that isn't refused still ends at once.
test "any count is taken up to 100,000, and refused above it" (drawn: u64, shift: u8)
    with scenarios {
  count = drawn >> (shift % 64)
  option = each("--more ", "--more=", "-m ")
  arguments = "1 100 {option}{count}"
  if count > 100_000 { return expect_refusal(arguments, "--more") }
  with_tool(() => {
    outcome = run_command(arguments)
    expect outcome.exit_code == 0 and outcome.stderr == ""
  })
}

test "the refusal gives the ceiling, even where there are triangles to find" with scenarios {
  arguments = each("6 10 --more 1000000000", "34 100 --more 1000000", "6 10 -m 9223372036854775807")
  expect_refusal_saying(arguments, "--more must be 0 to 100000")
}

test "the ceiling itself is allowed" with scenarios { expect_same("1 100 --more 100000", "1 100") }

const about_open = "An open area passes Tunnell's test, so a triangle is expected but not proved. "
  + "A larger limit may find one."

test "a survey gives each area a line, and adds up the verdicts" with scenarios {
  expected = """
    Areas 1 to 8, searched within 100.
    1: impossible by Tunnell's theorem (core 1: 2 even, 0 odd)
    2: impossible by Tunnell's theorem (core 2: 2 even, 0 odd)
    3: impossible by Tunnell's theorem (core 3: 4 even, 0 odd)
    4: impossible by Tunnell's theorem (core 1: 2 even, 0 odd)
    5: 3/2, 20/3, 41/6
    6: 3, 4, 5
    7: 35/12, 24/5, 337/60
    8: impossible by Tunnell's theorem (core 2: 2 even, 0 odd)
    3 with a triangle, 5 impossible, 0 open.
    """
  expect_lines("1 100 --to 8", expected)
}

test "a survey shows scaled triangles, and explains its open areas" with scenarios {
  expected = """
    Areas 18 to 22, searched within 5.
    18: impossible by Tunnell's theorem (core 2: 2 even, 0 odd)
    19: impossible by Tunnell's theorem (core 19: 4 even, 8 odd)
    20: 3, 40/3, 41/3 (area 5 scaled by 2)
    21: 7/2, 12, 25/2
    22: open
    2 with a triangle, 2 impossible, 1 open.
    {about_open}
    """
  expect_lines("18 5 --to 22", expected)
}

test "a single area is worded like a range" with scenarios {
  expected = """
    Areas 198 to 198, searched within 2.
    198: 99/35, 140, 4901/35
    1 with a triangle, 0 impossible, 0 open.
    """
  expect_lines("198 2 --to 198", expected)
}

test "a scaled triangle is the simplest as it's printed" with scenarios {
  expected = """
    Areas 850 to 850, searched within 16.
    850: 75/2, 136/3, 353/6 (area 34 scaled by 5)
    1 with a triangle, 0 impossible, 0 open.
    """
  expect_lines("850 16 --to 850", expected)
}

test "only a survey's limit has commas" with scenarios {
  expected = """
    Areas 156 to 158, searched within 10,000,000,000.
    156: 5, 312/5, 313/5
    157: open
    158: 4494231/471820, 1887280/56889, 926434572641/26841367980
    2 with a triangle, 0 impossible, 1 open.
    {about_open}
    """
  expect_lines("156 10000000000 --to 158", expected)
}

test "a survey can end at the ceiling" with scenarios {
  expected = """
    Areas 999994 to 1000000, searched within 2,000.
    999994: impossible by Tunnell's theorem (core 999994: 488 even, 520 odd)
    999995: impossible by Tunnell's theorem (core 999995: 2896 even, 2864 odd)
    999996: open
    999997: open
    999998: open
    999999: open
    1000000: impossible by Tunnell's theorem (core 1: 2 even, 0 odd)
    0 with a triangle, 3 impossible, 4 open.
    {about_open}
    """
  expect_lines("999994 2000 --to 1000000", expected)
}

test "a last area that's out of range is refused by name" with scenarios {
  arguments = each(
    "1 100 --to 1000001",
    "5 100 --to 4",
    "1 100 --to 0",
    "1 100 --to -1",
    "1 100 --to ten",
    "1 100 --to",
    "1 100 --to 9223372036854775808",
    "1000001 100 --to 1000000",
    "1000001 100 --to 1000001",
  )
  expect_refusal(arguments, "--to")
}

test "--to is refused with --more, whatever its value" with scenarios {
  to = each("--to 7", "--to=7")
  more = each("--more ", "--more=", "-m ", "-m") + each("5", "0", "100001", "-1", "ten", "")
  arguments = each("5 100 {to} {more}", "{more} {to} 5 100")
  expect_refusal_saying(arguments, "--to can't be used with --more")
}

test "--digits leaves out the longer triangles, and counts them" with scenarios {
  expected = """
    Right triangles of area 5 come from points on y^2 = x^3 - 25x.
    Searched every x whose numerator and denominator are within 1,000.
    Found 1 triangle, and made 5 more by chords and tangents.

    #1, found at x = -4
      leg         3/2
      leg         20/3
      hypotenuse  41/6

    #2, from the tangent at #1
      leg         1519/492
      leg         4920/1519
      hypotenuse  3344161/747348

    Left out 4 triangles with more than 10 digits.
    """
  expect_lines("5 1000 --digits 10", expected)
}

// The third triangle has 15 digits.
test "a triangle of exactly that many digits stays, and one of a digit more doesn't"
    with scenarios {
  with_tool(() => {
    whole = run_command("5 1000 --more 2")
    expect run_command("5 1000 --more 2 --digits 15") == whole
    stdout = whole.stdout.cut_text("\n#3").0 + "\nLeft out 1 triangle with more than 14 digits.\n"
    expect run_command("5 1000 --more 2 --digits 14") == CommandResult { stdout }
  })
}

test "one digit is in the singular" with scenarios {
  expected = """
    Right triangles of area 6 come from points on y^2 = x^3 - 36x.
    Searched every x whose numerator and denominator are within 10.
    Found 1 triangle, and made 5 more by chords and tangents.

    #1, found at x = -2
      leg         3
      leg         4
      hypotenuse  5

    Left out 5 triangles with more than 1 digit.
    """
  expect_lines("6 10 --digits 1", expected)
}

test "the opening lines count the triangles that are left out too" with scenarios {
  expected = """
    Right triangles of area 34 come from points on y^2 = x^3 - 1156x.
    Searched every x whose numerator and denominator are within 100.
    Found 2 triangles, and made 12 more by chords and tangents.

    #1, found at x = -2
      leg         17/6
      leg         24
      hypotenuse  145/6

    #2, found at x = -16
      leg         15/2
      leg         136/15
      hypotenuse  353/30

    #3, from a chord through #1 and #2
      leg         153/28
      leg         112/9
      hypotenuse  3425/252

    #4, from a chord through #1 and #2
      leg         992/231
      leg         3927/248
      hypotenuse  939905/57288

    #5, from the tangent at #1
      leg         118320/20447
      leg         20447/1740
      hypotenuse  466021441/35577780

    #6, from a chord through #1 and #3
      leg         72488/28545
      leg         28545/1066
      hypotenuse  818472833/30428970

    Left out 8 triangles with more than 9 digits.
    """
  expect_lines("34 100 --more 12 --digits 9", expected)
}

test "the sides of those that are left out aren't waited for" with scenarios {
  expected = """
    Right triangles of area 6 come from points on y^2 = x^3 - 36x.
    Searched every x whose numerator and denominator are within 10.
    Found 1 triangle, and made 100000 more by chords and tangents.

    #1, found at x = -2
      leg         3
      leg         4
      hypotenuse  5

    #2, from the tangent at #1
      leg         7/10
      leg         120/7
      hypotenuse  1201/70

    #3, from a chord through #1 and #2
      leg         3404/1551
      leg         4653/851
      hypotenuse  7776485/1319901

    #4, from a chord through #1 and #3
      leg         2017680/1437599
      leg         1437599/168140
      hypotenuse  2094350404801/241717895860

    #5, from a chord through #1 and #4
      leg         3122541453/2129555051
      leg         8518220204/1040847151
      hypotenuse  18428872963986767525/2216541307731009701

    #6, from a chord through #1 and #5
      leg         43690772126393/20528380655970
      leg         246340567871640/43690772126393
      hypotenuse  5405257799550679424342410801/896900801363839325090016210

    Left out 99995 triangles with more than 30 digits.
    """
  expect_lines("6 10 --more 100000 --digits 30", expected)
}

test "a triangle that the search found is shown however long it is" with scenarios {
  with_tool(() => {
    whole = run_command("101 4000000000").stdout
    stdout = whole.cut_text("\n#2").0 + "\nLeft out 5 triangles with more than 10 digits.\n"
    expect run_command("101 4000000000 --digits 10") == CommandResult { stdout }
    expect run_command("101 4000000000 -m 0 --digits 10") == run_command("101 4000000000 -m 0")
  })
}

test "one that's found after some that are left out keeps its number" with scenarios {
  expected = """
    Right triangles of area 41 come from points on y^2 = x^3 - 1681x.
    Searched every x whose numerator and denominator are within 100.
    Found 2 triangles, and made 5 more by chords and tangents.

    #1, found at x = -9
      leg         123/20
      leg         40/3
      hypotenuse  881/60

    #3, found at x = -64/25
      leg         3280/1023
      leg         1023/40
      hypotenuse  1054721/40920

    Left out 5 triangles with more than 5 digits.
    """
  expect_lines("41 100 --digits 5", expected)
}

// #10 names #12.
test "a line can name a triangle that's left out" with scenarios {
  expected = """
    Right triangles of area 66942299725290 come from points on y^2 = x^3 - 4481271492510561609465584100x.
    Searched every x whose numerator and denominator are within 17,757,046,099,350.
    Found 6 triangles, and made 12 more by chords and tangents.

    #1, found at x = -11515106756340
      leg         6889476
      leg         19433205
      hypotenuse  20618301

    #2, found at x = -17757046099350
      leg         6328445805/724
      leg         15316944
      hypotenuse  12768144531/724

    #3, found at x = -16510396986875
      leg         1920312900/229
      leg         79829629/5
      hypotenuse  20649078791/1145

    #4, found at x = -273346524990
      leg         30324133/29
      leg         896268780/7
      hypotenuse  25992661381/203

    #5, found at x = -8273162784150
      leg         12220208055/2108
      leg         23095248
      hypotenuse  50195035209/2108

    #6, from a chord through #1 and #2
      leg         1259994780/203
      leg         366696561/17
      hypotenuse  77459906733/3451

    #7, found at x = -4149785217600
      leg         33476934480/8201
      leg         2230286553/68
      hypotenuse  18431697102753/557668

    #8, from a chord through #1 and #3
      leg         22665142104/16541
      leg         45532327995/466
      hypotenuse  753224292599889/7708106

    #9, from a chord through #3 and #7
      leg         84449012340/20557
      leg         39467528199/1211
      hypotenuse  817753945899693/24894527

    #10, from a chord through #3 and #12
      leg         3198775305/1927
      leg         1228287381948/15229
      hypotenuse  2367411032904621/29346283

    #11, from a chord through #2 and #5
      leg         86402738301/11816
      leg         327609707040/17893
      hypotenuse  4168339117533393/211423688

    Left out 7 triangles with more than 16 digits.
    """
  expect_lines("66942299725290 17757046099350 --more 12 --digits 16", expected)
}

test "--digits changes nothing in an empty search" with scenarios {
  expect_same("157 100 --digits 1", "157 100")
}

test "--digits goes up to 1,000,000" with scenarios {
  expect_same("5 1000 --digits 1000000", "5 1000")
}

test "any other number of digits is refused by name" with scenarios {
  option = each("--digits ", "--digits=")
  value = each("0", "-1", "1000001", "1,000", "2.5", "1e3", "ten", "", "9223372036854775808")
  expect_refusal("5 1000 {option}{value}", "--digits")
}

test "--digits is refused with --to, whatever their values" with scenarios {
  to = each("--to 7", "--to=7", "--to 4", "--to ten", "--to")
  digits = each("--digits 10", "--digits=10", "--digits 0", "--digits")
  arguments = each("5 1000 {to} {digits}", "{digits} {to} 5 1000")
  expect_refusal_saying(arguments, "--to can't be used with --digits")
}

test "with --more as well, the refusal names all three" with scenarios {
  arguments = each("5 1000 --to 7 -m 5 --digits 10", "5 100 --to 7 -mten --digits=0")
  expect_refusal_saying(arguments, "--to can't be used with --more or --digits")
}

test "the help has all of its text, even beside a clash or a wrong value" with scenarios {
  expected = """
    usage: triangles [options] AREA LIMIT
    Searches for right triangles whose sides are fractions and whose area is a given whole number.
      AREA          the area that the triangles have
      LIMIT         the largest numerator and denominator to try for x on the curve
      -m, --more N  how many more triangles to make from those that are found (0 to 100000) (5 by default)
      --digits N    leave out the triangles that have more than N digits in the hypotenuse's numerator, apart from
                    those that the search found (1 to 1000000)
      --to LAST     survey the areas from AREA to LAST, without --more or --digits: give each one's simplest
                    triangle, or say that it's impossible or open (1 to 1000000)
      -h, --help
    """
  arguments = each(
    "--help",
    "-h",
    "5 100 --help",
    "5 100 --to 7 --more 5 --help",
    "5 100 --to 7 --digits 5 --help",
    "5 ten --help",
  )
  expect_lines(arguments, expected)
}
