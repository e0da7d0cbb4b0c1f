import server/scenarios { CommandResult, run_command }
import ./commands { expect_lines, expect_same, with_tool }
import ./listing { list_triangles }
import ./samples { Draft }
import ./search { Hit, find_points }

test "a made triangle is shown up to the length that's asked for, and a found one at any length" {
  draft = Draft("1519/492 4920/1519 3344161/747348")
  digits: MaxDigits = each(6, 7, 8)
  var cut = Cut(digits)
  expect cut.admit(:found(Hit { numerator: 1681, denominator: 144 }), draft.written())
  expect cut.admit(:tangent(0), draft.written()) == (digits >= 7)
  expect cut.count_left_out(2) == Int(digits < 7)
}

// #10 is a chord through #12. Here their sizes say that #10 is the first that's too long.
test "sides are worked out for each triangle that a checked line names" {
  area = 66_942_299_725_290
  hits = find_points(area, 17_757_046_099_350)
  var listed = list_triangles(area, hits, 12) else panic("nothing was found")
  for at, id in copy listed.order {
    listed.entries[id].size = if at < 9 { 1.0 } else { 99.0 }
  }

  expect count_needed(listed.sources(hits, area), listed, 16) == 12
}

// The rest run the command with --digits.

test "--digits leaves out the longer triangles, and counts them" with scenarios {
  expected = """
    Right triangles of area 5 come from points on y^2 = x^3 - 25x.
    Searched every x whose numerator and denominator are within 1,000.
    Found 1 triangle, and made 5 more by chords and tangents.

    #1, found at x = -4
      leg         3/2
      leg         20/3
      hypotenuse  41/6

    #2, from the tangent at #1
      leg         1519/492
      leg         4920/1519
      hypotenuse  3344161/747348

    Left out 4 triangles with more than 10 digits.
    """
  expect_lines("5 1000 --digits 10", expected)
}

// The third triangle has 15 digits.
test "a triangle of exactly that many digits stays, and one of a digit more doesn't"
    with scenarios {
  with_tool(() => {
    whole = run_command("5 1000 --more 2")
    expect run_command("5 1000 --more 2 --digits 15") == whole
    stdout = whole.stdout.cut_text("\n#3").0 + "\nLeft out 1 triangle with more than 14 digits.\n"
    expect run_command("5 1000 --more 2 --digits 14") == CommandResult { stdout }
  })
}

test "one digit is in the singular" with scenarios {
  expected = """
    Right triangles of area 6 come from points on y^2 = x^3 - 36x.
    Searched every x whose numerator and denominator are within 10.
    Found 1 triangle, and made 5 more by chords and tangents.

    #1, found at x = -2
      leg         3
      leg         4
      hypotenuse  5

    Left out 5 triangles with more than 1 digit.
    """
  expect_lines("6 10 --digits 1", expected)
}

test "the opening lines count the triangles that are left out too" with scenarios {
  expected = """
    Right triangles of area 34 come from points on y^2 = x^3 - 1156x.
    Searched every x whose numerator and denominator are within 100.
    Found 2 triangles, and made 12 more by chords and tangents.

    #1, found at x = -2
      leg         17/6
      leg         24
      hypotenuse  145/6

    #2, found at x = -16
      leg         15/2
      leg         136/15
      hypotenuse  353/30

    #3, from a chord through #1 and #2
      leg         153/28
      leg         112/9
      hypotenuse  3425/252

    #4, from a chord through #1 and #2
      leg         992/231
      leg         3927/248
      hypotenuse  939905/57288

    #5, from the tangent at #1
      leg         118320/20447
      leg         20447/1740
      hypotenuse  466021441/35577780

    #6, from a chord through #1 and #3
      leg         72488/28545
      leg         28545/1066
      hypotenuse  818472833/30428970

    Left out 8 triangles with more than 9 digits.
    """
  expect_lines("34 100 --more 12 --digits 9", expected)
}

test "the sides of those that are left out aren't waited for" with scenarios {
  expected = """
    Right triangles of area 6 come from points on y^2 = x^3 - 36x.
    Searched every x whose numerator and denominator are within 10.
    Found 1 triangle, and made 100000 more by chords and tangents.

    #1, found at x = -2
      leg         3
      leg         4
      hypotenuse  5

    #2, from the tangent at #1
      leg         7/10
      leg         120/7
      hypotenuse  1201/70

    #3, from a chord through #1 and #2
      leg         3404/1551
      leg         4653/851
      hypotenuse  7776485/1319901

    #4, from a chord through #1 and #3
      leg         2017680/1437599
      leg         1437599/168140
      hypotenuse  2094350404801/241717895860

    #5, from a chord through #1 and #4
      leg         3122541453/2129555051
      leg         8518220204/1040847151
      hypotenuse  18428872963986767525/2216541307731009701

    #6, from a chord through #1 and #5
      leg         43690772126393/20528380655970
      leg         246340567871640/43690772126393
      hypotenuse  5405257799550679424342410801/896900801363839325090016210

    Left out 99995 triangles with more than 30 digits.
    """
  expect_lines("6 10 --more 100000 --digits 30", expected)
}

test "a triangle that the search found is shown however long it is" with scenarios {
  with_tool(() => {
    whole = run_command("101 4000000000").stdout
    stdout = whole.cut_text("\n#2").0 + "\nLeft out 5 triangles with more than 10 digits.\n"
    expect run_command("101 4000000000 --digits 10") == CommandResult { stdout }
    expect run_command("101 4000000000 -m 0 --digits 10") == run_command("101 4000000000 -m 0")
  })
}

test "one that's found after some that are left out keeps its number" with scenarios {
  expected = """
    Right triangles of area 41 come from points on y^2 = x^3 - 1681x.
    Searched every x whose numerator and denominator are within 100.
    Found 2 triangles, and made 5 more by chords and tangents.

    #1, found at x = -9
      leg         123/20
      leg         40/3
      hypotenuse  881/60

    #3, found at x = -64/25
      leg         3280/1023
      leg         1023/40
      hypotenuse  1054721/40920

    Left out 5 triangles with more than 5 digits.
    """
  expect_lines("41 100 --digits 5", expected)
}

// #10 names #12.
test "a line can name a triangle that's left out" with scenarios {
  expected = """
    Right triangles of area 66942299725290 come from points on y^2 = x^3 - 4481271492510561609465584100x.
    Searched every x whose numerator and denominator are within 17,757,046,099,350.
    Found 6 triangles, and made 12 more by chords and tangents.

    #1, found at x = -11515106756340
      leg         6889476
      leg         19433205
      hypotenuse  20618301

    #2, found at x = -17757046099350
      leg         6328445805/724
      leg         15316944
      hypotenuse  12768144531/724

    #3, found at x = -16510396986875
      leg         1920312900/229
      leg         79829629/5
      hypotenuse  20649078791/1145

    #4, found at x = -273346524990
      leg         30324133/29
      leg         896268780/7
      hypotenuse  25992661381/203

    #5, found at x = -8273162784150
      leg         12220208055/2108
      leg         23095248
      hypotenuse  50195035209/2108

    #6, from a chord through #1 and #2
      leg         1259994780/203
      leg         366696561/17
      hypotenuse  77459906733/3451

    #7, found at x = -4149785217600
      leg         33476934480/8201
      leg         2230286553/68
      hypotenuse  18431697102753/557668

    #8, from a chord through #1 and #3
      leg         22665142104/16541
      leg         45532327995/466
      hypotenuse  753224292599889/7708106

    #9, from a chord through #3 and #7
      leg         84449012340/20557
      leg         39467528199/1211
      hypotenuse  817753945899693/24894527

    #10, from a chord through #3 and #12
      leg         3198775305/1927
      leg         1228287381948/15229
      hypotenuse  2367411032904621/29346283

    #11, from a chord through #2 and #5
      leg         86402738301/11816
      leg         327609707040/17893
      hypotenuse  4168339117533393/211423688

    Left out 7 triangles with more than 16 digits.
    """
  expect_lines("66942299725290 17757046099350 --more 12 --digits 16", expected)
}

test "--digits changes nothing in an empty search" with scenarios {
  expect_same("157 100 --digits 1", "157 100")
}
