// These run the command, and have the whole text of its survey.
import server/scenarios
import ./commands { expect_lines }

const open_note = "An open area passes Tunnell's test, so a triangle is expected but not proved. "
  + "A larger limit may find one."

test "a survey gives each area a line, and adds up the verdicts" with scenarios {
  expected = """
    Areas 1 to 8, searched within 100.
    1: impossible by Tunnell's theorem (core 1: 2 even, 0 odd)
    2: impossible by Tunnell's theorem (core 2: 2 even, 0 odd)
    3: impossible by Tunnell's theorem (core 3: 4 even, 0 odd)
    4: impossible by Tunnell's theorem (core 1: 2 even, 0 odd)
    5: 3/2, 20/3, 41/6
    6: 3, 4, 5
    7: 35/12, 24/5, 337/60
    8: impossible by Tunnell's theorem (core 2: 2 even, 0 odd)
    3 with a triangle, 5 impossible, 0 open.
    """
  expect_lines("1 100 --to 8", expected)
}

test "a survey shows scaled triangles, and explains its open areas" with scenarios {
  expected = """
    Areas 18 to 22, searched within 5.
    18: impossible by Tunnell's theorem (core 2: 2 even, 0 odd)
    19: impossible by Tunnell's theorem (core 19: 4 even, 8 odd)
    20: 3, 40/3, 41/3 (area 5 scaled by 2)
    21: 7/2, 12, 25/2
    22: open
    2 with a triangle, 2 impossible, 1 open.
    {open_note}
    """
  expect_lines("18 5 --to 22", expected)
}

test "a single area is worded like a range" with scenarios {
  expected = """
    Areas 198 to 198, searched within 2.
    198: 99/35, 140, 4901/35
    1 with a triangle, 0 impossible, 0 open.
    """
  expect_lines("198 2 --to 198", expected)
}

test "a scaled triangle is the simplest as it's printed" with scenarios {
  expected = """
    Areas 850 to 850, searched within 16.
    850: 75/2, 136/3, 353/6 (area 34 scaled by 5)
    1 with a triangle, 0 impossible, 0 open.
    """
  expect_lines("850 16 --to 850", expected)
}

test "only a survey's limit has commas" with scenarios {
  expected = """
    Areas 156 to 158, searched within 10,000,000,000.
    156: 5, 312/5, 313/5
    157: open
    158: 4494231/471820, 1887280/56889, 926434572641/26841367980
    2 with a triangle, 0 impossible, 1 open.
    {open_note}
    """
  expect_lines("156 10000000000 --to 158", expected)
}

test "a survey can end at the ceiling" with scenarios {
  expected = """
    Areas 999994 to 1000000, searched within 2,000.
    999994: impossible by Tunnell's theorem (core 999994: 488 even, 520 odd)
    999995: impossible by Tunnell's theorem (core 999995: 2896 even, 2864 odd)
    999996: open
    999997: open
    999998: open
    999999: open
    1000000: impossible by Tunnell's theorem (core 1: 2 even, 0 odd)
    0 with a triangle, 3 impossible, 4 open.
    {open_note}
    """
  expect_lines("999994 2000 --to 1000000", expected)
}
