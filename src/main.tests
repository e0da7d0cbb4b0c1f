// These tests run the real main on a simulated machine.
import server/scenarios { CommandResult, run_command }

fn with_tool(scene: fn()) { scenarios.run(main, autostart: false, scene) }

test "it prints each triangle, and where it came from" with scenarios {
  expected = """
    Right triangles of area 5 come from points on y^2 = x^3 - 25x.
    Searched every x whose numerator and denominator are within 1,000.
    Found 1 triangle, and made 2 more by chords and tangents.

    #1, found at x = -4
      leg         3/2
      leg         20/3
      hypotenuse  41/6

    #2, from the tangent at #1
      leg         1519/492
      leg         4920/1519
      hypotenuse  3344161/747348

    #3, from a chord through #1 and #2
      leg         35254340/25353117
      leg         25353117/3525434
      hypotenuse  654686219104361/89380740677778
    """
  with_tool(() => {
    expect run_command("5 1000 --more 2") == CommandResult { stdout: "{expected}\n" }
  })
}

test "it can print just what it found" with scenarios {
  with_tool(() => {
    output = run_command("5 1681 -m 0").stdout
    expect output.contains("\nFound 2 triangles.\n")
    expect output.contains("\n#2, found at x = 1681/144\n") and not output.contains("#3")
  })
}

// No triangle has the area 1, but one far beyond this limit has the area 157.
test "an empty search isn't presented as a proof" with scenarios {
  (area, term) = each((1, "x"), (157, "24649x"))
  expected = """
    Right triangles of area {area} come from points on y^2 = x^3 - {term}.
    Searched every x whose numerator and denominator are within 100.
    Found no triangle within this limit.
    That doesn't prove that there is none: this search can't see beyond its limit.
    """
  with_tool(() => {
    expect run_command("{area} 100") == CommandResult { stdout: "{expected}\n" }
  })
}

test "a number that's missing or out of range is refused" with scenarios {
  arguments =
    each("", "5", "0 10", "-5 10", "5 0", "2.5 10", "5 ten", "9223372036854775808 10", "5 10 -m -1")
  with_tool(() => {
    outcome = run_command(arguments)
    expect outcome.exit_code == 2 and outcome.stdout == "" and outcome.stderr != ""
  })
}

test "one more than 100,000 extra triangles is refused" with scenarios {
  with_tool(() => {
    outcome = run_command("1 100 -m 100001")
    expect outcome.exit_code == 2 and outcome.stdout == "" and outcome.stderr.contains("--more")
  })
}

// The area 1 has no triangle, so a run that isn't refused still ends at once.
test "any count is taken up to 100,000, and refused above it" (drawn: u64, shift: u8)
    with scenarios {
  count = drawn >> (shift % 64)
  option = each("--more ", "--more=", "-m ")
  with_tool(() => {
    outcome = run_command("1 100 {option}{count}")
    if count <= 100_000 {
      expect outcome.exit_code == 0 and outcome.stderr == ""
    } else {
      expect outcome.exit_code == 2 and outcome.stdout == "" and outcome.stderr.contains("--more")
    }
  })
}

test "the refusal gives the ceiling, even where there are triangles to find" with scenarios {
  arguments = each("6 10 --more 1000000000", "34 100 --more 1000000", "6 10 -m 9223372036854775807")
  stderr = "triangles: --more must be 0 to 100000 (see --help)\n"
  with_tool(() => {
    expect run_command(arguments) == CommandResult { exit_code: 2, stderr }
  })
}

test "the ceiling itself is allowed, and the help gives it" with scenarios {
  with_tool(() => {
    expect run_command("1 100 --more 100000") == run_command("1 100")
    expect run_command("--help").stdout.contains("0 to 100000")
  })
}
