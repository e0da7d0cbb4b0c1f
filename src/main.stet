// triangles AREA LIMIT [--more N]
import cli
import io
import ./curve { Area }
import ./listing
import ./report
import ./search { Limit }

// Searches for right triangles whose sides are fractions and whose area is a given whole number.
data Options {
  area: Area,      // the area that the triangles have
  limit: Limit,    // the largest numerator and denominator to try for x on the curve
  more: Size = 5,  // how many more triangles to make from those that are found
}

Options is cli.Cli { area as "AREA", limit as "LIMIT", more as "-m --more N" }

fn main() -> u8 {
  options = cli.read<Options>("triangles") catch e { return cli.report(e) }
  hits = search.find_points(options.area, options.limit)
  listed = listing.list_triangles(options.area, hits, options.more)
  io.with_stdout(add => report.write(options.area, options.limit, hits, listed, add)) catch e {
    return io.report(3, "triangles: the output is incomplete: {e}")
  }

  0
}
