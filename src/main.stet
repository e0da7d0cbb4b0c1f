// triangles AREA LIMIT [[--more N] [--digits N] | --to LAST]
import cli
import io
import ./curve { Area }
import ./cut { MaxDigits }
import ./listing
import ./output
import ./primes { are_prime, factor }
import ./printing
import ./report { Checked }
import ./rules { are_true_and_in_order, has_true_source, shows }
import ./search { Hit, Limit }
import ./survey { Last }

// The whole list is put in order before any of it is printed, so its length needs a ceiling.
type More = Int where 0 <= it <= 100_000

// Searches for right triangles whose sides are fractions and whose area is a given whole number.
data Options {
  area: Area,      // the area that the triangles have
  limit: Limit,    // the largest numerator and denominator to try for x on the curve
  more: More = 5,  // how many more triangles to make from those that are found
  // leave out the triangles that have more than N digits in the hypotenuse's numerator, apart from
  // those that the search found
  digits: MaxDigits?,
  // survey the areas from AREA to LAST, without --more or --digits: give each one's simplest
  // triangle, or say that it's impossible or open
  to: Last?,
} where area <= (to else area), "--to can't be less than AREA"

Options is cli.Cli {
  area as "AREA", limit as "LIMIT", more as "-m --more N", digits as "--digits N", to as "--to LAST"
}

fn main() -> u8 {
  // If it exits with 0, other than after --help, all that it printed is a list that keeps the
  // rules, or a survey whose verdicts are right.
  claim if result == 0 {
    cli.read<Options> failed _ or any cli.read<Options> returned options {
      if options.to is some(last) {
        any survey.print returned verdicts {
          survey.is_survey(io.printed(), options.area, last, options.limit, verdicts)
        }
      } else {
        any answer returned list {
          report.is_report(io.printed(), options.area, options.limit, options.digits, list)
            and keeps_the_rules(list, options)
        }
      }
    }
  }

  // All that it prints goes through `send`, and if that can't write it, the exit code is 3.
  claim never uses Stdout except [output.send, Console]
  claim Console.print never called, Console.line never called
  claim (result == 3) == (output.send failed _)

  // No search or list is begun for more than 100,000 extra triangles.
  claim before answer(asked) { asked.more <= 100_000 }

  {
    options = cli.read<Options>("triangles", prints_help: false) catch e {
      if e.reason is not :help { return cli.report(clash() else e) }
      output.send(e.help.map(line => "{line.unquoted()}\n").join(""))
      return 0
    }

    if clash() is some(e) { return cli.report(e) }
    if options.to is some(last) {
      _ = survey.print(options.area, last, options.limit)
    } else {
      _ = answer(options)
    }
  } catch e {
    return io.report(3, "triangles: the output is incomplete: {e}")
  }

  0
}

// This reads the words themselves, since Options can't show a --more that has its default value or
// a wrong one.
fn clash() -> cli.Error? {
  var has_to = false, has_more = false, has_digits = false
  for word in Env.args() {
    if word == "--" { break }
    name = word.cut('=').0
    if name == "--to" { has_to = true }
    if name == "--more" or name.starts_with("-m") { has_more = true }
    if name == "--digits" { has_digits = true }
  }

  match (has_to, has_more, has_digits) {
    (true, true, true) => cli.invalid("triangles", "--to can't be used with --more or --digits")
    (true, true, false) => cli.invalid("triangles", "--to can't be used with --more")
    (true, false, true) => cli.invalid("triangles", "--to can't be used with --digits")
    else => none
  }
}

spec fn keeps_the_rules(checked: Checked, options: Options) -> Bool {
  Options { area, limit, digits, .. } = options
  list = checked.start
  checked.is_far_enough(digits)
    and are_true_and_in_order(list, area)
    and (every at in 0..list.size { has_true_source(list, at, area) })
    and (every hit: Hit {
      if are_prime(factor(area)) and hit.is_within(area, limit) { shows(list, hit, area) }
    })
}

// Returns the triangles that it checked, for claims.
fn answer(options: Options) -> ProofOnly<Checked> {
  claim if succeeds {
    report.is_report(io.printed(), options.area, options.limit, options.digits, result)
  }

  claim if succeeds { keeps_the_rules(result, options) }

  // Nothing goes missing without --digits, and with it, nothing that was found.
  claim if succeeds and options.digits is none { result.start.size == result.size }
  claim if succeeds {
    every printed in result.start {
      if options.digits is none or printed.source is :found(_) { printed.is_shown(options.digits) }
    }
  }

  hits = search.find_points(options.area, options.limit)
  listed = listing.list_triangles(options.area, hits, options.more)
  printing.print(options.area, options.limit, options.digits, hits, listed)
}
