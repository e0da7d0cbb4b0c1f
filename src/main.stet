// triangles AREA LIMIT [[--more N] [--digits N] | --to LAST]
import cli
import io
import ./curve { Area }
import ./cut { MaxDigits }
import ./listing
import ./output
import ./primes { are_prime, factor }
import ./printing
import ./report { Checked }
import ./rules { are_true_and_in_order, has_true_source, shows }
import ./search { Hit, Limit }
import ./survey { Last }

// The whole list is put in order before any of it is printed, so its length needs a ceiling.
type More = Int where 0 <= it <= 100_000

// Searches for right triangles whose sides are fractions and whose area is a given whole number.
data Options {
  area: Area,      // the area that the triangles have
  limit: Limit,    // the largest numerator and denominator to try for x on the curve
  more: More = 5,  // how many more triangles to make from those that are found
  // leave out the triangles that have more than N digits in the hypotenuse's numerator, apart from
  // those that the search found
  digits: MaxDigits?,
  // survey the areas from AREA to LAST, without --more or --digits: give each one's simplest
  // triangle, or say that it's impossible or open
  to: Last?,
} where area <= (to else area), "--to can't be less than AREA"

Options is cli.Cli {
  area as "AREA", limit as "LIMIT", more as "-m --more N", digits as "--digits N", to as "--to LAST"
}

type Job = help(Text) | refusal(cli.Error) | survey(Area, Last, Limit) | list(Options)

fn main() -> u8 {
  // If it exits with 0, other than after --help, all that it printed is a list that keeps the
  // rules, or a survey whose verdicts are right.
  claim if result == 0 {
    cli.read<Options> failed _ or any cli.read<Options> returned options {
      if options.to is some(last) {
        any survey.print returned verdicts {
          survey.is_survey(io.printed(), options.area, last, options.limit, verdicts)
        }
      } else {
        any print_list returned list {
          report.is_report(io.printed(), options.area, options.limit, options.digits, list)
            and keeps_the_rules(list, options)
        }
      }
    }
  }

  // All that it prints goes through `send`, and if that can't write it, the exit code is 3.
  claim never uses Stdout except [output.send, Console]
  claim Console.print never called, Console.line never called
  claim (result == 3) == (output.send failed _)

  // No search or list is begun for more than 100,000 extra triangles.
  claim before print_list(asked) { asked.more <= 100_000 }

  run(choose_job()) catch e { io.report(3, "triangles: the output is incomplete: {e}") }
}

// Help comes before a clash of options, and a clash comes before a wrong value.
fn choose_job() -> Job {
  asked = read_options()
  if asked is :help(_) { return asked }
  if clash() is some(error) { return :refusal(error) }
  asked
}

fn read_options() -> Job {
  options = cli.read<Options>("triangles", prints_help: false) catch e {
    if e.reason is not :help { return :refusal(e) }
    return :help(e.help.map(line => "{line.unquoted()}\n").join(""))
  }

  if options.to is some(last) { :survey(options.area, last, options.limit) } else { :list(options) }
}

// This reads the words themselves, since Options can't show a --more that has its default value or
// a wrong one.
fn clash() -> cli.Error? {
  var has_to = false, has_more = false, has_digits = false
  for word in Env.args() {
    if word == "--" { break }
    name = word.cut('=').0
    if name == "--to" { has_to = true }
    if name == "--more" or name.starts_with("-m") { has_more = true }
    if name == "--digits" { has_digits = true }
  }

  others: LogLine = match (has_to, has_more, has_digits) {
    (true, true, true) => "--more or --digits"
    (true, true, false) => "--more"
    (true, false, true) => "--digits"
    else => return none
  }

  cli.invalid("triangles", "--to can't be used with {others}")
}

// Returns the exit code, or fails if the output can't be written.
fn run(job: Job) -> u8 {
  match job {
    :help(text) => output.send(text)
    :refusal(error) => return cli.report(error)
    :survey(first, last, limit) => _ = survey.print(first, last, limit)
    :list(options) => _ = print_list(options)
  }

  0
}

spec fn keeps_the_rules(checked: Checked, options: Options) -> Bool {
  Options { area, limit, digits, .. } = options
  list = checked.start
  checked.is_far_enough(digits)
    and are_true_and_in_order(list, area)
    and (every at in 0..list.size { has_true_source(list, at, area) })
    and (every hit: Hit {
      if are_prime(factor(area)) and hit.is_within(area, limit) { shows(list, hit, area) }
    })
}

// Returns the triangles that it checked, for claims.
fn print_list(options: Options) -> ProofOnly<Checked> {
  claim if succeeds {
    report.is_report(io.printed(), options.area, options.limit, options.digits, result)
  }

  claim if succeeds { keeps_the_rules(result, options) }

  // Nothing goes missing without --digits, and with it, nothing that was found.
  claim if succeeds and options.digits is none { result.start.size == result.size }
  claim if succeeds {
    every printed in result.start {
      if options.digits is none or printed.source is :found(_) { printed.is_shown(options.digits) }
    }
  }

  hits = search.find_points(options.area, options.limit)
  listed = listing.list_triangles(options.area, hits, options.more)
  printing.print(options.area, options.limit, options.digits, hits, listed)
}
