import cli
import io
import system
import ./report
import ./reshots
import ./review
import ./sheet
import ./sights { Tolerance }
import ./survey_log { AngleUnit }
import ./units

// Splits a survey log into setups, finds bumped tripods and mistyped pole heights, and proposes
// corrections. With no LOG, it reads standard input.
data Options {
  log: cli.File?,
  csv: Bool,                     // print the finds as CSV, in place of the report
  tolerance: Tolerance = 10,     // how many millimetres a good check may miss by
  angles: AngleUnit = :degrees,  // the unit of the log's angles
}

Options is cli.Cli {
  log as "LOG", tolerance as "--tolerance MM", angles as "--angles"
}

fn process(log: [u8], options: Options) -> Text {
  setups = units.read_setups(log, options.angles, options.tolerance)
  var reviews = review.review_all(setups, options.tolerance)
  reshots.apply(edit reviews)
  if options.csv {
    sheet.write(reviews)
  } else {
    report.write(reviews, options.tolerance, options.angles)
  }
}

fn report_error(exit_code: u8, message: Str) -> u8 {
  io.report(exit_code, "tripod: {system.unquoted_line(message)}")
}

fn main() -> u8 {
  options = cli.read<Options>("tripod") catch e { return cli.report(e) }
  log = io.reader_or_stdin(options.log?.path()).read_all() catch e { return report_error(2, "{e}") }

  output = process(log, options) catch e { return report_error(1, "line {e.line}: {e.message}") }
  io.with_stdout(add => add(output)) catch e {
    return report_error(3, "the output is incomplete: {e}")
  }

  0
}
