// regcheck [FILE] [--grid ROWS] [--stars NOTE] [--confidence CUTOFF] [--df DEGREES] [--ranges]
//   [--decimals N]
//
// Exits with 0 if every entry is possible, 1 if any is impossible, 2 if the input can't be read,
// and 3 if the report can't be written.
import cli
import io
import system
import ./cutoffs { Settings }
import ./decimals { Decimals }
import ./grid
import ./report
import ./sheet

// Tests whether the rounded figures in a regression table could have come from the same numbers.
data Options {
  file: cli.FileOrDash?,  // a CSV file with a row for each estimate, or standard input if left out
  grid: Text?,  // read it as the paper prints it, with these rows under each estimate, as in se,t
  stars: Text = "",  // what the marks mean, as in "* p<0.1, ** p<0.05" or "* t>1.645, ** t>1.96"
  confidence: Text = "",  // how the limits were set, as in 95% or 1.96se
  df: Text = "",  // the degrees of freedom behind a level, as in normal, 120, 12..13 or 30+
  ranges: Bool,  // also list the possible entries, with their narrowed ranges
  decimals: PlaceCount?,  // show ranges with N decimal places, or more where a gap needs them
}

type PlaceCount = Int where 0 <= it <= 12

Options is cli.Cli {
  file as "FILE",
  grid as "--grid ROWS",
  stars as "--stars NOTE",
  confidence as "--confidence CUTOFF",
  df as "--df DEGREES",
  decimals as "--decimals N"
}

fn main() -> u8 {
  // All the rows that were read are checked, and none is if any couldn't be read.
  claim after sheet.read(_, _) returned _ { report.check called }
  claim after grid.read(_, _, _) returned _ { report.check called }
  claim if sheet.read failed _ or grid.read failed _ { result == 2 }
  claim before report.check(checked, _, _) {
    (any sheet.read(_, _) returned found { identical(checked, found) })
      or any grid.read(_, _, _) returned found { identical(checked, found) }
  }

  // It gives no verdict without a check. --help is one way for cli.read to fail.
  claim if result <= 1 { report.check called or cli.read failed _ }

  // Unless it ends with an error, it prints the whole report, and its exit code agrees.
  claim every report.check(_, _, _) returned outcome {
    result == 3 or (io.printed() == outcome.text() and result == Int(outcome.impossible_count > 0))
  }

  options = cli.read<Options>("regcheck") catch e { return cli.report(e) }
  layout = options.grid.map(names => grid.read_layout(names)) catch e {
    return complain(2, "--grid: {e.message}")
  }

  input = io.reader_or_stdin(options.file?.path()).read_all() catch e { return complain(2, "{e}") }
  text = input.utf8() else return complain(2, "the table isn't UTF-8 text")
  defaults = Settings { stars: options.stars, confidence: options.confidence, freedom: options.df }
  reading = match layout {
    some(contents) => grid.read(text, contents, defaults)
    none => sheet.read(text, defaults)
  } catch e {
    for problem in e.problems { _ = complain(2, problem.text()) }
    return 2
  }

  decimals: Decimals = if options.decimals is some(count) { :fixed(count) } else { :automatic }
  outcome = report.check(reading, options.ranges, decimals)
  io.with_stdout(print => print(outcome.text())) catch e {
    return complain(3, "the report is incomplete: {e.text()}")
  }

  if outcome.impossible_count > 0 { 1 } else { 0 }
}

// Prints the message on standard error, with any control characters escaped, and returns the code.
fn complain(exit_code: u8, message: Str) -> u8 {
  io.report(exit_code, "regcheck: {system.unquoted_line(message)}")
}
