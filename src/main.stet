// scorecard SALES FORECASTS...
//
// Only this module prints. README.md describes the files and the output.
import cli
import io
import system
import ./batches
import ./calendar { Season, Unit }
import ./export
import ./findings { Stop }
import ./forecasts
import ./horizons { Horizons }
import ./report
import ./settings { Rules }
import ./trails
import ./watch

// Scores demand forecasts against what sold, by lead time, and recommends a method for each product
// group if one beats repeating last season's figures.
data Options {
  sales: cli.File,      // a CSV file with the columns product, group, date and units
  forecasts: Files,     // CSV files with method, product, issued, date, units and perhaps override
  period: Unit = :day,  // what one row of sales covers, starting on its date
  season: Season?,      // periods in a season, if not 364 days, 52 weeks or 12 months
  horizons: Horizons?,  // advise on each of these ranges of lead time, as in 1-2,3,7-
  exclude: List<Text>,  // leave this method out
  prefer: Text?,        // keep this method unless it has over 5% more error than the best
  by_group: Bool,       // give each group a table of lead times of its own
  top: Size = 10,       // list this many of the products that overrides harmed
  csv: Bool,            // print the exact totals as CSV, in place of the report
}

type Files = List<cli.File> where it.size > 0

Options is cli.Cli {
  sales as "SALES",
  forecasts as "FORECASTS",
  period as "--period",
  season as "--season N",
  horizons as "--horizons LIST",
  exclude as "--exclude METHOD",
  prefer as "--prefer METHOD"
}

// Fails if the options contradict each other. `findings.of` checks the methods' names against the
// files.
fn Options.rules(self) -> Rules {
  if @prefer is some(method) and @exclude.has(method) {
    fail Stop { exit_code: 2, message: "--prefer: \"{method}\" is also given to --exclude" }
  }

  Rules {
    unit: @period,
    season: @season else @period.season,
    exclude: @exclude,
    prefer: @prefer,
    horizons: @horizons else Horizons.undivided(),
    by_group: @by_group,
    top: @top,
  }
}

// These only file predictions for the two readers that are proved to pass on no late one.
claim never uses batches.Batch.add except [forecasts.Forecasts.add]
claim never uses batches.Batch.add_runs except [trails.Trail.read]

// No file is opened without a look at its size and time first.
claim before io.open(opened) { watch.Watch.add(path: opened) returned _ }
claim before io.reader(opened) { watch.Watch.add(path: opened) returned _ }

fn print(text: Str) {
  io.with_stdout(add => add(text)) catch e {
    fail Stop { exit_code: 3, message: "the output is incomplete: {e.text()}" }
  }
}

// Prints to standard error. Unlike `io.print_error`, it fails if the text is lost.
fn print_aside(text: Str) {
  if Stderr.write(text) is :failed(reason) {
    fail Stop {
      exit_code: if reason is :closed { 141 } else { 3 },
      message: "the output is incomplete: standard error can't be written",
    }
  }
}

fn run(options: Options) {
  rules = options.rules()
  found = findings.of(options.sales.path(), options.forecasts.map(file => file.path()), rules)
  if options.csv {
    print(export.csv_text(found.cards, rules))
    print_aside(report.summary(found))
  } else {
    print(report.text(found, rules))
  }
}

fn report_stop(stop: Stop) -> u8 {
  io.report(stop.exit_code, "scorecard: {system.unquoted_line(stop.message)}")
}

fn main() -> u8 {
  // The help goes through `print` too, so that its loss has the same exit code as a report's.
  options = cli.read<Options>("scorecard", prints_help: false) catch e {
    if e.reason is not :help { return cli.report(e) }
    print(e.help.map(line => "{line}\n").join("")) catch stop { return report_stop(stop) }
    return 0
  }

  run(options) catch stop { return report_stop(stop) }
  0
}
