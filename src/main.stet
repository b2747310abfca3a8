// scorecard SALES FORECASTS...
//
// Only this module opens files and prints. README.md describes the files and the output.
import cli
import io
import system
import ./calendar { Season, Unit }
import ./export
import ./forecasts { Forecasts }
import ./left_out { LateFile, LeftOut }
import ./rows { BadInput, Table }
import ./sales
import ./scorecard
import ./series

// Scores demand forecasts against what sold, by lead time, and recommends a method for each product
// group if one beats repeating last season's figures.
data Options {
  sales: cli.File,      // a CSV file with the columns product, group, date and units
  forecasts: Files,     // CSV files with method, product, issued, date, units and perhaps override
  period: Unit = :day,  // what one row of sales covers, starting on its date
  season: Season?,      // periods in a season (default: 364 days, 52 weeks or 12 months)
  exclude: List<Text>,  // leave this method out
}

type Files = List<cli.File> where it.size > 0

Options is cli.Cli {
  sales as "SALES",
  forecasts as "FORECASTS",
  period as "--period",
  season as "--season N",
  exclude as "--exclude METHOD"
}

data Stop { exit_code: u8, message: Text }

fn located(problem: BadInput, file: Str) -> Stop {
  place = if problem.line is some(line) { "{file}: line {line}" } else { "{file}" }
  Stop { exit_code: 1, message: "{place}: {problem.message}" }
}

fn read_table<T>(file: cli.File, read: fn(take Table) -> T fails BadInput | io.Error) -> T {
  read(Table.new(io.reader(file.path()))) catch e {
    match e {
      BadInput(problem) => fail located(problem, "{file.path()}")
      io.Error(reason) => fail Stop { exit_code: 2, message: "{reason.unquoted()}" }
    }
  }
}

fn run(options: Options) {
  sold = read_table(options.sales, (take table) => sales.read(table, options.period))

  var all = Forecasts(), left = LeftOut {}
  for file in options.forecasts {
    batch = read_table(file, (take table) => forecasts.read(table, sold))
    if batch.first_late_line is some(first_line) {
      left.late.push(LateFile { name: "{file.path()}", count: batch.forecasts.late, first_line })
    }

    all.merge(take batch.forecasts)
  }

  left.without_sales = all.without_sales
  for method in options.exclude {
    left.excluded += all.exclude(method)
      else fail Stop { exit_code: 2, message: "--exclude: no method is named \"{method}\"" }
  }

  settled = series.settle(all, sold) catch e { fail Stop { exit_code: 1, message: e.message } }
  left.superseded = settled.superseded
  cards = scorecard.score(settled.series, options.season else options.period.season, sold)

  io.with_stdout(add => add(export.csv_text(cards))) catch e {
    fail Stop { exit_code: 3, message: "the output is incomplete: {e.text()}" }
  }

  io.print_error(left.text(cards).trim_end())
}

fn main() -> u8 {
  options = cli.read<Options>("scorecard") catch e { return cli.report(e) }
  run(options) catch stop {
    return io.report(stop.exit_code, "scorecard: {system.unquoted_line(stop.message)}")
  }

  0
}
