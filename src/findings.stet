// Works out from the files all that the command has to say.
import io
import ./calendar { Season, Unit }
import ./forecasts { Forecasts }
import ./left_out { LateFile, LeftOut }
import ./overrides { Review }
import ./rows { BadInput, Table }
import ./sales
import ./scorecard { GroupCard }
import ./series

pub data Rules { unit: Unit, season: Season, exclude: List<Text> = [] }
pub data Findings { cards: List<GroupCard>, review: Review, left: LeftOut }
pub data Stop { exit_code: u8, message: Text }

fn located(problem: BadInput, file: Str) -> Stop {
  place = if problem.line is some(line) { "{file}: line {line}" } else { "{file}" }
  Stop { exit_code: 1, message: "{place}: {problem.message}" }
}

pub fn read_table<T>(path: Path, read: fn(take Table) -> T fails BadInput | io.Error) -> T {
  read(Table.new(io.reader(path))) catch e {
    match e {
      BadInput(problem) => fail located(problem, "{path}")
      io.Error(reason) => fail Stop { exit_code: 2, message: "{reason.unquoted()}" }
    }
  }
}

pub fn of(sales_file: Path, forecast_files: [Path], rules: Rules) -> Findings {
  sold = read_table(sales_file, (take table) => sales.read(table, rules.unit))

  var all = Forecasts(), left = LeftOut {}
  for path in forecast_files {
    batch = read_table(path, (take table) => forecasts.read(table, sold))
    if batch.first_late_line is some(first_line) {
      left.late.push(LateFile { name: "{path}", count: batch.forecasts.late, first_line })
    }

    all.merge(take batch.forecasts)
  }

  left.without_sales = all.without_sales
  for method in rules.exclude {
    left.excluded += all.exclude(method)
      else fail Stop { exit_code: 2, message: "--exclude: no method is named \"{method}\"" }
  }

  settled = series.settle(all, sold) catch e { fail Stop { exit_code: 1, message: e.message } }
  left.superseded = settled.superseded
  Findings {
    cards: scorecard.score(settled.series, rules.season, sold),
    review: overrides.review(settled.series, sold),
    left,
  }
}
