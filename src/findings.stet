// Works out from the files all that the command has to say.
import io
import ./forecasts { Forecasts }
import ./ledger
import ./left_out { Accounts, LateFile, unscored_among }
import ./overrides { Review }
import ./pile
import ./results { Results }
import ./tables { BadInput, Table }
import ./sales { Sales }
import ./scorecard { GroupCard }
import ./settings { Rules, Sizes }
import ./in_order
import ./watch { Watch }

pub data Findings {
  cards: List<GroupCard>,  // one for each group and horizon, in that order
  review: Review,          // what the overrides did
  accounts: Accounts,      // what became of the predictions that are in no card
  unscored: List<Text>,    // the methods that are in no card, and weren't excluded
}

pub data Stop { exit_code: u8, message: Text }

fn located(problem: BadInput, file: Str) -> Stop {
  place = if problem.line is some(line) { "{file}: line {line}" } else { "{file}" }
  Stop { exit_code: 1, message: "{place}: {problem.message}" }
}

fn unreadable(error: io.Error) -> Stop { Stop { exit_code: 2, message: "{error.unquoted()}" } }

pub fn read_table<T>(
  path: Path,
  edit watch: Watch,
  read: fn(take Table) -> T fails BadInput | io.Error,
) -> T {
  {
    _ = watch.add(path)
    read(Table.new(io.reader(path)))
  } catch e {
    match e {
      BadInput(problem) => fail located(problem, "{path}")
      io.Error(reason) => fail unreadable(reason)
    }
  }
}

pub fn of(
  sales_file: Path,
  forecast_files: [Path],
  rules: Rules,
  sizes: Sizes = Sizes {},
) -> Findings {
  // No scores come of results that hold more rows, or fewer, than were compared or left out.
  claim if succeeds { result.accounts.explains_all_rows(result.cards) }

  var watch = Watch()
  (sold, scored) = read_all(sales_file, forecast_files, rules, sizes, edit watch) catch stop {
    // What looks like a mistake may be a row that was half written.
    check_unchanged(watch)
    fail stop
  }

  check_unchanged(watch)
  var results = scored
  for method in rules.exclude {
    if not results.methods.has(method) {
      fail Stop { exit_code: 2, message: "--exclude: no method is named \"{method}\"" }
    }
  }

  if rules.prefer is some(method) and not results.methods.has(method) {
    fail Stop { exit_code: 2, message: "--prefer: no method is named \"{method}\"" }
  }

  if results.repeat is some(repeat) { fail Stop { exit_code: 1, message: repeat.message(sold) } }
  cards = results.take_cards(sold, rules.horizons)
  if not results.accounts.is_balanced(cards) { panic("a prediction was lost, or counted twice") }

  review = overrides.review(results.on_leads, results.on_products, rules.top, sold)
  unscored = unscored_among(results.methods, rules.exclude, cards)
  Findings { cards, review, accounts: results.accounts, unscored }
}

fn check_unchanged(watch: Watch) {
  changed = watch.changed_file() catch e { fail unreadable(e) }
  if changed is some(path) {
    fail Stop { exit_code: 2, message: "{path}: changed while it was being read" }
  }
}

fn read_all(
  sales_file: Path,
  forecast_files: [Path],
  rules: Rules,
  sizes: Sizes,
  edit watch: Watch,
) -> (Sales, Results) {
  sold = ledger.read(sales_file, rules.unit, sizes, edit watch) catch _ {
    read_table(sales_file, edit watch, (take table) => sales.read(table, rules.unit))
  }

  results = in_order.score(forecast_files, sold, rules, sizes, edit watch) catch _ {
    score_any(forecast_files, sold, rules, sizes, edit watch)
  }

  (sold, results)
}

// Scores any files, or says what's wrong with the first one that has a mistake.
fn score_any(paths: [Path], sold: Sales, rules: Rules, sizes: Sizes, edit watch: Watch) -> Results {
  var all = Forecasts(sizes.band), in_files = Accounts {}
  for path in paths {
    late_before = all.left_out.late
    read = read_table(
      path,
      edit watch,
      (take table) => pile.read(table, replace(edit all, Forecasts(sizes.band)), sold),
    )
    all = take read.forecasts
    in_files.rows += read.rows
    if read.first_late_line is some(first_line) {
      count = all.left_out.late - late_before
      in_files.late_files.push(LateFile { name: "{path}", count, first_line })
    }
  }

  var results = pile.score(all, rules, sold)
  results.add_unfiled(all)
  results.accounts.add(in_files)
  results
}
