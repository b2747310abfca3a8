// Works out from the files all that the command has to say.
import cores
import io
import ./calendar { Season, Unit }
import ./forecasts { BandSize, Forecasts }
import ./left_out { LateFile, LeftOut }
import ./overrides { Review }
import ./pile
import ./results { Results }
import ./rows { BadInput, Table }
import ./sales { Sales }
import ./scorecard { GroupCard }
import ./tally { Tally }

pub data Rules { unit: Unit, season: Season, exclude: List<Text> = [] }
pub data Findings { cards: List<GroupCard>, review: Review, left: LeftOut }
pub data Stop { exit_code: u8, message: Text }

fn located(problem: BadInput, file: Str) -> Stop {
  place = if problem.line is some(line) { "{file}: line {line}" } else { "{file}" }
  Stop { exit_code: 1, message: "{place}: {problem.message}" }
}

pub fn read_table<T>(path: Path, read: fn(take Table) -> T fails BadInput | io.Error) -> T {
  read(Table.new(io.reader(path))) catch e {
    match e {
      BadInput(problem) => fail located(problem, "{path}")
      io.Error(reason) => fail Stop { exit_code: 2, message: "{reason.unquoted()}" }
    }
  }
}

// How the work is cut up, which doesn't change the findings. Tests make these small.
pub data Sizes { band: BandSize = 512 }

pub fn of(
  sales_file: Path,
  forecast_files: [Path],
  rules: Rules,
  sizes: Sizes = Sizes {},
) -> Findings {
  sold = read_table(sales_file, (take table) => sales.read(table, rules.unit))

  var all = Forecasts(sizes.band), late = List<LateFile>()
  for path in forecast_files {
    late_before = all.late
    read = read_table(path, (take table) => {
      pile.read(table, replace(edit all, Forecasts(sizes.band)), sold)
    })

    all = take read.forecasts
    if read.first_late_line is some(first_line) {
      late.push(LateFile { name: "{path}", count: all.late - late_before, first_line })
    }
  }

  for method in rules.exclude {
    if not all.methods.has(method) {
      fail Stop { exit_code: 2, message: "--exclude: no method is named \"{method}\"" }
    }
  }

  results = score(all, rules, sold)
  if results.repeat is some(repeat) { fail Stop { exit_code: 1, message: repeat.message(sold) } }
  Findings {
    cards: results.all_cards(sold),
    review: overrides.review(results.on_leads, results.on_products, sold),
    left: LeftOut {
      late,
      without_sales: all.unknown_products + results.without_sales,
      excluded: results.excluded,
      superseded: results.superseded,
    },
  }
}

const scoring_jobs = 16

fn score(all: Forecasts, rules: Rules, sold: Sales) -> Results {
  slots = all.filed.keys()
  cores.fold(
    slots.chunks(slots.size / scoring_jobs + 1).list(),
    :any_order,
    Results {},
    some_slots => {
      var tally = Tally(rules.season, rules.exclude, sold)
      tally.name_methods(all.methods)
      for slot in some_slots { tally.add(all.filed[slot], slot.issue, sold) }
      tally.into_results(sold)
    },
    (edit whole, take part) => whole.merge(part),
  )
}
