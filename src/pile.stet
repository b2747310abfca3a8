// Reads a file of forecasts from start to end, and keeps all of its predictions. This works for
// rows in any order and for pipes, and it's what reports a mistake.
import cores
import ./rows as cells { Row }
import ./forecasts { Columns, Forecasts }
import ./results { Results }
import ./tables { Piece, Table }
import ./sales { Sales }
import ./scanner { Scanner }
import ./settings { BandSize, Rules }
import ./cells as split { margin }
import ./tally { Tally }

// The predictions in some files, or in a piece of one. `rows` and `first_late_line` are about the
// last of them.
pub data Pile { forecasts: Forecasts, rows: Int = 0, first_late_line: Int? = none }

fn read_piece(piece: Piece, columns: Columns, band_size: BandSize, sales: Sales) -> Pile {
  claim if succeeds { result.forecasts.accounted() == result.rows }

  var forecasts = Forecasts(band_size), scanner = Scanner(columns, sales)
  _ = scanner.scan(
    piece.bytes,
    0,
    piece.bytes.size - margin,
    edit forecasts,
    sales,
    _ => true,
  ) catch _ {
    return read_by_library(piece, columns, band_size, sales)
  }

  Pile {
    forecasts,
    rows: scanner.progress.rows,
    first_late_line: scanner.progress.first_late.map(line => piece.first_line + line),
  }
}

fn read_by_library(piece: Piece, columns: Columns, band_size: BandSize, sales: Sales) -> Pile {
  claim if succeeds { result.forecasts.accounted() == result.rows }

  var pile = Pile { forecasts: Forecasts(band_size) }
  piece.each_row((line, cells) => {
    pile.rows += 1
    forecast = columns.checked_forecast(Row(line, cells, columns.width), sales.calendar)
    pile.forecasts.add(forecast, sales.find_product(forecast.product), sales)
    if pile.forecasts.left_out.late > 0 and pile.first_late_line is none {
      pile.first_late_line = line
    }
  })

  pile
}

// Adds a file's predictions to those of the files before it.
pub fn read(take table: Table, take earlier: Forecasts, sales: Sales) -> Pile {
  columns = Columns.of(table.read_header())
  band_size = earlier.band_size
  (whole, _) = cores.fold_stream(
    table,
    Table.next,
    :in_order,
    Pile { forecasts: earlier },
    piece => read_piece(piece, columns, band_size, sales),
    (edit whole, take part) => {
      whole.first_late_line = whole.first_late_line else part.first_late_line
      whole.rows += part.rows
      whole.forecasts.merge(part.forecasts)
    },
  )

  whole
}

const scoring_jobs = 16

pub fn score(all: Forecasts, rules: Rules, sold: Sales) -> Results {
  slots = all.filed.keys()
  cores.fold(
    slots.chunks(slots.size / scoring_jobs + 1).list(),
    :any_order,
    Results {},
    some_slots => {
      var tally = Tally(rules, sold)
      for slot in some_slots { tally.add(all, slot, sold) }
      tally.into_results(sold)
    },
    (edit whole, take part) => whole.merge(take part),
  )
}
