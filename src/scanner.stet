// The quick reader of forecasts. It checks a row in full, and then follows its pattern through the
// dates of that product and of the products after it.
import ./batches { Slot }
import ./rows { Row }
import ./dates { DateCache, date_at }
import ./forecasts { Columns, ForecastRow, Forecasts }
import ./lines { line_after, lines_add_up }
import ./pattern { Layout, Pattern }
import ./sales { Sales }
import ./cells as split { Cells, Declined, rows_add_up, rows_among }
import ./trails { FirstRow, Pending, Trail }

// What some of a file's lines came to. `first_late` counts from 0 at the first of them.
pub data Progress {
  lines: Int = 0,
  late: Int = 0,
  first_late: Int? = none,

  // These are counted as the text is passed, and not from what was filed, so that a lost row shows.
  bytes: Int = 0,
  rows: Int = 0,
}

// Adds the lines that come next.
pub fn Progress.add(edit self, next: Progress) {
  if @first_late is none and next.first_late is some(line) { @first_late = @lines + line }
  @lines += next.lines
  @late += next.late
  @bytes += next.bytes
  @rows += next.rows
}

pub type Scanner {
  columns: Columns,
  layout: Layout?,
  dates: DateCache,
  cells: Cells = Cells(),
  pending: Pending = Pending(),
  last_product: u32 = 0,
  pub readonly progress: Progress = Progress {},
}
  claim @pending.units.count == 0
  claim if @layout is some(layout) {
    layout.date == @columns.date
      and layout.product == @columns.product
      and @columns.issued < layout.units
  }

pub fn Scanner.new(columns: Columns, sales: Sales) -> Scanner {
  Columns { width, product, date, units, override, .. } = columns
  has_override = override is not none
  is_usual = units == width - 1 - Int(has_override) and (override else width - 1) == width - 1
  layout: Layout? = if is_usual { Layout { product, date, units, has_override } } else { none }
  Scanner { columns, layout, dates: DateCache(sales.calendar.unit) }
}

// Reads rows from `start` into `forecasts`, and returns where it stopped. That's at the first whose
// slot isn't wanted, or else soon after `stop`. If it declines, `forecasts` is no longer of any
// use.
pub simd fn Scanner.scan(
  edit self,
  bytes: [u8],
  start: Size,
  stop: Size,
  edit forecasts: Forecasts,
  sales: Sales,
  is_wanted: fn(Slot) -> Bool,
) -> Size {
  require @dates.unit == sales.calendar.unit

  // It counts each line that it passes, and as a row unless it's blank.
  claim if succeeds {
    result == line_after(bytes, start, @progress.lines - old @progress.lines)
  }

  claim if succeeds {
    @progress.rows - old @progress.rows
      == rows_among(bytes, start, @progress.lines - old @progress.lines)
  }

  claim if succeeds {
    @progress.late - old @progress.late == forecasts.left_out.late - old forecasts.left_out.late
  }

  // Each row that it counts is filed, or else counted as left out.
  claim if succeeds {
    forecasts.accounted() - (old forecasts).accounted() == @progress.rows - old @progress.rows
  }

  var at = start
  while at < stop {
    spec lines = @progress.lines - old @progress.lines

    invariant lines >= 0
      and at == line_after(bytes, start, lines)
      and @dates.unit == sales.calendar.unit
    invariant @progress.rows - old @progress.rows == rows_among(bytes, start, lines)
    invariant @progress.late - old @progress.late
      == forecasts.left_out.late - old forecasts.left_out.late
    invariant forecasts.accounted() - (old forecasts).accounted()
      == @progress.rows - old @progress.rows

    next = @cells.split(bytes, at)
    if @cells.spans.is_empty() {
      @progress.lines += 1
      at = next
      continue
    }

    row = Row(0, @cells, @columns.width) catch _ { fail Declined {} }
    forecast = @columns.checked_forecast(row, sales.calendar) catch _ { fail Declined {} }
    spec issued_at = @cells.spans[@columns.issued].start
    proof is_written_at(forecast, @cells, @columns, bytes, at)
    name_at = at + @cells.spans[@columns.product].start
    product = sales.guess_product(bytes, name_at, forecast.product.size, @last_product)
      else sales.find_product(forecast.product)
    @last_product = product else @last_product
    if product is some(known) and not is_wanted(forecasts.slot_of(forecast, known, sales)) { break }

    lead = sales.calendar.lead(forecast.issued, forecast.date)
    if lead is some(first_lead)
        and @layout is some(layout)
        and Pattern.of(bytes, at, @cells, layout) is some(pattern)
        and pattern.matches_but_for_product(bytes, next) {
      trail = Trail {
        bytes,
        start: at,
        stop,
        pattern,
        dates: @dates.starting(forecast.date),
        lead: first_lead,
        first_row: proof_only(FirstRow { issued: forecast.issued, date: forecast.date, issued_at }),
      }

      read = trail.read(forecast, product, sales, edit @pending, edit forecasts)
      if read.rows > 0 {
        proof lines_add_up(bytes, start, @progress.lines - old @progress.lines, read.rows)
        proof rows_add_up(bytes, start, @progress.lines - old @progress.lines, read.rows)
        @progress.lines += read.rows
        @progress.rows += read.rows
        (at, @last_product) = (read.end, read.last_product else @last_product)
        continue
      }
    }

    forecasts.add(forecast, product, sales)
    @progress.add(
      if lead is none {
        Progress { lines: 1, rows: 1, late: 1, first_late: 0 }
      } else {
        Progress { lines: 1, rows: 1 }
      }
    )
    at = next
  }

  @progress.bytes += at - start
  at
}

proof fn is_written_at(
  forecast: ForecastRow,
  cells: Cells,
  columns: Columns,
  bytes: [u8],
  at: Int,
) {
  require cells.are_at(bytes, at), columns.is_forecast_of(forecast, cells)

  spec (issued, date, product) =
    (cells.spans[columns.issued], cells.spans[columns.date], cells.spans[columns.product])
  claim issued.end == issued.start + 10
    and date_at(bytes, at + issued.start) == forecast.issued.date
  claim date.end == date.start + 10 and date_at(bytes, at + date.start) == forecast.date.date
  claim bytes[at + product.start..at + product.end] == forecast.product.bytes

  prove bytes[at + date.start..at + date.start + 10] == cells.text[date.start..date.end]
}
