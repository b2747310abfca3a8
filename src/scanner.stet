// The quick reader of forecasts. It checks a row in full, and then follows its pattern through the
// dates of that product and of the products after it.
import ./batches { Batch, Run, Slot, block_of, lane_of }
import ./cells { Row }
import ./figures { Lane }
import ./forecasts { Columns, Forecasts }
import ./numbers { Numbers }
import ./pattern { DateCache, Layout, Pattern, max_rows }
import ./rows { BadInput }
import ./sales { Sales }
import ./split { Cells, Declined, margin }

// What some of a file's lines came to. `first_late` counts from 0 at the first of them.
pub data Progress { lines: Int = 0, late: Int = 0, first_late: Int? = none }

// Adds the lines that come next.
pub fn Progress.add(edit self, next: Progress) {
  if @first_late is none and next.first_late is some(line) { @first_late = @lines + line }
  @lines += next.lines
  @late += next.late
}

pub type Scanner {
  columns: Columns,
  layout: Layout?,
  dates: DateCache,
  cells: Cells = Cells(),
  pending: Pending = Pending {},
  pub readonly progress: Progress = Progress {},
}

type Pending { units: Numbers = Numbers(), overrides: Numbers = Numbers() }

fn Pending.drain(edit self, edit batch: Batch) {
  @units.drain(edit batch.units)
  @overrides.drain(edit batch.overrides)
}

pub fn Scanner.new(columns: Columns, sales: Sales) -> Scanner {
  Columns { width, product, date, units, override, .. } = columns
  has_override = override is not none
  is_usual = units == width - 1 - Int(has_override) and (override else width - 1) == width - 1
  layout: Layout? = if is_usual { Layout { product, date, units, has_override } } else { none }
  Scanner { columns, layout, dates: DateCache(sales.calendar.unit) }
}

// Reads rows from `start` into `forecasts`, up to the first whose slot isn't wanted, and returns
// where it stopped. If it declines, `forecasts` is no longer of any use.
pub simd fn Scanner.scan(
  edit self,
  bytes: [u8],
  start: Size,
  edit forecasts: Forecasts,
  sales: Sales,
  is_wanted: fn(Slot) -> Bool,
) -> Size {
  var at = start
  while at < bytes.size - margin {
    next = @cells.split(bytes, at)
    if @cells.spans.is_empty() {
      @progress.lines += 1
      at = next
      continue
    }

    entry = @columns.checked_entry(
      Row(0, @cells, @columns.width),
      sales.calendar,
    ) catch BadInput(_) {
      fail Declined {}
    }

    product = sales.find_product(entry.product)
    if product is some(known) and not is_wanted(forecasts.slot_of(entry, known, sales)) { break }

    lead = sales.calendar.lead(entry.issued, entry.date)
    if lead is some(first_lead)
        and @layout is some(layout)
        and Pattern.of(bytes, at, @cells, layout) is some(pattern)
        and pattern.matches_but_for_product(bytes, next) {
      dates = @dates.starting(entry.date)
      method = forecasts.method_number(entry.method)
      var read = Read { end: at }
      if product is some(known) {
        run = Run {
          product: known,
          method,
          issued: i32(entry.issued.number),
          block: i32(block_of(first_lead)),
          lanes: 0,
          overridden: 0,
        }

        band = forecasts.band_of(known, sales)
        edit batch = forecasts.batch_at(forecasts.slot_of(entry, known, sales))
        read = follow_products(
          bytes,
          at,
          pattern,
          dates,
          run,
          lane_of(first_lead),
          band,
          sales,
          edit @pending,
          edit batch,
        )
      } else {
        followed = pattern.follow(bytes, at, dates, edit @pending.units, edit @pending.overrides)
        var unused = Batch {}
        @pending.drain(edit unused)
        forecasts.count_unknown(followed.count)
        read = Read { end: followed.end, rows: followed.count }
      }

      if read.rows > 0 {
        @progress.lines += read.rows
        at = read.end
        continue
      }
    }

    forecasts.add(entry, product, sales)
    is_late = lead is none
    @progress.add(Progress {
      lines: 1,
      late: Int(is_late),
      first_late: if is_late { 0 } else { none },
    })

    at = next
  }

  at
}

type Read { end: Size, rows: Size = 0 }

// Follows the rows of `first`'s product, and then those of any others in its band.
simd fn follow_products(
  bytes: [u8],
  start: Size,
  first_pattern: Pattern,
  dates: [u64],
  first: Run,
  lane: Lane,
  band: (u32, u32),
  sales: Sales,
  edit pending: Pending,
  edit batch: Batch,
) -> Read {
  var pattern = first_pattern, product = first.product, at = start, rows: Size = 0
  loop {
    if not pending.units.has_room(max_rows) { pending.drain(edit batch) }
    followed = pattern.follow(bytes, at, dates, edit pending.units, edit pending.overrides)
    if followed.count == 0 { break }
    batch.add_runs(Run { ..first, product }, lane, followed.count, followed.overridden)
    (at, rows) = (followed.end, rows + followed.count)
    if not pattern.matches_but_for_product(bytes, at) { break }

    product = sales.find_plain_product(
      bytes,
      pattern.product_start(at),
      pattern.product_size,
      product,
    ) else break
    if product < band.0 or product >= band.1 { break }
    pattern.switch_product(bytes, at)
  }

  pending.drain(edit batch)
  Read { end: at, rows }
}
