// The quick reader of forecasts. It checks a row in full, and then follows its pattern through the
// dates of that product and of the products after it.
import ./batches { Band, Batch, Run, Slot, block_of, is_unbroken, lane_of }
import ./calendar { Lead }
import ./cells { Row }
import ./dates { DateCache, has_no_line_feed, max_rows }
import ./forecasts { Columns, Entry, Forecasts }
import ./numbers { Numbers }
import ./pattern { Layout, Pattern }
import ./sales { Sales }
import ./split { Cells, Declined }

// What some of a file's lines came to. `first_late` counts from 0 at the first of them.
pub data Progress {
  lines: Int = 0,
  late: Int = 0,
  first_late: Int? = none,

  // These are counted as the text is passed, and not from what was filed, so that a lost row shows.
  bytes: Int = 0,
  rows: Int = 0,
}

// Adds the lines that come next.
pub fn Progress.add(edit self, next: Progress) {
  if @first_late is none and next.first_late is some(line) { @first_late = @lines + line }
  @lines += next.lines
  @late += next.late
  @bytes += next.bytes
  @rows += next.rows
}

pub type Scanner {
  columns: Columns,
  layout: Layout?,
  dates: DateCache,
  cells: Cells = Cells(),
  pending: Pending = Pending {},
  last_product: u32 = 0,
  pub readonly progress: Progress = Progress {},
}
  claim @pending.units.count == 0
  claim if @layout is some(layout) {
    layout.date == @columns.date and layout.product == @columns.product
  }

type Pending { units: Numbers = Numbers(), overrides: Numbers = Numbers() }

// These are the figures that the batch's runs still lack.
spec fn Pending.completes(self, batch: Batch) -> Bool {
  (every run in batch.runs { is_unbroken(run.lanes) })
    and batch.units.values.size + @units.count == batch.labels().size
    and batch.units.are_all_known()
}

// If a number is wrong, the batch is emptied, so that no run is left without its figures.
fn Pending.drain(edit self, edit batch: Batch) {
  claim @units.count == 0
  claim if (old self).completes(old batch) { batch.is_complete() }
  claim if succeeds { batch.runs == old batch.runs }

  {
    @units.drain(edit batch.units)
    @overrides.drain(edit batch.overrides)
  } catch declined {
    batch.clear()
    fail declined
  }
}

pub fn Scanner.new(columns: Columns, sales: Sales) -> Scanner {
  Columns { width, product, date, units, override, .. } = columns
  has_override = override is not none
  is_usual = units == width - 1 - Int(has_override) and (override else width - 1) == width - 1
  layout: Layout? = if is_usual { Layout { product, date, units, has_override } } else { none }
  Scanner { columns, layout, dates: DateCache(sales.calendar.unit) }
}

// Reads rows from `start` into `forecasts`, and returns where it stopped. That's at the first whose
// slot isn't wanted, or else soon after `stop`. If it declines, `forecasts` is no longer of any
// use.
pub simd fn Scanner.scan(
  edit self,
  bytes: [u8],
  start: Size,
  stop: Size,
  edit forecasts: Forecasts,
  sales: Sales,
  is_wanted: fn(Slot) -> Bool,
) -> Size {
  // Each row that it counts is filed, or else counted as left out.
  claim if succeeds {
    forecasts.accounted() - (old forecasts).accounted() == @progress.rows - old @progress.rows
  }

  var at = start
  while at < stop {
    invariant forecasts.accounted() - (old forecasts).accounted()
      == @progress.rows - old @progress.rows

    next = @cells.split(bytes, at)
    if @cells.spans.is_empty() {
      @progress.lines += 1
      at = next
      continue
    }

    row = Row(0, @cells, @columns.width) catch _ { fail Declined {} }
    entry = @columns.checked_entry(row, sales.calendar) catch _ { fail Declined {} }
    name_at = at + @cells.spans[@columns.product].start
    product = sales.guess_product(bytes, name_at, entry.product.size, @last_product)
      else sales.find_product(entry.product)
    @last_product = product else @last_product
    if product is some(known) and not is_wanted(forecasts.slot_of(entry, known, sales)) { break }

    lead = sales.calendar.lead(entry.issued, entry.date)
    if lead is some(first_lead)
        and @layout is some(layout)
        and Pattern.of(bytes, at, @cells, layout) is some(pattern)
        and pattern.matches_but_for_product(bytes, next) {
      trail = Trail {
        bytes,
        start: at,
        stop,
        pattern,
        dates: @dates.starting(entry.date),
        lead: first_lead,
      }

      read = trail.read(entry, product, sales, edit @pending, edit forecasts)
      if read.rows > 0 {
        @progress.lines += read.rows
        @progress.rows += read.rows
        (at, @last_product) = (read.end, read.last_product else @last_product)
        continue
      }
    }

    forecasts.add(entry, product, sales)
    @progress.add(
      if lead is none {
        Progress { lines: 1, rows: 1, late: 1, first_late: 0 }
      } else {
        Progress { lines: 1, rows: 1 }
      }
    )
    at = next
  }

  @progress.bytes += at - start
  at
}

// The rows from `start` on that are like the one there, which has this lead time.
type Trail { bytes: [u8], start: Size, stop: Size, pattern: Pattern, dates: [u64], lead: Lead }
  claim @pattern.has_head(@bytes, @start)
  claim every date in @dates { has_no_line_feed(date) }

type Read { end: Size, rows: Size, last_product: u32? = none }

// `entry` is the first row, and `known` is its product if the sales have it.
inline fn Trail.read(
  self,
  entry: Entry,
  known: u32?,
  sales: Sales,
  edit pending: Pending,
  edit forecasts: Forecasts,
) -> Read {
  proved require pending.units.count == 0
  claim pending.units.count == 0
  claim if succeeds {
    forecasts.accounted() == (old forecasts).accounted() + result.rows
  }

  method = forecasts.method_number(entry.method)
  product = known else {
    followed = @pattern.follow(@bytes, @start, @dates, edit pending.units, edit pending.overrides)
    var unused = Batch {}
    pending.drain(edit unused)  // The numbers still have to be checked.
    forecasts.count_without_sales(followed.count)
    return Read { end: followed.end, rows: followed.count }
  }

  (issued, block) = (i32(entry.issued.number), i32(block_of(@lead)))
  first = Run { product, method, issued, block, lanes: 0, overridden: 0 }
  slot = forecasts.slot_of(entry, product, sales)
  band = forecasts.products_in(slot, sales)
  @read_products(first, band, sales, edit pending, edit forecasts.batch_at(slot))
}

// Follows the rows of `first`'s product, and then those of any others in its band.
simd fn Trail.read_products(
  self,
  first: Run,
  band: Band,
  sales: Sales,
  edit pending: Pending,
  edit batch: Batch,
) -> Read {
  proved require pending.units.count == 0 and batch.is_complete()
  claim pending.units.count == 0 and batch.is_complete()
  claim if succeeds {
    batch.labels().size == (old batch).labels().size + result.rows
  }

  lane = lane_of(@lead)
  var pattern = @pattern, product = first.product, at = @start, rows: Size = 0
  loop {
    invariant pending.completes(batch) and pattern.has_head(@bytes, at)
    invariant batch.labels().size == (old batch).labels().size + rows

    if not pending.units.has_room(max_rows) { pending.drain(edit batch) }
    followed = pattern.follow(@bytes, at, @dates, edit pending.units, edit pending.overrides)
    if followed.count == 0 { break }
    batch.add_runs(Run { ..first, product }, lane, followed.count, followed.overridden)
    (at, rows) = (followed.end, rows + followed.count)
    if at >= @stop or not pattern.matches_but_for_product(@bytes, at) { break }

    (name_at, size) = (pattern.product_start(at), pattern.product_size)
    product = sales.guess_product(@bytes, name_at, size, product + 1)
      else sales.find_plain_product(@bytes[name_at..name_at + size])
      else break
    if product < band.first or product >= band.end { break }
    pattern.switch_product(@bytes, at)
  }

  pending.drain(edit batch)
  Read { end: at, rows, last_product: product }
}
