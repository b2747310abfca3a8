// Files the rows that follow the pattern of one that was checked in full.
part proofs/trails

import time
import ./batches { Band, Batch, Label, Run, block_of, is_unbroken, lane_of }
import ./calendar { Calendar, Day, Lead }
import ./dates { are_dates_from, date_at, later_is_in_time, max_rows, reads_as_later, reads_alike }
import ./forecasts { ForecastRow, Forecasts }
import ./lines { line_after, lines_add_up }
import ./numbers { Numbers }
import ./pattern { Pattern }
import ./sales { Sales }
import ./cells { rows_add_up, rows_among }

pub type Pending { pub readonly units: Numbers = Numbers(), overrides: Numbers = Numbers() }

pub fn Pending.new() -> Pending { Pending {} }

// These are the figures that the batch's runs still lack.
spec fn Pending.completes(self, batch: Batch) -> Bool {
  (every run in batch.runs { is_unbroken(run.lanes) })
    and batch.units.values.size + @units.count == batch.labels().size
    and batch.units.are_all_known()
}

// If a number is wrong, the batch is emptied, so that no run is left without its figures.
fn Pending.drain(edit self, edit batch: Batch) {
  claim @units.count == 0
  claim if (old self).completes(old batch) { batch.is_complete() }
  claim if succeeds { batch.runs == old batch.runs } else { batch.runs.is_empty() }

  {
    @units.drain(edit batch.units)
    @overrides.drain(edit batch.overrides)
  } catch declined {
    batch.clear()
    fail declined
  }
}

// The dates of the row that was checked in full, and where in it the day of issue is.
pub spec data FirstRow { issued: Day, date: Day, issued_at: Int }

// The rows from `start` on that are like the one there, which has this lead time.
pub data Trail {
  bytes: [u8],
  start: Size,
  stop: Size,
  pattern: Pattern,
  dates: [u64],
  lead: Lead,
  first_row: ProofOnly<FirstRow>,
}

// The first row spells these dates, and was in time.
pub spec fn Trail.starts_in_time(self, calendar: Calendar) -> Bool {
  shape = @pattern.shape()
  FirstRow { issued, date, issued_at } = @first_row
  @pattern.has_head(@bytes, @start)
    and (every k in issued_at..issued_at + 10 {
      shape.is_compared(k) and not shape.is_in_product(k)
    })
    and date_at(@bytes, @start + issued_at) == issued.date
    and date_at(@bytes, @start + shape.date_at) == date.date
    and are_dates_from(@dates, date.date, calendar.unit)
    and calendar.starts_period(date)
    and calendar.lead(issued, date) == @lead
}

// Going by its own text, the row at `at` was issued before its date, and has the label's product,
// day of issue and lead time. The rest of its head, with its method, is the first row's.
spec fn Trail.spells(self, at: Int, label: Label, sales: Sales) -> Bool {
  opaque
  shape = @pattern.shape()
  shape.are_alike(@bytes, @start, at)
    and sales.is_named(label.product, shape.product_in(@bytes, at))
    and date_at(@bytes, at + @first_row.issued_at) is some(issued)
    and date_at(@bytes, at + shape.date_at) is some(date)
    and time.epoch_day(issued) < time.epoch_day(date)
    and label.issued == time.epoch_day(issued)
    and sales.calendar.starts_period(Day(date))
    and label.lead == sales.calendar.period_of(Day(date)) - sales.calendar.period_of(Day(issued))
}

// The labels are those from before, and then one for each of the trail's first `rows` lines.
pub spec fn Trail.is_filed(
  self,
  labels: [Label],
  before: [Label],
  rows: Int,
  method: u32,
  sales: Sales,
) -> Bool {
  labels.size == before.size + rows
    and before.is_prefix_of(labels)
    and every i in before.size..labels.size {
      labels[i].method == method
        and @spells(line_after(@bytes, @start, i - before.size), labels[i], sales)
    }
}

// The pattern has been switched to this product, whose first row is at `at`.
spec fn Trail.is_at_product(self, pattern: Pattern, at: Int, product: Int, sales: Sales) -> Bool {
  shape = @pattern.shape()
  pattern.shape() == shape
    and pattern.has_head(@bytes, at)
    and shape.are_alike(@bytes, @start, at)
    and sales.is_named(product, shape.product_in(@bytes, at))
}

pub data Read { end: Size, rows: Size, last_product: u32? = none }

// `forecast` is the first row, and `known` is its product if the sales have it.
pub inline fn Trail.read(
  self,
  forecast: ForecastRow,
  known: u32?,
  sales: Sales,
  edit pending: Pending,
  edit forecasts: Forecasts,
) -> Read {
  proved require pending.units.count == 0 and @starts_in_time(sales.calendar)
  proved require forecast.issued == @first_row.issued
    and sales.is_product(known, @pattern.shape().product_in(@bytes, @start))
  claim if succeeds { result.end == line_after(@bytes, @start, result.rows) }

  claim if succeeds { rows_among(@bytes, @start, result.rows) == result.rows }
  claim forecasts.left_out.late == old forecasts.left_out.late

  // Each row that's filed was issued before its date, and is filed as what it says.
  claim if succeeds and known is some(number) {
    place = forecasts.slot_of(forecast, number, sales)
    forecasts.methods.get(forecast.method) is some(its_method)
      and @is_filed(
        forecasts.labels_in(place),
        (old forecasts).labels_in(place),
        result.rows,
        its_method,
        sales,
      )
  }

  claim if known is none { identical(forecasts.filed, old forecasts.filed) }
  claim pending.units.count == 0
  claim if succeeds {
    forecasts.accounted() == (old forecasts).accounted() + result.rows
  }

  method = forecasts.method_number(forecast.method)
  product = known else {
    followed = @pattern.follow(@bytes, @start, @dates, edit pending.units, edit pending.overrides)
    var unused = Batch {}
    pending.drain(edit unused)  // The numbers still have to be checked.
    forecasts.count_unsold(sales.calendar.period_of(forecast.date), followed.count, sales)
    return Read { end: followed.end, rows: followed.count }
  }

  (issued, block) = (i32(forecast.issued.number), i32(block_of(@lead)))
  first = Run { product, method, issued, block, lanes: 0, overridden: 0 }
  slot = forecasts.slot_of(forecast, product, sales)
  band = forecasts.products_in(slot, sales)
  proof @pattern.heads_are_alike(@bytes, @start, @start)
  @read_products(first, band, sales, edit pending, edit forecasts.batch_at(slot))
}

// Any prediction that the batch has gained is for a product in the band.
spec fn is_in_band(batch: Batch, before: Batch, band: Band) -> Bool {
  every i, label in batch.labels() {
    before.labels().get(i) == label or band.first <= label.product < band.end
  }
}

// Follows the rows of `first`'s product, and then those of any others in its band.
simd fn Trail.read_products(
  self,
  first: Run,
  band: Band,
  sales: Sales,
  edit pending: Pending,
  edit batch: Batch,
) -> Read {
  proved require pending.units.count == 0 and batch.is_complete()
  proved require @starts_in_time(sales.calendar)
    and @is_at_product(@pattern, @start, first.product, sales)
  proved require first.issued == @first_row.issued.number and first.block == block_of(@lead)
  proved require band.first <= first.product < band.end
  claim is_in_band(batch, old batch, band)
  claim pending.units.count == 0 and batch.is_complete()
  claim if succeeds {
    result.end == line_after(@bytes, @start, result.rows)
      and rows_among(@bytes, @start, result.rows) == result.rows
      and @is_filed(batch.labels(), (old batch).labels(), result.rows, first.method, sales)
  }

  lane = lane_of(@lead)
  var pattern = @pattern, product = first.product, at = @start, rows: Size = 0
  loop {
    invariant pending.completes(batch)
      and band.first <= product < band.end
      and is_in_band(batch, old batch, band)
    invariant at == line_after(@bytes, @start, rows) and @is_at_product(pattern, at, product, sales)
    invariant @is_filed(batch.labels(), (old batch).labels(), rows, first.method, sales)

    if not pending.units.has_room(max_rows) { pending.drain(edit batch) }
    followed = pattern.follow(@bytes, at, @dates, edit pending.units, edit pending.overrides)
    if followed.count == 0 { break }
    run = Run { ..first, product }
    proof {
      @files_more(
        pattern,
        batch.labels(),
        (old batch).labels(),
        run.label(lane),
        followed.count,
        first.method,
        sales,
      )
      lines_add_up(@bytes, @start, rows, followed.count)
      rows_add_up(@bytes, @start, rows, followed.count)
    }

    spec previous = at
    batch.add_runs(run, lane, followed.count, followed.overridden)
    (at, rows) = (followed.end, rows + followed.count)
    if at >= @stop or not pattern.matches_but_for_product(@bytes, at) { break }

    (name_at, size) = (pattern.product_start(at), pattern.product_size)
    product = sales.guess_product(@bytes, name_at, size, product + 1)
      else sales.find_plain_product(@bytes[name_at..name_at + size])
      else break
    if product < band.first or product >= band.end { break }
    proof pattern.heads_are_alike(@bytes, previous, at)
    pattern.switch_product(@bytes, at)
  }

  pending.drain(edit batch)
  Read { end: at, rows, last_product: product }
}
