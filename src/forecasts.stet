// Checks a row of forecasts, and files its prediction in a batch.
import time
import ./batches { Band, Batch, Label, Prediction, Slot }
import ./calendar { Calendar, Day, Period }
import ./rows { Row }
import ./left_out { LeftOut }
import ./quantity { Quantity }
import ./tables { Header, bad_line }
import ./sales { Sales }
import ./settings { BandSize }
import ./cells as split { Cells }

// What the output calls the baseline, so no method can have this name.
pub const baseline_name = "last-season"

// Each prediction is in `filed`, or else it's counted in `left_out`.
pub type Forecasts {
  pub readonly band_size: BandSize,
  pub readonly methods: Map<Text, u32> = Map(),
  pub readonly filed: Map<Slot, Batch> = Map(),
  pub readonly left_out: LeftOut = LeftOut {},
  spare: List<Batch> = [],  // empty ones, whose memory can be used again
}
  claim every i, method in @methods.entry_list() { method.value == i }
  claim every _, batch in @filed { batch.is_complete() }
  // A product's predictions from one period of issue are all in one batch.
  claim every slot, batch in @filed {
    every label in batch.labels() { label.product / @band_size == slot.band }
  }
  claim every batch in @spare { batch.runs.is_empty() and batch.units.values.is_empty() }

// How many predictions it accounts for.
pub spec fn Forecasts.accounted(self) -> Int {
  @left_out.total() + @filed.entry_list().sum(each => each.value.labels().size)
}

// Says which predictions are filed in a slot.
pub spec fn Forecasts.labels_in(self, slot: Slot) -> [Label] {
  if @filed.get(slot) is some(batch) { batch.labels() } else { [] }
}

pub fn Forecasts.new(band_size: BandSize) -> Forecasts { Forecasts { band_size } }

// One row of a file of forecasts, with its names as they're written.
pub data ForecastRow {
  method: Str,
  product: Str,
  issued: Day,
  date: Day,
  units: Quantity,
  override: Quantity?,
}

pub fn Forecasts.method_number(edit self, name: Str) -> u32 {
  @methods.get_or_insert(name, u32(@methods.size))
}

pub inline fn Forecasts.slot_of(self, forecast: ForecastRow, product: u32, sales: Sales) -> Slot {
  claim result.issue == sales.calendar.period_of(forecast.issued)

  Slot { issue: sales.calendar.period_of(forecast.issued), band: product / @band_size }
}

pub fn Forecasts.products_in(self, slot: Slot, sales: Sales) -> Band {
  first = slot.band * @band_size
  Band { first: u32(first), end: u32(min(first + @band_size, sales.products.size)) }
}

pub fn Forecasts.batch_at(edit self, slot: Slot) -> edit Batch {
  @filed.get_or_insert_by(slot, () => @spare.pop() else Batch {})
}

// Call this once the batches have been scored.
pub fn Forecasts.clear_batches(edit self) {
  for _, batch in take replace(edit @filed, Map()) {
    var emptied = batch
    emptied.clear()
    @spare.push(emptied)
  }
}

// Counts predictions that were in time but needn't be filed, for `count` periods from `first` on.
pub inline fn Forecasts.count_unsold(edit self, first: Period, count: Size, sales: Sales) {
  covered = (sales.end - first).clamp(0, count)
  @left_out.without_sales += covered
  @left_out.future += count - covered
}

// `known` is the forecast's product, or none if the sales don't have it.
pub inline fn Forecasts.add(edit self, forecast: ForecastRow, known: u32?, sales: Sales) {
  require sales.calendar.starts_period(forecast.date)
  proved require sales.is_product(known, forecast.product)
  spec is_late = forecast.issued.number >= forecast.date.number
  claim @left_out.late == old @left_out.late + if is_late { 1 } else { 0 }
  claim if is_late { identical(@filed, old @filed) }
  spec is_future = not is_late and sales.calendar.period_of(forecast.date) >= sales.end
  claim @left_out.future == old @left_out.future + if is_future { 1 } else { 0 }
  claim @accounted() == (old self).accounted() + 1

  // Any other that may have sales is filed under its own product, method, day of issue and lead
  // time.
  claim if not is_late
      and known is some(number)
      and sales.calendar.period_of(forecast.date) < sales.end {
    place = @slot_of(forecast, number, sales)
    @methods.get(forecast.method) is some(its_method)
      and @filed.get(place) is some(batch)
      and batch.units.value(batch.labels().size - 1) == forecast.units
      and @labels_in(place)
        == (old self).labels_in(place) + [
          Label {
            product: number,
            method: its_method,
            issued: forecast.issued.number,
            lead: sales.calendar.period_of(forecast.date) - place.issue,
          },
        ]
  }

  method = @method_number(forecast.method)
  lead = sales.calendar.lead(forecast.issued, forecast.date) else {
    @left_out.late += 1
    return
  }

  // The tally finds any others that have no sales, but these needn't be kept until then.
  period = sales.calendar.period_of(forecast.date)
  (some(product), true) = (known, period < sales.end) else {
    @count_unsold(period, 1, sales)
    return
  }

  slot = @slot_of(forecast, product, sales)
  (issued, units, override) = (i32(forecast.issued.number), forecast.units, forecast.override)
  @batch_at(slot).add(Prediction { product, method, issued, lead, units, override })
}

pub fn Forecasts.merge(edit self, other: Forecasts) {
  require other.band_size == @band_size
  claim @accounted() == (old self).accounted() + other.accounted()

  renumbered = other.methods.keys().map(name => @method_number(name))
  @left_out.add(other.left_out)
  for slot, batch in other.filed { @batch_at(slot).append(batch, renumbered) }
}

pub data Columns {
  width: Size,
  method: Size,
  product: Size,
  issued: Size,
  date: Size,
  units: Size,
  override: Size?,
} where issued < width, issued != product, issued != date, issued != units, override != issued

// The forecast has the names and dates that these cells spell.
pub spec fn Columns.is_forecast_of(self, forecast: ForecastRow, cells: Cells) -> Bool {
  @product < cells.spans.size
    and forecast.method.bytes == cells.text_in(@method)
    and forecast.product.bytes == cells.text_in(@product)
    and time.parsed_date(cells.text_in(@issued)) == forecast.issued.date
    and time.parsed_date(cells.text_in(@date)) == forecast.date.date
}

pub fn Columns.of(header: Header) -> Columns {
  Columns {
    width: header.width(),
    method: header.column("method"),
    product: header.column("product"),
    issued: header.column("issued"),
    date: header.column("date"),
    units: header.column("units"),
    override: header.optional_column("override"),
  }
}

pub inline fn Columns.forecast(self, row: Row) -> ForecastRow {
  from row

  method = row.name(@method, "method")
  if method == baseline_name { fail bad_line(row.line, "{method} is the baseline's name") }

  product = row.name(@product, "product")
  (issued, date) = (row.day(@issued, "issued"), row.day(@date, "date"))
  units = row.quantity(@units, "units")
  var override: Quantity? = none
  if @override is some(at) and not row.is_empty(at) { override = row.quantity(at, "override") }
  ForecastRow { method, product, issued, date, units, override }
}

pub inline fn Columns.checked_forecast(self, row: Row, calendar: Calendar) -> ForecastRow {
  from row
  claim if succeeds {
    calendar.starts_period(result.date) and @is_forecast_of(result, row.cells)
  }

  forecast = @forecast(row)
  row.check_start(forecast.date, calendar)
  forecast
}
