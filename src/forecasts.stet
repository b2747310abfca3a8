// Reads predictions on all cores, matches each with its sale, and files it by group, lead time and
// method.
import cores
import ./calendar { Day, Lead }
import ./cells { Row }
import ./quantity { Quantity }
import ./rows { Header, Piece, Table, bad_line }
import ./sales { SaleId, Sales }

// What the output calls the baseline, so no method can have this name.
pub const baseline_name = "last-season"

// `units` is the method's own figure, and `final` is the same unless a planner overrode it.
pub data Prediction { sale: SaleId, issued: i32, units: Quantity, final: Quantity }

// `method` is a position in `Forecasts.methods`.
pub data Slot { group: u32, lead: Lead, method: u32 }

// Each prediction is in `filed`, or else it's counted in `late` or `without_sales`.
pub type Forecasts {
  pub readonly methods: Map<Text, u32> = Map(),
  pub readonly filed: Map<Slot, List<Prediction>> = Map(),
  pub readonly late: Int = 0,
  pub readonly without_sales: Int = 0,
}

pub fn Forecasts.new() -> Forecasts { Forecasts {} }

pub fn Forecasts.into_filed(take self) -> Map<Slot, List<Prediction>> { take @filed }

// One row of a file.
pub data Entry {
  method: Str,
  product: Str,
  issued: Day,
  date: Day,
  units: Quantity,
  final: Quantity,
}

fn Forecasts.method_number(edit self, name: Str) -> u32 {
  @methods.get_or_insert(name, u32(@methods.size))
}

fn Forecasts.add(edit self, entry: Entry, sales: Sales) {
  require sales.calendar.starts_period(entry.date)
  spec is_late = entry.issued.number >= entry.date.number
  claim @late == old @late + if is_late { 1 } else { 0 }
  claim if is_late { identical(@filed, old @filed) }

  method = @method_number(entry.method)
  lead = sales.calendar.lead(entry.issued, entry.date) else {
    @late += 1
    return
  }

  if sales.find_product(entry.product) is some(product)
      and sales.find(product, sales.calendar.period_of(entry.date)) is some(sale) {
    slot = Slot { group: sales.products[product].group, lead, method }
    issued = i32(entry.issued.number)
    prediction = Prediction { sale, issued, units: entry.units, final: entry.final }
    @filed.get_or_insert(slot, []).push(prediction)
  } else {
    @without_sales += 1
  }
}

pub fn Forecasts.merge(edit self, take other: Forecasts) {
  renumbered = other.methods.keys().map(name => @method_number(name))
  @late += other.late
  @without_sales += other.without_sales
  for slot, predictions in take other.filed {
    @filed.get_or_insert(Slot { ..slot, method: renumbered[slot.method] }, []).append(predictions)
  }
}

// Drops a method's filed predictions and counts them. Returns none if no row named that method.
pub fn Forecasts.exclude(edit self, name: Str) -> Int? {
  method = try @methods.get(name)
  var dropped = 0
  for slot, predictions in @filed {
    if slot.method == method { dropped += predictions.size }
  }

  @filed.retain((slot, _) => slot.method != method)
  dropped
}

pub data Columns {
  width: Size,
  method: Size,
  product: Size,
  issued: Size,
  date: Size,
  units: Size,
  override: Size?,
}

pub fn Columns.of(header: Header) -> Columns {
  Columns {
    width: header.width(),
    method: header.column("method"),
    product: header.column("product"),
    issued: header.column("issued"),
    date: header.column("date"),
    units: header.column("units"),
    override: header.optional_column("override"),
  }
}

pub fn Columns.entry(self, row: Row) -> Entry {
  from row

  method = row.name(@method, "method")
  if method == baseline_name { fail bad_line(row.line, "{method} is the baseline's name") }

  product = row.name(@product, "product")
  (issued, date) = (row.day(@issued, "issued"), row.day(@date, "date"))
  units = row.quantity(@units, "units")
  final = if @override is some(at) and not row.is_empty(at) {
    row.quantity(at, "override")
  } else {
    units
  }

  Entry { method, product, issued, date, units, final }
}

// The predictions in one file, or in a piece of it.
pub data Batch { forecasts: Forecasts, first_late_line: Int? = none }

fn read_piece(piece: Piece, columns: Columns, sales: Sales) -> Batch {
  var batch = Batch { forecasts: Forecasts() }
  piece.each_row((line, cells) => {
    row = Row(line, cells, columns.width)
    entry = columns.entry(row)
    row.check_start(entry.date, sales.calendar)
    batch.forecasts.add(entry, sales)
    if batch.forecasts.late > 0 and batch.first_late_line is none { batch.first_late_line = line }
  })

  batch
}

pub fn read(take table: Table, sales: Sales) -> Batch {
  columns = Columns.of(table.read_header())
  (whole, _) = cores.fold_stream(
    table,
    Table.next,
    :in_order,
    Batch { forecasts: Forecasts() },
    piece => read_piece(piece, columns, sales),
    (edit whole, take part) => {
      whole.first_late_line = whole.first_late_line else part.first_late_line
      whole.forecasts.merge(take part.forecasts)
    },
  )

  whole
}
