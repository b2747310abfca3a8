// Reads predictions on all cores, and files them in batches.
import cores
import ./batches { Batch, Prediction, Slot }
import ./calendar { Day }
import ./cells { Row }
import ./quantity { Quantity }
import ./rows { Header, Piece, Table, bad_line }
import ./sales { Sales }

// What the output calls the baseline, so no method can have this name.
pub const baseline_name = "last-season"

// Each prediction is in `filed`, or else it's counted in `late` or `unknown_products`.
pub type Forecasts {
  pub readonly band_size: BandSize,
  pub readonly methods: Map<Text, u32> = Map(),
  pub readonly filed: Map<Slot, Batch> = Map(),
  pub readonly late: Int = 0,
  pub readonly unknown_products: Int = 0,
}

// How many products share a batch.
pub type BandSize = u32 where it > 0

pub fn Forecasts.new(band_size: BandSize) -> Forecasts { Forecasts { band_size } }

// One row of a file.
pub data Entry {
  method: Str,
  product: Str,
  issued: Day,
  date: Day,
  units: Quantity,
  override: Quantity?,
}

fn Forecasts.method_number(edit self, name: Str) -> u32 {
  @methods.get_or_insert(name, u32(@methods.size))
}

fn Forecasts.add(edit self, entry: Entry, sales: Sales) {
  require sales.calendar.starts_period(entry.date)
  spec is_late = entry.issued.number >= entry.date.number
  claim @late == old @late + if is_late { 1 } else { 0 }
  claim if is_late { identical(@filed, old @filed) }

  method = @method_number(entry.method)
  lead = sales.calendar.lead(entry.issued, entry.date) else {
    @late += 1
    return
  }

  product = sales.find_product(entry.product) else {
    @unknown_products += 1
    return
  }

  slot = Slot { issue: sales.calendar.period_of(entry.issued), band: product / @band_size }
  (issued, units, override) = (i32(entry.issued.number), entry.units, entry.override)
  @filed.get_or_insert(slot, Batch {})
    .add(Prediction { product, method, issued, lead, units, override })
}

pub fn Forecasts.merge(edit self, other: Forecasts) {
  renumbered = other.methods.keys().map(name => @method_number(name))
  @late += other.late
  @unknown_products += other.unknown_products
  for slot, batch in other.filed {
    @filed.get_or_insert(slot, Batch {}).append(batch, renumbered)
  }
}

pub data Columns {
  width: Size,
  method: Size,
  product: Size,
  issued: Size,
  date: Size,
  units: Size,
  override: Size?,
}

pub fn Columns.of(header: Header) -> Columns {
  Columns {
    width: header.width(),
    method: header.column("method"),
    product: header.column("product"),
    issued: header.column("issued"),
    date: header.column("date"),
    units: header.column("units"),
    override: header.optional_column("override"),
  }
}

pub fn Columns.entry(self, row: Row) -> Entry {
  from row

  method = row.name(@method, "method")
  if method == baseline_name { fail bad_line(row.line, "{method} is the baseline's name") }

  product = row.name(@product, "product")
  (issued, date) = (row.day(@issued, "issued"), row.day(@date, "date"))
  units = row.quantity(@units, "units")
  var override: Quantity? = none
  if @override is some(at) and not row.is_empty(at) { override = row.quantity(at, "override") }
  Entry { method, product, issued, date, units, override }
}

// The predictions in some files, or in a piece of one. `first_late_line` is in the last of them.
pub data Pile { forecasts: Forecasts, first_late_line: Int? = none }

fn read_piece(piece: Piece, columns: Columns, band_size: BandSize, sales: Sales) -> Pile {
  var pile = Pile { forecasts: Forecasts(band_size) }
  piece.each_row((line, cells) => {
    row = Row(line, cells, columns.width)
    entry = columns.entry(row)
    row.check_start(entry.date, sales.calendar)
    pile.forecasts.add(entry, sales)
    if pile.forecasts.late > 0 and pile.first_late_line is none { pile.first_late_line = line }
  })

  pile
}

// Adds a file's predictions to those of the files before it.
pub fn read(take table: Table, take earlier: Forecasts, sales: Sales) -> Pile {
  columns = Columns.of(table.read_header())
  band_size = earlier.band_size
  (whole, _) = cores.fold_stream(
    table,
    Table.next,
    :in_order,
    Pile { forecasts: earlier },
    piece => read_piece(piece, columns, band_size, sales),
    (edit whole, take part) => {
      whole.first_late_line = whole.first_late_line else part.first_late_line
      whole.forecasts.merge(part.forecasts)
    },
  )

  whole
}
