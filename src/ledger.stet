// The quick reader of sales, which gives each core a part of the file. It declines unless each
// product's rows are in order of date.
import cores
import ./calendar { Calendar, Unit }
import ./cells { Row }
import ./figures { Figures }
import ./history { History }
import ./numbers { Numbers }
import ./pattern { DateCache, Layout, Pattern }
import ./rows { BadInput }
import ./sales { Columns, Product, Sales }
import ./settings { Sizes }
import ./source { Chunks, Source }
import ./split { Cells, Declined, margin }

// Some rows of sales. Products and groups are numbered as the rows first name them.
type Ledger {
  products: List<Product> = [],
  product_numbers: Map<Text, u32> = Map(),
  groups: List<Text> = [],
  group_numbers: Map<Text, u32> = Map(),
}

// Returns the product's number, which is found quickly if it's the one after `last`.
inline fn Ledger.enter(edit self, name: Str, group: Str, last: u32) -> u32 {
  product = if @products.get(last + 1) is some(next) and next.name == name {
    last + 1
  } else if @product_numbers.get(name) is some(known) {
    known
  } else {
    return @add_product(name, group)
  }

  if @groups[@products[product].group] != group { fail Declined {} }
  product
}

fn Ledger.add_product(edit self, name: Str, group_name: Str) -> u32 {
  group = @group_numbers.get_or_insert(group_name, u32(@groups.size))
  if group == @groups.size { @groups.push(group_name) }

  position = u32(@products.size)
  @product_numbers[name] = position
  @products.push(Product { name, group, position, history: History() })
  position
}

// Adds the rows that come next in the file.
fn Ledger.append(edit self, take later: Ledger) {
  var product: u32 = 0
  for each in take later.products {
    Product { name, group, history, .. } = take each
    product = @enter(name, later.groups[group], product)
    if not @products[product].history.append(history) { fail Declined {} }
  }
}

// The latest sales that were read, which are one product's in consecutive periods.
type Streak { product: u32 = 0, first: Int = 0, figures: Figures = Figures() }

inline fn Streak.flush(edit self, edit ledger: Ledger) {
  if @figures.size() == 0 { return }
  edit history = ledger.products[@product].history
  if not history.is_before(@first) { fail Declined {} }
  history.add(@first, @figures)
  @figures.clear()
}

type Reader {
  columns: Columns,
  calendar: Calendar,
  dates: DateCache,
  cells: Cells = Cells(),
  units: Numbers = Numbers(),
  no_overrides: Numbers = Numbers(),
  streak: Streak = Streak {},
  ledger: Ledger = Ledger {},
}

// Reads the rows from `first` on, and returns where they end.
simd fn Reader.scan(edit self, bytes: [u8], first: Size) -> Size {
  Columns { width, product: product_at, group, date: date_at, units } = @columns
  layout = Layout { product: product_at, date: date_at, units, has_override: false }

  var at = first
  while at < bytes.size - margin {
    start = at
    at = @cells.split(bytes, start)
    if @cells.spans.is_empty() { continue }

    row = Row(0, @cells, width)
    date = row.day(date_at, "date")
    row.check_start(date, @calendar)
    period = @calendar.period_of(date)
    product =
      @ledger.enter(row.name(product_at, "product"), row.name(group, "group"), @streak.product)
    if product != @streak.product or period != @streak.first + @streak.figures.size() {
      @streak.flush(edit @ledger)
      (@streak.product, @streak.first) = (product, period)
    }

    if units == width - 1
        and Pattern.of(bytes, start, @cells, layout) is some(pattern)
        and pattern.matches(bytes, at) {
      followed =
        pattern.follow(bytes, start, @dates.starting(date), edit @units, edit @no_overrides)
      @units.drain(edit @streak.figures)
      if followed.count > 0 {
        at = followed.end
        continue
      }
    }

    @streak.figures.push(row.quantity(units, "units"))
  }

  at
}

fn read_part(source: Source, take chunks: Chunks, columns: Columns, calendar: Calendar) -> Ledger {
  var reader = Reader { columns, calendar, dates: DateCache(calendar.unit) }
  while chunks.fill(source) {
    chunks.at = reader.scan(chunks.bytes(), chunks.at) catch _ { fail Declined {} }
  }

  reader.streak.flush(edit reader.ledger)
  take reader.ledger
}

// The file's columns, and the calendar that its first date sets.
fn columns_and_calendar(source: Source, unit: Unit) -> (Columns, Calendar) {
  columns = Columns.of(source.header)
  var cells = Cells()
  if source.row_from(source.start, edit cells) is none { fail Declined {} }
  anchor = Row(0, cells, columns.width).day(columns.date, "date").number
  (columns, Calendar { unit, anchor })
}

pub fn read(path: Path, unit: Unit, sizes: Sizes) -> Sales {
  source = Source.open(path)
  (columns, calendar) = columns_and_calendar(source, unit) catch BadInput(_) { fail Declined {} }

  size = source.end - source.start
  count = min(size.ceil_div(sizes.job_bytes), max(cores.count(), 2))
  starts = List.filled_by(count + 1, i => source.line_start(source.start + size * i / count))
  parts = List.filled_by(count, i => Chunks(starts[i], starts[i + 1], sizes.chunk_bytes))
  whole = cores.fold(
    parts,
    :in_order,
    Ledger {},
    chunks => read_part(source, chunks, columns, calendar),
    (edit all, take part) => if all.products.is_empty() { all = part } else { all.append(part) },
  )

  Sales(calendar, take whole.groups, take whole.products)
}
