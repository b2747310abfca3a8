// The quick reader of sales, which gives each core a part of the file. It declines unless each
// product's rows are in order of date.
import cores
import ./calendar { Calendar, Day, Unit }
import ./rows { Row }
import ./dates { DateCache }
import ./figures { Figures }
import ./history { History }
import ./numbers { Numbers }
import ./pattern { Layout, Pattern }
import ./quantity
import ./tables { BadInput }
import ./sales { Columns, Product, Sales, has_distinct_names }
import ./settings { Sizes }
import ./source { Chunks, Source }
import ./cells as split { Cells, Declined, margin }
import ./watch { Watch }

// Some rows of sales. Products and groups are numbered as the rows first name them.
type Ledger {
  products: List<Product> = [],
  groups: List<Text> = [],
  group_numbers: Map<Text, u32> = Map(),

  // The product that was entered last, and the one with the last name in order.
  latest: Size = 0,
  greatest: Size = 0,

  // This only catches up with `products` when it's needed, which is never if they come in order.
  product_numbers: Map<Text, u32> = Map(),
}
  claim every name, number in @product_numbers {
    number < @products.size and @products[number].name == name
  }
  claim @product_numbers.size <= @products.size
  claim every i, product in @products {
    @product_numbers.has(product.name) == (i < @product_numbers.size)
  }
  claim every product in @products {
    @greatest < @products.size and product.name <= @products[@greatest].name
  }
  claim has_distinct_names(@products)

inline fn Ledger.find(edit self, name: [u8]) -> Size? {
  claim identical(@products, old @products)
  claim if result is none {
    every product in @products { product.name.bytes != name }
  }

  claim if result is some(found) {
    found < @products.size and @products[found].name.bytes == name
  }

  if @products.is_empty() { return none }
  if @products.get(@latest + 1) is some(next) and next.name.bytes == name { return @latest + 1 }
  if @products[@latest].name.bytes == name { return @latest }
  if @products[@greatest].name.bytes.less(name) { return none }

  for next in @product_numbers.size..@products.size {
    invariant @product_numbers.size == next

    @product_numbers[@products[next].name] = u32(next)
  }

  try @product_numbers.get(try name.utf8())
}

// Returns the product's number, and adds it if it's new.
inline fn Ledger.enter(edit self, name: [u8], group: [u8]) -> Size {
  // A sale is never entered under another product's name.
  claim if succeeds {
    result < @products.size and @products[result].name.bytes == name
  }

  if @find(name) is some(known) {
    if @groups[@products[known].group].bytes != group { fail Declined {} }
    @latest = known
  } else {
    @add_product(text_of(name), text_of(group), History())
  }

  @latest
}

fn text_of(cell: [u8]) -> Str {
  if cell.is_empty() { fail Declined {} }
  cell.utf8() else panic("the row was UTF-8")
}

fn Ledger.add_product(edit self, take name: Text, group_name: Str, take history: History) {
  proved require every product in @products { product.name != name }

  group = @group_numbers.get_or_insert(group_name, u32(@groups.size))
  if group == @groups.size { @groups.push(group_name) }

  @latest = @products.size
  if @products.is_empty() or @products[@greatest].name < name { @greatest = @latest }
  @products.push(Product { name, group, position: u32(@latest), history })
}

// Adds the rows that come next in the file.
fn Ledger.append(edit self, take later: Ledger) {
  for each in take later.products {
    Product { name, group, history, .. } = take each
    if @find(name) is none {
      @add_product(name, later.groups[group], history)
    } else {
      product = @enter(name, later.groups[group])
      if not @products[product].history.append(history) { fail Declined {} }
    }
  }
}

// The latest sales that were read, which are one product's in consecutive periods.
type Streak { product: Size = 0, first: Int = 0, figures: Figures = Figures() }

inline fn Streak.flush(edit self, edit ledger: Ledger) {
  if @figures.size() == 0 { return }
  edit history = ledger.products[@product].history
  if not history.is_before(@first) { fail Declined {} }
  history.add(@first, @figures)
  @figures.clear()
}

type Reader {
  columns: Columns,
  calendar: Calendar,
  dates: DateCache,
  date: Day,  // that of the latest row
  date_text: List<u8>,
  cells: Cells = Cells(),
  units: Numbers = Numbers(),
  no_overrides: Numbers = Numbers(),
  streak: Streak = Streak {},
  ledger: Ledger = Ledger {},
}
  claim @date_text.size == 10
  // A row with this date isn't checked again, and the rows that follow its pattern never are.
  claim @calendar.starts_period(@date)

fn Reader.set_date(edit self) {
  row = Row(0, @cells, @columns.width)
  date = row.day(@columns.date, "date")
  row.check_start(date, @calendar)
  @date = date
  @date_text.clear()
  @date_text.extend(@cells.cell(@columns.date))
}

// Reads the rows from `first` on, and returns where they end.
simd fn Reader.scan(edit self, bytes: [u8], first: Size) -> Size {
  Columns { width, product: product_at, group, date: date_at, units } = @columns
  usual: Layout? = if units == width - 1 {
    Layout { product: product_at, date: date_at, units, has_override: false }
  } else {
    none
  }

  var at = first
  while at < bytes.size - margin {
    start = at
    at = @cells.split(bytes, start)
    if @cells.spans.is_empty() { continue }

    if @cells.spans.size != width { fail Declined {} }
    if @cells.cell(date_at) != @date_text { @set_date() }
    period = @calendar.period_of(@date)
    product = @ledger.enter(@cells.cell(product_at), @cells.cell(group))
    is_in_streak = product == @streak.product and period == @streak.first + @streak.figures.size()
    if not is_in_streak { @streak.flush(edit @ledger) }

    // In a file that's in order of date, the next row is another product's.
    if usual is some(layout)
        and @cells.is_repeated_at(bytes, at, product_at)
        and Pattern.of(bytes, start, @cells, layout) is some(pattern) {
      if not is_in_streak { (@streak.product, @streak.first) = (product, period) }
      followed =
        pattern.follow(bytes, start, @dates.starting(@date), edit @units, edit @no_overrides)
      @units.drain(edit @streak.figures)
      if followed.count > 0 {
        at = followed.end
        continue
      }
    }

    amount = quantity.parse(@cells.cell(units)) else fail Declined {}
    if @streak.figures.size() > 0 {
      @streak.figures.push(amount)
    } else {
      edit history = @ledger.products[product].history
      if not history.is_before(period) { fail Declined {} }
      history.push(period, amount)
    }
  }

  at
}

// A reader only checks a date that differs from the previous row's. Its part has no previous row,
// so it starts with the file's first date, which therefore has to be checked here. If that's inside
// a month, it declines, and `sales.read` reports the mistake.
fn Reader.new(columns: Columns, calendar: Calendar, first_date: Day) -> Reader {
  if not calendar.starts_period(first_date) { fail Declined {} }

  Reader {
    columns,
    calendar,
    dates: DateCache(calendar.unit),
    date: first_date,
    date_text: copy "{first_date.date}".bytes,
  }
}

fn read_part(source: Source, take chunks: Chunks, take reader: Reader) -> Ledger {
  while chunks.fill(source) {
    chunks.at = reader.scan(chunks.bytes(), chunks.at) catch _ { fail Declined {} }
  }

  reader.streak.flush(edit reader.ledger)
  take reader.ledger
}

fn columns_and_first_date(source: Source) -> (Columns, Day) {
  columns = Columns.of(source.header)
  var cells = Cells()
  if source.row_from(source.start, edit cells) is none { fail Declined {} }
  (columns, Row(0, cells, columns.width).day(columns.date, "date"))
}

pub fn read(path: Path, unit: Unit, sizes: Sizes, edit watch: Watch) -> Sales {
  source = Source.open(path, sizes.reach, edit watch)
  (columns, first_date) = columns_and_first_date(source) catch BadInput(_) { fail Declined {} }
  calendar = Calendar { unit, anchor: first_date.number }

  size = source.end - source.start
  count = min(size.ceil_div(sizes.job_bytes), max(cores.count(), 2))
  starts = List.filled_by(count + 1, i => source.line_start(source.start + size * i / count))
  parts = List.filled_by(count, i => Chunks(starts[i], starts[i + 1], sizes.chunk_bytes))
  ledgers =
    cores.map(parts, chunks => read_part(source, chunks, Reader(columns, calendar, first_date)))

  var whole = Ledger {}
  whole.products.reserve_exact(ledgers.sum(each => each.products.size))
  for each in take ledgers { whole.append(each) }
  Sales(calendar, take whole.groups, take whole.products)
}
