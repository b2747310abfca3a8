// What actually sold, arranged so that a product's sales in a period are quick to find.
import ./calendar { Calendar, Period, Unit }
import ./cells { Row }
import ./figures { Tile, code_of, lane_count, unknown }
import ./quantity { Quantity }
import ./rows { BadInput, Table, bad_line }

// A position in `Sales.all`. It stands for one product in one period.
pub type SaleId = u32

pub data Sale { product: u32, period: i32, units: Quantity }

// A product's sales are `all[first..end]`, in order of period. It has at least one.
pub data Product { name: Text, group: u32, first: Size, end: Size }

pub type Sales {
  pub readonly calendar: Calendar,
  pub readonly groups: List<Text> = [],
  pub readonly products: List<Product> = [],
  pub readonly all: List<Sale> = [],
  product_numbers: Map<Text, u32> = Map(),
}

pub fn Sales.find_product(self, name: Str) -> u32? { try @product_numbers.get(name) }

pub fn Sales.find(self, product: u32, period: Int) -> SaleId? {
  claim if result is some(id) { @all[id].period == period }

  Product { first, end, .. } = @products[product]

  // A history with no gaps needs no search.
  guess = first + period - @all[first].period
  if guess < first { return none }
  if guess < end and @all[guess].period == period { return u32(guess) }

  at = first + @all[first..end].partition_point(sale => sale.period < period)
  if at < end and @all[at].period == period { u32(at) } else { none }
}

pub fn Sales.units(self, product: u32, period: Int) -> Quantity? {
  @all[try @find(product, period)].units
}

// Returns the product's sales from the period `first` on.
pub fn Sales.tile(self, product: u32, first: Int) -> Tile {
  var tile: Tile = [unknown; lane_count]
  for lane in 0..lane_count { tile[lane] = code_of(@units(product, first + lane)) }
  tile
}

// One product's rows, in the file's order.
type History { group: Text, entries: List<Entry> = [] }
type Entry { period: Period, units: Quantity, line: Int }

pub fn read(take table: Table, unit: Unit) -> Sales {
  header = table.read_header()
  (product_at, group_at) = (header.column("product"), header.column("group"))
  (date_at, units_at) = (header.column("date"), header.column("units"))

  var histories = Map<Text, History>(), first_calendar: Calendar? = none
  while table.next() is some(piece) {
    piece.each_row((line, cells) => {
      row = Row(line, cells, header.width())
      (product, group) = (row.name(product_at, "product"), row.name(group_at, "group"))
      date = row.day(date_at, "date")
      calendar = first_calendar else Calendar { unit, anchor: date.number }
      first_calendar = calendar
      row.check_start(date, calendar)

      edit history = histories.get_or_insert_by(product, () => History { group })
      if history.group != group {
        fail bad_line(line, "\"{product}\" is already in the group \"{history.group}\"")
      }

      units = row.quantity(units_at, "units")
      history.entries.push(Entry { period: calendar.period_of(date), units, line })
    })
  }

  calendar = first_calendar else fail BadInput { line: none, message: "there are no sales" }
  arrange(histories, calendar)
}

fn arrange(take histories: Map<Text, History>, calendar: Calendar) -> Sales {
  var sales = Sales { calendar }, group_numbers = Map<Text, u32>()
  for name, history in take histories {
    product = u32(sales.products.size)
    first = sales.all.size
    for entry in in_order(name, take history.entries) {
      sales.all.push(Sale { product, period: i32(entry.period), units: entry.units })
    }

    group = group_numbers.get_or_insert(history.group, u32(group_numbers.size))
    sales.product_numbers[name] = product
    sales.products.push(Product { name, group, first, end: sales.all.size })
  }

  sales.groups = group_numbers.keys()
  sales
}

// Fails if a period has two rows, since they could be parts to add up or the same sale twice.
fn in_order(product: Str, take entries: List<Entry>) -> List<Entry> {
  entries.sort_by_int(entry => entry.period)
  for i in 1..entries.size {
    (earlier, later) = (entries[i - 1], entries[i])
    if earlier.period == later.period {
      fail bad_line(later.line, "\"{product}\" has sales for this date on line {earlier.line} too")
    }
  }

  entries
}
