// What actually sold, arranged so that a product's sales in a period are quick to find.
import ./calendar { Calendar, Period, Unit }
import ./cells { Row }
import ./history { History }
import ./quantity { Quantity }
import ./split { is_plain }
import ./rows { BadInput, Header, Table, bad_line }

// `position` is its place in the order that the file first names the products.
pub data Product { name: Text, group: u32, position: u32, history: History }

// The products are numbered in order of name, and the groups as the file first names them.
pub type Sales {
  pub readonly calendar: Calendar,
  pub readonly groups: List<Text>,
  pub readonly products: List<Product>,
  pub readonly end: Int,  // the period after the last sale of all
  product_numbers: Map<Text, u32>,
  short_names: List<ShortName>,
}

pub fn Sales.new(
  calendar: Calendar,
  take groups: List<Text>,
  take products: List<Product>,
) -> Sales {
  if not products.is_sorted_by(product => product.name[..]) {
    products.sort_by(product => product.name[..])
  }

  var product_numbers = Map<Text, u32>()
  product_numbers.reserve(products.size)
  for number, product in products { product_numbers[product.name] = u32(number) }
  short_names = products.map(product => {
    var padded = [u8(0); 16]
    if product.name.size > max_short_name or not is_plain(product.name) { return ShortName {} }
    padded[..product.name.size].copy_from(product.name.bytes)
    ShortName.of(padded, 0, product.name.size)
  })

  end = products.filter_map(product => product.history.end()).max() else 0
  Sales { calendar, groups, products, end, product_numbers, short_names }
}

pub fn Sales.find_product(self, name: Str) -> u32? { try @product_numbers.get(name) }

// A name and its size in two numbers. No name has the default.
type ShortName { start: u64 = 0, rest: u64 = 0 }
const max_short_name = 15

inline fn ShortName.of(bytes: [u8], at: Size, size: Size) -> ShortName {
  require size <= max_short_name

  ShortName {
    start: bytes.load_le64(at) & low_bytes[min(size, 8)],
    rest: (bytes.load_le64(at + 8) & low_bytes[max(size - 8, 0)]) | (u64(size) << 56),
  }
}

const low_bytes: List<u64> = List.filled_by(9, count => u64((i128(1) << (8 * count)) - 1))

// Finds the product whose name has this size and is at `at`, if it's `first` or comes soon after,
// and the name is short and needs no quotes. `bytes` has to have 16 more from there.
pub inline fn Sales.guess_product(self, bytes: [u8], at: Size, size: Size, first: u32) -> u32? {
  if size > max_short_name { return none }
  name = ShortName.of(bytes, at, size)
  for guess in Int(first)..min(Int(first) + 5, @short_names.size) {
    if @short_names[guess] == name { return u32(guess) }
  }

  none
}

// Finds a product whose name needs no quotes.
pub fn Sales.find_plain_product(self, name: [u8]) -> u32? {
  text = try name.utf8()
  if is_plain(text) { @find_product(text) } else { none }
}

// One product's rows, in the file's order.
type Rows { group: Text, entries: List<Entry> = [] }
type Entry { period: Period, units: Quantity, line: Int }

pub data Columns { width: Size, product: Size, group: Size, date: Size, units: Size }

pub fn Columns.of(header: Header) -> Columns {
  Columns {
    width: header.width(),
    product: header.column("product"),
    group: header.column("group"),
    date: header.column("date"),
    units: header.column("units"),
  }
}

// Reads any file of sales, or says what's wrong with it.
pub fn read(take table: Table, unit: Unit) -> Sales {
  columns = Columns.of(table.read_header())
  var by_product = Map<Text, Rows>(), first_calendar: Calendar? = none
  while table.next() is some(piece) {
    piece.each_row((line, cells) => {
      row = Row(line, cells, columns.width)
      (product, group) = (row.name(columns.product, "product"), row.name(columns.group, "group"))
      date = row.day(columns.date, "date")
      calendar = first_calendar else Calendar { unit, anchor: date.number }
      first_calendar = calendar
      row.check_start(date, calendar)

      edit its = by_product.get_or_insert_by(product, () => Rows { group })
      if its.group != group {
        fail bad_line(line, "\"{product}\" is already in the group \"{its.group}\"")
      }

      units = row.quantity(columns.units, "units")
      its.entries.push(Entry { period: calendar.period_of(date), units, line })
    })
  }

  calendar = first_calendar else fail BadInput { line: none, message: "there are no sales" }
  arrange(by_product, calendar)
}

fn arrange(take by_product: Map<Text, Rows>, calendar: Calendar) -> Sales {
  var products = List<Product>(), group_numbers = Map<Text, u32>()
  for name, its in take by_product {
    var history = History()
    for entry in in_order(name, take its.entries) { history.push(entry.period, entry.units) }

    group = group_numbers.get_or_insert(its.group, u32(group_numbers.size))
    products.push(Product { name, group, position: u32(products.size), history })
  }

  Sales(calendar, group_numbers.keys(), products)
}

// Fails if a period has two rows, since they could be parts to add up or the same sale twice.
fn in_order(product: Str, take entries: List<Entry>) -> List<Entry> {
  entries.sort_by_int(entry => entry.period)
  for i in 1..entries.size {
    (earlier, later) = (entries[i - 1], entries[i])
    if earlier.period == later.period {
      fail bad_line(later.line, "\"{product}\" has sales for this date on line {earlier.line} too")
    }
  }

  entries
}
