// What actually sold, arranged so that a product's sales in a period are quick to find.
import ./calendar { Calendar, Period, Unit }
import ./rows { Row }
import ./history { History }
import ./lines { byte_of }
import ./quantity { Quantity }
import ./cells as split { has_no_marks, is_plain }
import ./tables { BadInput, Header, Table, bad_line }

// `position` is its place in the order that the file first names the products.
pub data Product { name: Text, group: u32, position: u32, history: History }

// No product's sales are split between two entries.
pub spec fn has_distinct_names(products: [Product]) -> Bool {
  every j in 0..products.size {
    every i in 0..j { products[i].name != products[j].name }
  }
}

// The products are numbered in order of name, and the groups as the file first names them.
pub type Sales {
  pub readonly calendar: Calendar,
  pub readonly groups: List<Text>,
  pub readonly products: List<Product>,
  pub readonly end: Int,  // the period after the last sale of all
  product_numbers: Map<Text, u32>,
  short_names: List<ShortName>,
}
  claim every name, number in @product_numbers {
    number < @products.size and @products[number].name == name
  }
  claim every product in @products { @product_numbers.has(product.name) }
  claim has_distinct_names(@products)
  claim every product in @products {
    every period: Int { period < @end or product.history.sale(period) is none }
  }
  claim @short_names.size == @products.size
  claim every i in 0..@products.size {
    @short_names[i] == ShortName {}
      or (@short_names[i].spells(@products[i].name) and has_no_marks(@products[i].name))
  }

pub spec fn Sales.is_named(self, product: Int, name: [u8]) -> Bool {
  0 <= product < @products.size and @products[product].name.bytes == name
}

// It's the product with this name, or none if there's no such product.
pub spec fn Sales.is_product(self, product: u32?, name: [u8]) -> Bool {
  if product is some(known) {
    @is_named(known, name)
  } else {
    every each in @products { each.name.bytes != name }
  }
}

pub fn Sales.new(
  calendar: Calendar,
  take groups: List<Text>,
  take products: List<Product>,
) -> Sales {
  proved require has_distinct_names(products)
  claim is_permutation(result.products, products)

  if not products.is_sorted_by(product => product.name[..]) {
    products.sort_by(product => product.name[..])
  }

  var product_numbers = Map<Text, u32>()
  product_numbers.reserve(products.size)
  for number, product in products {
    invariant every name, known in product_numbers {
      known < number and products[known].name == name
    }

    invariant every i in 0..number { product_numbers.has(products[i].name) }

    product_numbers[product.name] = u32(number)
  }

  short_names = products.map(product => short_name(product.name))
  end = products.filter_map(product => product.history.end()).max() else 0
  Sales { calendar, groups, products, end, product_numbers, short_names }
}

pub fn Sales.find_product(self, name: Str) -> u32? {
  claim @is_product(result, name)

  try @product_numbers.get(name)
}

// A name and its size in two numbers. No name has the default.
type ShortName { start: u64 = 0, rest: u64 = 0 }
const max_short_name = 15

spec fn ShortName.spells(self, name: [u8]) -> Bool {
  name.size <= max_short_name and byte_of(@rest, 7) == name.size and every k in 0..name.size {
    name[k] == if k < 8 { byte_of(@start, k) } else { byte_of(@rest, k - 8) }
  }
}

fn short_name(name: Str) -> ShortName {
  claim result == ShortName {} or (result.spells(name) and has_no_marks(name))

  if name.size > max_short_name or not is_plain(name) { return ShortName {} }
  var padded = [u8(0); 16]
  padded[..name.size].copy_from(name.bytes)
  ShortName.of(padded, 0, name.size)
}

// Returns the `count` bytes at `at`, with zeros above them.
inline fn load_bytes(bytes: [u8], at: Size, count: Size) -> u64 {
  require count <= 8
  claim at + 8 <= bytes.size
  claim every k in 0..8 {
    byte_of(result, k) == if k < count { Int(bytes[at + k]) } else { 0 }
  }

  bytes.load_le64(at) & low_bytes[count]
}

inline fn ShortName.of(bytes: [u8], at: Size, size: Size) -> ShortName {
  require size <= max_short_name
  claim at + size <= bytes.size and result.spells(bytes[at..at + size])

  ShortName {
    start: load_bytes(bytes, at, min(size, 8)),
    rest: load_bytes(bytes, at + 8, max(size - 8, 0)) | (u64(size) << 56),
  }
}

const low_bytes: List<u64> = List.filled_by(9, count => u64((i128(1) << (8 * count)) - 1))

// In a file that's in order of product, the next one is seldom far ahead, even if a method skips
// some. Trying a few is quicker than a lookup by name, and a miss only costs that lookup, so the
// exact number doesn't matter.
const guess_count = 5

// Finds the product whose name has this size and is at `at`, if it's `first` or comes soon after,
// and the name is short and needs no quotes. `bytes` has to have 16 more from there.
pub inline fn Sales.guess_product(self, bytes: [u8], at: Size, size: Size, first: u32) -> u32? {
  claim if result is some(product) {
    at + size <= bytes.size
      and @is_named(product, bytes[at..at + size])
      and has_no_marks(bytes[at..at + size])
  }

  if size == 0 or size > max_short_name { return none }
  name = ShortName.of(bytes, at, size)
  for guess in Int(first)..min(Int(first) + guess_count, @short_names.size) {
    if @short_names[guess] == name { return u32(guess) }
  }

  none
}

// Finds a product whose name needs no quotes.
pub fn Sales.find_plain_product(self, name: [u8]) -> u32? {
  claim if result is some(product) { @is_named(product, name) and has_no_marks(name) }

  text = try name.utf8()
  if is_plain(text) { @find_product(text) } else { none }
}

// One product's rows, in the file's order.
type ProductSales { group: Text, rows: List<Sale> = [] }
type Sale { period: Period, units: Quantity, line: Int }

pub data Columns { width: Size, product: Size, group: Size, date: Size, units: Size }

pub fn Columns.of(header: Header) -> Columns {
  Columns {
    width: header.width(),
    product: header.column("product"),
    group: header.column("group"),
    date: header.column("date"),
    units: header.column("units"),
  }
}

// Reads any file of sales, or says what's wrong with it.
pub fn read(take table: Table, unit: Unit) -> Sales {
  columns = Columns.of(table.read_header())
  var by_product = Map<Text, ProductSales>(), first_calendar: Calendar? = none
  while table.next() is some(piece) {
    piece.each_row((line, cells) => {
      row = Row(line, cells, columns.width)
      (product, group) = (row.name(columns.product, "product"), row.name(columns.group, "group"))
      date = row.day(columns.date, "date")
      calendar = first_calendar else Calendar { unit, anchor: date.number }
      first_calendar = calendar
      row.check_start(date, calendar)

      edit its = by_product.get_or_insert_by(product, () => ProductSales { group })
      if its.group != group {
        fail bad_line(line, "\"{product}\" is already in the group \"{its.group}\"")
      }

      units = row.quantity(columns.units, "units")
      its.rows.push(Sale { period: calendar.period_of(date), units, line })
    })
  }

  calendar = first_calendar else fail BadInput { line: none, message: "there are no sales" }
  arrange(by_product, calendar)
}

fn arrange(take by_product: Map<Text, ProductSales>, calendar: Calendar) -> Sales {
  var products = List<Product>(), group_numbers = Map<Text, u32>()
  spec entries = by_product.entry_list()
  for name, its in take by_product {
    invariant products.size <= entries.size,
      every i, product in products { product.name == entries[i].key }

    var history = History()
    for sale in in_order(name, take its.rows) { history.push(sale.period, sale.units) }

    group = group_numbers.get_or_insert(its.group, u32(group_numbers.size))
    products.push(Product { name, group, position: u32(products.size), history })
  }

  Sales(calendar, group_numbers.keys(), products)
}

// Fails if a period has two rows, since they could be parts to add up or the same sale twice.
fn in_order(product: Str, take rows: List<Sale>) -> List<Sale> {
  rows.sort_by_int(sale => sale.period)
  for i in 1..rows.size {
    (earlier, later) = (rows[i - 1], rows[i])
    if earlier.period == later.period {
      fail bad_line(later.line, "\"{product}\" has sales for this date on line {earlier.line} too")
    }
  }

  rows
}
