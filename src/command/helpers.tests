// What the tests in this folder share. They all run the real main on a simulated machine.
import server/scenarios { CommandResult, run_command }
import ../main { with_files }

// The worked example, which has a little of everything.
pub const sales_file = """
  product,group,date,units
  tea,drinks,2025-03-01,10
  tea,drinks,2026-03-01,14
  tea,drinks,2026-04-01,9
  bun,bakery,2025-03-01,3
  bun,bakery,2026-03-01,5
  """

pub const model_file = """
  method,product,issued,date,units,override
  model,tea,2026-02-20,2026-03-01,12.5,20
  model,tea,2026-02-10,2026-03-01,11,
  model,tea,2026-01-20,2026-03-01,19,15
  model,tea,2026-03-20,2026-04-01,9,
  model,tea,2026-04-20,2026-05-01,9,
  model,bun,2026-02-20,2026-03-01,8,9
  """

pub const vendor_file = """
  units,date,issued,product,method
  14,2026-03-01,2026-03-01,tea,vendor
  20,2026-03-01,2026-02-01,tea,vendor
  18,2026-03-01,2026-01-01,tea,vendor
  14,2026-03-01,2025-12-01,tea,vendor
  9,2026-04-01,2026-03-01,tea,vendor
  """

pub const monthly = "sales.csv model.csv vendor.csv --period month"

pub fn with_worked_example(scene: fn()) {
  with_files(
    [("sales.csv", sales_file), ("model.csv", model_file), ("vendor.csv", vendor_file)],
    scene,
  )
}

// Each product sold 100 in these months of 2025, and `units` a year later.
fn sales_rising_to(units: Int, group: Str, products: Str, months: [Int]) -> Text {
  var rows = ""
  for product in products.words() {
    for month in months {
      rows.add("{product},{group},2025-0{month}-01,100\n")
      rows.add("{product},{group},2026-0{month}-01,{units}\n")
    }
  }

  rows
}

pub fn rising_sales(group: Str, products: Str, months: [Int] = [3]) -> Text {
  sales_rising_to(110, group, products, months)
}

pub fn soaring_sales(group: Str, products: Str, months: [Int] = [3, 4]) -> Text {
  sales_rising_to(150, group, products, months)
}

pub const spring: List<Int> = [3, 4, 5, 6]
pub const januaries = "a,g,2025-01-01,120\na,g,2026-01-01,100\n"

// A method's predictions, made in February, of what each product will sell in a month of 2026.
pub fn says(method: Str, units: Str, products: Str, month: Int = 3) -> Text {
  products.words().map(each => "{method},{each},2026-02-10,2026-0{month}-01,{units},\n").join("")
}

// A method's predictions, made in February, of what a product will sell at lead 1, 2 and so on.
pub fn ahead(method: Str, product: Str, figures: Str) -> Text {
  units = figures.words().list()
  List.filled_by(units.size, i => says(method, units[i], product, 3 + i)).join("")
}

// Runs the command on these monthly rows, which have no headers, and expects it to succeed.
pub fn output_of(sales: [Text], forecasts: [Text], options: Str) -> Text {
  sales_csv = "product,group,date,units\n{sales.join("")}"
  forecasts_csv = "method,product,issued,date,units,override\n{forecasts.join("")}"
  var output = ""
  with_files([("s.csv", sales_csv), ("f.csv", forecasts_csv)], () => {
    result = run_command("s.csv f.csv --period month {options}")
    expect result.exit_code == 0
    output = result.stdout
  })

  output
}

pub fn expect_output(sales: [Text], forecasts: [Text], options: Str, expected: Str) {
  expect output_of(sales, forecasts, options) == "{expected}\n"
}

pub fn expect_report(sales: [Text], forecasts: [Text], middle: Str, options: Str = "") {
  start = "The baseline is last season's sales. A season is 12 months."
  expect_output(
    sales,
    forecasts,
    options,
    "{start}\n{middle}\n\nOverrides\nThere are none to score.",
  )
}

pub fn expect_totals(sales: [Text], forecasts: [Text], rows: Str, options: Str = "") {
  header = "group,lead,method,cases,absolute,squared,bias,recommended"
  expect_output(sales, forecasts, "{options} --csv", "{header}\n{rows}")
}

pub fn stopped(exit_code: u8, message: Str) -> CommandResult {
  CommandResult { exit_code, stderr: "scorecard: {message}\n" }
}
