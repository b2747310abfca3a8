// The plain version of findings.of. It reads each row with the CSV library, keeps every prediction,
// and scores one case at a time. Unlike model.tests it takes any files, including wrong ones.
import time { Date }
import ./calendar { Calendar, Lead, Period, Unit, last_season }
import ./rows { Row }
import ./excess { Excess }
import ./findings { Findings, Stop, read_table }
import ./forecasts { Columns }
import ./horizons { Horizon }
import ./left_out { Accounts, LateFile, LeftOut }
import ./overrides { Effect, OnMethod, OnProduct, Review }
import ./quantity { Quantity }
import ./tables { BadInput, Table, bad_line }
import ./scorecard { AtLead, GroupCard }
import ./scores { Scores }
import ./settings { Rules }
import ./totals { plain_errors }
import ./watch { Watch }

// Products and groups are numbered in the order that the file first names them.
data Sale { product: Size, period: Period, units: Quantity, line: Int }
data Product { name: Text, group: Size }

data Sales {
  calendar: Calendar,
  groups: List<Text> = [],
  products: List<Product> = [],
  units: Map<(Size, Int), Quantity> = Map(),
}

fn read_sales(take table: Table, unit: Unit) -> Sales {
  header = table.read_header()
  (product_at, group_at) = (header.column("product"), header.column("group"))
  (date_at, units_at) = (header.column("date"), header.column("units"))

  var sales = Sales { calendar: Calendar { unit, anchor: 0 } }, all = List<Sale>()
  while table.next() is some(piece) {
    piece.each_row((line, cells) => {
      row = Row(line, cells, header.width())
      (name, group_name) = (row.name(product_at, "product"), row.name(group_at, "group"))
      date = row.day(date_at, "date")
      if all.is_empty() { sales.calendar.anchor = date.number }
      row.check_start(date, sales.calendar)

      sales.groups.push_unique(group_name)
      group = sales.groups.find_where(each => each == group_name) else panic("it was added")
      product = sales.products.find_where(each => each.name == name) else sales.products.size
      if product == sales.products.size { sales.products.push(Product { name, group }) }
      known = sales.groups[sales.products[product].group]
      if known != group_name {
        fail bad_line(line, "\"{name}\" is already in the group \"{known}\"")
      }

      units = row.quantity(units_at, "units")
      all.push(Sale { product, period: sales.calendar.period_of(date), units, line })
    })
  }

  if all.is_empty() { fail BadInput { line: none, message: "there are no sales" } }
  all.sort_by(sale => (sale.product, sale.period))
  for i, sale in all {
    if sales.units.has((sale.product, sale.period)) {
      name = sales.products[sale.product].name
      fail bad_line(sale.line, "\"{name}\" has sales for this date on line {all[i - 1].line} too")
    }

    sales.units[(sale.product, sale.period)] = sale.units
  }

  sales
}

data Prediction {
  group: Size,
  lead: Lead,
  method: Text,
  product: Size,
  period: Period,
  issued: Int,
  units: Quantity,
  final: Quantity,
  sold: Quantity,
}

fn Prediction.case(self) -> (Size, Int, Text, Size, Int) {
  (@group, @lead, @method, @product, @period)
}

data Pile {
  predictions: List<Prediction> = [],
  methods: Set<Text> = Set(),
  accounts: Accounts = Accounts {},
}

fn Pile.read(edit self, take table: Table, name: Str, sales: Sales) {
  columns = Columns.of(table.read_header())
  last_period = sales.units.keys().map(key => key.1).max() else panic("there are sales")
  var late = List<Int>()
  while table.next() is some(piece) {
    piece.each_row((line, cells) => {
      row = Row(line, cells, columns.width)
      forecast = columns.forecast(row)
      row.check_start(forecast.date, sales.calendar)
      @methods.add(forecast.method)
      @accounts.rows += 1
      lead = sales.calendar.lead(forecast.issued, forecast.date) else {
        late.push(line)
        return
      }

      period = sales.calendar.period_of(forecast.date)
      if sales.products.find_where(each => each.name == forecast.product) is some(product)
          and sales.units.get((product, period)) is some(sold) {
        (group, issued) = (sales.products[product].group, forecast.issued.number)
        (method, units, final) =
          (forecast.method, forecast.units, forecast.override else forecast.units)
        @predictions.push(Prediction {
          group,
          lead,
          method,
          product,
          period,
          issued,
          units,
          final,
          sold,
        })
      } else if period > last_period {
        @accounts.left_out.future += 1
      } else {
        @accounts.left_out.without_sales += 1
      }
    })
  }

  @accounts.left_out.late += late.size
  if late.size > 0 {
    @accounts.late_files.push(LateFile { name, count: late.size, first_line: late[0] })
  }
}

// Returns the latest prediction for each case, in order of group, lead time and method.
fn latest(predictions: [Prediction], sales: Sales) -> List<Prediction> {
  var kept = List<Prediction>()
  for each in predictions.sorted_by(p => (p.case(), p.issued)) {
    if kept.last() is some(last) and last.case() == each.case() {
      if last.issued == each.issued {
        what = "\"{sales.products[each.product].name}\" on {sales.calendar.first_day(each.period)}"
        issued = Date.from_day_number(each.issued)
        message = "\"{each.method}\" has two predictions for {what}, issued {issued}"
        fail Stop { exit_code: 1, message }
      }

      kept.pop()
    }

    kept.push(each)
  }

  kept
}

fn is_in(horizon: Horizon, each: Prediction) -> Bool {
  horizon.first <= each.lead and each.lead <= (horizon.last else each.lead)
}

fn card(
  name: Str,
  horizon: Horizon,
  predictions: [Prediction],
  rules: Rules,
  sales: Sales,
) -> GroupCard {
  methods = Set.of(predictions.map(each => each.method)).keys().sorted()
  var by_lead = List<AtLead>(), without_baseline = 0, unmatched = 0
  for at_lead in predictions.chunks_by(each => each.lead) {
    var scores = Scores.empty(methods.size)
    for (product, period), rivals in at_lead.group_by(each => (each.product, each.period)) {
      if rivals.size < methods.size {
        unmatched += rivals.size
        continue
      }

      repeated = sales.units.get(
        (product, last_season(period, at_lead[0].lead, rules.season))
      ) else {
        without_baseline += methods.size
        continue
      }

      scores.add(Scores {
        cases: 1,
        baseline: plain_errors([repeated], [rivals[0].sold]),
        methods: rivals.map(each => plain_errors([each.units], [each.sold])),
      })
    }

    if scores.cases > 0 { by_lead.push(AtLead { lead: at_lead[0].lead, scores }) }
  }

  counts = methods.map(method => predictions.count(each => each.method == method))
  own = methods.map(
    method => own_excess(predictions.filter(each => each.method == method), rules, sales)
  )
  GroupCard {
    name,
    horizon,
    methods,
    by_lead,
    predictions: counts,
    own,
    without_baseline,
    unmatched,
  }
}

fn own_excess(predictions: [Prediction], rules: Rules, sales: Sales) -> Excess {
  var forecast = List<Quantity>(), repeated = List<Quantity>(), sold = List<Quantity>()
  for each in predictions {
    period = last_season(each.period, each.lead, rules.season)
    repeated.push(sales.units.get((each.product, period)) else continue)
    forecast.push(each.units)
    sold.push(each.sold)
  }

  (method, baseline) = (plain_errors(forecast, sold), plain_errors(repeated, sold))
  Excess {
    absolute: method.absolute - baseline.absolute,
    squared: method.squared - baseline.squared,
  }
}

fn effect_of(overridden: [Prediction]) -> Effect {
  var total = Effect {}
  for each in overridden { total.add(Effect.of(each.units, each.final, each.sold)) }
  total
}

fn review(overridden: [Prediction], top: Size, sales: Sales) -> Review {
  by_method = overridden
    .group_by(each => (each.group, each.method))
    .map(((group, method), theirs) => {
      harmful = theirs.chunks_by(each => each.lead).filter(at => effect_of(at).added_error() > 0)
      harmful_leads = harmful.map(at => at[0].lead)
      OnMethod { group: sales.groups[group], method, effect: effect_of(theirs), harmful_leads }
    })

  by_product = overridden.group_by(each => each.product).map((product, theirs) => {
    Product { name, group } = sales.products[product]
    OnProduct { product: name, group: sales.groups[group], effect: effect_of(theirs) }
  })

  harmed = by_product
    .filter(each => each.effect.added_error() > 0)
    .sorted_by(each => (-each.effect.added_error(), each.product[..]))
  Review {
    total: effect_of(overridden),
    by_method: by_method.sorted_by(
      each => (-each.effect.added_error(), each.group[..], each.method[..])
    ),
    harmed_count: harmed.size,
    harmed_products: harmed.first_items(top),
  }
}

pub fn findings_of(sales_file: Path, forecast_files: [Path], rules: Rules) -> Findings {
  var watch = Watch()
  sales = read_table(sales_file, edit watch, (take table) => read_sales(table, rules.unit))
  var pile = Pile {}
  for path in forecast_files {
    read_table(path, edit watch, (take table) => pile.read(table, "{path}", sales))
  }

  for method in rules.exclude {
    if not pile.methods.has(method) {
      fail Stop { exit_code: 2, message: "--exclude: no method is named \"{method}\"" }
    }
  }

  included = pile.predictions.filter(each => not rules.exclude.has(each.method))
  inside = included.filter(each => rules.horizons.list.any(horizon => is_in(horizon, each)))
  standing = latest(inside, sales)
  var cards = List<GroupCard>()
  for group, name in sales.groups {
    for horizon in rules.horizons.list {
      here = standing.filter(each => each.group == group and is_in(horizon, each))
      cards.push(card(name, horizon, here, rules, sales))
    }
  }

  left_out = LeftOut {
    ..pile.accounts.left_out,
    excluded: pile.predictions.size - included.size,
    outside_horizons: included.size - inside.size,
    superseded: inside.size - standing.size,
  }

  Findings {
    cards: cards.sorted_by(each => each.name[..]),
    review: review(standing.filter(each => each.final != each.units), rules.top, sales),
    accounts: Accounts { ..pile.accounts, left_out },
    unscored: pile.methods.keys().sorted().filter(method => {
      not rules.exclude.has(method) and not inside.any(each => each.method == method)
    }),
  }
}
