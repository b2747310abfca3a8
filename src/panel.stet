// Lines up rival methods, the baseline and the sales, on just the cases that all of them have.
import ./calendar { Lead, Season, last_season }
import ./forecasts { Prediction }
import ./quantity { Quantity }
import ./sales { SaleId, Sales }
import ./series { Series }

// Item i of every column is about the sale `cases[i]`.
pub type Panel {
  pub readonly cases: List<SaleId>,
  pub readonly sold: List<Quantity>,
  pub readonly baseline: List<Quantity>,
  pub readonly forecasts: List<List<Quantity>>,  // a column for each method
  pub readonly without_baseline: Int,  // cases that every method predicted, with no last season
}
  claim @sold.size == @cases.size and @baseline.size == @cases.size
  claim every forecast in @forecasts { forecast.size == @cases.size }

// Says that `column` has the method's own figure for each of the cases, and nothing else.
pub spec fn is_aligned(column: [Quantity], cases: [SaleId], predictions: [Prediction]) -> Bool {
  column.size == cases.size and every i in 0..cases.size {
    any each in predictions { each.sale == cases[i] and each.units == column[i] }
  }
}

pub fn align(rivals: [Series], lead: Lead, season: Season, sales: Sales) -> Panel {
  require rivals.size > 0
  claim every i in 0..result.cases.size { result.sold[i] == sales.all[result.cases[i]].units }
  claim every i in 0..result.cases.size {
    baseline_for(result.cases[i], lead, season, sales) is some(repeated)
      and result.baseline[i] == sales.all[repeated].units
  }

  claim result.forecasts.size == rivals.size
  claim every m in 0..rivals.size {
    is_aligned(result.forecasts[m], result.cases, rivals[m].predictions)
  }

  var shared = rivals[0].predictions.map(prediction => prediction.sale)
  for rival in rivals[1..] { keep_predicted(edit shared, rival.predictions) }

  var cases = List<SaleId>(), sold = List<Quantity>(), baseline = List<Quantity>()
  for id in shared {
    repeated = baseline_for(id, lead, season, sales) else continue
    cases.push(id)
    sold.push(sales.all[id].units)
    baseline.push(sales.all[repeated].units)
  }

  forecasts = rivals.map(rival => column(rival.predictions, cases))
  Panel { without_baseline: shared.size - cases.size, cases, sold, baseline, forecasts }
}

// Returns the earlier sale that the baseline offers as its prediction of this one.
pub fn baseline_for(id: SaleId, lead: Lead, season: Season, sales: Sales) -> SaleId? {
  claim if result is some(repeated) { sales.all[repeated].period < sales.all[id].period - lead }

  sale = sales.all[id]
  sales.find(sale.product, last_season(sale.period, lead, season))
}

// Both lists are in order of sale.
fn keep_predicted(edit cases: List<SaleId>, predictions: [Prediction]) {
  var kept: Size = 0, at: Size = 0
  for i in 0..cases.size {
    id = cases[i]
    while at < predictions.size and predictions[at].sale < id { at += 1 }
    cases[kept] = id
    kept += Int(at < predictions.size and predictions[at].sale == id)
  }

  cases.truncate(kept)
}

// Both lists are in order of sale, and each of the cases has a prediction.
fn column(predictions: [Prediction], cases: [SaleId]) -> List<Quantity> {
  claim is_aligned(result, cases, predictions)

  var figures = List<Quantity>(), at: Size = 0
  figures.reserve(cases.size)
  for id in cases {
    while predictions[at].sale != id { at += 1 }
    figures.push(predictions[at].units)
  }

  figures
}
