// Settles which prediction counts, where a method made several for one sale at one lead time.
import time { Date }
import ./calendar { Lead }
import ./forecasts { Forecasts, Prediction }
import ./rows { BadInput }
import ./sales { Sales }

// One method's predictions for one group at one lead time. They're in order of sale, with one at
// most for each.
pub data Series { group: u32, lead: Lead, method: Text, predictions: List<Prediction> }

// `series` is in order of group, lead time and method name.
pub data Settled { series: List<Series>, superseded: Int }

pub fn settle(take forecasts: Forecasts, sales: Sales) -> Settled {
  names = forecasts.methods.keys()
  var series = List<Series>()
  for slot, predictions in take forecasts.into_filed() {
    series.push(Series {
      group: slot.group,
      lead: slot.lead,
      method: names[slot.method],
      predictions,
    })
  }

  series.sort_by(each => (each.group, each.lead, each.method[..]))
  before = prediction_count(series)
  series.parallel_each((_, edit each) => each.keep_latest(sales))
  Settled { superseded: before - prediction_count(series), series }
}

fn prediction_count(series: [Series]) -> Int { series.sum(each => each.predictions.size) }

// A weekly forecast that's reissued daily has seven predictions at each lead time.
fn Series.keep_latest(edit self, sales: Sales) {
  @predictions.sort_by_int(prediction => prediction.sale)

  var kept: Size = 0, first: Size = 0
  while first < @predictions.size {
    var end = first + 1
    while end < @predictions.size and @predictions[end].sale == @predictions[first].sale {
      end += 1
    }

    if end > first + 1 {
      @predictions[first..end].sort_by_int(prediction => prediction.issued)
      for i in first + 1..end {
        if @predictions[i].issued == @predictions[i - 1].issued {
          fail repeated(@method, @predictions[i], sales)
        }
      }
    }

    @predictions[kept] = @predictions[end - 1]
    kept += 1
    first = end
  }

  @predictions.truncate(kept)
}

fn repeated(method: Str, prediction: Prediction, sales: Sales) -> BadInput {
  sale = sales.all[prediction.sale]
  what = "\"{sales.products[sale.product].name}\" on {sales.calendar.first_day(sale.period)}"
  issued = Date.from_day_number(prediction.issued)
  BadInput { line: none, message: "\"{method}\" has two predictions for {what}, issued {issued}" }
}
