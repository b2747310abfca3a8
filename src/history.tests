import ./figures { code_of }

type Gap = Int where 0 <= it <= max_gap + 2
type Amount = whole(i16) | any(Quantity)
type Way = push | add | append

fn History.add_by(edit self, way: Way, period: Int, units: Quantity) {
  var figures = Figures(), later = History()
  figures.push(units)
  later.push(period, units)
  match way {
    :push => @push(period, units)
    :add => @add(period, figures)
    :append => if not @append(later) { panic("it's later") }
  }
}

test "every sale is found and nothing else, with any gaps" (sales: List<(Gap, Amount, Way)>) {
  var history = History(), model = Map<Int, Quantity>(), end = -9
  for (gap, amount, way) in sales.first_items(12) {
    units = match amount {
      :whole(count) => Int(count) * 1000
      :any(thousandths) => thousandths
    }

    history.add_by(way, end + gap, units)
    model[end + gap] = units
    end += gap + 1
    expect history.is_before(end) and not history.is_before(end - 1)
  }

  for period in -30..end + 3 {
    expect history.units(period) == model.get(period).map(units => units)
    for lane, code in history.tile(period) { expect code == code_of(history.units(period + lane)) }
  }
}
