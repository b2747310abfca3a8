import ./figures { code_of }

type Gap = Int where 0 <= it <= 2 * max_gap

test "every sale is found and nothing else, with any gaps" (sales: List<(Gap, Quantity)>) {
  var history = History(), model = Map<Int, Quantity>(), end = -9
  for (gap, units) in sales.first_items(12) {
    var figures = Figures()
    figures.push(units)
    history.add(end + gap, figures)
    model[end + gap] = units
    end += gap + 1
  }

  for period in -30..end + 3 {
    expect history.units(period) == model.get(period).map(units => units)
    for lane, code in history.tile(period) { expect code == code_of(history.units(period + lane)) }
  }
}
