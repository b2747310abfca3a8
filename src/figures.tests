fn figures_of(quantities: [Quantity]) -> Figures {
  var figures = Figures()
  for units in quantities { figures.push(units) }
  figures
}

test "figures read back as they were added" (first: List<Quantity>, second: List<Quantity>) {
  edges: List<Quantity> = [large - 1, large, large + 1, unknown + 1, unknown, unknown - 1]
  all: List<Quantity> = first + edges + second
  var figures = figures_of(first)
  figures.append(figures_of(all[first.size..]))
  for at in -20..all.size + 20 {
    expect figures.get(at) == all.get(at).map(units => units)
    for k, code in figures.tile(at) { expect code == code_of(figures.get(at + k)) }
  }
}

test "each lane of a set is visited, in order" {
  var visited = List<Int>()
  each_lane(lanes_between(13, 16) | lanes_between(0, 1), lane => visited.push(lane))
  expect visited == [0, 13, 14, 15]
}
