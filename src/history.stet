// One product's sales, by period.
import ./figures { Figures, Tile, lane_count }
import ./quantity { Quantity }

// The sales of consecutive periods, of which a few may be unknown.
type Stretch { first: Int = 0, figures: Figures = Figures() }

// A longer gap starts a new stretch, so a tile never reaches into two.
const max_gap = lane_count

// The stretches are in order. Most products have only the latest.
pub type History { latest: Stretch = Stretch {}, earlier: List<Stretch> = [] }

pub fn History.new() -> History { History {} }

// Whether sales from this period on can be added.
pub fn History.is_before(self, period: Int) -> Bool {
  @latest.figures.size() == 0 or @latest.first + @latest.figures.size() <= period
}

// Adds the sales of consecutive periods.
pub fn History.add(edit self, first: Int, figures: Figures) {
  require @is_before(first)

  gap = first - (@latest.first + @latest.figures.size())
  if @latest.figures.size() == 0 {
    @latest.first = first
  } else if gap > max_gap {
    @earlier.push(replace(edit @latest, Stretch { first }))
  } else {
    @latest.figures.skip(gap)
  }

  @latest.figures.append(figures)
}

// Adds the other's sales, or returns false if they aren't all later than these.
pub fn History.append(edit self, take later: History) -> Bool {
  if @latest.figures.size() == 0 {
    self = later
    return true
  }

  if not @is_before((later.earlier.first() else later.latest).first) { return false }
  for stretch in later.earlier { @add(stretch.first, stretch.figures) }
  @add(later.latest.first, later.latest.figures)
  true
}

// Returns the last stretch that starts before `end`, if any does.
inline fn History.stretch_before(self, end: Int) -> read Stretch {
  if @earlier.is_empty() or @latest.first < end { return @latest }
  @earlier[max(@earlier.partition_point(each => each.first < end) - 1, 0)]
}

pub inline fn History.units(self, period: Int) -> Quantity? {
  stretch = @stretch_before(period + 1)
  stretch.figures.get(period - stretch.first)
}

// Starts to fetch what `tile` would read.
pub inline fn History.prefetch(self, first: Int) { @latest.figures.prefetch(first - @latest.first) }

// Returns the sales from the period `first` on.
pub inline fn History.tile(self, first: Int) -> Tile {
  stretch = @stretch_before(first + lane_count)
  stretch.figures.tile(first - stretch.first)
}
