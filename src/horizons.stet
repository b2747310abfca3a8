// Planning horizons, which are ranges of lead time that each get their own advice.
import ./batches { lead_at }
import ./calendar { Lead }
import ./figures { Lanes, has_lane, lane_count, lanes_between }

// The lead times `first` to `last`, or from `first` on if there's no last.
pub data Horizon { first: Lead = 1, last: Lead? = none }

pub spec fn Horizon.has(self, lead: Int) -> Bool { @first <= lead <= (@last else lead) }

fn Horizon.ends_before(self, lead: Int) -> Bool { @last is some(last) and last < lead }

pub spec fn Horizon.meets(self, block: i32) -> Bool {
  claim every k in 0..lane_count {
    if @has(lead_at(block, k)) { result }
  }

  @has(max(@first, lead_at(block, 0))) and @first <= lead_at(block, lane_count - 1)
}

// The lanes of the block whose lead times it has.
pub inline fn Horizon.lanes_in(self, block: i32) -> Lanes {
  claim every k in 0..lane_count { has_lane(result, k) == @has(lead_at(block, k)) }
  claim (result != 0) == @meets(block)

  start = lead_at(block, 0)
  first = max(@first - start, 0)
  end = if @last is some(last) { min(last + 1 - start, lane_count) } else { lane_count }
  if first < end { lanes_between(first, end) } else { 0 }
}

pub Horizon is Shown {
  fn text(self) -> Text {
    last = @last else return "{@first}-"
    if last == @first { "{last}" } else { "{@first}-{last}" }
  }
}

// The output only names the horizons if they were asked for, even if that was as the one range
// `1-`.
pub type Horizons { pub readonly list: List<Horizon>, pub readonly are_shown: Bool }
  claim @list.size > 0 and are_in_order(@list)

// None is empty, and each begins after those before it end.
spec fn are_in_order(horizons: [Horizon]) -> Bool {
  every j, later in horizons {
    not later.ends_before(later.first) and every i in 0..j { horizons[i].ends_before(later.first) }
  }
}

// Without --horizons, there's one that has every lead time.
pub fn Horizons.undivided() -> Horizons { Horizons { list: [Horizon {}], are_shown: false } }

// Returns the position of the first horizon that has this lead time or a later one.
pub inline fn Horizons.first_from(self, lead: Int) -> Size {
  claim result <= @list.size
  claim every h in 0..@list.size { @list[h].ends_before(lead) == (h < result) }

  @list.partition_point(horizon => horizon.ends_before(lead))
}

pub Horizons is Shown {
  fn text(self) -> Text { @list.map(horizon => "{horizon}").join(",") }
}

pub Horizons is FromText {
  misfit = "must be rising ranges of lead times from 1 to 1000000, as in 1-2,3,7-"

  fn read(text: Str) -> Horizons? {
    var list = List<Horizon>()
    for range in text.split(',') {
      horizon = try parse_horizon(range)
      if horizon.ends_before(horizon.first) { return none }
      if list.last() is some(previous) and not previous.ends_before(horizon.first) { return none }
      list.push(horizon)
    }

    if list.is_empty() { none } else { Horizons { list, are_shown: true } }
  }
}

fn parse_horizon(range: Str) -> Horizon? {
  (start, rest) = range.cut('-')
  first = try parse_lead(start)
  end = rest else start
  if end.is_empty() { Horizon { first } } else { Horizon { first, last: try parse_lead(end) } }
}

const max_written_lead = 1_000_000

fn parse_lead(digits: Str) -> Lead? {
  number = try digits.parse_digits(10)
  if 1 <= number <= max_written_lead { number } else { none }
}
