// Accounts for every prediction that was read: it's in a group's card, or else it's counted here.
// The same goes for every method, which is in a card or else named as having nothing to score.
import ./batches { size_within }
import ./contests { Contest, Standing, count_standing }
import ./figures { Lanes, lanes_within }
import ./sales { Sales }
import ./scorecard { GroupCard }

// How many predictions are in no group's card, each under the first of these reasons that applies.
// `Forecasts` counts those that are plain from their row, and the tally counts the rest.
pub data LeftOut {
  late: Int = 0,              // issued after the fact
  future: Int = 0,            // for dates after the last sales
  without_sales: Int = 0,     // for earlier dates that have no row of sales
  excluded: Int = 0,          // from a method that --exclude names
  outside_horizons: Int = 0,  // at a lead time that no horizon has
  superseded: Int = 0,        // replaced by a later one at the same lead time
}

pub spec fn LeftOut.total(self) -> Int {
  @late + @future + @without_sales + @excluded + @outside_horizons + @superseded
}

pub fn LeftOut.add(edit self, other: LeftOut) {
  claim @total() == (old self).total() + other.total()

  @late += other.late
  @future += other.future
  @without_sales += other.without_sales
  @excluded += other.excluded
  @outside_horizons += other.outside_horizons
  @superseded += other.superseded
}

// Counts these of a run's predictions, each under the first reason that applies.
inline fn LeftOut.count_lanes(
  edit self,
  lanes: Lanes,
  contest: Contest,
  sales: Sales,
  is_excluded: Bool,
  is_in_horizon: Bool,
) {
  claim @total() == (old self).total() + lanes.count_ones()

  with_sales = contest.with_sales()
  unsold = lanes & ~with_sales
  if unsold != 0 {
    future = contest.place.lanes_from(sales.end)
    @future += (unsold & future).count_ones()
    @without_sales += (unsold & ~future).count_ones()
  }

  sold = (lanes & with_sales).count_ones()
  if is_excluded {
    @excluded += sold
  } else if not is_in_horizon {
    @outside_horizons += sold
  } else {
    @superseded += sold
  }
}

// Counts the predictions in the contest's scope that don't stand.
pub inline fn LeftOut.count_not_standing(
  edit self,
  contest: Contest,
  standing: [Standing],
  is_excluded: [Bool],
  sales: Sales,
) {
  proved require contest.has_lanes_of(standing)
  claim @total() + count_standing(standing)
    == (old self).total() + size_within(contest.runs, contest.scope)

  if do_all_stand(contest, standing) { return }
  for i, placed in contest.runs {
    predicted = placed.run.lanes & contest.scope
    proof lanes_within(standing[i].lanes, predicted)

    lanes = predicted & ~standing[i].lanes
    if lanes == 0 { continue }
    @count_lanes(lanes, contest, sales, is_excluded[placed.run.method], is_in_horizon: true)
  }
}

// They usually do, and asking first is quicker than getting ready to count.
inline fn do_all_stand(contest: Contest, standing: [Standing]) -> Bool {
  proved require standing.size == contest.runs.size
  claim if result {
    count_standing(standing) == size_within(contest.runs, contest.scope)
  }

  for i, placed in contest.runs {
    if placed.run.lanes & contest.scope != standing[i].lanes { return false }
  }

  true
}

// Counts all the predictions in these lanes, which are in no horizon.
pub inline fn LeftOut.count_outside(
  edit self,
  contest: Contest,
  outside: Lanes,
  is_excluded: [Bool],
  sales: Sales,
) {
  claim @total() == (old self).total() + size_within(contest.runs, outside)

  for placed in contest.runs {
    lanes = placed.run.lanes & outside
    @count_lanes(lanes, contest, sales, is_excluded[placed.run.method], is_in_horizon: false)
  }
}

pub data LateFile { name: Text, count: Int, first_line: Int }

// `rows` is counted as the files are read, and not from what became of the predictions, so that a
// lost one shows. `late_files` says where the late ones are.
pub data Accounts { rows: Int = 0, left_out: LeftOut = LeftOut {}, late_files: List<LateFile> = [] }

pub fn Accounts.add(edit self, other: Accounts) {
  claim @left_out.total() == (old @left_out).total() + other.left_out.total()

  @rows += other.rows
  @left_out.add(other.left_out)
  @late_files.extend(other.late_files)
}

// Each row is in a card or left out for one reason, and each late one is in some file's count.
pub spec fn Accounts.explains_all_rows(self, cards: [GroupCard]) -> Bool {
  @rows == cards.sum(card => card.accounted()) + @left_out.total()
    and @left_out.late == @late_files.sum(file => file.count)
}

pub fn Accounts.is_balanced(self, cards: [GroupCard]) -> Bool {
  claim result == @explains_all_rows(cards)

  LeftOut { late, future, without_sales, excluded, outside_horizons, superseded } = @left_out
  in_cards = cards.sum(card => card.compared() + card.unmatched + card.without_baseline)
  @rows == in_cards + late + future + without_sales + excluded + outside_horizons + superseded
    and late == @late_files.sum(file => file.count)
}

// Returns those of the methods that aren't excluded and are in no card, in order of name.
pub fn unscored_among(methods: Set<Text>, exclude: [Text], cards: [GroupCard]) -> List<Text> {
  // No method drops out without being named, and none is named that was scored or excluded.
  claim every name: Text {
    result.has(name)
      == (methods.has(name)
        and not exclude.has(name)
        and every card in cards { not card.methods.has(name) })
  }

  var known = Set.of(exclude)
  for done, card in cards {
    invariant every name: Text {
      known.has(name) == (exclude.has(name) or any i in 0..done { cards[i].methods.has(name) })
    }

    known.extend(card.methods)
  }

  methods.difference(known).keys().sorted()
}
