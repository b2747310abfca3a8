// Says, for proofs, what it is for a group to have missed none of a batch's cases. That's stated in
// terms of the batch and the sales, and not of how they're sorted and settled.
import ./batches { Batch, Placed, Run, lead_at }
import ./calendar { Period, Season }
import ./contests { Contest, Place, Standing, first_run, predicts }
import ./excess { Loss, excess_at }
import ./figures { Lane, has_lane, lane_count }
import ./groups { Group }
import ./horizons { Horizon }
import ./sales { Product, Sales }
import ./sheets { cases_in }
import ./standings { competes, has_rival }

// What a batch is scored with, in one horizon.
pub spec data Round {
  batch: Batch,
  issue: Period,
  season: Season,
  is_excluded: List<Bool>,
  horizon: Horizon,
}

// The contest has the horizon's lead times, and no others.
pub spec fn is_scoped_to(contest: Contest, horizon: Horizon) -> Bool {
  every k in 0..lane_count {
    has_lane(contest.scope, k) == horizon.has(lead_at(contest.place.block, k))
  }
}

pub spec fn is_contest_in(contest: Contest, round: Round) -> Bool {
  identical(contest.batch, round.batch)
    and contest.place.issue == round.issue
    and contest.season == round.season
    and is_scoped_to(contest, round.horizon)
}

spec fn is_predicted(round: Round, place: Place, method: u32, lane: Lane) -> Bool {
  any run in round.batch.runs {
    run.product == place.product and run.block == place.block and predicts(run, method, lane)
  }
}

spec fn has_case(group: Group, place: Place, lane: Lane) -> Bool {
  any case in group.scored(place.block, lane) {
    case.product == place.product and case.period == place.period(lane)
  }
}

// Wherever the place has sales in the horizon, each method that predicted them is a rival, unless
// it's excluded. And if there's a baseline, and all the rivals predicted them, that case has been
// scored.
pub spec fn covers(group: Group, round: Round, place: Place, product: Product) -> Bool {
  opaque
  every lane in 0..lane_count {
    if round.horizon.has(lead_at(place.block, lane))
        and product.history.sale(place.period(lane)) is not none {
      (every method: u32 {
        if is_predicted(round, place, method, lane) and round.is_excluded.get(method) == false {
          has_rival(group.rivals, method)
        }
      })
        and if product.history.sale(place.season_before(lane, round.season)) is not none
            and group.rivals.size > 0
            and (every rival in group.rivals { is_predicted(round, place, rival.method, lane) }) {
              has_case(group, place, lane)
            }
    }
  }
}

// It has all the rivals that it had, and unless it has a new one, all the cases too.
pub spec fn extends(group: Group, before: Group) -> Bool {
  opaque
  (every rival in before.rivals { has_rival(group.rivals, rival.method) })
    and if every rival in group.rivals { has_rival(before.rivals, rival.method) } {
      every block: i32 {
        every lane in 0..lane_count {
          before.scored(block, lane).is_prefix_of(group.scored(block, lane))
        }
      }
    }
}

pub proof fn extends_itself(group: Group) {
  about extends(group, group)
  claim extends(group, group)
}

pub proof fn extends_further(last: Group, middle: Group, first: Group) {
  about extends(last, middle), extends(middle, first)
  claim if extends(last, middle) and extends(middle, first) { extends(last, first) }
}

pub spec fn has_none_excluded(group: Group, is_excluded: [Bool]) -> Bool {
  every rival in group.rivals { is_excluded.get(rival.method) == false }
}

pub spec fn keeps_to(group: Group, horizon: Horizon) -> Bool {
  opaque
  every block: i32 {
    every lane in 0..lane_count {
      horizon.has(lead_at(block, lane)) or group.scored(block, lane).is_empty()
    }
  }
}

// What's predicted at another lead time can't make a method a rival, or be a shared case, or count
// for or against a method as one of its own.
pub proof fn ignores_other_leads(contest: Contest, horizon: Horizon) {
  require is_scoped_to(contest, horizon)

  spec block = contest.place.block
  claim every run: Run {
    every is_excluded: List<Bool> {
      if competes(run, contest, is_excluded) {
        any k in 0..lane_count { has_lane(run.lanes, k) and horizon.has(lead_at(block, k)) }
      }
    }
  }

  claim every k in 0..lane_count {
    if not horizon.has(lead_at(block, k)) {
      (every methods: List<u32> { cases_in(contest, methods, k).is_empty() })
        and every method: u32 {
          every loss: Loss { excess_at(contest, k, contest.figure(method, k), loss) == 0 }
        }
    }
  }
}

// A method that turns up late had no prediction for any earlier case, so dropping those misses
// none.
pub proof fn stays_covered(
  group: Group,
  before: Group,
  round: Round,
  place: Place,
  product: Product,
) {
  about extends(group, before), covers(before, round, place, product)
  claim if covers(before, round, place, product)
      and extends(group, before)
      and has_none_excluded(group, round.is_excluded) {
    covers(group, round, place, product)
  }
}

// `group` is `before` with the contest's cases added.
pub proof fn covers_contest(group: Group, before: Group, contest: Contest, round: Round) {
  require is_contest_in(contest, round), group.methods() == before.methods()
  require every placed in contest.runs {
    if competes(placed.run, contest, round.is_excluded) {
      has_rival(before.rivals, placed.run.method)
    }
  }

  require group.has_added(before, contest)
  claim covers(group, round, contest.place, contest.product)
  claim extends(group, before)
  claim if has_none_excluded(before, round.is_excluded) {
    has_none_excluded(group, round.is_excluded)
  }

  claim if keeps_to(before, round.horizon) { keeps_to(group, round.horizon) } by {
    ignores_other_leads(contest, round.horizon)
  }

  place = contest.place
  prove group.rivals.size == before.rivals.size
  prove every i, rival in group.rivals { rival.method == before.rivals[i].method }

  prove every method: u32 {
    every lane in 0..lane_count {
      if is_predicted(round, place, method, lane) { contest.figure(method, lane) is not none }
    }
  }

  prove every lane in 0..lane_count {
    if contest.is_shared(group.methods(), lane) and contest.repeated_sale(lane) is not none {
      has_case(group, place, lane)
    }
  }
}

// If no run stands, the contest has no case to miss.
pub proof fn covers_without_cases(
  group: Group,
  contest: Contest,
  standing: [Standing],
  round: Round,
) {
  require is_contest_in(contest, round), contest.stands_as(group.methods(), standing)
  require every placed in contest.runs {
    if competes(placed.run, contest, round.is_excluded) {
      has_rival(group.rivals, placed.run.method)
    }
  }

  require every each in standing { each.lanes == 0 }
  claim covers(group, round, contest.place, contest.product)

  if group.rivals.size > 0 {
    method = group.methods()[0]
    prove every lane in 0..lane_count {
      contest.sale(lane) is none or first_run(contest.runs, method, lane) == contest.runs.size
    } by {
      // Such a run would have to stand. Without this hint, the search is near its limit.
      first = first_run(contest.runs, method, lane)
      if first < contest.runs.size {
        prove contest.stands(first, standing[first], 0, method)
        prove not has_lane(standing[first].lanes, lane)
      }
    }
  }
}

pub spec fn extend_all(groups: [Group], before: [Group]) -> Bool {
  groups.size == before.size and every i, group in groups { extends(group, before[i]) }
}

// The run's place is covered by its own product's group, if the horizon has any of its lead times.
pub spec fn cover_run(groups: [Group], round: Round, run: Run, sales: Sales) -> Bool {
  place = Place { product: run.product, issue: round.issue, block: run.block }
  sales.products.get(run.product) is some(product)
    and if round.horizon.meets(run.block) {
      product.group < groups.size and covers(groups[product.group], round, place, product)
    }
}

pub spec fn cover_all(groups: [Group], round: Round, runs: [Placed], sales: Sales) -> Bool {
  every placed in runs { cover_run(groups, round, placed.run, sales) }
}
