// A group's running totals at one block of lead times, which are all over the same cases.
part proofs/sheets

import ./batches { Placed }
import ./contests { Contest, Standing, first_run }
import ./excess { Excess, Loss, difference, excess_at, method_excess, sums_add }
import ./figures { Lane, Lanes, has_lane, known_lanes, lane_count }
import ./quantity { Quantity }
import ./scores { Scores }
import ./totals { LaneTotals, Sums, sums_of, sums_of_error }

// A case that was scored, with a figure from each rival.
pub spec data Case { product: Int, period: Int, sold: Int, baseline: Int, figures: List<Int> }

pub spec fn baseline_sums(cases: [Case]) -> Sums {
  sums_of(cases.map(case => case.baseline - case.sold))
}

pub spec fn rival_sums(cases: [Case], rival: Int) -> Sums {
  sums_of(cases.map(case => (case.figures.get(rival) else 0) - case.sold))
}

// The lane's one case, if it has sales, a baseline and a prediction from each of these methods.
pub spec fn cases_in(contest: Contest, methods: [u32], lane: Lane) -> [Case] {
  opaque
  (some(sold), some(baseline)) = (contest.sale(lane), contest.repeated_sale(lane)) else return []
  if any method in methods { contest.figure(method, lane) is none } { return [] }

  figures = methods.map(method => Int(contest.figure(method, lane) else 0))
  [
    Case {
      product: contest.place.product,
      period: contest.place.period(lane),
      sold,
      baseline,
      figures,
    },
  ]
}

// There's a column for each rival. `scored` lists each lane's cases.
pub type Sheet {
  pub readonly block: i32,
  pub readonly cases: [Int; lane_count] = [0; lane_count],
  baseline: LaneTotals = LaneTotals(),
  pub readonly columns: List<LaneTotals>,
  pub readonly scored: ProofOnly<List<List<Case>>>,
}
  // The baseline and every rival are scored on one list of cases, each with its own figure.
  claim @scored.size == lane_count
  claim every lane in 0..lane_count { @cases[lane] == @scored[lane].size }
  claim every cases in @scored {
    every case in cases { case.figures.size == @columns.size }
  }
  claim every lane in 0..lane_count { @baseline.sums(lane) == baseline_sums(@scored[lane]) }
  claim every rival, column in @columns {
    every lane in 0..lane_count { column.sums(lane) == rival_sums(@scored[lane], rival) }
  }

spec fn no_cases() -> List<List<Case>> { range_list(0, lane_count).map(_ => List<Case>()) }

pub fn Sheet.new(block: i32, rival_count: Size) -> Sheet {
  claim result.block == block and result.columns.size == rival_count
  claim every cases in result.scored { cases.is_empty() }
  claim every rival in 0..rival_count {
    every loss: Loss { result.excess_by(rival, loss) == 0 }
  }

  Sheet { block, columns: List.filled(rival_count, LaneTotals()), scored: proof_only(no_cases()) }
}

// Scores the contest's cases, and returns their lanes.
pub inline fn Sheet.add(
  edit self,
  contest: Contest,
  shared: Lanes,
  standing: [Standing],
  methods: ProofOnly<List<u32>>,
) -> Lanes {
  proved require methods.size == @columns.size and contest.is_settled(methods, standing, shared)
  claim @block == old @block and @columns.size == old @columns.size
  claim every lane in 0..lane_count {
    @scored[lane] == (old @scored)[lane] + cases_in(contest, methods, lane)
  }

  claim every lane in 0..lane_count {
    has_lane(result, lane) == (has_lane(shared, lane) and contest.repeated_sale(lane) is not none)
  }

  claim every lane in 0..lane_count {
    @cases[lane] == (old @cases)[lane] + Int(has_lane(result, lane))
  }

  claim @cases.sum() == (old @cases).sum() + result.count_ones()
  claim every rival, method in methods {
    every loss: Loss {
      @excess_by(rival, loss)
        == (old self).excess_by(rival, loss)
          + method_excess(contest, method, shared, loss, contest.runs.size).sum()
    }
  } by {
    adds_excess(self, old self, contest, methods, shared, rival, loss)
  }

  cases = add_baseline_errors(edit @baseline, contest, shared)
  count_lanes(edit @cases, cases)
  add_rival_errors(edit @columns, contest, cases, standing, methods)
  spec before = @scored
  @scored = proof_only(
    range_list(0, lane_count).map(lane => before[lane] + cases_in(contest, methods, lane))
  )
  prove every lane in 0..lane_count {
    if has_lane(cases, lane) {
      adds_case(before[lane], @scored[lane], contest, methods, lane)
    } else {
      @scored[lane] == before[lane]
    }
  } by {
    case_is_added(before[lane], contest, methods, lane)
  }

  cases
}

spec fn error_in(contest: Contest, lane: Lane, figure: Quantity?) -> Sums {
  sums_of_error((figure else 0) - (contest.sale(lane) else 0))
}

inline fn count_lanes(edit counts: [Int; lane_count], lanes: Lanes) {
  claim every k in 0..lane_count { counts[k] == (old counts)[k] + Int(has_lane(lanes, k)) }

  claim counts.sum() == (old counts).sum() + lanes.count_ones()

  for k in 0..lane_count {
    invariant counts.sum() + (u32(lanes) >> k).count_ones()
      == (old counts).sum() + lanes.count_ones()

    counts[k] += Int((lanes >> k) & 1)
  }
}

// Adds the baseline's errors in those of the lanes where it's known, and returns them.
inline fn add_baseline_errors(edit totals: LaneTotals, contest: Contest, lanes: Lanes) -> Lanes {
  proved require every k in 0..lane_count {
    if has_lane(lanes, k) { contest.sale(k) is not none }
  }

  claim every k in 0..lane_count {
    has_lane(result, k) == (has_lane(lanes, k) and contest.repeated_sale(k) is not none)
  }

  claim every k in 0..lane_count {
    totals.sums(k)
      == if has_lane(result, k) {
        (old totals).sums(k).plus(error_in(contest, k, contest.repeated_sale(k)))
      } else {
        (old totals).sums(k)
      }
  }

  baseline = contest.baseline()
  cases = lanes & known_lanes(baseline)
  totals.add(
    baseline,
    contest.sold,
    cases,
    lane => (contest.repeated_units(lane), contest.units_sold(lane)),
  )
  cases
}

// Each rival has gained its error in each case whose figure is in the first `done` runs.
spec fn have_gained(
  columns: [LaneTotals],
  before: [LaneTotals],
  contest: Contest,
  cases: Lanes,
  methods: [u32],
  done: Int,
) -> Bool {
  columns.size == methods.size and before.size == methods.size and every rival, method in methods {
    every k in 0..lane_count {
      columns[rival].sums(k)
        == if has_lane(cases, k) and first_run(contest.runs, method, k) < done {
          before[rival].sums(k).plus(error_in(contest, k, contest.figure(method, k)))
        } else {
          before[rival].sums(k)
        }
    }
  }
}

inline fn add_rival_errors(
  edit columns: [LaneTotals],
  contest: Contest,
  cases: Lanes,
  standing: [Standing],
  methods: ProofOnly<List<u32>>,
) {
  proved require methods.size == columns.size and contest.stands_as(methods, standing)
  proved require every k in 0..lane_count {
    if has_lane(cases, k) { contest.sale(k) is not none }
  }

  claim have_gained(columns, old columns, contest, cases, methods, contest.runs.size)

  for i, placed in contest.runs {
    invariant have_gained(columns, old columns, contest, cases, methods, i)

    Standing { lanes, rival } = standing[i]
    add_run_errors(edit columns[rival], contest, placed, cases & lanes)
  }
}

inline fn add_run_errors(edit totals: LaneTotals, contest: Contest, placed: Placed, lanes: Lanes) {
  spec values = contest.batch.units
  proved require contest.batch.locates(placed)
  proved require every k in 0..lane_count {
    if has_lane(lanes, k) {
      has_lane(placed.run.lanes, k) and contest.sale(k) is not none
    }
  }

  claim every k in 0..lane_count {
    totals.sums(k)
      == if has_lane(lanes, k) {
        (old totals).sums(k).plus(error_in(contest, k, values.value(placed.tile_at() + k)))
      } else {
        (old totals).sums(k)
      }
  }

  units = contest.batch.units
  at = placed.tile_at()
  totals.add(
    units.tile(at),
    contest.sold,
    lanes,
    lane => (units.get(at + lane), contest.units_sold(lane)),
  )
}

// These are the totals of just these cases. `order` has the rival for each of the methods.
pub spec fn are_scores_of(scores: Scores, cases: [Case], order: [Int]) -> Bool {
  scores.cases == cases.size
    and scores.baseline.sums() == baseline_sums(cases)
    and scores.methods.size == order.size
    and every m, rival in order { scores.methods[m].sums() == rival_sums(cases, rival) }
}

pub fn Sheet.scores(self, lane: Lane, order: [Int]) -> Scores {
  claim are_scores_of(result, @scored[lane], order)

  methods = order.map(rival => @columns[rival].total(lane))
  Scores { cases: @cases[lane], baseline: @baseline.total(lane), methods }
}

spec fn lane_excess(cases: [Case], rival: Int, loss: Loss) -> Int {
  opaque
  difference(rival_sums(cases, rival), baseline_sums(cases), loss)
}

pub spec fn Sheet.excess_by(self, rival: Int, loss: Loss) -> Int {
  opaque
  @scored.map(cases => lane_excess(cases, rival, loss)).sum()
}

// The rival's excess over the cases in all the lanes.
pub fn Sheet.excess(self, rival: Size) -> Excess {
  claim every loss: Loss { result.value(loss) == @excess_by(rival, loss) }

  var total = Excess {}
  for lane in 0..lane_count {
    invariant every loss: Loss {
      total.value(loss) == @scored[..lane].map(cases => lane_excess(cases, rival, loss)).sum()
    }

    if @cases[lane] == 0 { continue }
    total = total.plus(Excess.between(@columns[rival].total(lane), @baseline.total(lane)))
  }

  total
}
