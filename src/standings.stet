// Settles which methods compete in a contest, and which of their predictions count.
import ./batches { Run, size_within }
import ./contests { Contest, Standing, count_standing, first_run }
import ./coverage { extends, has_none_excluded }
import ./figures { Lanes, has_lane, is_empty_without_lanes, lane_count }
import ./groups { Group, Rival }

// Has each rival's one run stand. Returns the shared lanes.
pub inline fn settle_usual(
  contest: Contest,
  methods: ProofOnly<List<u32>>,
  edit standing: List<Standing>,
) -> Lanes {
  spec runs = contest.runs
  proved require methods.size == runs.size,
    every i in 0..runs.size { runs[i].run.method == methods[i] }
  proved require every j in 0..methods.size {
    every i in 0..j { methods[i] < methods[j] }
  }

  claim contest.is_settled(methods, standing, result)
  claim contest.has_lanes_of(standing)
  claim count_standing(standing) == size_within(runs, contest.with_sales())

  with_sales = contest.with_sales()
  var shared = with_sales
  standing.clear()
  for i, placed in contest.runs {
    invariant standing.size == i and count_standing(standing) == size_within(runs[..i], with_sales)
    invariant every j in 0..i {
      standing[j] == Standing { lanes: runs[j].run.lanes & with_sales, rival: j }
    }

    invariant every k in 0..lane_count {
      has_lane(shared, k)
        == (has_lane(with_sales, k) and every j in 0..i { has_lane(runs[j].run.lanes, k) })
    }

    lanes = placed.run.lanes
    standing.push(Standing { lanes: lanes & with_sales, rival: i })
    shared &= lanes
  }

  prove every i, method in methods {
    every k in 0..lane_count {
      first_run(runs, method, k) == if has_lane(runs[i].run.lanes, k) { i } else { runs.size }
    }
  }

  shared
}

// The run has a prediction with sales, from a method that isn't excluded.
pub spec fn competes(run: Run, contest: Contest, is_excluded: [Bool]) -> Bool {
  is_excluded.get(run.method) == false
    and any k in 0..lane_count { has_lane(run.lanes, k) and contest.sale(k) is not none }
}

pub spec fn has_rival(rivals: [Rival], method: u32) -> Bool {
  any rival in rivals { rival.method == method }
}

// Makes a rival of each method that has a prediction with sales here, unless it's excluded.
pub inline fn enroll_rivals(edit group: Group, contest: Contest, is_excluded: [Bool]) {
  spec runs = contest.runs
  claim every method: u32 {
    has_rival(group.rivals, method)
      == (has_rival(old group.rivals, method) or any placed in runs {
        placed.run.method == method and competes(placed.run, contest, is_excluded)
      })
  }

  claim if has_none_excluded(old group, is_excluded) { has_none_excluded(group, is_excluded) }
  claim group.accounted() == (old group).accounted()

  // Scores are only dropped for a new rival.
  claim identical(group, old group) or group.rivals.size > old group.rivals.size
  claim identical(group, old group) or group.sheets.is_empty()
  claim extends(group, old group)

  with_sales = contest.with_sales()
  var next: Size = 0
  for i, placed in contest.runs {
    invariant every method: u32 {
      has_rival(group.rivals, method)
        == (has_rival(old group.rivals, method) or any j in 0..i {
          runs[j].run.method == method and competes(runs[j].run, contest, is_excluded)
        })
    }

    run = placed.run
    if run.lanes & with_sales != 0 and not is_excluded[run.method] {
      spec before = group
      next = group.rival_at(run.method, next) + 1
      prove extends(group, before)
    }
  }
}

// Works out where each run stands. Returns the lanes that have sales and a prediction from every
// rival.
pub inline fn settle(contest: Contest, group: Group, edit standing: List<Standing>) -> Lanes {
  spec runs = contest.runs
  spec methods = group.methods()
  claim contest.is_settled(methods, standing, result)
  claim contest.has_lanes_of(standing)

  standing.clear()
  standing.grow_to(contest.runs.size, Standing {})
  with_sales = contest.with_sales()
  var shared = with_sales, next: Size = 0, rival: Size = 0
  while rival < group.rivals.size {
    invariant every i in next..runs.size { standing[i].lanes == 0 }
    invariant every r in 0..rival {
      every i in 0..runs.size { contest.stands(i, standing[i], r, methods[r]) }
    }

    invariant every k in 0..lane_count {
      has_lane(shared, k)
        == (has_lane(with_sales, k)
          and every r in 0..rival { first_run(runs, methods[r], k) < runs.size })
    }

    (end, covered) = settle_rival(contest, rival, group.rivals[rival].method, next, edit standing)
    (next, shared, rival) = (end, shared & covered, rival + 1)

    // A group may have thousands of rivals, of which few have a run here.
    if covered == 0 {
      rival += group.rivals[rival..].partition_point(
        each => next == contest.runs.size or each.method < contest.runs[next].run.method
      )
    }
  }

  shared
}

// Has the method's latest run stand in each lane. Its runs are at `start` or later. Returns where
// they end, and the lanes with sales that they cover.
inline fn settle_rival(
  contest: Contest,
  rival: Size,
  method: u32,
  start: Size,
  edit standing: [Standing],
) -> (Size, Lanes) {
  spec runs = contest.runs
  proved require standing.size == runs.size and start <= runs.size
  proved require every i in 0..start { runs[i].run.method < method }
  proved require every i in 0..runs.size { standing[i].lanes == 0 or standing[i].rival < rival }
  claim start <= result.0 <= runs.size, every i in 0..result.0 { runs[i].run.method <= method }
  claim every i in 0..runs.size {
    standing[i] == (old standing)[i] or (start <= i < result.0 and standing[i].rival == rival)
  }

  claim every i in 0..runs.size { contest.stands(i, standing[i], rival, method) }
  claim every k in 0..lane_count {
    has_lane(result.1, k)
      == (contest.sale(k) is not none and first_run(runs, method, k) < runs.size)
  }

  with_sales = contest.with_sales()
  var at = start, covered: Lanes = 0
  while at < contest.runs.size and contest.runs[at].run.method <= method {
    invariant every i in 0..at { contest.stands(i, standing[i], rival, method) }
    invariant every k in 0..lane_count {
      has_lane(covered, k) == (has_lane(with_sales, k) and first_run(runs, method, k) < at)
    }

    run = contest.runs[at].run
    if run.method == method {
      standing[at] = Standing { lanes: run.lanes & with_sales & ~covered, rival }
      covered |= run.lanes & with_sales
    }

    at += 1
  }

  (at, covered)
}
