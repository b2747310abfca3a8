// The lemmas behind the claims in sheets.stet.
part of sheets

proof fn one_more_case(cases: [Case], case: Case) {
  claim baseline_sums(cases + [case])
    == baseline_sums(cases).plus(sums_of_error(case.baseline - case.sold))
  claim every rival, figure in case.figures {
    rival_sums(cases + [case], rival)
      == rival_sums(cases, rival).plus(sums_of_error(figure - case.sold))
  }
}

spec fn adds_case(
  before: [Case],
  after: [Case],
  contest: Contest,
  methods: [u32],
  lane: Lane,
) -> Bool {
  after.size == before.size + 1
    and after[before.size].figures.size == methods.size
    and baseline_sums(after)
      == baseline_sums(before).plus(error_in(contest, lane, contest.repeated_sale(lane)))
    and every rival, method in methods {
      rival_sums(after, rival)
        == rival_sums(before, rival).plus(error_in(contest, lane, contest.figure(method, lane)))
    }
}

proof fn case_is_added(before: [Case], contest: Contest, methods: [u32], lane: Lane) {
  spec added = cases_in(contest, methods, lane)
  claim if contest.is_shared(methods, lane) and contest.repeated_sale(lane) is not none {
    adds_case(before, before + added, contest, methods, lane)
  } else {
    added.is_empty()
  }

  if added.size > 0 { one_more_case(before, added[0]) }
}

// The cases that a contest adds to a sheet bring each rival's excess in the shared lanes.
proof fn adds_excess(
  after: Sheet,
  before: Sheet,
  contest: Contest,
  methods: [u32],
  shared: Lanes,
  rival: Int,
  loss: Loss,
) {
  require 0 <= rival < methods.size
  require every k in 0..lane_count { has_lane(shared, k) == contest.is_shared(methods, k) }
  require every k in 0..lane_count {
    after.scored[k] == before.scored[k] + cases_in(contest, methods, k)
  }

  spec added = method_excess(contest, methods[rival], shared, loss, contest.runs.size)
  claim after.excess_by(rival, loss) == before.excess_by(rival, loss) + added.sum()

  prove every k in 0..lane_count {
    lane_excess(after.scored[k], rival, loss)
      == lane_excess(before.scored[k], rival, loss) + added[k]
  } by {
    case_adds_excess(before.scored[k], contest, methods, k, rival, loss)
  }
}

proof fn case_adds_excess(
  before: [Case],
  contest: Contest,
  methods: [u32],
  lane: Lane,
  rival: Int,
  loss: Loss,
) {
  require 0 <= rival < methods.size
  claim lane_excess(before + cases_in(contest, methods, lane), rival, loss)
    == lane_excess(before, rival, loss)
      + if contest.is_shared(methods, lane) {
        excess_at(contest, lane, contest.figure(methods[rival], lane), loss)
      } else {
        0
      }

  case_is_added(before, contest, methods, lane)
}
