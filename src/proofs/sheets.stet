// The lemmas behind the claims in sheets.stet.
part of sheets

proof fn one_more_case(cases: [Case], case: Case) {
  claim baseline_sums(cases + [case])
    == baseline_sums(cases).plus(sums_of_error(case.baseline - case.sold))
  claim every rival, figure in case.figures {
    rival_sums(cases + [case], rival)
      == rival_sums(cases, rival).plus(sums_of_error(figure - case.sold))
  }
}

spec fn adds_case(
  before: [Case],
  after: [Case],
  contest: Contest,
  methods: [u32],
  lane: Lane,
) -> Bool {
  after.size == before.size + 1
    and after[before.size].figures.size == methods.size
    and baseline_sums(after)
      == baseline_sums(before).plus(error_in(contest, lane, contest.repeated_sale(lane)))
    and every rival, method in methods {
      rival_sums(after, rival)
        == rival_sums(before, rival).plus(error_in(contest, lane, contest.figure(method, lane)))
    }
}

proof fn case_is_added(before: [Case], contest: Contest, methods: [u32], lane: Lane) {
  spec added = cases_in(contest, methods, lane)
  claim if contest.is_shared(methods, lane) and contest.repeated_sale(lane) is not none {
    adds_case(before, before + added, contest, methods, lane)
  } else {
    added.is_empty()
  }

  if added.size > 0 { one_more_case(before, added[0]) }
}
