// The lemmas behind the claims in contests.stet.
part of contests

spec fn lanes_of(standing: [Standing], rival: Int) -> Lanes {
  last = standing.last() else return 0
  earlier = lanes_of(standing[..standing.size - 1], rival)
  if last.rival == rival { earlier | last.lanes } else { earlier }
}

proof fn lanes_so_far(
  contest: Contest,
  methods: [u32],
  standing: [Standing],
  rival: Int,
  done: Int,
) {
  require contest.stands_as(methods, standing),
    0 <= rival < methods.size,
    0 <= done <= contest.runs.size
  decreases done
  claim every k in 0..lane_count {
    has_lane(lanes_of(standing[..done], rival), k)
      == (contest.sale(k) is not none and first_run(contest.runs, methods[rival], k) < done)
  }

  if done > 0 { lanes_so_far(contest, methods, standing, rival, done - 1) }
}

spec fn count_for(standing: [Standing], rival: Int, lanes: Lanes) -> Int {
  (lanes_of(standing, rival) & lanes).count_ones()
}

proof fn counts_by_rival(standing: [Standing], rival_count: Int, lanes: Lanes) {
  require every i, each in standing {
    each.rival < rival_count and lanes_of(standing[..i], each.rival) & each.lanes == 0
  }

  spec rivals = range_list(0, rival_count)
  claim count_within(standing, lanes) == rivals.sum(rival => count_for(standing, rival, lanes))

  if standing.last() is some(last) {
    earlier = standing[..standing.size - 1]
    counts_by_rival(earlier, rival_count, lanes)
    sum_differs_at(
      rivals,
      last.rival,
      rival => count_for(standing, rival, lanes),
      rival => count_for(earlier, rival, lanes),
    )
  }
}
