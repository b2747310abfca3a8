// A product group's running totals in one horizon, among the methods that have turned up so far.
import ./batches { lane_of, lead_at }
import ./contests { Contest, Standing, count_standing, count_within, counts_shared }
import ./excess {
  Excess, Loss, excess_of, method_excess, one_more_run, own_cases_split, own_excess, run_excess,
}
import ./figures { Lane, Lanes, lane_count, lanes_split, lanes_within }
import ./horizons { Horizon }
import ./overrides { BlockEffects, Effect, add_overrides }
import ./scorecard { AtLead, GroupCard, total_of }
import ./sheets { Case, Sheet, are_scores_of, cases_in }

// A method that has predicted one of a group's sales in time.
pub data Rival { method: u32, predictions: Int = 0 }

// The rivals are in order of number, and the sheets in order of block.
pub type Group {
  pub readonly rivals: List<Rival> = [],
  pub readonly sheets: List<Sheet> = [],
  pub readonly effects: BlockEffects = Map(),
  cases_without_baseline: Int = 0,
  unmatched: Int = 0,

  // Each rival's excess over those of its own cases that the sheets don't have. Shared cases are
  // the usual ones, so they're only totaled once.
  unshared: List<Excess> = [],
}
  claim @unshared.size == @rivals.size
  claim every j in 0..@rivals.size {
    every i in 0..j { @rivals[i].method < @rivals[j].method }
  }
  claim are_sheets_for(@sheets, @rivals.size)
  // Each prediction is compared, or lacks a baseline, or is unmatched.
  claim @rivals.sum(rival => rival.predictions)
    == (count_cases(@sheets) + @cases_without_baseline) * @rivals.size + @unmatched
  // Each sheet has a prediction from every rival, so there are never more columns than predictions.
  claim @sheets.size <= count_cases(@sheets) + @cases_without_baseline

spec fn are_sheets_for(sheets: [Sheet], rival_count: Int) -> Bool {
  (every sheet in sheets { sheet.columns.size == rival_count }) and every j in 0..sheets.size {
    every i in 0..j { sheets[i].block < sheets[j].block }
  }
}

spec fn count_cases(sheets: [Sheet]) -> Int { sheets.sum(sheet => sheet.cases.sum()) }

pub spec fn Group.accounted(self) -> Int { @rivals.sum(rival => rival.predictions) }

pub spec fn accounted_by(groups: [Group]) -> Int { groups.sum(group => group.accounted()) }

pub fn Group.new() -> Group { Group {} }

pub spec fn Group.methods(self) -> [u32] { @rivals.map(rival => rival.method) }

spec fn scored_in(sheets: [Sheet], block: i32, lane: Lane) -> [Case] {
  opaque

  claim if every sheet in sheets { sheet.block != block } {
    result.is_empty()
  } else {
    any sheet in sheets { sheet.block == block and result == sheet.scored[lane] }
  }

  at = sheets.find_where(sheet => sheet.block == block) else return []
  sheets[at].scored[lane]
}

// The cases that have been scored at one lead time.
pub spec fn Group.scored(self, block: i32, lane: Lane) -> [Case] { scored_in(@sheets, block, lane) }

spec fn shared_excess(sheets: [Sheet], rival: Int, loss: Loss) -> Int {
  sheets.sum(sheet => sheet.excess_by(rival, loss))
}

// The rival's excess over all of its own cases.
pub spec fn Group.own_by(self, rival: Int, loss: Loss) -> Int {
  (@unshared.get(rival) else Excess {}).value(loss) + shared_excess(@sheets, rival, loss)
}

fn Group.own(self, rival: Size) -> Excess {
  claim every loss: Loss { result.value(loss) == @own_by(rival, loss) }

  var total = @unshared[rival]
  for sheet in @sheets { total = total.plus(sheet.excess(rival)) }

  total
}

// The new rival has none of the cases so far, so they're no longer shared.
fn Group.add_rival(edit self, at: Size, method: u32) {
  proved require every i, rival in @rivals {
    if i < at { rival.method < method } else { method < rival.method }
  }

  claim at <= old @rivals.size
    and @rivals == (old @rivals)[..at] + [Rival { method }] + (old @rivals)[at..]
  claim @sheets.is_empty()

  // No rival's own cases are lost with them.
  claim every loss: Loss {
    @own_by(at, loss) == 0 and every r in 0..old @rivals.size {
      @own_by(if r < at { r } else { r + 1 }, loss) == (old self).own_by(r, loss)
    }
  }

  if not @sheets.is_empty() {
    @unshared = List.filled_by(@rivals.size, rival => @own(rival))
  }

  shared = @sheets.sum(sheet => sheet.cases.sum()) + @cases_without_baseline
  @unmatched += shared * @rivals.size
  (@sheets, @cases_without_baseline) = ([], 0)
  @rivals.insert(at, Rival { method })
  @unshared.insert(at, Excess {})
}

// Returns the method's position, and adds it if it's new. `from` is a guess.
pub inline fn Group.rival_at(edit self, method: u32, from: Size) -> Size {
  claim @accounted() == (old self).accounted()
  claim result < @rivals.size and @rivals[result].method == method
  claim identical(self, old self)
    or (result <= old @rivals.size
      and @rivals == (old @rivals)[..result] + [Rival { method }] + (old @rivals)[result..])

  if @rivals.get(from) is some(rival) and rival.method == method { return from }

  at = @rivals.partition_point(each => each.method < method)
  if at == @rivals.size or @rivals[at].method != method { @add_rival(at, method) }
  at
}

// Returns the position of the block's sheet, and adds one if there's none.
inline fn sheet_at(edit sheets: List<Sheet>, block: i32, rival_count: Size) -> Size {
  proved require are_sheets_for(sheets, rival_count)
  claim are_sheets_for(sheets, rival_count)
  claim result < sheets.size and sheets[result].block == block
  claim sheets.size <= (old sheets).size + 1 and count_cases(sheets) == count_cases(old sheets)
  claim every rival in 0..rival_count {
    every loss: Loss {
      shared_excess(sheets, rival, loss) == shared_excess(old sheets, rival, loss)
    }
  }

  claim every other: i32 {
    every lane in 0..lane_count {
      scored_in(sheets, other, lane) == scored_in(old sheets, other, lane)
    }
  }

  if sheets.first() is some(sheet) and sheet.block == block { return 0 }

  at = sheets.partition_point(each => each.block < block)
  if at == sheets.size or sheets[at].block != block { sheets.insert(at, Sheet(block, rival_count)) }

  at
}

// Each case that every rival and the baseline have is scored, at its lead time, and no other is.
pub spec fn Group.has_added(self, before: Group, contest: Contest) -> Bool {
  every block: i32 {
    every lane in 0..lane_count {
      @scored(block, lane)
        == before.scored(block, lane)
          + if block == contest.place.block { cases_in(contest, @methods(), lane) } else { [] }
    }
  }
}

// `standing` says where each run counts, and `shared` is the lanes that have sales and a prediction
// from every rival.
pub inline fn Group.add(
  edit self,
  contest: Contest,
  shared: Lanes,
  standing: [Standing],
  edit on_products: [Effect],
) {
  proved require contest.is_settled(@methods(), standing, shared)
  claim @methods() == (old self).methods()
  claim @accounted() == (old self).accounted() + count_standing(standing)
  claim @has_added(old self, contest)

  // Each of a rival's own cases counts once, whatever the others skipped.
  claim every rival, method in @methods() {
    every loss: Loss {
      @own_by(rival, loss) == (old self).own_by(rival, loss) + own_excess(contest, method, loss)
    }
  } by {
    own_cases_split(contest, method, shared, loss)
  }

  spec methods = @methods()
  var cases: Lanes = 0
  if shared != 0 {
    at = sheet_at(edit @sheets, contest.place.block, @rivals.size)
    spec before = @sheets
    cases = @sheets[at].add(contest, shared, standing, proof_only(methods))
    prove every rival in 0..methods.size {
      every loss: Loss {
        shared_excess(@sheets, rival, loss) - shared_excess(before, rival, loss)
          == @sheets[at].excess_by(rival, loss) - before[at].excess_by(rival, loss)
      }
    }
  }

  prove every rival, method in methods {
    every loss: Loss {
      shared_excess(@sheets, rival, loss)
        == shared_excess(old @sheets, rival, loss)
          + method_excess(contest, method, shared, loss, contest.runs.size).sum()
    }
  }

  add_overrides(contest, standing, edit @effects, edit on_products)
  @cases_without_baseline += (shared & ~cases).count_ones()
  @unmatched += count_predictions(edit @rivals, standing, shared)
  add_unshared(edit @unshared, contest, standing, shared, proof_only(methods))
  proof {
    counts_shared(contest, methods, standing, shared)
    lanes_within(cases, shared)
    lanes_split(shared, cases)
  }

  prove @rivals.map(rival => rival.method) == methods
}

// Each rival has gained its excess in those of the lanes whose figure is in the first `done` runs.
spec fn have_gained(
  after: [Excess],
  before: [Excess],
  contest: Contest,
  lanes: Lanes,
  methods: [u32],
  done: Int,
) -> Bool {
  after.size == methods.size and before.size == methods.size and every rival, method in methods {
    every loss: Loss {
      after[rival].value(loss)
        == before[rival].value(loss) + method_excess(contest, method, lanes, loss, done).sum()
    }
  }
}

inline fn add_unshared(
  edit unshared: [Excess],
  contest: Contest,
  standing: [Standing],
  shared: Lanes,
  methods: ProofOnly<List<u32>>,
) {
  proved require methods.size == unshared.size and contest.stands_as(methods, standing)
  proved require every each in standing { each.rival < methods.size }
  claim have_gained(unshared, old unshared, contest, ~shared, methods, contest.runs.size)

  for i, placed in contest.runs {
    invariant have_gained(unshared, old unshared, contest, ~shared, methods, i)

    Standing { lanes, rival } = standing[i]
    prove every r, method in methods {
      every loss: Loss {
        method_excess(contest, method, ~shared, loss, i + 1).sum()
          == method_excess(contest, method, ~shared, loss, i).sum()
            + if rival == r and lanes & ~shared != 0 {
              run_excess(contest, placed, lanes & ~shared, loss).sum()
            } else {
              0
            }
      }
    } by {
      one_more_run(contest, i, standing[i], r, method, ~shared, loss)
    }

    if lanes & ~shared == 0 { continue }
    prove contest.stands(i, standing[i], rival, methods[rival])
    unshared[rival] = unshared[rival].plus(excess_of(contest, placed, lanes & ~shared))
  }
}

// Counts each rival's predictions, and returns how many of them all are outside the shared lanes.
inline fn count_predictions(edit rivals: [Rival], standing: [Standing], shared: Lanes) -> Int {
  claim every i, rival in rivals { rival.method == (old rivals)[i].method }
  claim every each in standing { each.rival < rivals.size }
  claim rivals.sum(rival => rival.predictions)
    == (old rivals).sum(rival => rival.predictions) + count_standing(standing)
  claim result == count_standing(standing) - count_within(standing, shared)

  var unmatched = 0
  for each in standing {
    rivals[each.rival].predictions += each.lanes.count_ones()
    unmatched += (each.lanes & ~shared).count_ones()
  }

  unmatched
}

// The totals of one lane's cases, under its lead time.
spec fn reports(each: AtLead, sheet: Sheet, lane: Lane, order: [Int]) -> Bool {
  opaque
  each.lead == lead_at(sheet.block, lane) and are_scores_of(each.scores, sheet.scored[lane], order)
}

spec fn is_reported(by_lead: [AtLead], sheet: Sheet, lane: Lane, order: [Int]) -> Bool {
  sheet.scored[lane].is_empty() or any each in by_lead { reports(each, sheet, lane, order) }
}

// The list has the totals of each lane that has a case, and nothing else.
spec fn reports_all(by_lead: [AtLead], sheets: [Sheet], order: [Int]) -> Bool {
  total_of(by_lead, :cases) == count_cases(sheets)
    and (every sheet in sheets {
      every lane in 0..lane_count { is_reported(by_lead, sheet, lane, order) }
    })
    and every each in by_lead {
      any sheet in sheets { reports(each, sheet, lane_of(each.lead), order) }
    }
}

fn by_lead_of(sheet: Sheet, order: [Int]) -> List<AtLead> {
  claim total_of(result, :cases) == sheet.cases.sum()
  claim every lane in 0..lane_count { is_reported(result, sheet, lane, order) }
  claim every each in result { reports(each, sheet, lane_of(each.lead), order) }

  var by_lead = List<AtLead>()
  for lane in 0..lane_count {
    invariant total_of(by_lead, :cases) == sheet.cases[..lane].sum()

    if sheet.cases[lane] == 0 { continue }
    by_lead.push(AtLead { lead: lead_at(sheet.block, lane), scores: sheet.scores(lane, order) })
  }

  by_lead
}

// `names` has each rival's, and `order` lists the rivals as the card is to have them.
pub fn Group.card(self, name: Str, horizon: Horizon, names: [Text], order: [Int]) -> GroupCard {
  require names.size == @rivals.size, order.size == @rivals.size
  claim result.methods.size == order.size,
    every m, rival in order { names.get(rival) == result.methods[m] }
  claim reports_all(result.by_lead, @sheets, order)
  claim result.accounted() == @accounted()
  claim result.own.size == order.size,
    every m, rival in order {
      every loss: Loss { result.own[m].value(loss) == @own_by(rival, loss) }
    }

  var by_lead = List<AtLead>()
  for done, sheet in @sheets {
    invariant reports_all(by_lead, @sheets[..done], order)

    by_lead.append(by_lead_of(sheet, order))
  }

  GroupCard {
    name,
    horizon,
    methods: order.map(rival => names[rival]),
    by_lead,
    predictions: order.map(rival => @rivals[rival].predictions),
    own: order.map(rival => @own(rival)),
    without_baseline: @cases_without_baseline * names.size,
    unmatched: @unmatched,
  }
}
