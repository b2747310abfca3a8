// The error totals of rival methods and the baseline on the same cases, and who deserves trust.
import ./excess { Excess }
import ./totals { Totals }

// `methods` is in order of name.
pub data Scores { cases: Int, baseline: Totals, methods: List<Totals> }

// Names one of the numbers in a Scores, so that a claim can be about each of them.
pub type Statistic = cases | baseline(Measure) | method(Size, Measure)
pub type Measure = absolute | squared | bias

spec fn measured(totals: Totals, measure: Measure) -> Int {
  match measure {
    :absolute => Int(totals.absolute)
    :squared => Int(totals.squared)
    :bias => Int(totals.bias)
  }
}

pub spec fn Scores.value(self, statistic: Statistic) -> Int {
  match statistic {
    :cases => @cases
    :baseline(measure) => measured(@baseline, measure)
    :method(m, measure) => if m < @methods.size { measured(@methods[m], measure) } else { 0 }
  }
}

pub fn Scores.empty(method_count: Size) -> Scores {
  claim result.methods.size == method_count
  claim every statistic: Statistic { result.value(statistic) == 0 }

  Scores { cases: 0, baseline: Totals {}, methods: List.filled(method_count, Totals {}) }
}

// Both have to be about the same methods.
pub fn Scores.add(edit self, other: Scores) {
  require other.methods.size == @methods.size
  claim @methods.size == other.methods.size
  claim every statistic: Statistic {
    @value(statistic) == (old self).value(statistic) + other.value(statistic)
  }

  @cases += other.cases
  @baseline.add(other.baseline)
  for m, edit each in @methods { each.add(other.methods[m]) }
}

pub fn loses(method: Totals, baseline: Totals) -> Bool {
  method.absolute > baseline.absolute or method.squared > baseline.squared
}

// A tie isn't enough, since the baseline costs nothing to make.
pub fn beats(method: Totals, baseline: Totals) -> Bool {
  method.absolute < baseline.absolute and not loses(method, baseline)
}

// Returns the method to recommend, or none if last season's figures are as good as any. Ties go to
// the smaller squared error, and then to the first name. `own` has each method's excess over its
// own cases, which can rule it out but doesn't rank it.
pub fn Scores.winner(self, own: [Excess]) -> Size? {
  require own.size == @methods.size

  // Nobody who follows the advice does worse than the baseline, by either measure.
  claim if result is some(m) {
    m < @methods.size
      and @methods[m].absolute < @baseline.absolute
      and @methods[m].squared <= @baseline.squared
      and own[m].absolute <= 0
      and own[m].squared <= 0
  }

  // No such method is passed over for a worse one, or for none.
  claim every r, rival in @methods {
    if rival.absolute < @baseline.absolute
        and rival.squared <= @baseline.squared
        and own[r].absolute <= 0
        and own[r].squared <= 0 {
      result is some(m) and @methods[m].absolute <= rival.absolute
    }
  }

  var best: Size? = none
  for m, method in @methods {
    if not beats(method, @baseline) or not own[m].holds_up() { continue }
    if best is some(b) and not is_closer(method, @methods[b]) { continue }
    best = m
  }

  best
}

// How much more absolute error than the winner a method may have, and stay in use.
const margin_percent = 5

// Being close to the winner isn't enough for a method that loses to the baseline, though a tie is.
pub fn Scores.is_worth_keeping(self, mine: Size, winner: Size, own: [Excess]) -> Bool {
  100 * @methods[mine].absolute <= (100 + margin_percent) * @methods[winner].absolute
    and not loses(@methods[mine], @baseline)
    and own[mine].holds_up()
}

fn is_closer(a: Totals, b: Totals) -> Bool { (a.absolute, a.squared) < (b.absolute, b.squared) }
