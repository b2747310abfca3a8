// The error totals of rival methods and the baseline on the same cases.
import ./totals { Totals }

// `methods` is in order of name.
pub data Scores { cases: Int, baseline: Totals, methods: List<Totals> }

// Names one of the numbers in a Scores, so that a claim can be about each of them.
pub type Statistic = cases | baseline(Measure) | method(Size, Measure)
pub type Measure = absolute | squared | bias

spec fn measured(totals: Totals, measure: Measure) -> Int {
  match measure {
    :absolute => Int(totals.absolute)
    :squared => Int(totals.squared)
    :bias => Int(totals.bias)
  }
}

pub spec fn Scores.value(self, statistic: Statistic) -> Int {
  match statistic {
    :cases => @cases
    :baseline(measure) => measured(@baseline, measure)
    :method(m, measure) => if m < @methods.size { measured(@methods[m], measure) } else { 0 }
  }
}

pub fn Scores.empty(method_count: Size) -> Scores {
  claim result.methods.size == method_count
  claim every statistic: Statistic { result.value(statistic) == 0 }

  Scores { cases: 0, baseline: Totals {}, methods: List.filled(method_count, Totals {}) }
}

// Both have to be about the same methods.
pub fn Scores.add(edit self, other: Scores) {
  require other.methods.size == @methods.size
  claim @methods.size == other.methods.size
  claim every statistic: Statistic {
    @value(statistic) == (old self).value(statistic) + other.value(statistic)
  }

  @cases += other.cases
  @baseline.add(other.baseline)
  for m, edit each in @methods { each.add(other.methods[m]) }
}
