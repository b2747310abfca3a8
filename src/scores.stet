// The error totals of rival methods and the baseline on the same cases, and who deserves trust.
import ./totals { Totals }

// `methods` is in order of name.
pub data Scores { cases: Int, baseline: Totals, methods: List<Totals> }

pub fn Scores.empty(method_count: Size) -> Scores {
  Scores { cases: 0, baseline: Totals {}, methods: List.filled(method_count, Totals {}) }
}

// Both have to be about the same methods.
pub fn Scores.add(edit self, other: Scores) {
  require other.methods.size == @methods.size

  @cases += other.cases
  @baseline.add(other.baseline)
  for m, edit each in @methods { each.add(other.methods[m]) }
}

pub fn loses(method: Totals, baseline: Totals) -> Bool {
  method.absolute > baseline.absolute or method.squared > baseline.squared
}

// A tie isn't enough, since the baseline costs nothing to make.
pub fn beats(method: Totals, baseline: Totals) -> Bool {
  method.absolute < baseline.absolute and not loses(method, baseline)
}

// Returns the method to recommend, or none if last season's figures are as good as any. Ties go to
// the smaller squared error, and then to the first name.
pub fn Scores.winner(self) -> Size? {
  // Nobody who follows the advice does worse than the baseline, by either measure.
  claim if result is some(m) {
    m < @methods.size
      and @methods[m].absolute < @baseline.absolute
      and @methods[m].squared <= @baseline.squared
  }

  // No method that beats the baseline is passed over for a worse one, or for none.
  claim every rival in @methods {
    if rival.absolute < @baseline.absolute and rival.squared <= @baseline.squared {
      result is some(m) and @methods[m].absolute <= rival.absolute
    }
  }

  var best: Size? = none
  for m, method in @methods {
    if not beats(method, @baseline) { continue }
    if best is some(b) and not is_closer(method, @methods[b]) { continue }
    best = m
  }

  best
}

fn is_closer(a: Totals, b: Totals) -> Bool { (a.absolute, a.squared) < (b.absolute, b.squared) }
