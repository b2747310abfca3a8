// Finds a method's two predictions for one case from the same day. Neither is the latest, so they
// stop the run.
import time { Date }
import ./batches { lead_at }
import ./calendar { Lead, Period }
import ./contests { Contest }
import ./figures { Lanes }
import ./product_runs { rank }
import ./sales { Sales }

// A second prediction for a case, from the same method and day. `position` is the product's.
pub data Repeat {
  group: u32,
  lead: Lead,
  method: Text,
  position: u32,
  product: u32,
  period: Period,
  issued: i32,
}

Repeat is Ordered

pub fn Repeat.message(self, sales: Sales) -> Text {
  what = "\"{sales.products[@product].name}\" on {sales.calendar.first_day(@period)}"
  "\"{@method}\" has two predictions for {what}, issued {Date.from_day_number(@issued)}"
}

// Only the least one is reported, so that the order of scoring doesn't show.
pub fn keep_least(edit least: Repeat?, found: Repeat) {
  if least is some(known) and known < found { return }
  least = found
}

// A repeat only counts where the contest has sales, and its method isn't excluded.
pub inline fn find_repeats(
  contest: Contest,
  methods: [Text],
  is_excluded: [Bool],
  edit least: Repeat?,
) {
  with_sales = contest.with_sales()
  var earlier: Lanes = 0  // those that the method has already predicted on this run's day
  for i, placed in contest.runs {
    run = placed.run
    if i > 0 and rank(contest.runs[i - 1].run) != rank(run) { earlier = 0 }
    repeated = run.lanes & earlier & with_sales
    earlier |= run.lanes
    if repeated == 0 or is_excluded[run.method] { continue }

    lane = repeated.trailing_zeros()
    keep_least(edit least, Repeat {
      group: contest.product.group,
      lead: lead_at(run.block, lane),
      method: methods[run.method],
      position: contest.product.position,
      product: run.product,
      period: contest.place.period(lane),
      issued: run.issued,
    })
  }
}
