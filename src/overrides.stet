// Finds where planners' overrides took a forecast further from what sold. An override is only set
// against the figure that it replaced, so it needs neither rival methods nor a last season.
import ./batches { Placed }
import ./calendar { Lead }
import ./contests { Contest, Standing }
import ./figures { Lanes, each_lane, has_lane, lane_count }
import ./quantity { Quantity }
import ./sales { Sales }

// `before` and `after` are total absolute errors, in thousandths of a unit.
pub data Effect {
  count: Int = 0,
  worse: Int = 0,
  better: Int = 0,
  before: i128 = 0,
  after: i128 = 0,
}

pub fn Effect.of(original: Quantity, override: Quantity, sold: Quantity) -> Effect {
  claim result.count == 1
  claim result.before == (original - sold).abs() and result.after == (override - sold).abs()
  claim result.worse == if result.after > result.before { 1 } else { 0 }
  claim result.better == if result.after < result.before { 1 } else { 0 }

  // A planner who moved the figure toward the sales, and didn't overshoot, is never blamed.
  claim if original <= override <= sold or sold <= override <= original { result.worse == 0 }

  (before, after) = ((original - sold).abs(), (override - sold).abs())
  Effect { count: 1, worse: Int(after > before), better: Int(after < before), before, after }
}

pub fn Effect.add(edit self, other: Effect) {
  @count += other.count
  @worse += other.worse
  @better += other.better
  @before += other.before
  @after += other.after
}

pub fn Effect.added_error(self) -> i128 { @after - @before }

// For each method and block of lead times that has an override, the effect in each lane.
pub type BlockEffects = Map<(u32, i32), List<Effect>>

// Sets each override in a lane where its run stands against the figure that it replaced.
pub inline fn add_overrides(
  contest: Contest,
  standing: [Standing],
  edit on_blocks: BlockEffects,
  edit on_products: [Effect],
) {
  for i, placed in contest.runs {
    overridden = standing[i].lanes & placed.run.overridden
    if overridden == 0 { continue }
    edit effects = on_blocks.get_or_insert((placed.run.method, placed.run.block), [])
    add_effects(contest, placed, overridden, edit effects, edit on_products[contest.place.product])
  }
}

inline fn add_effects(
  contest: Contest,
  placed: Placed,
  lanes: Lanes,
  edit by_lane: List<Effect>,
  edit on_product: Effect,
) {
  // An override is set against its own lane's figure and sales.
  claim before Effect.of(replaced, _, actual) {
    any k in 0..lane_count {
      has_lane(lanes, k)
        and contest.sale(k) == actual
        and contest.batch.units.value(placed.tile_at() + k) == replaced
    }
  }

  by_lane.grow_to(lane_count, Effect {})
  each_lane(lanes, lane => {
    (original, override) =
      (contest.batch.figure(placed, lane), contest.batch.override(placed, lane))
    if override == original { return }

    sold = contest.units_sold(lane) else panic("a run only stands where there are sales")
    effect = Effect.of(original, override, sold)
    by_lane[lane].add(effect)
    on_product.add(effect)
  })
}

// `harmful_leads` are the lead times at which these overrides added error on balance.
pub data OnMethod { group: Text, method: Text, effect: Effect, harmful_leads: List<Lead> }
pub data OnProduct { product: Text, group: Text, effect: Effect }

// Both lists start with the most added error. `harmed_products` has only as many as were asked for.
pub data Review {
  total: Effect,
  by_method: List<OnMethod>,
  harmed_count: Size,
  harmed_products: List<OnProduct>,
}

// `on_leads` is by group, method and lead time. `on_products` is by product, or empty.
pub fn review(
  on_leads: Map<(u32, Text, Lead), Effect>,
  on_products: [Effect],
  top: Size,
  sales: Sales,
) -> Review {
  var on_methods = Map<(u32, Text), OnMethod>(), total = Effect {}
  for (group, method, lead), at_lead in on_leads {
    edit on_method = on_methods.get_or_insert_by((group, method), () => {
      OnMethod { group: sales.groups[group], method, effect: Effect {}, harmful_leads: [] }
    })

    on_method.effect.add(at_lead)
    if at_lead.added_error() > 0 { on_method.harmful_leads.push(lead) }
    total.add(at_lead)
  }

  var by_method = on_methods.values()
  for edit each in by_method { each.harmful_leads.sort() }
  by_method.sort_by(each => (-each.effect.added_error(), each.group[..], each.method[..]))
  harmed_count = on_products.count(effect => effect.added_error() > 0)
  Review { total, by_method, harmed_count, harmed_products: most_harmed(on_products, top, sales) }
}

// Returns the `top` products with the most added error. Ties go to the first name, which is the
// lowest number.
fn most_harmed(by_product: [Effect], top: Size, sales: Sales) -> List<OnProduct> {
  if top == 0 { return [] }

  // Only a product with more added error than `floor` can still be among them.
  var found = List<Size>(), floor: i128 = 0
  for number, effect in by_product {
    if effect.added_error() > floor { found.push(number) }
    if found.size == 2 * top or number == by_product.size - 1 {
      found.sort_by(each => -by_product[each].added_error())
      found.truncate(top)
      if found.size == top { floor = by_product[found[top - 1]].added_error() }
    }
  }

  found.map(number => {
    product = sales.products[number]
    OnProduct {
      product: product.name,
      group: sales.groups[product.group],
      effect: by_product[number],
    }
  })
}
