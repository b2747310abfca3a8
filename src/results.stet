// What came of scoring some batches, in a form that adds up with what came of others.
import ./batches { lead_at }
import ./calendar { Lead }
import ./forecasts { Forecasts }
import ./groups { Group, accounted_by }
import ./horizons { Horizon, Horizons }
import ./left_out { Accounts }
import ./overrides { Effect }
import ./repeats { Repeat, keep_least }
import ./sales { Sales }
import ./scorecard { GroupCard }

pub data Results {
  cards: Map<(Size, u32), GroupCard> = Map(),        // by horizon and group, if there's a rival
  on_leads: Map<(u32, Text, Lead), Effect> = Map(),  // by group, method and lead time
  on_products: List<Effect> = [],                    // empty, or one for each product
  methods: Set<Text> = Set(),                        // all that any row named
  accounts: Accounts = Accounts {},
  repeat: Repeat? = none,
}

pub spec fn Results.accounted(self) -> Int {
  @accounts.left_out.total() + count_in(@cards.entry_list())
}

spec fn count_in(cards: [MapEntry<(Size, u32), GroupCard>]) -> Int {
  cards.sum(each => each.value.accounted())
}

// Turns a tally's running totals in the horizon at `h` into cards. `methods` has the name for each
// of the tally's numbers.
pub fn Results.add_horizon(
  edit self,
  h: Size,
  horizon: Horizon,
  groups: [Group],
  methods: [Text],
  sales: Sales,
) {
  proved require every known, _ in @cards { known.0 < h }
  claim every known, _ in @cards { known.0 <= h }
  claim @accounted() == (old self).accounted() + accounted_by(groups)

  for number, group in groups {
    invariant every known, _ in @cards { known.0 < h or (known.0 == h and known.1 < number) }
    invariant @accounted() == (old self).accounted() + accounted_by(groups[..number])

    if group.rivals.is_empty() { continue }
    names = group.rivals.map(rival => methods[rival.method])
    order = names.sorted_indexes((a, b) => a < b)
    @cards[(h, u32(number))] = group.card(sales.groups[number], horizon, names, order)
    for (method, block), effects in group.effects {
      for lane, effect in effects {
        lead = lead_at(block, lane)
        if effect.count > 0 { @on_leads[(u32(number), methods[method], lead)] = effect }
      }
    }
  }
}

// Adds what the tally never saw: the names of all the methods, and the predictions that were left
// out as they were read.
pub fn Results.add_unfiled(edit self, read: Forecasts) {
  @methods.extend(read.methods.keys())
  @accounts.left_out.add(read.left_out)
}

pub fn Results.merge(edit self, take other: Results) {
  claim @accounted() == (old self).accounted() + other.accounted()

  spec var done = 0
  for key, card in other.cards {
    invariant 0 <= done <= other.cards.size
    invariant count_in(@cards.entry_list())
      == count_in((old @cards).entry_list()) + count_in(other.cards.entry_list()[..done])

    spec done += 1
    if edit @cards.get(key) is some(known) { known.merge(card) } else { @cards[key] = card }
  }

  for key, effect in other.on_leads { @on_leads.get_or_insert(key, Effect {}).add(effect) }
  if @on_products.size < other.on_products.size { swap(edit @on_products, edit other.on_products) }
  for product, effect in other.on_products { @on_products[product].add(effect) }

  @methods.add_all(other.methods)
  @accounts.add(other.accounts)
  if other.repeat is some(repeat) { keep_least(edit @repeat, repeat) }
}

// Moves out a card for every group in the sales and every horizon, in order of name and then
// horizon.
pub fn Results.take_cards(edit self, sales: Sales, horizons: Horizons) -> List<GroupCard> {
  var all = List<GroupCard>()
  for group, name in sales.groups {
    for h, horizon in horizons.list {
      all.push(@cards.swap_remove((h, u32(group))) else GroupCard { name, horizon })
    }
  }

  all.sort_by(card => card.name[..])
  all
}
