// Accounts for every prediction that was read: it's in a group's card, or else it's counted here.
// The same goes for every method, which is in a card or else named as having nothing to score.
import ./scorecard { GroupCard }

// How many predictions are in no group's card, each under the first of these reasons that applies.
// The readers count the first three as far as a row alone can tell, and the tally counts the rest.
pub data LeftOut {
  late: Int = 0,              // issued after the fact
  future: Int = 0,            // for dates after the last sales
  without_sales: Int = 0,     // for earlier dates that have no row of sales
  excluded: Int = 0,          // from a method that --exclude names
  outside_horizons: Int = 0,  // at a lead time that no horizon has
  superseded: Int = 0,        // replaced by a later one at the same lead time
}

pub spec fn LeftOut.total(self) -> Int {
  @late + @future + @without_sales + @excluded + @outside_horizons + @superseded
}

pub fn LeftOut.add(edit self, other: LeftOut) {
  claim @total() == (old self).total() + other.total()

  @late += other.late
  @future += other.future
  @without_sales += other.without_sales
  @excluded += other.excluded
  @outside_horizons += other.outside_horizons
  @superseded += other.superseded
}

pub data LateFile { name: Text, count: Int, first_line: Int }

// `rows` is counted as the files are read, and not from what became of the predictions, so that a
// lost one shows. `late_files` says where the late ones are.
pub data Accounts { rows: Int = 0, left_out: LeftOut = LeftOut {}, late_files: List<LateFile> = [] }

pub fn Accounts.add(edit self, other: Accounts) {
  claim @left_out.total() == (old @left_out).total() + other.left_out.total()

  @rows += other.rows
  @left_out.add(other.left_out)
  @late_files.extend(other.late_files)
}

// Each row is in a card or left out for one reason, and each late one is in some file's count.
pub spec fn Accounts.explains_all_rows(self, cards: [GroupCard]) -> Bool {
  @rows == cards.sum(card => card.accounted()) + @left_out.total()
    and @left_out.late == @late_files.sum(file => file.count)
}

pub fn Accounts.is_balanced(self, cards: [GroupCard]) -> Bool {
  claim result == @explains_all_rows(cards)

  LeftOut { late, future, without_sales, excluded, outside_horizons, superseded } = @left_out
  in_cards = cards.sum(card => card.compared() + card.unmatched + card.without_baseline)
  @rows == in_cards + late + future + without_sales + excluded + outside_horizons + superseded
    and late == @late_files.sum(file => file.count)
}

// Returns those of the methods that aren't excluded and are in no card, in order of name.
pub fn unscored_among(methods: Set<Text>, exclude: [Text], cards: [GroupCard]) -> List<Text> {
  // No method drops out without being named, and none is named that was scored or excluded.
  claim every name: Text {
    result.has(name)
      == (methods.has(name)
        and not exclude.has(name)
        and every card in cards { not card.methods.has(name) })
  }

  var known = Set.of(exclude)
  for done, card in cards {
    invariant every name: Text {
      known.has(name) == (exclude.has(name) or any i in 0..done { cards[i].methods.has(name) })
    }

    known.extend(card.methods)
  }

  methods.difference(known).keys().sorted()
}
