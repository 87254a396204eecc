// A payout, and what it gives one person. Nothing here reads the store: callers pass in what the
// person has earned, and their lines in earlier payouts.
import json { Json }
import server/store
import ./money { Money }
import ./quarter { Quarter }

// `total` is the pay of all of its lines, which are stored by person.
pub data Payout is Json { through: Quarter, at: Moment, by: Text, total: Money }

// A person's commission for a quarter as it stands. `at_risk` is how far it would fall without
// their shares of the orders that have an open dispute.
pub data Earnings { quarter: Quarter, earned: Money, at_risk: Money, disputes: List<Text> }

// `earlier` is the sum of the person's amounts for this quarter in earlier payouts.
pub data Entry is Json {
  quarter: Quarter,
  earned: Money,
  earlier: Money,
  held: Money,
  amount: Money,
  disputes: List<Text>,
}

pub data Line is Json { quarters: List<Entry>, owed_before: Money, pay: Money, owes: Money }

// Only what's still unpaid can be held.
fn entry_for(earnings: Earnings, earlier: Money) -> Entry {
  Earnings { quarter, earned, at_risk, disputes } = earnings
  held = max(min(at_risk, earned - earlier), 0)
  Entry { quarter, earned, earlier, held, amount: earned - earlier - held, disputes }
}

// Returns a person's line in the next payout. `past` is their earlier lines, and `covered` has each
// quarter that the payout covers. Both are oldest first.
pub fn next_line(past: [Line], covered: [Earnings]) -> Line {
  past_entries = past.flat_map(line => line.quarters)
  var quarters = List<Entry>()
  for earnings in covered {
    earlier =
      past_entries.filter(entry => entry.quarter == earnings.quarter).sum(entry => entry.amount)
    entry = entry_for(earnings, earlier)
    if entry.amount != 0 or entry.held != 0 { quarters.push(entry) }
  }

  // Someone in debt has a line in every payout, so their last one is up to date.
  owed_before = past.last()?.owes else 0
  net = quarters.sum(entry => entry.amount) - owed_before
  Line { quarters, owed_before, pay: max(net, 0), owes: max(-net, 0) }
}

// A payout leaves out someone who has no entries and no debt.
pub fn Line.is_empty(self) -> Bool { @quarters.is_empty() and @owed_before == 0 }

pub data LineIndexes { payout: store.Index<Int> }

pub LineIndexes is store.Indexes<(Text, Int), Line> {
  fn add_keys(edit self, key: (Text, Int), _line: Line) { @payout.add(key.1) }
}
