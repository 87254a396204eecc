// A payout, and what it gives one person. Nothing here reads the store: callers pass in what the
// person has earned, and their lines in earlier payouts.
part lemmas/payout

import json { Json }
import server/store
import ./money { Money }
import ./quarter { Quarter }

// `total` is the pay of all of its lines, which are stored by person.
pub data Payout is Json { through: Quarter, at: Moment, by: Text, total: Money }

// A person's commission for a quarter as it stands. `at_risk` is how far it would fall without
// their shares of the orders that have an open dispute.
pub data Earnings { quarter: Quarter, earned: Money, at_risk: Money, disputes: List<Text> }

// `earlier` is the sum of the person's amounts for this quarter in earlier payouts.
pub data Entry is Json {
  quarter: Quarter,
  earned: Money,
  earlier: Money,
  held: Money,
  amount: Money,
  disputes: List<Text>,
}

pub data Line is Json { quarters: List<Entry>, owed_before: Money, pay: Money, owes: Money }

// Only what's still unpaid can be held.
fn entry_for(earnings: Earnings, earlier: Money) -> Entry {
  Earnings { quarter, earned, at_risk, disputes } = earnings
  held = max(min(at_risk, earned - earlier), 0)
  Entry { quarter, earned, earlier, held, amount: earned - earlier - held, disputes }
}

spec fn entries_in(lines: [Line]) -> [Entry] { lines.flat_map(line => line.quarters) }

spec fn cents_for(entries: [Entry], quarter: Quarter) -> Int {
  entries.sum(entry => if entry.quarter == quarter { entry.amount.units } else { 0 })
}

// All of a person's pay, less what they now owe.
spec fn cents_kept(lines: [Line]) -> Int {
  lines.sum(line => line.pay.units) - (lines.last()?.owes.units else 0)
}

// This is true of no lines, and `next_line` keeps it true.
spec fn is_balanced(lines: [Line]) -> Bool {
  cents_kept(lines) == entries_in(lines).sum(entry => entry.amount.units)
}

spec fn covers_each_once(covered: [Earnings], entries: [Entry]) -> Bool {
  every entry in entries {
    covered.count(earnings => earnings.quarter == entry.quarter) == 1
  }
}

// Returns a person's line in the next payout. `past` is their earlier lines, and `covered` has each
// quarter that the payout covers. Both are oldest first.
pub fn next_line(past: [Line], covered: [Earnings]) -> Line {
  claim result.pay >= 0 and result.owes >= 0 and (result.pay == 0 or result.owes == 0)

  // All of their pay, less what they now owe, plus what's now held, is what they've earned.
  claim if is_balanced(past) { is_balanced(past + [result]) }
  claim if is_balanced(past) and covers_each_once(covered, entries_in(past)) {
    cents_kept(past + [result]) + result.quarters.sum(entry => entry.held.units)
      == covered.sum(earnings => earnings.earned.units)
  }

  // Whatever is in dispute, no more is held than is at risk, and nothing is taken back unless the
  // quarter's commission has fallen below what was paid for it.
  claim every entry in result.quarters {
    any earnings in covered {
      entry.quarter == earnings.quarter
        and 0 <= entry.held <= max(earnings.at_risk, 0)
        and entry.amount.units
          >= min(earnings.earned.units - cents_for(entries_in(past), earnings.quarter), 0)
    }
  }

  // Nor is anything paid out that's at risk.
  claim every entry in result.quarters {
    any earnings in covered {
      entry.quarter == earnings.quarter
        and (entry.amount <= 0
          or cents_for(entries_in(past), earnings.quarter) + entry.amount.units
            <= earnings.earned.units - earnings.at_risk.units)
    }
  }

  past_entries = past.flat_map(line => line.quarters)
  var quarters = List<Entry>()
  for done, earnings in covered {
    invariant quarters.sum(entry => entry.amount.units) + quarters.sum(entry => entry.held.units)
      == covered[..done].sum(other => other.earned.units)
        - covered[..done].sum(other => cents_for(past_entries, other.quarter))

    earlier =
      past_entries.filter(entry => entry.quarter == earnings.quarter).sum(entry => entry.amount)
    entry = entry_for(earnings, earlier)
    if entry.amount != 0 or entry.held != 0 { quarters.push(entry) }
  }

  proof quarters_add_up(covered, past_entries)

  // Someone in debt has a line in every payout, so their last one is up to date.
  owed_before = past.last()?.owes else 0
  net = quarters.sum(entry => entry.amount) - owed_before
  Line { quarters, owed_before, pay: max(net, 0), owes: max(-net, 0) }
}

// A payout leaves out someone who has no entries and no debt.
pub fn Line.is_empty(self) -> Bool { @quarters.is_empty() and @owed_before == 0 }

pub data LineIndexes { payout: store.Index<Int> }

pub LineIndexes is store.Indexes<(Text, Int), Line> {
  fn add_keys(edit self, key: (Text, Int), _line: Line) { @payout.add(key.1) }
}
