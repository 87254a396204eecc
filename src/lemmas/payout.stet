// Why `next_line` balances: adding up earlier amounts quarter by quarter counts each of them once.
part of payout

proof fn counts_once_per_match(covered: [Earnings], entries: [Entry], last: Entry) {
  claim covered.sum(earnings => cents_for(entries + [last], earnings.quarter))
    == covered.sum(earnings => cents_for(entries, earnings.quarter))
      + last.amount.units * covered.count(earnings => earnings.quarter == last.quarter)

  if covered.size > 0 {
    counts_once_per_match(covered[..covered.size - 1], entries, last)
  }
}

proof fn quarters_add_up(covered: [Earnings], entries: [Entry]) {
  claim if covers_each_once(covered, entries) {
    covered.sum(earnings => cents_for(entries, earnings.quarter))
      == entries.sum(entry => entry.amount.units)
  }

  if entries.last() is some(last) {
    quarters_add_up(covered, entries[..entries.size - 1])
    counts_once_per_match(covered, entries[..entries.size - 1], last)
  }
}
