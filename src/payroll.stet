// Works out the next payout from the stored data, and saves it.
import error
import json { Json }
import ./money { Money }
import ./payout { Earnings, Line, Payout, next_line }
import ./quarter { Quarter }
import ./state { State }

// A payout that has been worked out, and isn't yet saved. Its lines are by person.
pub data NextPayout is Json { through: Quarter, total: Money, lines: Map<Text, Line> }

pub fn next_payout(state: State, through: Quarter) -> NextPayout {
  check_payable(state, through)
  quarters = quarters_with_orders(state).filter(quarter => quarter <= through)
  named = disputes_to_name(state)
  var lines = Map<Text, Line>()
  for person in state.chart.people.all().keys() {
    covered = quarters.map(
      quarter => earnings(state, person, quarter, named.get((person, quarter)) else [])
    )
    line = next_line(state.lines_of(person), covered)
    if not line.is_empty() { lines[person] = line }
  }

  NextPayout { through, total: lines.values().sum(line => line.pay), lines }
}

// Saves a payout that was worked out from this very state, and returns its number.
pub fn save_payout(edit state: State, next: NextPayout, by: Str, now: Moment) -> Int {
  number = state.payouts.size() + 1
  state.payouts.insert(number, Payout { through: next.through, at: now, by, total: next.total })
  for person, line in next.lines { state.lines.insert((person, number), line) }
  number
}

fn check_payable(state: State, through: Quarter) {
  if not state.is_closed(through) {
    fail error.conflict("that quarter isn't closed", code: "quarter_open")
  }

  if state.last_payout() is some(last) and through < last.through {
    fail error.conflict("the last payout covered a later quarter", code: "out_of_order")
  }
}

// Orders are never removed, and no share leaves a closed quarter. So nobody has earned or been paid
// anything for another quarter.
fn quarters_with_orders(state: State) -> List<Quarter> {
  var quarters = Set<Quarter>()
  for row in state.orders.all() { quarters.add(row.read(order => order.quarter())) }
  quarters.keys().sorted()
}

fn earnings(state: State, person: Str, quarter: Quarter, disputes: [Text]) -> Earnings {
  ledger = state.ledger(person, quarter)
  earned = ledger.commission()
  undisputed = ledger.commission_without(
    sale => state.disputes.count_by(it => it.open_for_order, sale.order) > 0
  )
  Earnings { quarter, earned, at_risk: earned - undisputed, disputes }
}

// Returns the disputes that the next payout names, by claimant and quarter, oldest first.
fn disputes_to_name(state: State) -> Map<(Text, Quarter), List<Text>> {
  var named = Map<(Text, Quarter), List<Text>>()
  for row in state.disputes.all() {
    (id, dispute) = (row.key(), row.value())
    quarter = state.disputed_order(dispute).quarter()
    if not dispute.is_open() and was_covered_since_ending(state, id, quarter) { continue }
    for person in dispute.claimants { named.get_or_insert((person, quarter), []).push(id) }
  }

  named
}

// The last payout covers every quarter that an earlier one did, so it's the only one to ask about.
fn was_covered_since_ending(state: State, dispute_id: Str, quarter: Quarter) -> Bool {
  last = state.last_payout() else return false
  quarter <= last.through
    and (state.ended_after_payout.get(dispute_id) else 0) < state.payouts.size()
}
