// Works out the next payout from the stored data, and saves it.
import error
import ./money { Money }
import ./payout { Earnings, Line, Payout, next_line }
import ./quarter { Quarter }
import ./state { State }

// Returns the lines that a payout through this quarter would have now, by person.
pub fn lines_due(state: State, through: Quarter) -> Map<Text, Line> {
  check_payable(state, through)
  quarters = quarters_with_orders(state).filter(quarter => quarter <= through)
  var lines = Map<Text, Line>()
  for person in state.chart.people.all().keys() {
    covered = quarters.map(quarter => earnings(state, person, quarter))
    line = next_line(state.lines_of(person), covered)
    if not line.is_empty() { lines[person] = line }
  }

  lines
}

pub fn total_pay(lines: Map<Text, Line>) -> Money { lines.values().sum(line => line.pay) }

// Saves the next payout, and returns its number.
pub fn pay(edit state: State, through: Quarter, by: Str, now: Moment) -> Int {
  lines = lines_due(state, through)
  number = state.payouts.size() + 1
  state.payouts.insert(number, Payout { through, at: now, by, total: total_pay(lines) })
  for person, line in lines { state.lines.insert((person, number), line) }
  number
}

fn check_payable(state: State, through: Quarter) {
  if not state.is_closed(through) {
    fail error.conflict("that quarter isn't closed", code: "quarter_open")
  }

  if state.last_payout() is some(last) and through < last.through {
    fail error.conflict("the last payout covered a later quarter", code: "out_of_order")
  }
}

// Orders are never removed, so nobody has earned or been paid anything for another quarter.
fn quarters_with_orders(state: State) -> List<Quarter> {
  var quarters = Set<Quarter>()
  for row in state.orders.all() { quarters.add(row.read(order => order.quarter())) }
  quarters.keys().sorted()
}

fn earnings(state: State, person: Str, quarter: Quarter) -> Earnings {
  plan = state.plan_for(quarter) else panic("an order's quarter has a plan")
  earned = plan.commissions(state.sales(person, quarter)).sum()
  Earnings { quarter, earned, at_risk: 0, disputes: [] }
}
