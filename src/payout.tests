const third = Quarter { year: 2026, number: 3 }
const fourth = Quarter { year: 2026, number: 4 }

fn earning(quarter: Quarter, earned: Money, at_risk: Money = 0) -> Earnings {
  Earnings { quarter, earned, at_risk, disputes: [] }
}

test "a hold is at most what's still unpaid, and never below 0" {
  (earlier, at_risk, held, amount) = each<(Money, Money, Money, Money)>(
    (0, 70, 70, 30),
    (30, 70, 70, 0),
    (60, 70, 40, 0),
    (100, 70, 0, 0),
    (120, 70, 0, -20),
    (0, -0.01, 0, 100),  // Rounding can make the other sales earn a cent more without one.
  )

  entry = entry_for(earning(third, 100, at_risk), earlier)
  expect entry.held == held and entry.amount == amount
}

test "a debt is carried until later pay covers it" {
  var past: List<Line> = [next_line([], [earning(third, 100)])]
  for (in_fourth, entries, owed_before, pay, owes) in [
    (0, 1, 0, 0, 60),
    (0, 0, 60, 0, 60),
    (25, 1, 60, 0, 35),
    (75, 1, 35, 15, 0),
  ] {
    line = next_line(past, [earning(third, 40), earning(fourth, Money(in_fourth))])
    expect line.quarters.size == entries and not line.is_empty()
    expect (line.owed_before, line.pay, line.owes) == (Money(owed_before), Money(pay), Money(owes))
    past.push(line)
  }

  expect next_line(past, [earning(third, 40), earning(fourth, 75)]).is_empty()
}

test "amounts that cancel out still make a line" {
  first = next_line([], [earning(third, 100)])
  line = next_line([first], [earning(third, 0), earning(fourth, 100)])
  expect line.quarters.map(entry => (entry.quarter, entry.amount)) == [(third, -100), (fourth, 100)]
  expect line.pay == 0 and line.owes == 0 and not line.is_empty()
}
