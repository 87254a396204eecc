import /src/money { Amount }
import /src/payout { Line, Payout }

// Ann has earned 10 in a closed quarter, and Bo has claimed her order.
fn payable() -> State {
  var state = disputed()
  state.closed_through = first_quarter
  state
}

fn paid() -> State {
  var state = payable()
  pay_as(edit state, "fay")
  state
}

test "only finance makes a payout, in their own name and at the true time" {
  (user, by) = (each("fay", "ann", "admin"), each("fay", "ann", "admin"))
  now = Moment.epoch() + each(0ms, 1ms)
  expect is_allowed(payable(), user, state => pay_as(edit state, by, now))
    == (user == "fay" and by == "fay" and now == Moment.epoch())
}

test "a payout has the next number, and is through a closed quarter that's not before the last" {
  var state = staffed()
  state.closed_through = first_quarter
  empty = Payout { through: first_quarter, at: Moment.epoch(), by: "fay", total: 0 }
  state.payouts.insert(1, empty)
  (number, through) = (each(2, 3), Quarter { year: each(2026, 2027, 2028), number: 1 })
  expect (number == 2 and through == first_quarter)
    == is_allowed(state, "fay", after => after.payouts.insert(number, Payout { ..empty, through }))
}

test "a payout changes nothing else" {
  expect not is_allowed(payable(), "fay", state => {
    pay_as(edit state, "fay")
    state.plans.put(Quarter { year: 2028, number: 1 }, flat_plan)
  })
}

test "a payout and its lines never change" {
  line = paid().lines.get(("ann", 1)) else panic("she has a hold")
  expect not is_allowed(paid(), "fay", state => state.payouts.remove(1))
  expect not is_allowed(paid(), "fay", state => state.lines.remove(("ann", 1)))
  key = each(("ann", 1), ("bo", 1), ("ann", 2))
  expect not is_allowed(paid(), "fay", state => state.lines.put(key, Line { ..line, pay: 5 }))
}

test "a dispute's place among the payouts is saved as it ends, and never changes" {
  var state = paid()
  accept_as(edit state, ["ann", "bo"])
  expect not is_allowed(state, "fay", after => after.ended_after_payout.put("d", 1))
  (is_approved, place) = (each(true, false), each(0, 1, 2))
  expect (place == 1) == is_allowed(state, "fay", after => {
    act(edit after, dispute => dispute.review("fay", is_approved, "Seen.", Moment.epoch()))
    after.ended_after_payout.put("d", place)
  })

  act(edit state, dispute => dispute.review("fay", is_approved, "Seen.", Moment.epoch()))
  expect not is_allowed(state, "fay", after => after.ended_after_payout.remove("d"))
}

test "a payout that's a cent out, or leaves someone out, is refused" {
  change = each<Amount>(0, 0.01)
  is_debt = each(false, true)
  expect (change == 0) == is_allowed(payable(), "fay", state => {
    pay_as(edit state, "fay")
    expect state.lines.update(("ann", 1), line => {
      if is_debt { line.owes += change } else { line.pay += change }
    })
  })

  expect not is_allowed(payable(), "fay", state => {
    pay_as(edit state, "fay")
    state.lines.remove(("ann", 1))
  })
}
