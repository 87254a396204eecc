import time { Date }
import /src/commission { Plan, Tier }
import /src/people { Person }

test "only finance sets a plan, and none is removed" {
  var planned = staffed()
  user = each("fay", "ann", "admin")
  expect is_allowed(planned, user, state => state.plans.put(first_quarter, flat_plan))
    == (user == "fay")
  planned.plans.put(first_quarter, flat_plan)
  expect not is_allowed(planned, user, state => state.plans.remove(first_quarter))
}

test "finance closes a quarter once it's over, and for good, along with its plan" {
  april = time.parse("2027-04-01T00:00:00Z") else panic("that's a time")
  var state = staffed()
  expect is_allowed(state, "fay", april, after => after.closed_through = first_quarter)
  expect not is_allowed(state, "fay", april - 1ms, after => after.closed_through = first_quarter)
  expect not is_allowed(state, "admin", april, after => after.closed_through = first_quarter)

  state.closed_through = first_quarter
  expect not is_allowed(state, "fay", april, after => after.closed_through = none)
  expect not is_allowed(state, "fay", april, after => after.closed_through = Quarter {
    year: 2026,
    number: 4,
  })

  expect not is_allowed(state, "fay", after => after.plans.put(first_quarter, flat_plan))
}

test "credit in a closed quarter moves only with finance's approval" {
  var state = disputed()
  state.closed_through = first_quarter
  expect not is_allowed(state, "admin", after => after.orders.insert("2", sample_order()))

  accept_as(edit state, ["ann", "bo"])
  state.chart.enroll("bo", Person { name: "bo", role: :finance, manager: none })
  user = each("fay", "bo", "mia", "admin")
  expect (user == "fay") == is_allowed(state, user, after => {
    act(edit after, dispute => dispute.review("fay", true, "Seen.", Moment.epoch()))
  })
}

test "no share enters or leaves a closed quarter" {
  days = [Date { year: 2026, month: 12, day: 31 }, new_year, may_day]
  (from, to) = (each(days), each(days))
  var state = booked()
  set_close(edit state, from)
  state.closed_through = first_quarter
  expect (from == to)
    == is_allowed(state, "admin", after => { set_close(edit after, Date { ..to, day: 15 }) })
}

test "nobody sets, closes or pays their own commission" {
  var state = booked()
  state.chart.enroll("ann", Person { name: "ann", role: :finance, manager: none })
  (user, quarter) = (each("ann", "fay"), Quarter { year: each(2026, 2027, 2028), number: 1 })
  dearer = Plan { tiers: [Tier { from: 0, rate: 1 }] }
  expect (user == "fay" or quarter > first_quarter)
    == is_allowed(state, user, after => after.plans.put(quarter, dearer))

  later = time.parse("2029-01-01T00:00:00Z") else panic("that's a time")
  expect (user == "fay" or quarter < first_quarter)
    == is_allowed(state, user, later, after => after.closed_through = quarter)

  state.closed_through = first_quarter
  expect (user == "fay") == is_allowed(state, user, after => pay_as(edit after, user))
}
