import /src/order { Order }
import /src/people { Person }

test "only the admin changes the org chart, and never joins it" {
  person = Person { name: "Ann", role: :finance, manager: none }
  expect is_allowed(State {}, "admin", state => state.chart.enroll("ann", person))
  expect not is_allowed(State {}, "bo", state => state.chart.enroll("ann", person))
  expect not is_allowed(State {}, "admin", state => state.chart.enroll("admin", person))
}

test "only the admin writes ownership history" {
  user = each("admin", "ann")
  may_assign_account = is_allowed(
    State {},
    user,
    state => state.ownership.assign_account("acme", new_year, :owner("ann")),
  )
  may_assign_territory =
    is_allowed(State {}, user, state => state.ownership.assign_territory("west", new_year, "ann"))
  expect may_assign_account == (user == "admin") and may_assign_territory == (user == "admin")
}

test "only the admin sets the policy" {
  user = each("admin", "fay")
  expect is_allowed(staffed(), user, state => state.policy.appeal_days = 1) == (user == "admin")
}

test "only the admin books an order, and its account never changes" {
  expect not is_allowed(State {}, "ann", state => state.orders.insert("1", sample_order()))

  moved = Order { ..sample_order(), account: "globex" }
  expect not is_allowed(booked(), "admin", state => state.orders.put("1", moved))
  expect not is_allowed(booked(), "admin", state => state.orders.remove("1"))
}

test "only the admin admits someone, once and for good" {
  var state = booked()
  set_admitted(edit state, ["mia"])
  user = each("admin", "fay")
  expect (user == "admin")
    == is_allowed(state, user, after => set_admitted(edit after, ["mia", "fay"]))

  wrong = each<List<Text>>([], ["fay"], ["fay", "mia"], ["mia", "mia"])
  expect not is_allowed(state, user, after => set_admitted(edit after, wrong))
}

test "only the admin corrects an order's dates, at the true time" {
  (user, now) = (each("admin", "ann", "fay", ""), Moment.epoch() + each(0ms, 1ms))
  expect (user == "admin" and now == Moment.epoch())
    == is_allowed(booked(), user, state => set_close(edit state, may_day, now))
}

test "each change of dates is listed for good, and nothing else is" {
  var state = booked()
  set_close(edit state, may_day)
  order = state.orders.get("1") else panic("the test booked it")
  first = order.corrections[0]
  second = Correction { ..first, was: order.dates }
  dates = each(order.dates, first.was)
  corrections = each<List<Correction>>([], [first], [second], [first, first], [first, second])
  expect is_allowed(state, "admin", after => after.orders.put("1", Order {
    ..order,
    dates,
    corrections,
  })) == (corrections == if dates == order.dates { [first] } else { [first, second] })

  expect not is_allowed(state, "admin", after => after.orders.insert("2", order))
}

test "a correction moves no credit" {
  // Other rules would refuse this too, so it asks just the one.
  var after = booked()
  credit_to(edit after, "bo")
  set_close(edit after, may_day)
  tx = saved_state.fake_tx("admin", Moment.epoch(), role: admin_role)
  expect not admin_corrects_dates(booked(), after, tx)
}
