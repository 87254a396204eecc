import /src/commission { Plan, Tier }
import /src/order { Order }
import /src/split { Split }

test "an order's shares add up to its value" {
  expect is_allowed(State {}, "admin", state => state.orders.insert("1", sample_order()))
  short = Order { ..sample_order(), credit: Split.whole("ann", 99.99) }
  expect not is_allowed(State {}, "admin", state => state.orders.insert("1", short))
  dearer = Order { ..sample_order(), value: 101 }
  expect not is_allowed(booked(), "admin", state => state.orders.put("1", dearer))
}

test "credit moves only as a dispute over it is settled" {
  var state = disputed()
  accept_as(edit state, ["ann"])
  expect is_allowed(state, "bo", after => accept_as(edit after, ["bo"]))
  expect not is_allowed(state, each("bo", "admin"), after => credit_to(edit after, "bo"))
  expect not is_allowed(state, "bo", after => {
    accept_as(edit after, ["bo"])
    credit_to(edit after, "mia")
  })
}

test "a settlement moves the credit, and can't be undone" {
  var open = disputed()
  accept_as(edit open, ["ann"])
  expect not is_allowed(open, "bo", after => {
    accept_as(edit after, ["bo"])
    after.orders.put("1", sample_order())
  })

  // Other rules would refuse this too, so it asks just the one.
  var settled = copy open
  accept_as(edit settled, ["bo"])
  var reopened = copy settled
  reopened.disputes.put("d", dispute_by_bo(booked(), sample_order().credit))
  expect not outcomes_stand(settled, reopened)
}

test "effects are saved just when their dispute settles, and never change" {
  var state = disputed()
  accept_as(edit state, ["ann"])
  expect not is_allowed(state, "bo", after => after.settled_effects.put("d", Map()))
  expect not is_allowed(state, "bo", after => {
    accept_as(edit after, ["bo"])
    after.settled_effects.remove("d")
  })

  accept_as(edit state, ["bo"])
  expect not is_allowed(state, "fay", after => after.settled_effects.put("d", Map()))
  expect not is_allowed(state, "fay", after => after.settled_effects.remove("d"))
}

test "a dispute that settled before effects were kept has them worked out afresh" {
  var state = disputed()
  accept_as(edit state, ["ann", "bo"])
  state.settled_effects.remove("d")
  state.plans.put(first_quarter, Plan { tiers: [Tier { from: 0, rate: 0.2 }] })
  dispute = state.disputes.get("d") else panic("the test opened it")
  expect state.current_effects("d", dispute).get("bo")?.total == 20
}
