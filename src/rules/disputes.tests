import /src/policy { Weights, default_policy }
import /src/split { Split }

// Has Mia join the dispute, or open it if there's none.
fn claim_as_mia(edit state: State) {
  if state.disputes.has("d") {
    return act(edit state, dispute => dispute.join("mia", "Mine.", Moment.epoch()))
  }

  stages = state.policy.reconstruct(state.ownership, sample_order())
  opened =
    Dispute.open("1", sample_order().credit, default_policy, stages, "mia", "Mine.", Moment.epoch())
  state.disputes.insert("d", opened)
}

test "a dispute starts from its order's credit, and keeps its terms" {
  fair = dispute_by_bo(booked(), sample_order().credit)
  without_ann = dispute_by_bo(booked(), Split.whole("mia", 100))
  expect is_allowed(booked(), "bo", state => state.disputes.insert("d", fair))
  expect not is_allowed(booked(), "bo", state => state.disputes.insert("d", without_ann))
  expect not is_allowed(disputed(), "bo", state => state.disputes.put("d", without_ann))
  expect not is_allowed(disputed(), "bo", state => state.disputes.remove("d"))
}

test "a dispute starts from the policy in force" {
  var state = booked()
  state.policy.weights = Weights { lead: 10, proposal: 20, close: 70 }
  (terms, weighing) = (each(state.policy, default_policy), each(state.policy, default_policy))
  stages = weighing.reconstruct(state.ownership, sample_order())
  dispute = Dispute.open("1", sample_order().credit, terms, stages, "bo", "Mine.", Moment.epoch())
  expect is_allowed(state, "bo", after => after.disputes.insert("d", dispute))
    == (terms == state.policy and weighing == state.policy)
}

test "nobody becomes a claimant unless they could claim the order" {
  var state = each(booked(), disputed())
  (admitted, holder) = (each("mia", "fay"), each("mia", "bo"))
  set_admitted(edit state, [admitted])
  state.ownership.assign_account("acme", new_year, :owner(holder))
  expect is_allowed(state, "mia", after => claim_as_mia(edit after))
    == (admitted == "mia" or holder == "mia")
}

test "a saved claimant who couldn't claim today can still counter, and others can join them" {
  var state = disputed()
  act(edit state, dispute => dispute.join("fay", "Mine.", Moment.epoch()))
  expect is_allowed(state, "fay", after => {
    act(edit after, dispute => dispute.counter("fay", all_to_bo, "It's Bo's.", Moment.epoch()))
  })

  set_admitted(edit state, ["mia"])
  expect is_allowed(state, "mia", after => claim_as_mia(edit after))
}

test "nobody claims in someone else's name" {
  var state = each(booked(), disputed())
  set_admitted(edit state, ["mia", "fay"])
  user = each("mia", "fay")
  expect (user == "mia") == is_allowed(state, user, after => claim_as_mia(edit after))
}

test "nobody accepts in someone else's name" {
  expect is_allowed(disputed(), "ann", state => accept_as(edit state, ["ann"]))
  expect not is_allowed(disputed(), "bo", state => accept_as(edit state, ["ann", "bo"]))
}

test "nobody spends someone else's appeal" {
  user = each("ann", "bo")
  expect (user == "ann") == is_allowed(ruled(), user, state => {
    act(edit state, dispute => dispute.appeal("ann", 3, "It's mine.", Moment.epoch()))
  })
}

test "every step in a dispute has the time of its change" {
  now = Moment.epoch() + each(0ms, 1ms, -1ms)
  is_true = now == Moment.epoch()
  stages = booked().policy.reconstruct(booked().ownership, sample_order())
  opened = Dispute.open("1", sample_order().credit, booked().policy, stages, "bo", "Mine.", now)
  expect is_true == is_allowed(booked(), "bo", state => state.disputes.insert("d", opened))
  expect is_true == is_allowed(disputed(), "bo", state => {
    act(edit state, dispute => dispute.accept("bo", 1, now))
  })

  expect is_true == is_allowed(deadlocked(), "mia", state => {
    act(edit state, dispute => dispute.rule("mia", all_to_bo, "It's Bo's.", now))
  })

  expect is_true == is_allowed(ruled(), "ann", state => {
    act(edit state, dispute => dispute.appeal("ann", 3, "It's mine.", now))
  })
}

test "a deadline can't be passed early by making up the time" {
  before = each(disputed(), ruled())
  expect not is_allowed(before, "", state => {
    act(edit state, dispute => dispute.advance(false, Moment.epoch() + 24h * 14))
  })
}

test "nobody ends a negotiation that someone else hasn't answered, before its deadline" {
  var state = disputed()
  act(edit state, dispute => dispute.counter("bo", all_to_bo, "It's mine.", Moment.epoch()))
  user = each("ann", "bo")
  expect (user == "ann") == is_allowed(state, user, after => {
    act(edit after, dispute => dispute.escalate("ann", "It's mine.", Moment.epoch()))
  })

  deadline = Moment.epoch() + 24h * 14
  expect is_allowed(state, "", deadline, after => {
    act(edit after, dispute => dispute.advance(false, deadline))
  })
}

test "nobody slips in a counter of someone else's behind their own" {
  var after = disputed()
  act(edit after, dispute => dispute.counter("ann", all_to_bo, "It's Bo's.", Moment.epoch()))
  for user in ["ann", "bo"] {
    tx = saved_state.fake_tx(user, Moment.epoch())
    expect proposals_are_kept(disputed(), after, tx) == (user == "ann")
  }

  act(edit after, dispute => dispute.counter("bo", all_to_bo, "It's mine.", Moment.epoch()))
  expect not is_allowed(disputed(), "bo", state => {
    state.disputes.put("d", after.disputes.get("d") else panic("the test opened it"))
  })
}
