import /src/money { Amount }
import /src/split { Split }

// A ruling has given Bo all of the order. Ann and Fay are admitted to it.
fn finally_ruled() -> State {
  var state = ruled()
  act(
    edit state,
    dispute => for person in ["ann", "bo"] { dispute.accept(person, 3, Moment.epoch()) },
  )
  set_admitted(edit state, ["ann", "fay"])
  state
}

fn later_dispute(state: State, by: Str) -> Dispute {
  stages = state.policy.reconstruct(state.ownership, sample_order())
  Dispute.open("1", Split.whole("bo", 100), state.policy, stages, by, "Mine.", Moment.epoch())
}

// Fay has opened dispute "e" after the final ruling, Ann has joined it, and it's deadlocked.
fn deadlocked_again() -> State {
  var state = finally_ruled(), again = later_dispute(state, "fay")
  again.join("ann", "Mine.", Moment.epoch())
  for person in ["ann", "bo"] {
    again.counter(person, all_to_bo, "It's Bo's.", Moment.epoch())
  }

  again.escalate("fay", "It's mine.", Moment.epoch())
  state.disputes.insert("e", again)
  state
}

fn award_a_cent(edit state: State, gainer: Str) {
  var dispute = state.disputes.get("e") else panic("the test opened it")
  shares = Map.of_pairs<Text, Amount>([("bo", 99.99), (gainer, 0.01)])
  dispute.rule("mia", shares, "A cent.", Moment.epoch())
  state.disputes.put("e", dispute)
}

test "only a dispute's judge rules on it" {
  expect is_allowed(deadlocked(), "mia", state => rule_as(edit state, "mia"))
  expect not is_allowed(deadlocked(), "fay", state => rule_as(edit state, "fay"))
  expect not is_allowed(deadlocked(), "mia", state => rule_as(edit state, "fay"))
}

test "nobody swaps a ruling for one of their own" {
  var forged = deadlocked()
  rule_as(edit forged, "fay")
  swapped = forged.disputes.get("d") else panic("the test opened it")

  // Other rules would refuse this too, so it asks just the one.
  before = ruled()
  var after = copy before
  after.disputes.put("d", swapped)
  expect not judges_rule(before, after, saved_state.fake_tx("fay", Moment.epoch()))
}

test "nobody rules on an order that they could claim" {
  var state = deadlocked()
  (admitted, holder) = (each("mia", "fay"), each("mia", "fay"))
  set_admitted(edit state, [admitted])
  state.ownership.assign_account("acme", new_year, :owner(holder))

  // Another rule may refuse this too, so it asks just the one.
  var after = copy state
  rule_as(edit after, "mia")
  expect judges_could_not_claim(state, after, saved_state.fake_tx("mia", Moment.epoch()))
    == (admitted != "mia" and holder != "mia")
}

test "an appeal stands until there's a new ruling" {
  var appealed = ruled()
  act(edit appealed, dispute => dispute.appeal("ann", 3, "It's mine.", Moment.epoch()))
  expect appeals_are_heard(ruled(), appealed)

  // Other rules would refuse this too, so it asks just the one.
  var dropped = copy appealed
  dropped.disputes.put("d", ruled().disputes.get("d") else panic("the test opened it"))
  expect not appeals_are_heard(appealed, dropped)
}

test "days to appeal begin again only once they've run out, at the true time and for no user" {
  deadline = Moment.epoch() + 24h * 7
  (user, now, restarted) =
    (each("", "bo", "admin"), deadline - each(0ms, 1ms), deadline + each(0ms, 1ms))
  expect (user == "" and now == restarted) == is_allowed(ruled(), user, now, state => {
    act(edit state, dispute => dispute.restart_appeal_days(restarted))
  })
}

test "only someone who wasn't heard can open a dispute after a final ruling" {
  state = finally_ruled()
  user = each("ann", "fay")
  again = later_dispute(state, user)
  expect is_allowed(state, user, after => after.disputes.insert("e", again)) == (user == "fay")
}

test "only someone who wasn't heard can gain by a ruling after a final one" {
  gainer = each("ann", "fay")
  expect (gainer == "fay")
    == is_allowed(deadlocked_again(), "mia", state => award_a_cent(edit state, gainer))
}

// Saved data can be older than a rule, so these start from rows that no route would save today.
test "a saved ruling that gives a bound claimant more is kept, and takes effect" {
  var state = deadlocked_again()
  award_a_cent(edit state, "ann")
  deadline = Moment.epoch() + 24h * 7
  expect is_allowed(state, "", deadline, after => {
    dispute = after.disputes.get("e") else panic("the test opened it")
    expect after.save_dispute("e", dispute, deadline).status is :settled
  })
}
