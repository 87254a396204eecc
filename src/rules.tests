// The fixtures for the tests in rules/, which break each rule on purpose. The routes never do, so
// nothing else would notice if a rule were weakened or removed.
import error
import time { Date }
import server/saved_state
import ./commission { Plan, Tier }
import ./dispute { Dispute }
import ./money { Amount }
import ./order { Order, StageDates }
import ./payroll
import ./people { Person }
import ./quarter { Quarter }
import ./split { Split }

// Returns whether the rules let `user_id` make this edit to `before`.
fn is_allowed(
  before: State,
  user_id: Str,
  now: Moment = Moment.epoch(),
  make_edit: fn(edit State),
) -> Bool {
  role = if user_id == "admin" { admin_role } else { 0 }
  var after = copy before, tx = saved_state.fake_tx(user_id, now, role: role)
  make_edit(edit after)
  saved_state.run_rules(before, after, edit tx)
  tx.broken_rule is none
}

const new_year = Date { year: 2027, month: 1, day: 1 }
const may_day = Date { year: 2027, month: 5, day: 1 }
const first_quarter = Quarter { year: 2027, number: 1 }
const flat_plan = Plan { tiers: [Tier { from: 0, rate: 0.1 }] }
const all_to_bo = Map.of_pairs<Text, Amount>([("bo", 100)])

fn sample_order() -> Order {
  dates = StageDates { lead: new_year, proposal: new_year, close: new_year }
  Order { account: "acme", value: 100, dates, credit: Split.whole("ann", 100) }
}

// Fay is in finance, and the others are in sales.
fn staffed() -> State {
  var state = State {}
  for name in ["ann", "bo", "mia", "fay"] {
    role: people.Role = if name == "fay" { :finance } else { :sales }
    state.chart.enroll(name, Person { name, role, manager: none })
  }

  state
}

// Order 1 is credited to Ann, though Bo held the account.
fn booked() -> State {
  var state = staffed()
  state.plans.put(first_quarter, flat_plan)
  state.ownership.assign_account("acme", new_year, :owner("bo"))
  state.orders.insert("1", sample_order())
  state
}

// Bo has claimed order 1, in dispute "d".
fn disputed() -> State {
  var state = booked()
  state.disputes.insert("d", dispute_by_bo(state, sample_order().credit))
  state
}

// Ann and Bo are deadlocked, and have no manager. Mia is an arbiter.
fn deadlocked() -> State {
  var state = disputed()
  state.chart.enroll("mia", Person { name: "mia", role: :arbiter, manager: none })
  act(edit state, dispute => {
    dispute.counter("bo", all_to_bo, "It's mine.", Moment.epoch())
    dispute.escalate("ann", "It's mine.", Moment.epoch())
  })

  state
}

// Mia has ruled all of the order to Bo, as proposal 3.
fn ruled() -> State {
  var state = deadlocked()
  rule_as(edit state, "mia")
  state
}

fn dispute_by_bo(state: State, original: Split) -> Dispute {
  stages = state.policy.reconstruct(state.ownership, sample_order())
  Dispute.open("1", original, state.policy, stages, "bo", "It's mine.", Moment.epoch())
}

fn set_admitted(edit state: State, take admitted: List<Text>) {
  expect state.orders.update("1", order => { order.admitted = admitted })
}

fn set_close(edit state: State, close: Date, now: Moment = Moment.epoch()) {
  dates = StageDates { lead: close, proposal: close, close }
  expect state.orders.update("1", order => order.correct_dates(dates, now))
}

fn credit_to(edit state: State, person: Str) {
  state.orders.put("1", Order {
    ..sample_order(),
    credit: Split.whole(person, 100),
    settled_by: "d",
  })
}

// Takes a step in dispute "d", and saves it.
fn act(edit state: State, step: fn(edit Dispute) fails error.Error) {
  var dispute = state.disputes.get("d") else panic("the test opened it")
  step(edit dispute)
  _ = state.save_dispute("d", dispute, Moment.epoch())
}

// Has these people accept the policy's proposal, which gives everything to Bo.
fn accept_as(edit state: State, claimants: [Str]) {
  act(edit state, dispute => for person in claimants { dispute.accept(person, 1, Moment.epoch()) })
}

fn rule_as(edit state: State, judge: Str) {
  act(edit state, dispute => dispute.rule(judge, all_to_bo, "It's Bo's.", Moment.epoch()))
}

fn pay_as(edit state: State, by: Str, now: Moment = Moment.epoch()) {
  _ = payroll.save_payout(edit state, payroll.next_payout(state, first_quarter), by, now)
}
