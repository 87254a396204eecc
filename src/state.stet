// The stored data, and the rules that every change to it has to pass.
import error
import server/saved_state { Tx }
import server/store
import ./commission { Plan, Sale }
import ./dispute { Dispute, DisputeIndexes, Proposal }
import ./effect { Effect, effect_of }
import ./order { Order, OrderIndexes }
import ./ownership { Ownership }
import ./people { OrgChart }
import ./policy { Policy, default_policy }
import ./quarter { Quarter }
import ./split { Split }

// The sign-in role of the admin, who keeps the books and is never in the org chart.
pub const admin_role = 1

pub type State {
  pub chart: OrgChart = OrgChart(),
  pub ownership: Ownership = Ownership(),
  pub policy: Policy = default_policy,
  pub orders: store.Table<Text, Order, store.InMemory, OrderIndexes> = store.Table(),
  pub disputes: store.Table<Text, Dispute, store.InMemory, DisputeIndexes> = store.Table(),
  pub plans: store.Table<Quarter, Plan> = store.Table(),  // by the first quarter that each covers
  pub closed_through: Quarter? = none,
}

pub State is store.Tables

pub const database = saved_state.Database<State>.new()

pub fn State.is_closed(self, quarter: Quarter) -> Bool {
  @closed_through is some(last) and quarter <= last
}

pub fn State.check_open(self, quarter: Quarter) {
  if @is_closed(quarter) {
    fail error.conflict("that quarter is closed", code: "quarter_closed")
  }
}

pub fn State.plan_for(self, quarter: Quarter) -> Plan? {
  @plans.all().through(quarter).reversed().limit(1).values().first()
}

// Returns a person's sales for a quarter, by day and then by order number.
pub fn State.sales(self, person: Str, quarter: Quarter) -> List<Sale> {
  rows = @orders
    .all_by(it => it.credited)
    .from((person, quarter.first_day()))
    .through((person, quarter.last_day()))
  rows.map(row => {
    order = row.value()
    Sale { order: row.key(), closed: order.dates.close, share: order.credit.share(person) }
  })
}

// Returns what this split does for each claimant, compared with the credit that the dispute began
// with. It uses their other sales as they are now, so it can change as orders are booked.
pub fn State.effects(self, dispute: Dispute, split: Split) -> Map<Text, Effect> {
  order = @disputed_order(dispute)
  plan = @plan_for(order.quarter()) else panic("an order's quarter has a plan")
  Map.of(dispute.claimants, person => {
    disputed = Sale {
      order: dispute.order,
      closed: order.dates.close,
      share: dispute.original.share(person),
    }

    (person, effect_of(plan, @sales(person, order.quarter()), disputed, split.share(person)))
  })
}

// Returns who may rule on the dispute now. It goes by today's org chart, so a dispute doesn't stay
// with a manager who has moved or left.
pub fn State.judges(self, dispute: Dispute) -> List<Text> {
  if dispute.status is :escalated { @chart.judges(dispute.claimants, dispute.ruled_by) } else { [] }
}

fn State.disputed_order(self, dispute: Dispute) -> Order {
  @orders.get(dispute.order) else panic("orders are never removed")
}

// Saves a dispute that was open, along with whatever follows from its latest step, and returns it.
// This is the only place where credit moves.
pub fn State.save_dispute(edit self, id: Str, take dispute: Dispute, now: Moment) -> Dispute {
  var order = @disputed_order(dispute)
  dispute.advance(@is_closed(order.quarter()), now)
  if dispute.status is :settled {
    order.credit = dispute.current.split
    order.settled_by = id
    @orders.put(dispute.order, order)
  }

  @disputes.put(id, dispute)
  dispute
}

pub State is saved_state.Stored {
  keeps_members = true

  // This runs after every change, whichever route or job made it. If a rule is broken, nothing is
  // saved. Each rule has a test in state.tests.
  fn rules(before: State, after: State, edit tx: Tx) {
    // A new table won't compile until it's listed here.
    State { chart, ownership, policy, orders, disputes, plans, closed_through } = after
    is_admin = tx.role >= admin_role
    is_finance = before.chart.people.get(tx.user_id)?.role == :finance

    admin_keeps_chart = chart.people.all_changes(before.chart.people, (id, _, person) => {
      is_admin and id != tx.user_id and person is not none
    })

    tx.guard_rule("only the admin changes the org chart, and never joins it", admin_keeps_chart)

    admin_keeps_history = ownership.accounts.all_changes(
      before.ownership.accounts,
      (_, _, _) => is_admin,
    ) and ownership.territories.all_changes(before.ownership.territories, (_, _, _) => is_admin)
    tx.guard_rule("only the admin writes ownership history", admin_keeps_history)
    tx.guard_rule("only the admin sets the policy", is_admin or policy == before.policy)

    // A Split's shares add up to its total, so this ties them to the order's value.
    fully_credited = orders.all_changes(before.orders, (_, _, changed) => {
      changed is some(order) and order.credit.total == order.value
    })

    tx.guard_rule("an order's shares add up to its value", fully_credited)

    facts_are_fixed = orders.all_changes(before.orders, (_, earlier, changed) => {
      booked = earlier else return is_admin
      changed is some(order)
        and order.account == booked.account
        and order.value == booked.value
        and order.dates == booked.dates
    })

    tx.guard_rule("only the admin books an order, and its facts never change", facts_are_fixed)

    finance_sets_plans =
      plans.all_changes(before.plans, (_, _, plan) => is_finance and plan is not none)
    tx.guard_rule("only finance sets a plan, and none is removed", finance_sets_plans)

    record_is_kept = disputes.all_changes(before.disputes, (_, earlier, changed) => {
      dispute = changed else return false
      was = earlier else return before.orders.get(dispute.order)?.credit == dispute.original
      was.order == dispute.order
        and was.original == dispute.original
        and was.policy == dispute.policy
    })

    tx.guard_rule("a dispute starts from its order's credit, and keeps its terms", record_is_kept)

    // Dispute's own claims say what it takes for one to be settled.
    credit_follows_disputes = orders.all_changes(before.orders, (order_id, earlier, changed) => {
      (some(was), some(order)) = (earlier, changed) else return true
      if order.credit == was.credit { return true }
      order.settled_by is some(id)
        and before.disputes.get(id) is some(open)
        and open.is_open()
        and disputes.get(id) is some(dispute)
        and dispute.status is :settled
        and dispute.order == order_id
        and dispute.original == was.credit
        and dispute.current.split == order.credit
    })

    tx.guard_rule("credit moves only as a dispute over it is settled", credit_follows_disputes)

    in_own_name = disputes.all_changes(before.disputes, (_, earlier, changed) => {
      dispute = changed else return true
      is_own_doing(tx.user_id, earlier, dispute)
    })

    tx.guard_rule("nobody acts on a dispute in someone else's name", in_own_name)

    judges_rule = disputes.all_changes(before.disputes, (_, earlier, changed) => {
      (some(was), some(dispute)) = (earlier, changed) else return true
      is_new_ruling =
        dispute.current.source is :ruling and dispute.current_number() != was.current_number()
      not is_new_ruling or before.judges(was).has(tx.user_id)
    })

    tx.guard_rule("only a dispute's judge rules on it", judges_rule)

    finance_approves = orders.all_changes(before.orders, (_, earlier, changed) => {
      order = changed else return true
      if not before.is_closed(order.quarter()) or earlier?.credit == order.credit { return true }
      is_finance
        and order.settled_by is some(id)
        and before.disputes.get(id) is some(dispute)
        and dispute.status is :awaiting_finance
        and not dispute.claimants.has(tx.user_id)
    })

    tx.guard_rule("credit in a closed quarter moves only with finance's approval", finance_approves)

    stays_closed = (is_finance or closed_through == before.closed_through)
      and not (before.closed_through is some(last) and not after.is_closed(last))
      and plans.all_changes(before.plans, (quarter, _, _) => not before.is_closed(quarter))
    tx.guard_rule("finance closes a quarter for good, along with its plan", stays_closed)
  }
}

// Returns whether all that's new in a dispute was put down to this user. An acceptance carries over
// only to the very proposal that it was given for.
fn is_own_doing(user: Str, earlier: Dispute?, dispute: Dispute) -> Bool {
  proposal = dispute.current
  was = earlier else return proposal.by is none and proposal.accepted_by.is_empty()
  is_same_proposal = Proposal { ..proposal, accepted_by: was.current.accepted_by } == was.current
  (is_same_proposal or proposal.by == user)
    and (dispute.appellants == was.appellants or dispute.appellants == was.appellants + [user])
    and proposal.accepted_by.all(
      person => person == user or (is_same_proposal and was.current.accepted_by.has(person))
    )
}
