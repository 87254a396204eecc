// The stored data, and the questions and changes that take more than one of its tables.
import error
import server/http
import server/saved_state { Tx }
import server/store
import ./commission { Plan, Sale }
import ./dispute { Dispute, DisputeIndexes, Reason }
import ./effect { Effect, effect_of }
import ./money { Money }
import ./order { Order, OrderIndexes }
import ./ownership { Ownership }
import ./payout { Line, LineIndexes, Payout }
import ./people { OrgChart }
import ./policy { Policy, default_policy, had_a_stage }
import ./quarter { Quarter }
import ./rules
import ./split { Split }

// The sign-in role of the admin, who keeps the books and is never in the org chart.
pub const admin_role = 1

pub type State {
  pub chart: OrgChart = OrgChart(),
  pub ownership: Ownership = Ownership(),
  pub policy: Policy = default_policy,
  pub orders: store.Table<Text, Order, store.InMemory, OrderIndexes> = store.Table(),
  pub disputes: store.Table<Text, Dispute, store.InMemory, DisputeIndexes> = store.Table(),
  pub settled_effects: store.Table<Text, Map<Text, Effect>> = store.Table(),  // by dispute
  pub plans: store.Table<Quarter, Plan> = store.Table(),  // by the first quarter that each covers
  pub closed_through: Quarter? = none,
  pub payouts: store.Table<Int, Payout> = store.Table(),  // numbered from 1

  // These are stored by person, and then by their payout's number.
  pub lines: store.Table<(Text, Int), Line, store.InMemory, LineIndexes> = store.Table(),

  // How many payouts had been made when each dispute ended, since their times can tie or go back.
  // One that ended before this was kept has no row, and came before them all.
  pub ended_after_payout: store.Table<Text, Int> = store.Table(),
}

pub State is store.Tables

pub const database = saved_state.Database<State>.new()

// For a route whose change goes through many orders. Without a time limit of its own, a change is
// stopped after a second of CPU time, and could then never be made.
pub const long_change = http.Options { time_limit: 30s }

pub fn State.is_closed(self, quarter: Quarter) -> Bool {
  claim result
    == (@closed_through is some(last)
      and 4 * quarter.year + quarter.number <= 4 * last.year + last.number)

  @closed_through is some(last) and quarter <= last
}

pub fn State.check_open(self, quarter: Quarter) {
  if @is_closed(quarter) {
    fail error.conflict("that quarter is closed", code: "quarter_closed")
  }
}

pub fn State.plan_for(self, quarter: Quarter) -> Plan? {
  @plans.all().through(quarter).reversed().limit(1).values().first()
}

// Returns a person's sales for a quarter, by day and then by order number.
pub fn State.sales(self, person: Str, quarter: Quarter) -> List<Sale> {
  rows = @orders
    .all_by(it => it.credited)
    .from((person, quarter.first_day()))
    .through((person, quarter.last_day()))
  rows.map(row => {
    order = row.value()
    Sale { order: row.key(), closed: order.dates.close, share: order.credit.share(person) }
  })
}

// Returns the quarters in which a person has a share, oldest first. It reads one order of each.
pub fn State.credited_quarters(self, person: Str) -> List<Quarter> {
  var quarters = List<Quarter>()
  var next = @orders.all_by(it => it.credited).under(person).limit(1).values()
  while next is [order] {
    quarters.push(order.quarter())
    end = (person, order.quarter().last_day())
    next = @orders.all_by(it => it.credited).under(person).after(end).limit(1).values()
  }

  quarters
}

// Saves an order whose dates were corrected. Only finance can change a closed quarter, so this
// fails if that takes a share into or out of one, or changes anyone's commission for one. The
// caller's change then saves nothing.
pub fn State.save_correction(edit self, id: Str, was: Order, order: Order) {
  if order.quarter() != was.quarter() and not order.credit.shares.is_empty() {
    @check_open(was.quarter())
    @check_open(order.quarter())
  }

  // Each sale's commission is rounded, so the same sales in another order may add up differently.
  commissions = @closed_commissions(order)
  @orders.put(id, order)
  if @closed_commissions(order) != commissions {
    fail error.conflict("that would change a closed quarter's commission", code: "quarter_closed")
  }
}

// If the order's quarter is closed, returns the commission for it of each person who has a share.
fn State.closed_commissions(self, order: Order) -> List<Money> {
  if not @is_closed(order.quarter()) { return [] }
  plan = @plan_for(order.quarter()) else panic("an order's quarter has a plan")
  order.credit.shares.map((person, _) => plan.commissions(@sales(person, order.quarter())).sum())
}

pub fn State.last_payout(self) -> Payout? { @payouts.get(@payouts.size()) }

// Returns a person's lines in all payouts, oldest first.
pub fn State.lines_of(self, person: Str) -> List<Line> { @lines.all().under(person).values() }

// Returns what this split does for each claimant, compared with the credit that the dispute began
// with. It uses their other sales as they are now, so it can change as orders are booked.
pub fn State.effects(self, dispute: Dispute, split: Split) -> Map<Text, Effect> {
  claim every person: Text { result.has(person) == dispute.claimants.has(person) }
  claim every person, effect in result { effect == @effect_on(person, dispute, split) }

  var effects = Map<Text, Effect>()
  for person in dispute.claimants { effects[person] = @effect_on(person, dispute, split) }
  effects
}

// A settled dispute's outcome has the effects of the moment when it settled, unless that was before
// they were kept.
pub fn State.current_effects(self, id: Str, dispute: Dispute) -> Map<Text, Effect> {
  @settled_effects.get(id) else @effects(dispute, dispute.current.split)
}

pub fn State.effect_on(self, person: Str, dispute: Dispute, split: Split) -> Effect {
  order = @disputed_order(dispute)
  plan = @plan_for(order.quarter()) else panic("an order's quarter has a plan")
  disputed = Sale {
    order: dispute.order,
    closed: order.dates.close,
    share: dispute.original.share(person),
  }

  effect_of(plan, @sales(person, order.quarter()), disputed, split.share(person))
}

// Returns those who could claim the order today, some perhaps twice.
pub fn State.interested_in(self, order: Order) -> List<Text> {
  claim every person: Text {
    result.has(person)
      == (order.credit.share(person) > 0
        or had_a_stage(@ownership, order, person)
        or order.admitted.has(person))
  }

  holders = @policy.reconstruct(@ownership, order).map(stage => stage.credited_to)
  order.credit.shares.keys() + holders + order.admitted
}

// Returns who may rule on the dispute now. It goes by today's org chart, history and dates, so a
// dispute doesn't stay with a manager who has moved or left, or turns out to have a part in it.
pub fn State.judges(self, dispute: Dispute) -> List<Text> {
  if dispute.status is not :escalated { return [] }
  @chart.judges(dispute.claimants, dispute.ruled_by, @interested_in(@disputed_order(dispute)))
}

// Returns the disputes whose ruling is past its time to appeal, and hasn't yet taken effect.
pub fn State.lapsed_rulings(self, now: Moment) -> List<Text> {
  due = @disputes.all_by(it => it.deadline.index).through(now).keys()
  due.filter(id => @disputes.get(id) is some(dispute) and dispute.has_lapsed(now))
}

pub fn State.has_final_ruling(self, person: Str, order: Str) -> Bool {
  // Any of the order's disputes counts, but not one that was agreed, or that finance rejected.
  claim result == any id: Text {
    @disputes.row(id) is some(past)
      and past.order == order
      and past.status is :settled
      and past.current.source is :ruling
      and past.claimants.has(person)
  }

  ids = @disputes.all_with_key(it => it.order, order).keys()
  ids.any(id => @disputes.get(id) is some(past) and past.binds(person))
}

// Refuses the ruling that was just made in this dispute, if it gives more than the dispute began
// with to someone who has had a final one.
pub fn State.check_ruling(self, dispute: Dispute) {
  claim succeeds == every person in dispute.claimants {
    dispute.current.split.share(person) <= dispute.original.share(person)
      or not @has_final_ruling(person, dispute.order)
  }

  for person in dispute.claimants {
    gains = dispute.current.split.share(person) > dispute.original.share(person)
    if gains and @has_final_ruling(person, dispute.order) {
      fail error.conflict(
        "someone who has had a final ruling on this order can't be given more",
        code: "already_ruled",
      )
    }
  }
}

// Returns a dispute over the order, on today's policy and history. It doesn't save it.
pub fn State.new_dispute(
  self,
  id: Str,
  order: Order,
  by: Str,
  reason: Reason,
  now: Moment,
) -> Dispute {
  claim if succeeds {
    every person in result.claimants {
      person == by or order.credit.share(person) > 0 or had_a_stage(@ownership, order, person)
    }
  }

  stages = @policy.reconstruct(@ownership, order)
  Dispute.open(id, order.credit, @policy, stages, by, reason, now)
}

pub fn State.disputed_order(self, dispute: Dispute) -> Order {
  @orders.get(dispute.order) else panic("orders are never removed")
}

// Saves a dispute that was open, along with whatever follows from its latest step, and returns it.
// This is the only place where credit moves.
pub fn State.save_dispute(edit self, id: Str, take dispute: Dispute, now: Moment) -> Dispute {
  var order = @disputed_order(dispute)
  if order.credit != dispute.original {
    panic("an order has one open dispute at a time, so its credit hasn't moved")
  }

  dispute.advance(@is_closed(order.quarter()), now)
  if dispute.status is :settled {
    @settled_effects.insert(id, @effects(dispute, dispute.current.split))
    order.credit = dispute.current.split
    order.settled_by = id
    @orders.put(dispute.order, order)
  }

  if not dispute.is_open() { @ended_after_payout.insert(id, @payouts.size()) }
  @disputes.put(id, dispute)
  dispute
}

pub State is saved_state.Stored {
  keeps_members = true

  // This runs after every change, whichever route or job made it. If a rule is broken, nothing is
  // saved. rules/ has each subject's rules, with their tests beside them.
  fn rules(before: State, after: State, edit tx: Tx) {
    // A new table won't compile until it's listed here. Give it a rule too.
    State {
      chart: _,
      ownership: _,
      policy: _,
      orders: _,
      disputes: _,
      settled_effects: _,
      plans: _,
      closed_through: _,
      payouts: _,
      lines: _,
      ended_after_payout: _,
    } = after

    rules.check_books(before, after, edit tx)
    rules.check_credit(before, after, edit tx)
    rules.check_disputes(before, after, edit tx)
    rules.check_rulings(before, after, edit tx)
    rules.check_quarters(before, after, edit tx)
    rules.check_payouts(before, after, edit tx)
  }
}
