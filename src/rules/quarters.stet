// Rules on plans and closed quarters, and on finance's own pay.
part of rules

pub fn check_quarters(before: State, after: State, edit tx: Tx) {
  var kept = tx.keeps_rule(
    "finance sets pay, and a closing is for good",
    finance_sets_pay(before, after, tx),
  )
  proved require kept

  kept =
    tx.keeps_rule("a closed quarter needs finance's approval", finance_approves(before, after, tx))
  proved require kept

  kept = tx.keeps_rule(
    "no share enters or leaves a closed quarter",
    closed_quarters_keep_orders(before, after),
  )
  proved require kept

  kept = tx.keeps_rule(
    "nobody sets, closes or pays their own commission",
    nobody_pays_themselves(before, after, tx),
  )
  proved require kept
}

// Only finance sets plans and closes quarters. The quarter that today is in can't be closed, and
// nor can a later one. A closed quarter stays closed, and keeps its plan.
fn finance_sets_pay(before: State, after: State, tx: Tx) -> Bool {
  sets_plans = after.plans.all_changes(before.plans, (quarter, _, plan) => {
    is_finance(before, tx) and plan is not none and not before.is_closed(quarter)
  })

  reopens = before.closed_through is some(last) and not after.is_closed(last)
  may_close = is_finance(before, tx) and not after.is_closed(Quarter.containing(time.date(tx.now)))
  sets_plans and not reopens and (may_close or after.closed_through == before.closed_through)
}

// No credit is added or moved in a closed quarter, except by someone in finance who is approving a
// dispute that they have no claim in.
fn finance_approves(before: State, after: State, tx: Tx) -> Bool {
  after.orders.all_changes(before.orders, (_, earlier, changed) => {
    order = changed else return true
    if not before.is_closed(order.quarter()) or earlier?.credit == order.credit { return true }
    is_finance(before, tx)
      and order.settled_by is some(id)
      and before.disputes.get(id) is some(dispute)
      and dispute.status is :awaiting_finance
      and not dispute.claimants.has(tx.user_id)
  })
}

// Nor does a new closing day take a share into or out of a closed quarter.
fn closed_quarters_keep_orders(before: State, after: State) -> Bool {
  after.orders.all_changes(before.orders, (_, earlier, changed) => {
    (some(was), some(order)) = (earlier, changed) else return true
    order.quarter() == was.quarter()
      or was.credit.shares.is_empty()
      or not (before.is_closed(was.quarter()) or before.is_closed(order.quarter()))
  })
}

// Nobody sets a plan that could reach a quarter in which they have a share, closes such a quarter,
// or saves a line of their own in a payout.
fn nobody_pays_themselves(before: State, after: State, tx: Tx) -> Bool {
  user = tx.user_id
  plans_for_others = after.plans.all_changes(before.plans, (from, _, _) => {
    before.credited_quarters(user).all(quarter => quarter < from)
  })

  closes_for_others = after.closed_through == before.closed_through
    or before.credited_quarters(user)
      .all(quarter => after.is_closed(quarter) == before.is_closed(quarter))
  pays_others = after.lines.all_changes(before.lines, (key, _, _) => key.0 != user)
  plans_for_others and closes_for_others and pays_others
}
