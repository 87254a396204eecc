// Rules on who may rule, on appeals, and on what a final ruling bars.
part of rules

pub fn check_rulings(before: State, after: State, edit tx: Tx) {
  var kept = tx.keeps_rule("only a dispute's judge rules on it", judges_rule(before, after, tx))
  proved require kept

  kept = tx.keeps_rule(
    "nobody rules on an order that they could claim",
    judges_could_not_claim(before, after, tx),
  )
  proved require kept

  kept = tx.keeps_rule("an appeal is heard", appeals_are_heard(before, after))
  proved require kept

  kept = tx.keeps_rule(
    "days to appeal begin again only once they've run out",
    appeal_days_are_true(before, after, tx),
  )
  proved require kept

  kept = tx.keeps_rule("a final ruling bars a new dispute", rulings_are_final(before, after, tx))
  proved require kept

  kept = tx.keeps_rule("no ruling undoes a final one", rulings_are_not_undone(before, after))
  proved require kept
}

// A ruling comes from one of the dispute's judges, and is recorded so that an appeal passes over
// them. Who that is depends on the org chart, on earlier rulings and on who could claim the order,
// as the claims on `OrgChart.judges` say.
fn judges_rule(before: State, after: State, tx: Tx) -> Bool {
  after.disputes.all_changes(before.disputes, (_, earlier, changed) => {
    dispute = changed else return true
    was = earlier else return dispute.current.source is not :ruling
    if not has_new_ruling(was, dispute) { return true }
    if was.status is not :escalated { return false }
    order = before.orders.get(was.order) else return false
    could_claim = before.who_could_claim(order)
    involved = Involved { claimants: was.claimants, earlier_judges: was.ruled_by, could_claim }
    before.chart.judges(involved).has(tx.user_id) and dispute.ruled_by.has(tx.user_id)
  })
}

// Nobody rules on an order that they could claim. An earlier ruling isn't checked again.
fn judges_could_not_claim(before: State, after: State, tx: Tx) -> Bool {
  after.disputes.all_changes(before.disputes, (_, earlier, changed) => {
    (some(was), some(dispute)) = (earlier, changed) else return true
    if not has_new_ruling(was, dispute) { return true }
    before.orders.get(dispute.order) is some(order)
      and order.credit.share(tx.user_id) == 0
      and not had_a_stage(before.ownership, order, tx.user_id)
      and not order.admitted.has(tx.user_id)
  })
}

// An appeal escalates the dispute, and only a new ruling moves it on from there. So a ruling that
// was appealed never takes effect.
fn appeals_are_heard(before: State, after: State) -> Bool {
  after.disputes.all_changes(before.disputes, (_, earlier, changed) => {
    (some(was), some(dispute)) = (earlier, changed) else return true
    if dispute.status is :escalated { return true }
    dispute.appellants == was.appellants
      and (was.status is not :escalated or has_new_ruling(was, dispute))
  })
}

// A ruling's days to appeal count from when it was made. They begin again only once they've run
// out, from the true time, and never at a user's request.
fn appeal_days_are_true(before: State, after: State, tx: Tx) -> Bool {
  after.disputes.all_changes(before.disputes, (_, earlier, changed) => {
    dispute = changed else return true
    was = earlier else return dispute.appeal_restarted_at is none
    if has_new_ruling(was, dispute) { return dispute.appeal_restarted_at is none }
    dispute.appeal_restarted_at == was.appeal_restarted_at
      or (tx.user_id == ""
        and was.status is :ruled
        and tx.now >= (was.appeal_restarted_at else was.current.at) + 24h * was.policy.appeal_days
        and dispute.appeal_restarted_at == tx.now)
  })
}

// Nobody opens a dispute over an order on which they've had a final ruling, however long ago.
fn rulings_are_final(before: State, after: State, tx: Tx) -> Bool {
  after.disputes.all_changes(before.disputes, (_, earlier, changed) => {
    (none, some(opened)) = (earlier, changed) else return true
    not is_bound(before, tx.user_id, opened.order)
  })
}

// Nor does a new ruling give them more than its dispute began with. By Dispute's claims, any other
// outcome takes the agreement of every claimant.
fn rulings_are_not_undone(before: State, after: State) -> Bool {
  after.disputes.all_changes(before.disputes, (_, earlier, changed) => {
    (some(was), some(dispute)) = (earlier, changed) else return true
    not has_new_ruling(was, dispute) or dispute.claimants.all(person => {
      dispute.current.split.share(person) <= dispute.original.share(person)
        or not is_bound(before, person, dispute.order)
    })
  })
}

// This doesn't call `binds`, or a slip there would change the rules along with the routes.
fn is_bound(state: State, person: Str, order: Str) -> Bool {
  state.disputes.all_with_key(it => it.order, order).keys().any(id => {
    state.disputes.get(id) is some(past)
      and past.status is :settled
      and past.current.source is :ruling
      and past.claimants.has(person)
  })
}

// A ruling that's edited in place counts as a new one.
fn has_new_ruling(was: Dispute, dispute: Dispute) -> Bool {
  dispute.current.source is :ruling
    and (dispute.current_number() != was.current_number()
      or not is_same_proposal(was.current, dispute.current))
}
