// Rules on who is in a dispute, on the terms that it keeps, and on its record of each step.
part of rules

pub fn check_disputes(before: State, after: State, edit tx: Tx) {
  var kept = tx.keeps_rule("a dispute keeps its terms", terms_are_kept(before, after))
  proved require kept

  kept =
    tx.keeps_rule("a new claimant could claim the order", new_claimants_could_claim(before, after))
  proved require kept

  kept = tx.keeps_rule("nobody acts in someone else's name", in_own_name(before, after, tx))
  proved require kept

  kept = tx.keeps_rule("a dispute's times are true", times_are_true(before, after, tx))
  proved require kept

  kept = tx.keeps_rule("every claimant gets to answer", everyone_is_heard(before, after, tx))
  proved require kept

  kept = tx.keeps_rule("a dispute keeps its proposals", proposals_are_kept(before, after, tx))
  proved require kept
}

// A dispute starts from its order's credit, and proposes what the policy in force makes of the
// account's history. It's never removed, and keeps the terms that it began with.
fn terms_are_kept(before: State, after: State) -> Bool {
  after.disputes.all_changes(before.disputes, (_, earlier, changed) => {
    dispute = changed else return false
    was = earlier else {
      order = before.orders.get(dispute.order) else return false
      return dispute.original == order.credit
        and dispute.policy == before.policy
        and dispute.stages == before.policy.reconstruct(before.ownership, order)
        and dispute.current.split == split_by_stage(order.credit.total, dispute.stages)
    }

    was.order == dispute.order
      and was.original == dispute.original
      and was.policy == dispute.policy
      and was.stages == dispute.stages
  })
}

// Nobody becomes a claimant unless they could claim the order: they have a share, held its account
// at one of its stages or were admitted. Those who are claimants already aren't asked again.
fn new_claimants_could_claim(before: State, after: State) -> Bool {
  after.disputes.all_changes(before.disputes, (_, earlier, changed) => {
    dispute = changed else return true
    if earlier?.claimants == dispute.claimants { return true }
    order = before.orders.get(dispute.order) else return false
    dispute.claimants.all(person => {
      (earlier is some(was) and was.claimants.has(person))
        or order.credit.share(person) > 0
        or had_a_stage(before.ownership, order, person)
        or order.admitted.has(person)
    })
  })
}

// A new claim, proposal, acceptance, ruling or appeal is the signed-in user's own. An acceptance
// carries over only to the very proposal that it was given for.
fn in_own_name(before: State, after: State, tx: Tx) -> Bool {
  user = tx.user_id
  after.disputes.all_changes(before.disputes, (_, earlier, changed) => {
    dispute = changed else return true
    proposal = dispute.current
    was = earlier
      else return dispute.claimants.has(user)
        and proposal.by is none
        and proposal.accepted_by.is_empty()

    is_same = is_same_proposal(was.current, proposal)
    (is_same or proposal.by == user)
      and (dispute.claimants == was.claimants or dispute.claimants == was.claimants + [user])
      and (dispute.appellants == was.appellants or dispute.appellants == was.appellants + [user])
      and (dispute.ruled_by == was.ruled_by or dispute.ruled_by == was.ruled_by + [user])
      and proposal.accepted_by.all(
        person => person == user or (is_same and was.current.accepted_by.has(person))
      )
  })
}

// Each time in a dispute is that of the change which wrote it, and its history is only added to.
// So the days to negotiate and to appeal, which Dispute's claims count, are real days.
fn times_are_true(before: State, after: State, tx: Tx) -> Bool {
  after.disputes.all_changes(before.disputes, (_, earlier, changed) => {
    dispute = changed else return true
    was = earlier
      else return dispute.opened_at == tx.now
        and dispute.current.at == tx.now
        and dispute.decided_at is none
        and adds_events_at(tx.now, [], dispute.history)

    is_decided_now = was.status is :negotiating | :escalated | :ruled
      and dispute.status is :awaiting_finance | :settled
    dispute.opened_at == was.opened_at
      and (is_same_proposal(was.current, dispute.current) or dispute.current.at == tx.now)
      and dispute.decided_at == (if is_decided_now { some(tx.now) } else { was.decided_at })
      and adds_events_at(tx.now, was.history, dispute.history)
  })
}

// Before its deadline, nobody ends a negotiation until each other claimant has answered. An answer
// is an acceptance of some proposal, and whoever counters accepts their own.
fn everyone_is_heard(before: State, after: State, tx: Tx) -> Bool {
  after.disputes.all_changes(before.disputes, (_, earlier, changed) => {
    dispute = changed else return true
    if dispute.status is :negotiating { return true }
    was = earlier else return false
    was.status is not :negotiating
      or tx.now >= was.opened_at + 24h * was.policy.negotiation_days
      or dispute.claimants.all(person => {
        person == tx.user_id
          or was.current.accepted_by.has(person)
          or was.superseded.any(proposal => proposal.accepted_by.has(person))
      })
  })
}

// A proposal is replaced only by one of the user's own, and is then kept as it was. Answers and
// counters are counted from the proposals, so nobody's are made up or used by someone else.
fn proposals_are_kept(before: State, after: State, tx: Tx) -> Bool {
  after.disputes.all_changes(before.disputes, (_, earlier, changed) => {
    dispute = changed else return true
    was = earlier else return dispute.superseded.is_empty()
    (dispute.superseded == was.superseded + [was.current] and dispute.current.by == tx.user_id)
      or (dispute.superseded == was.superseded and is_same_proposal(was.current, dispute.current))
  })
}

fn adds_events_at(now: Moment, was: [Event], history: [Event]) -> Bool {
  was.size <= history.size
    and history[..was.size] == was
    and every at in was.size..history.size { history[at].at == now }
}
