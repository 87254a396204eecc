// What a split would do to each claimant's commission, and the saving of a step that may settle it.
part of state

// Returns what this split does for each claimant, compared with the credit that the dispute began
// with. It uses their other sales as they are now, so it can change as orders are booked.
pub fn State.effects(self, dispute: Dispute, split: Split) -> Map<Text, Effect> {
  claim every person: Text { result.has(person) == dispute.claimants.has(person) }
  claim every person, effect in result { effect == @effect_on(person, dispute, split) }

  var effects = Map<Text, Effect>()
  for person in dispute.claimants { effects[person] = @effect_on(person, dispute, split) }
  effects
}

// A settled dispute's outcome has the effects of the moment when it settled, unless that was before
// they were kept.
pub fn State.current_effects(self, id: Str, dispute: Dispute) -> Map<Text, Effect> {
  @settled_effects.get(id) else @effects(dispute, dispute.current.split)
}

pub fn State.effect_on(self, person: Str, dispute: Dispute, split: Split) -> Effect {
  order = @disputed_order(dispute)
  ledger = @ledger(person, order.quarter())
  disputed = Sale {
    order: dispute.order,
    closed: order.dates.close,
    share: dispute.original.share(person),
  }

  effect_of(ledger.plan, ledger.sales, disputed, split.share(person))
}

// Saves a dispute that was open, along with whatever follows from its latest step, and returns it.
// This is the only place where credit moves.
pub fn State.save_dispute(edit self, id: Str, take dispute: Dispute, now: Moment) -> Dispute {
  var order = @disputed_order(dispute)
  if order.credit != dispute.original {
    panic("an order has one open dispute at a time, so its credit hasn't moved")
  }

  dispute.advance(@is_closed(order.quarter()), now)
  if dispute.status is :settled {
    @settled_effects.insert(id, @effects(dispute, dispute.current.split))
    order.credit = dispute.current.split
    order.settled_by = id
    @orders.put(dispute.order, order)
  }

  if not dispute.is_open() { @ended_after_payout.insert(id, @payouts.size()) }
  @disputes.put(id, dispute)
  dispute
}
