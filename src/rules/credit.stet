// Rules on an order's shares, and on the settlement that moves them.
part of rules

pub fn check_credit(before: State, after: State, edit tx: Tx) {
  var kept = tx.keeps_rule("an order's shares add up to its value", fully_credited(before, after))
  proved require kept

  kept = tx.keeps_rule("credit moves only by a settlement", credit_follows_disputes(before, after))
  proved require kept

  kept = tx.keeps_rule("an outcome is paid, and stands", outcomes_stand(before, after))
  proved require kept

  kept = tx.keeps_rule("a settled dispute keeps its effects", effects_are_kept(before, after))
  proved require kept
}

// A Split's shares add up to its total. That starts as the order's value, and neither ever changes.
fn fully_credited(before: State, after: State) -> Bool {
  after.orders.all_changes(before.orders, (_, earlier, changed) => {
    order = changed else return false
    was = earlier else return order.credit.total == order.value
    order.value == was.value and order.credit.total == was.credit.total
  })
}

// Credit moves only as a dispute over that very credit is settled, and only to its outcome.
// Dispute's own claims say what it takes for one to be settled.
fn credit_follows_disputes(before: State, after: State) -> Bool {
  after.orders.all_changes(before.orders, (order_id, earlier, changed) => {
    (some(was), some(order)) = (earlier, changed) else return true
    if order.credit == was.credit { return true }
    order.settled_by is some(id)
      and before.disputes.get(id) is some(open)
      and open.is_open()
      and after.disputes.get(id) is some(dispute)
      and dispute.status is :settled
      and dispute.order == order_id
      and dispute.original == was.credit
      and dispute.current.split == order.credit
  })
}

// A dispute that has ended never changes, and one that's settled has moved the credit. So nobody
// can be left with an outcome that was never paid.
fn outcomes_stand(before: State, after: State) -> Bool {
  after.disputes.all_changes(before.disputes, (_, earlier, changed) => {
    if earlier is some(was) and was.status is :settled | :rejected { return false }
    dispute = changed else return true
    dispute.status is not :settled
      or after.orders.get(dispute.order)?.credit == dispute.current.split
  })
}

// Effects are saved just when their dispute settles, and never change.
fn effects_are_kept(before: State, after: State) -> Bool {
  are_saved = after.disputes.all_changes(before.disputes, (id, _, changed) => {
    changed?.status != :settled or after.settled_effects.has(id)
  })

  are_saved and after.settled_effects.all_changes(before.settled_effects, (id, earlier, _) => {
    earlier is none
      and before.disputes.get(id)?.status != :settled
      and after.disputes.get(id)?.status == :settled
  })
}
