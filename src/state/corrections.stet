// Saving a correction of an order's dates.
part of state

// Saves an order whose dates were corrected. Only finance can change a closed quarter, so this
// fails if that takes a share into or out of one, or changes anyone's commission for one. The
// caller's change then saves nothing.
pub fn State.save_correction(edit self, id: Str, was: Order, order: Order) {
  if order.quarter() != was.quarter() and not order.credit.shares.is_empty() {
    @check_open(was.quarter())
    @check_open(order.quarter())
  }

  // Each sale's commission is rounded, so the same sales in another order may add up differently.
  commissions = @closed_commissions(order)
  @orders.put(id, order)
  if @closed_commissions(order) != commissions {
    fail error.conflict("that would change a closed quarter's commission", code: "quarter_closed")
  }
}

// If the order's quarter is closed, returns the commission for it of each person who has a share.
fn State.closed_commissions(self, order: Order) -> List<Money> {
  if not @is_closed(order.quarter()) { return [] }
  order.credit.shares.map((person, _) => @ledger(person, order.quarter()).commission())
}
