// Proves that the effects which a proposal shows are what settling it does. Nothing calls this.
import ./commission { Sale, is_in_order }
import ./dispute { Dispute }
import ./effect { effect_of, has_share, is_reshared }
import ./quarter { Quarter }
import ./state { State }

// Whether these are just the person's shares of the quarter's orders, in order. That's what
// `State.sales` has to return, but a proof can't follow a range of an index that gives a row
// several keys. So it's a condition below, and effect.tests compares the index with a plain search.
spec fn are_sales_of(state: State, person: Str, quarter: Quarter, sales: [Sale]) -> Bool {
  is_in_order(sales)
    and every sale in sales {
      state.orders.row(sale.order) is some(order)
        and order.quarter() == quarter
        and order.dates.close == sale.closed
        and order.credit.shares.get(person) == sale.share
    }
    and every id: Text {
      if state.orders.row(id) is some(order)
          and order.quarter() == quarter
          and order.credit.shares.has(person) {
        any sale in sales { sale.order == id }
      }
    }
}

// This is for any number of claimants, and whatever split the order had. A claimant's pay changes
// by just what they were shown, and anyone else's share stays as it was.
pub fn settling_does_what_was_shown(
  edit state: State,
  id: Str,
  dispute: Dispute,
  person: Str,
  now: Moment,
) -> ProofOnly<Bool> fails nothing {
  claim result

  order = state.orders.get(dispute.order) else return proof_only(true)
  plan = state.plan_for(order.quarter()) else return proof_only(true)
  spec disputed = Sale {
    order: dispute.order,
    closed: order.dates.close,
    share: dispute.original.share(person),
  }

  spec settled = Sale { ..disputed, share: dispute.current.split.share(person) }

  spec before = state
  shown = state.effect_on(person, dispute, dispute.current.split)
  sales_before = state.sales(person, order.quarter())
  prove every sales: List<Sale> {
    if is_reshared(sales_before, sales, disputed, settled) {
      shown.is_difference(plan, sales_before, sales, disputed, settled)
    }
  }

  if state.save_dispute(id, dispute, now).status is not :settled { return proof_only(true) }
  prove order.credit == dispute.original
  sales_after = state.sales(person, order.quarter())
  credit = state.orders.get(dispute.order)?.credit else return proof_only(false)
  prove credit == dispute.current.split
  if not dispute.claimants.has(person) {
    return proof_only(credit.share(person) == order.credit.share(person))
  }

  spec are_found = are_sales_of(before, person, order.quarter(), sales_before)
    and are_sales_of(state, person, order.quarter(), sales_after)
  prove if are_found { has_share(sales_before, disputed) }
  prove if are_found { has_share(sales_after, settled) }
  prove if are_found { is_reshared(sales_before, sales_after, disputed, settled) }
  prove if are_found {
    shown.is_difference(plan, sales_before, sales_after, disputed, settled)
  }

  proof_only(
    identical(state.plans, before.plans)
      and shown.share_before == order.credit.share(person)
      and shown.share_after == credit.share(person)
      and (not are_found or shown.is_difference(plan, sales_before, sales_after, disputed, settled))
  )
}

// Once it has settled, a dispute shows each claimant the effect that it showed just before.
pub fn settling_keeps_what_was_shown(
  edit state: State,
  id: Str,
  dispute: Dispute,
  person: Str,
  now: Moment,
) -> ProofOnly<Bool> fails nothing {
  claim result

  if not dispute.claimants.has(person) { return proof_only(true) }
  shown = state.effect_on(person, dispute, dispute.current.split)
  saved = state.save_dispute(id, dispute, now)
  if saved.status is not :settled { return proof_only(true) }
  kept = state.current_effects(id, saved)
  proof_only(kept.get(person) == shown)
}
