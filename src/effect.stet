// What a different share of one order would do to a person's commission for the quarter.
part lemmas/effect

import json { Json }
import time { Date }
import ./commission { Plan, Sale, cents_sold, counts_before, is_in_order }
import ./money { Amount, Money }

pub data LaterSale is Json { order: Text, closed: Date, change: Money }

// `this_order`, `later_sales` and `total` are changes in commission. A later sale is listed only if
// its commission changes.
pub data Effect is Json {
  share_before: Amount,
  share_after: Amount,
  this_order: Money,
  later_sales: List<LaterSale>,
  total: Money,
}

// Whether these sales have this share of its order. A share of 0 may be left out.
pub spec fn has_share(sales: [Sale], share: Sale) -> Bool {
  (share.share == 0 or sales.has(share))
    and every sale in sales { sale.order != share.order or sale == share }
}

// Whether `was` and `now` are one quarter, before and after a change to its share of one order.
pub spec fn is_reshared(was: [Sale], now: [Sale], disputed: Sale, settled: Sale) -> Bool {
  is_in_order(was)
    and is_in_order(now)
    and has_share(was, disputed)
    and has_share(now, settled)
    and every sale in was { sale.order == disputed.order or now.has(sale) }
    and every sale in now { sale.order == disputed.order or was.has(sale) }
}

// Whether this is the whole difference in pay between those two quarters. Every other sale whose
// commission differs is listed once, with that difference, and nothing else is.
pub spec fn Effect.is_difference(
  self,
  plan: Plan,
  was: [Sale],
  now: [Sale],
  disputed: Sale,
  settled: Sale,
) -> Bool {
  @total.units == plan.cents_on_all(now) - plan.cents_on_all(was)
    and @this_order.units == plan.cents_on(settled, now) - plan.cents_on(disputed, was)
    and is_listed_in_order(@later_sales)
    and every sale in was {
      sale.order == disputed.order
        or plan.cents_on(sale, now) == plan.cents_on(sale, was)
        or any listed in @later_sales { listed.order == sale.order }
    }
    and every listed in @later_sales {
      listed.order != disputed.order and listed.change != 0 and any sale in was {
        listed.order == sale.order
          and listed.closed == sale.closed
          and listed.change.units == plan.cents_on(sale, now) - plan.cents_on(sale, was)
      }
    }
}

spec fn is_listed_in_order(listed: [LaterSale]) -> Bool {
  every at in 1..listed.size {
    listed[at - 1].comes_before(listed[at].closed, listed[at].order)
  }
}

spec fn LaterSale.comes_before(self, closed: Date, order: Text) -> Bool {
  if @closed == closed { @order < order } else { @closed < closed }
}

// `sales` is the person's quarter as it stands, in order. Their share of the disputed order is
// taken to be `disputed.share`, whether or not it's among those.
pub fn effect_of(plan: Plan, sales: [Sale], disputed: Sale, share_after: Amount) -> Effect {
  spec settled = Sale { ..disputed, share: share_after }
  claim result.share_before == disputed.share and result.share_after == share_after
  claim every now: List<Sale> {
    if is_reshared(sales, now, disputed, settled) {
      result.is_difference(plan, sales, now, disputed, settled)
    }
  } by {
    padding_changes_no_pay(plan, sales, now, disputed, settled)
  }

  earlier = sales.filter(sale => sale.is_before(disputed))
  later = sales.filter(sale => disputed.is_before(sale))
  before = plan.commissions(earlier + [disputed] + later)
  after = plan.commissions(earlier + [Sale { ..disputed, share: share_after }] + later)

  spec padded_was = padded(sales, disputed)
  spec padded_now = padded(sales, settled)
  proof filter_same(sales, sale => sale.is_before(disputed), sale => counts_before(sale, disputed))
  proof filter_same(sales, sale => disputed.is_before(sale), sale => counts_before(disputed, sale))
  prove identical(padded_was, earlier + [disputed] + later)
  prove identical(padded_now, earlier + [settled] + later)
  proof padding_keeps_order(sales, disputed)
  proof padding_keeps_order(sales, settled)
  prove every index, sale in later {
    if is_in_order(sales) {
      before[earlier.size + 1 + index].units == plan.cents_on(sale, padded_was)
        and after[earlier.size + 1 + index].units == plan.cents_on(sale, padded_now)
    }
  }

  var later_sales = List<LaterSale>()
  for index, sale in later {
    invariant if is_in_order(sales) { is_listed_in_order(later_sales) }
    invariant if is_in_order(sales) and later_sales.last() is some(last) {
      every rest in index..later.size { last.comes_before(later[rest].closed, later[rest].order) }
    }

    invariant if is_in_order(sales) {
      every done in 0..index {
        plan.cents_on(later[done], padded_now) == plan.cents_on(later[done], padded_was)
          or any listed in later_sales { listed.order == later[done].order }
      }
    }

    invariant if is_in_order(sales) {
      every listed in later_sales {
        listed.change != 0 and any other in later {
          listed.order == other.order
            and listed.closed == other.closed
            and listed.change.units
              == plan.cents_on(other, padded_now) - plan.cents_on(other, padded_was)
        }
      }
    }

    at = earlier.size + 1 + index
    change = after[at] - before[at]
    if change != 0 {
      later_sales.push(LaterSale { order: sale.order, closed: sale.closed, change })
    }
  }

  Effect {
    share_before: disputed.share,
    share_after,
    this_order: after[earlier.size] - before[earlier.size],
    later_sales,
    total: after.sum() - before.sum(),
  }
}
