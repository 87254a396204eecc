// What a different share of one order would do to a person's commission for the quarter.
import json { Json }
import time { Date }
import ./commission { Plan, Sale }
import ./money { Amount, Money }

pub data LaterSale is Json { order: Text, closed: Date, change: Money }

// `this_order`, `later_sales` and `total` are changes in commission. A later sale is listed only if
// its commission changes.
pub data Effect is Json {
  share_before: Amount,
  share_after: Amount,
  this_order: Money,
  later_sales: List<LaterSale>,
  total: Money,
}

// `sales` is the person's quarter as it stands, in order. Their share of the disputed order is
// taken to be `disputed.share`, whether or not it's among those.
pub fn effect_of(plan: Plan, sales: [Sale], disputed: Sale, share_after: Amount) -> Effect {
  earlier = sales.filter(sale => sale.is_before(disputed))
  later = sales.filter(sale => disputed.is_before(sale))
  before = plan.commissions(earlier + [disputed] + later)
  after = plan.commissions(earlier + [Sale { ..disputed, share: share_after }] + later)

  var later_sales = List<LaterSale>()
  for index, sale in later {
    at = earlier.size + 1 + index
    change = after[at] - before[at]
    if change != 0 {
      later_sales.push(LaterSale { order: sale.order, closed: sale.closed, change })
    }
  }

  Effect {
    share_before: disputed.share,
    share_after,
    this_order: after[earlier.size] - before[earlier.size],
    later_sales,
    total: after.sum() - before.sum(),
  }
}
