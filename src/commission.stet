// What a salesperson earns. Rates climb with their total for the quarter, so a sale's commission
// depends on the sales before it.
import json { Json }
import time { Date }
import ./money { Amount, Money }

pub type Fraction = Decimal(4)
pub type Rate = Fraction where 0 <= it <= 1

// `rate` applies to the part of a quarter's total that's above `from`, up to the next tier.
pub data Tier is Json { from: Amount, rate: Rate }

pub type Tiers = List<Tier>
  where climbs_from_zero(it), "must start from 0, with rising thresholds and no falling rate"

fn climbs_from_zero(tiers: [Tier]) -> Bool {
  tiers.first()?.from == 0 and every i in 1..tiers.size {
    tiers[i - 1].from < tiers[i].from and tiers[i - 1].rate <= tiers[i].rate
  }
}

pub data Plan is Json { tiers: Tiers }

// Returns the commission on a share, for someone who has already sold `sold` in the quarter. It's
// rounded once, to the nearest cent, so a sale that stays inside a tier earns the same wherever it
// is.
pub fn Plan.commission(self, sold: Money, share: Amount) -> Money {
  claim 0 <= result <= share

  // Each tier adds its rise in rate to the part of the share that lies above its threshold.
  var ten_thousandths_of_cents = 0, rate: Rate = 0
  for tier in @tiers {
    invariant 0 <= ten_thousandths_of_cents <= share.units * rate.units

    above = min(max(sold + share - tier.from, 0), share)
    ten_thousandths_of_cents += above.units * (tier.rate - rate).units
    rate = tier.rate
  }

  Money.units((ten_thousandths_of_cents + 5_000) / 10_000)
}

// One person's share of one order.
pub data Sale { order: Text, closed: Date, share: Amount }

// Sales count toward a quarter's total by day, and then by order number.
pub fn Sale.is_before(self, other: Sale) -> Bool {
  @closed < other.closed or (@closed == other.closed and @order < other.order)
}

// Returns the commission on each of a person's sales for a quarter, which have to be in order.
pub fn Plan.commissions(self, sales: [Sale]) -> List<Money> {
  claim result.size == sales.size

  var commissions = List<Money>(), sold: Money = 0
  for sale in sales {
    commissions.push(@commission(sold, sale.share))
    sold += sale.share
  }

  commissions
}
