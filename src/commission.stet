// What a salesperson earns. Rates climb with their total for the quarter, so a sale's commission
// depends on the sales before it.
import json { Json }
import time { Date }
import ./money { Amount, Money }

pub type Fraction = Decimal(4)
pub type Rate = Fraction where 0 <= it <= 1

// `rate` applies to the part of a quarter's total that's above `from`, up to the next tier.
pub data Tier is Json { from: Amount, rate: Rate }

pub type Tiers = List<Tier>
  where climbs_from_zero(it), "must start from 0, with rising thresholds and no falling rate"

fn climbs_from_zero(tiers: [Tier]) -> Bool {
  tiers.first()?.from == 0 and every i in 1..tiers.size {
    tiers[i - 1].from < tiers[i].from and tiers[i - 1].rate <= tiers[i].rate
  }
}

pub data Plan is Json { tiers: Tiers }

// The rate, in ten-thousandths, of the tier that this cent of a quarter's total falls in.
spec fn rate_of_cent(tiers: [Tier], cent: Int) -> Int {
  top = tiers.last() else return 0
  if cent >= top.from.units { top.rate.units } else { rate_of_cent(tiers[..tiers.size - 1], cent) }
}

// What the next `share` cents earn after `sold`, if each is paid by itself and nothing is rounded.
spec fn cent_by_cent(tiers: [Tier], sold: Int, share: Int) -> Int {
  if share <= 0 { return 0 }
  cent_by_cent(tiers, sold, share - 1) + rate_of_cent(tiers, sold + share - 1)
}

// The same in cents, with halves going up.
pub spec fn Plan.cents_earned(self, sold: Int, share: Int) -> Int {
  (cent_by_cent(@tiers, sold, share) + 5_000) / 10_000
}

proof fn no_tiers_pay_nothing(sold: Int, share: Int) { claim cent_by_cent([], sold, share) == 0 }

proof fn tier_adds_its_rise(tiers: [Tier], at: Int, sold: Int, share: Int) {
  require 0 <= at < tiers.size and share >= 0
  require at == 0 or tiers[at - 1].from < tiers[at].from

  spec above = min(max(sold + share - tiers[at].from.units, 0), share)
  spec rise = tiers[at].rate.units - if at == 0 { 0 } else { tiers[at - 1].rate.units }
  claim cent_by_cent(tiers[..at + 1], sold, share)
    == cent_by_cent(tiers[..at], sold, share) + above * rise

  if share > 0 { tier_adds_its_rise(tiers, at, sold, share - 1) }
}

// Returns the commission on a share, for someone who has already sold `sold` in the quarter. It's
// rounded once, to the nearest cent, so a sale that stays inside a tier earns the same wherever it
// is.
pub fn Plan.commission(self, sold: Money, share: Amount) -> Money {
  claim 0 <= result <= share
  claim result.units == @cents_earned(sold.units, share.units)

  // Each tier adds its rise in rate to the part of the share that lies above its threshold.
  var ten_thousandths_of_cents = 0, rate: Rate = 0
  proof no_tiers_pay_nothing(sold.units, share.units)
  for at, tier in @tiers {
    invariant rate == if at == 0 { 0 } else { @tiers[at - 1].rate }
    invariant ten_thousandths_of_cents == cent_by_cent(@tiers[..at], sold.units, share.units)

    // This is why the sum can't overflow, or come to more than the share.
    invariant 0 <= ten_thousandths_of_cents <= share.units * rate.units

    proof tier_adds_its_rise(@tiers, at, sold.units, share.units)
    above = min(max(sold + share - tier.from, 0), share)
    ten_thousandths_of_cents += above.units * (tier.rate - rate).units
    rate = tier.rate
  }

  Money.units((ten_thousandths_of_cents + 5_000) / 10_000)
}

// One person's share of one order.
pub data Sale { order: Text, closed: Date, share: Amount }

// Sales count toward a quarter's total by day, and then by the order's id, compared as text.
pub fn Sale.is_before(self, other: Sale) -> Bool {
  claim result == counts_before(self, other)

  @closed < other.closed or (@closed == other.closed and @order < other.order)
}

pub spec fn counts_before(sale: Sale, other: Sale) -> Bool {
  if sale.closed == other.closed { sale.order < other.order } else { sale.closed < other.closed }
}

pub spec fn is_in_order(sales: [Sale]) -> Bool {
  sales.strictly_sorted((a, b) => counts_before(a, b))
}

// What a sale earns in a quarter that has these sales.
pub spec fn Plan.cents_on(self, sale: Sale, sales: [Sale]) -> Int {
  @cents_earned(cents_sold(sales.filter(other => counts_before(other, sale))), sale.share.units)
}

pub spec fn Plan.cents_on_all(self, sales: [Sale]) -> Int {
  sales.sum(sale => @cents_on(sale, sales))
}

pub proof fn earlier_sales_come_first(sales: [Sale], at: Int) {
  require is_in_order(sales) and 0 <= at < sales.size
  claim identical(sales.filter(other => counts_before(other, sales[at])), sales[..at])

  filter_join(sales[..at], sales[at..], other => counts_before(other, sales[at]))
}

pub spec fn cents_sold(sales: [Sale]) -> Int { sales.sum(sale => sale.share.units) }

// Returns the commission on each of a person's sales for a quarter, which have to be in order.
pub fn Plan.commissions(self, sales: [Sale]) -> List<Money> {
  claim result.size == sales.size
  claim if is_in_order(sales) {
    every at, sale in sales { result[at].units == @cents_on(sale, sales) }
  }

  claim if is_in_order(sales) { result.sum().units == @cents_on_all(sales) }

  var commissions = List<Money>(), sold: Money = 0
  for done, sale in sales {
    invariant commissions.size == done and sold.units == cents_sold(sales[..done])
    invariant every at in 0..done {
      commissions[at].units == @cents_earned(cents_sold(sales[..at]), sales[at].share.units)
    }

    commissions.push(@commission(sold, sale.share))
    sold += sale.share
  }

  prove every at, sale in sales {
    if is_in_order(sales) { commissions[at].units == @cents_on(sale, sales) }
  } by {
    earlier_sales_come_first(sales, at)
  }

  commissions
}
