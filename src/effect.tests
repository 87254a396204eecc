import time
import ./commission { Tier }
import ./dispute { Dispute }
import ./order { Order, StageDates }
import ./quarter { Quarter }
import ./sales_model { model_sales }
import ./split { Split }
import ./state { State }

// These days are on both sides of a quarter's end, and are few enough to give ties.
table Day      | month: time.Month | day: time.Day {
  first        | 1                 | 1
  middle       | 2                 | 15
  last         | 3                 | 31
  next_quarter | 4                 | 1
}

type Cents = Int where 0 <= it <= 100_000
type Seller = ann | bo | cy

// Each cut is taken from what the holder has left.
data Division { holder: Seller, cuts: List<(Seller, Cents)> }
data Booking { day: Day, cents: Cents, division: Division }

const now = Moment.epoch()

const plan = Plan {
  tiers: [
    Tier { from: 0, rate: 0.0333 },
    Tier { from: 10, rate: 0.07 },
    Tier { from: 900, rate: 0.125 },
  ],
}

fn divide(value: Amount, division: Division) -> Split {
  if division.cuts.is_empty() { return Split.whole(division.holder.name, value) }

  var shares = Map<Text, Amount>(), left = value
  for (seller, cents) in division.cuts {
    cut: Amount = Money.units(min(cents, left.units))
    shares.get_or_insert(seller.name, 0) += cut
    left -= cut
  }

  shares.get_or_insert(division.holder.name, 0) += left
  Split.of(value, shares) else panic("the cuts and what's left add up")
}

fn order_for(booking: Booking) -> Order {
  close = Date { year: 2027, month: booking.day.month, day: booking.day.day }
  value: Amount = Money.units(booking.cents)
  credit = divide(value, booking.division)
  Order {
    account: "acme",
    value,
    dates: StageDates { lead: close, proposal: close, close },
    credit,
  }
}

// A person's commission on each order, as their statement has it. This also checks the index, which
// the proof in settling.stet takes on trust.
fn earnings(state: State, person: Str, quarter: Quarter) -> Map<Text, Money> {
  sales = state.sales(person, quarter)
  expect sales == model_sales(state, person, quarter)
  commissions = plan.commissions(sales)
  Map.of_pairs(List.filled_by(sales.size, at => (sales[at].order, commissions[at])))
}

test "the effects that a proposal shows are what settling it does" (
  others: List<Booking>,
  disputed: Booking,
  proposed: Division,
) {
  var state = State {}
  order = order_for(disputed)
  state.plans.put(Quarter { year: 2027, number: 1 }, plan)
  state.ownership.assign_account("acme", order.dates.close, :owner("ann"))
  state.orders.insert("2-disputed", order)
  for at, booking in others { state.orders.insert("{at}", order_for(booking)) }

  stages = state.policy.reconstruct(state.ownership, order)
  claimant = if disputed.division.holder is :bo { "cy" } else { "bo" }
  var dispute = Dispute.open(
    "2-disputed",
    order.credit,
    state.policy,
    stages,
    claimant,
    "Mine.",
    now,
  ) catch e {
    expect order.value == 0 and e.code == "uncontested"
    return
  }

  shares = divide(order.value, proposed).shares
  for person, _ in shares {
    if not dispute.claimants.has(person) { dispute.join(person, "Mine.", now) }
  }

  dispute.counter(claimant, shares, "Fair.", now)
  shown = state.effects(dispute, dispute.current.split)

  var settled = copy state
  for person in copy dispute.claimants { dispute.accept(person, 2, now) }
  expect settled.save_dispute("d", dispute, now).status is :settled
  expect settled.effects(dispute, dispute.current.split) == shown

  for person in dispute.claimants {
    effect = shown.get(person) else panic("each claimant has an effect")
    (was, is_now) =
      (earnings(state, person, order.quarter()), earnings(settled, person, order.quarter()))
    expect effect.total == is_now.values().sum() - was.values().sum()
    expect effect.total == effect.this_order + effect.later_sales.sum(sale => sale.change)
    for id in state.orders.all().keys() {
      listed = effect.later_sales.filter(sale => sale.order == id).sum(sale => sale.change)
      change = (is_now.get(id) else 0) - (was.get(id) else 0)
      expect change == if id == "2-disputed" { effect.this_order } else { listed }
    }
  }
}
