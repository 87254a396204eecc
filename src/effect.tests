import time
import ./commission { Tier }
import ./dispute { Dispute }
import ./order { Order, StageDates }
import ./quarter { Quarter }
import ./split { Split }
import ./state { State }

// These days are on both sides of a quarter's end, and are few enough to give ties.
table Day      | month: time.Month | day: time.Day {
  first        | 1                 | 1
  middle       | 2                 | 15
  last         | 3                 | 31
  next_quarter | 4                 | 1
}

type Cents = Int where 0 <= it <= 100_000
data Booking { day: Day, cents: Cents, is_anns: Bool }

const now = Moment.epoch()

const plan = Plan {
  tiers: [
    Tier { from: 0, rate: 0.0333 },
    Tier { from: 10, rate: 0.07 },
    Tier { from: 900, rate: 0.125 },
  ],
}

fn order_for(booking: Booking) -> Order {
  close = Date { year: 2027, month: booking.day.month, day: booking.day.day }
  value: Amount = Money.units(booking.cents)
  credit = Split.whole(if booking.is_anns { "ann" } else { "bo" }, value)
  Order {
    account: "acme",
    value,
    dates: StageDates { lead: close, proposal: close, close },
    credit,
  }
}

// A person's commission on each order, as their statement has it.
fn earnings(state: State, person: Str, quarter: Quarter) -> Map<Text, Money> {
  sales = state.sales(person, quarter)
  commissions = plan.commissions(sales)
  Map.of_pairs(List.filled_by(sales.size, at => (sales[at].order, commissions[at])))
}

test "the effects that a proposal shows are what settling it does" (
  others: List<Booking>,
  disputed: Booking,
  for_ann: Cents,
) {
  var state = State {}
  order = order_for(disputed)
  state.plans.put(Quarter { year: 2027, number: 1 }, plan)
  state.ownership.assign_account("acme", order.dates.close, :owner("ann"))
  state.orders.insert("2-disputed", order)
  for at, booking in others { state.orders.insert("{at}", order_for(booking)) }

  stages = state.policy.reconstruct(state.ownership, order)
  claimant = if disputed.is_anns { "bo" } else { "ann" }
  var dispute =
    Dispute.open("2-disputed", order.credit, state.policy, stages, claimant, "Mine.", now)
  anns: Amount = Money.units(min(for_ann, disputed.cents))
  dispute.counter(
    "ann",
    Map.of_pairs<Text, Amount>([("ann", anns), ("bo", order.value - anns)]),
    "Fair.",
    now,
  )
  shown = state.effects(dispute, dispute.current.split)

  var settled = copy state
  dispute.accept("bo", 2, now)
  _ = settled.save_dispute("d", dispute, now)
  expect settled.effects(dispute, dispute.current.split) == shown

  for person in ["ann", "bo"] {
    effect = shown.get(person) else panic("each claimant has an effect")
    (was, is_now) =
      (earnings(state, person, order.quarter()), earnings(settled, person, order.quarter()))
    expect effect.total == is_now.values().sum() - was.values().sum()
    expect effect.total == effect.this_order + effect.later_sales.sum(sale => sale.change)
    for id in state.orders.all().keys() {
      listed = effect.later_sales.filter(sale => sale.order == id).sum(sale => sale.change)
      change = (is_now.get(id) else 0) - (was.get(id) else 0)
      expect change == if id == "2-disputed" { effect.this_order } else { listed }
    }
  }
}
