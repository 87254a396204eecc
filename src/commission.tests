type Cents = Int where 0 <= it <= 300
type Rise = Int where 0 <= it <= 2_500

fn plan_of(base: Rise, steps: [(Cents, Rise)]) -> Plan {
  var tiers: List<Tier> = [Tier { from: 0, rate: Fraction.units(base) }]
  for at, (width, rise) in steps.first_items(3) {
    from = tiers[at].from + Money.units(width + 1)
    tiers.push(Tier { from, rate: tiers[at].rate + Fraction.units(rise) })
  }

  Plan { tiers }
}

// The model pays each cent at the rate of the tier that the cent falls in.
fn model_commission(plan: Plan, sold: Int, share: Int) -> Money {
  var exact = 0
  for cent in sold..sold + share {
    tier = plan.tiers.last_where(tier => tier.from.units <= cent) else panic("tiers start from 0")
    exact += tier.rate.units
  }

  Money.units(exact.mul_div(1, 10_000, :half_up) else panic("it's small"))
}

fn sale(order: Str, cents: Int) -> Sale {
  Sale { order, closed: Date { year: 2027, month: 1, day: 1 }, share: Money.units(cents) }
}

test "each cent earns its own tier's rate" (
  base: Rise,
  steps: List<(Cents, Rise)>,
  shares: List<Cents>,
) {
  plan = plan_of(base, steps)
  for at, commission in plan.commissions(shares.map(cents => sale("", cents))) {
    expect commission == model_commission(plan, shares[..at].sum(), shares[at])
  }
}

test "more credit never lowers a commission" (
  base: Rise,
  steps: List<(Cents, Rise)>,
  sold: Cents,
  share: Cents,
  more: Cents,
) {
  plan = plan_of(base, steps)
  earned = plan.commission(Money.units(sold), Money.units(share))
  expect plan.commission(Money.units(sold + more), Money.units(share)) >= earned
  expect plan.commission(Money.units(sold), Money.units(share + more)) >= earned
}

test "the largest share at the highest rate is paid exactly" {
  plan = Plan { tiers: [Tier { from: 0, rate: 1 }] }
  expect plan.commission(1_000_000_000_000_000, 10_000_000_000) == 10_000_000_000
}
