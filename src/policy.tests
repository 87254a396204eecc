import ./order { StageDates }

fn january(day: Int) -> Date { Date.of(2027, 1, day) else panic("that's a date") }

// The split of an order whose stages fall on January 10, 20 and 30, given who took the account
// when.
fn split_for(weights: Weights, value: Amount, owners: [(Int, Str)]) -> Split {
  var ownership = Ownership()
  for (day, owner) in owners {
    ownership.assign_account("acme", january(day), :owner(owner))
  }

  dates = StageDates { lead: january(10), proposal: january(20), close: january(30) }
  order = Order { account: "acme", value, dates, credit: Split.whole("anyone", value) }
  split_by_stage(value, Policy { ..default_policy, weights }.reconstruct(ownership, order))
}

test "each stage's holder gets its percentage, to within a cent" (
  value: Amount,
  lead: Percent,
  other: Percent,
) {
  proposal = min(other, 100 - lead)
  weights = Weights { lead, proposal, close: 100 - lead - proposal }
  split = split_for(weights, value, [(10, "ann"), (11, "bo"), (30, "cy")])
  for (person, percent) in [
    ("ann", weights.lead),
    ("bo", weights.proposal),
    ("cy", weights.close),
  ] {
    expect (split.share(person).units * 100 - value.units * percent).abs() < 100
  }
}

test "someone who held the account twice gets both stages" {
  split = split_for(default_policy.weights, 100, [(1, "ann"), (15, "bo"), (25, "ann")])
  expect split.share("ann") == 75 and split.share("bo") == 25
}

test "a stage when nobody held the account goes to the next stage's holder" {
  split = split_for(default_policy.weights, 100, [(12, "cy"), (15, "ann"), (25, "bo")])
  expect split.share("ann") == 50 and split.share("bo") == 50
}

test "a share that rounds to nothing is left out" {
  split = split_for(default_policy.weights, 0.01, [(1, "ann"), (25, "bo")])
  expect split.shares.keys() == ["bo"]
}
