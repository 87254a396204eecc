// The company's policy on disputes, and the split that it gives an order.
import json { Json }
import time { Date }
import ./money { Amount, Money }
import ./order { Order }
import ./ownership { Holder, Ownership }
import ./split { Split }

pub type Percent = Int where 0 <= it <= 100
pub type Days = Int where 1 <= it <= 365

// The part of an order that each stage of the sale earns.
pub data Weights is Json { lead: Percent, proposal: Percent, close: Percent }
  where lead + proposal + close == 100, "must add up to 100"

pub data Policy is Json { weights: Weights, negotiation_days: Days, appeal_days: Days }

pub const default_policy = Policy {
  weights: Weights { lead: 25, proposal: 25, close: 50 },
  negotiation_days: 14,
  appeal_days: 7,
}

pub type Stage = lead | proposal | close

// `holder` is none if nobody held the account yet. The next stage's person is then credited.
pub data StageCredit is Json {
  stage: Stage,
  day: Date,
  holder: Holder?,
  credited_to: Text,
  amount: Amount,
}

// Whether this person held the order's account at one of its stages. Claims and rules check
// `reconstruct` and `State.who_could_claim` against it, so those two mustn't call it.
pub fn had_a_stage(ownership: Ownership, order: Order, person: Str) -> Bool {
  ownership.holder(order.account, order.dates.lead)?.person == person
    or ownership.holder(order.account, order.dates.proposal)?.person == person
    or ownership.holder(order.account, order.dates.close)?.person == person
}

// Works out who held the account at each stage of the sale, and what that earns them.
pub fn Policy.reconstruct(self, ownership: Ownership, order: Order) -> List<StageCredit> {
  // Those who are credited are just those who held the account at a stage.
  claim every stage in result { had_a_stage(ownership, order, stage.credited_to) }
  claim every person: Text {
    if had_a_stage(ownership, order, person) { result.any(stage => stage.credited_to == person) }
  }

  days = order.dates.days()
  holders = days.map(day => ownership.holder(order.account, day))
  amounts = Money(order.value).split_by_weights([@weights.lead, @weights.proposal, @weights.close])
    else panic("the weights add up to 100")

  List.filled_by(Stage.all.size, at => {
    credited_to = holders[at..].filter_map(holder => holder?.person).first()
      else panic("an account that was held at the close stays held")
    StageCredit {
      stage: Stage.all[at],
      day: days[at],
      holder: holders[at],
      credited_to,
      amount: amounts[at],
    }
  })
}

pub fn split_by_stage(value: Amount, stages: [StageCredit]) -> Split {
  claim result.total == value
  claim every person, _ in result.shares { stages.any(stage => stage.credited_to == person) }

  var shares = Map<Text, Amount>()
  for stage in stages { shares.get_or_insert(stage.credited_to, 0) += stage.amount }
  Split.of(value, shares) else panic("the stages' amounts add up to the order's value")
}
