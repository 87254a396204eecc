// Who could claim an order, and the dispute that a claim opens.
part of state

// Returns those who could claim the order today, some perhaps twice. Someone "could claim" it if
// they have a share, held its account at one of its stages or were admitted to it. Their claim may
// still be refused for another reason, such as a final ruling.
pub fn State.who_could_claim(self, order: Order) -> List<Text> {
  claim every person: Text {
    result.has(person)
      == (order.credit.share(person) > 0
        or had_a_stage(@ownership, order, person)
        or order.admitted.has(person))
  }

  holders = order.dates.days().filter_map(day => @ownership.holder(order.account, day)?.person)
  order.credit.shares.keys() + holders + order.admitted
}

// Returns a dispute over the order, on today's policy and history. It doesn't save it.
pub fn State.new_dispute(
  self,
  id: Str,
  order: Order,
  by: Str,
  reason: Reason,
  now: Moment,
) -> Dispute {
  claim if succeeds {
    every person in result.claimants {
      person == by or order.credit.share(person) > 0 or had_a_stage(@ownership, order, person)
    }
  }

  stages = @policy.reconstruct(@ownership, order)
  Dispute.open(id, order.credit, @policy, stages, by, reason, now)
}

pub fn State.disputed_order(self, dispute: Dispute) -> Order {
  @orders.get(dispute.order) else panic("orders are never removed")
}
