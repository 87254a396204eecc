// Who may rule on a dispute, and what a ruling may give.
part of state

// Returns who may rule on the dispute now. It goes by today's org chart, history and dates, so a
// dispute doesn't stay with a manager who has moved or left, or who could now claim the order.
pub fn State.judges(self, dispute: Dispute) -> List<Text> {
  if dispute.status is not :escalated { return [] }
  could_claim = @who_could_claim(@disputed_order(dispute))
  @chart.judges(Involved {
    claimants: dispute.claimants,
    earlier_judges: dispute.ruled_by,
    could_claim,
  })
}

// Returns the disputes whose ruling is past its time to appeal, and hasn't yet taken effect.
pub fn State.lapsed_rulings(self, now: Moment) -> List<Text> {
  due = @disputes.all_by(it => it.deadline.index).through(now).keys()
  due.filter(id => @disputes.get(id) is some(dispute) and dispute.has_lapsed(now))
}

pub fn State.has_final_ruling(self, person: Str, order: Str) -> Bool {
  // Any of the order's disputes counts, but not one that was agreed, or that finance rejected.
  claim result == any id: Text {
    @disputes.row(id) is some(past)
      and past.order == order
      and past.status is :settled
      and past.current.source is :ruling
      and past.claimants.has(person)
  }

  ids = @disputes.all_with_key(it => it.order, order).keys()
  ids.any(id => @disputes.get(id) is some(past) and past.binds(person))
}

// Refuses the ruling that was just made in this dispute, if it gives more than the dispute began
// with to someone who has had a final one.
pub fn State.check_ruling(self, dispute: Dispute) {
  claim succeeds == every person in dispute.claimants {
    dispute.current.split.share(person) <= dispute.original.share(person)
      or not @has_final_ruling(person, dispute.order)
  }

  for person in dispute.claimants {
    gains = dispute.current.split.share(person) > dispute.original.share(person)
    if gains and @has_final_ruling(person, dispute.order) {
      fail error.conflict(
        "someone who has had a final ruling on this order can't be given more",
        code: "already_ruled",
      )
    }
  }
}
