// Proves who can read a dispute, a statement or a payout, and that a refusal gives nothing away.
// Nothing calls this. It restates the rules, or a slip in access.stet would change them with the
// code.
import error
import server/http { SignedIn }
import ./access
import ./dispute { Dispute }
import ./money { Amount }
import ./order { Order }
import ./people { Involved }
import ./quarter { Quarter }
import ./routes/dispute_replies
import ./routes/paging { Paging }
import ./routes/payouts
import ./routes/statements
import ./state { State, admin_role }

spec fn is_staff(state: State, caller: SignedIn<Text>) -> Bool {
  state.chart.people.row(caller.id) is some(person) and person.role is not :former
}

spec fn sees_all_pay(state: State, caller: SignedIn<Text>) -> Bool {
  caller.role >= admin_role or state.chart.people.row(caller.id)?.role == :finance
}

fn judges_today(state: State, dispute: Dispute) -> List<Text> {
  could_claim = state.who_could_claim(state.disputed_order(dispute))
  state.chart.judges(Involved {
    claimants: dispute.claimants,
    earlier_judges: dispute.ruled_by,
    could_claim,
  })
}

// `judges` are those who may rule on the dispute by today's org chart, passing over anyone who
// could claim its order today.
spec fn is_insider(state: State, caller: SignedIn<Text>, dispute: Dispute, judges: [Text]) -> Bool {
  is_judge =
    dispute.ruled_by.has(caller.id) or (dispute.status is :escalated and judges.has(caller.id))
  sees_all_pay(state, caller)
    or dispute.claimants.has(caller.id)
    or (is_staff(state, caller) and is_judge)
}

pub fn just_insiders_see_a_dispute(
  state: State,
  caller: SignedIn<Text>,
  dispute: Dispute,
) -> ProofOnly<Bool> fails nothing {
  claim result

  viewer = access.viewer(state, caller) catch _ {
    return proof_only(state.chart.people.row(caller.id) is none)
  }

  may_see = viewer.may_see(state, dispute)
  judges = judges_today(state, dispute)
  proof_only(may_see == is_insider(state, caller, dispute, judges))
}

// Returns none if it replies.
fn refusal<T>(reply: fn() -> T fails error.Error) -> error.Error? {
  _ = reply() catch refused { return refused }
  none
}

// Every route that reads one dispute. Add a case for each new one.
pub type DisputeRead = details | proposal(Size) | preview(Map<Text, Amount>)

fn DisputeRead.refusal(self, state: State, caller: SignedIn<Text>, id: Str) -> error.Error? {
  match self {
    :details => refusal(() => dispute_replies.details(state, caller, id))
    :proposal(number) => refusal(() => dispute_replies.proposal_details(state, caller, id, number))
    :preview(shares) => refusal(() => dispute_replies.preview_of(state, caller, id, shares))
  }
}

// An outsider is refused just as if the dispute didn't exist.
pub fn dispute_is_hidden(
  edit state: State,
  caller: SignedIn<Text>,
  id: Str,
  asked: DisputeRead,
) -> ProofOnly<Bool> fails nothing {
  claim result

  dispute = state.disputes.get(id) else return proof_only(true)
  judges = judges_today(state, dispute)
  spec may_read = is_insider(state, caller, dispute, judges)
  with_it = asked.refusal(state, caller, id)
  state.disputes.remove(id)
  without_it = asked.refusal(state, caller, id)
  proof_only(may_read or (with_it is not none and identical(with_it, without_it)))
}

// An outsider is refused a statement, in the same words whatever the orders are.
pub fn statement_is_hidden(
  edit state: State,
  caller: SignedIn<Text>,
  owner: Str,
  quarter: Quarter,
  order_id: Str,
  other_order: Order,
) -> ProofOnly<Bool> fails nothing {
  claim result

  spec may_read = sees_all_pay(state, caller)
    or caller.id == owner
    or (is_staff(state, caller) and state.chart.is_above(caller.id, owner))
  before = refusal(() => statements.statement_of(state, caller, owner, quarter))
  state.orders.put(order_id, other_order)
  after = refusal(() => statements.statement_of(state, caller, owner, quarter))
  proof_only(may_read or (before is not none and identical(before, after)))
}

// Someone who may not read the org chart is refused everyone else's statement in the same words.
pub fn chart_is_hidden(
  state: State,
  caller: SignedIn<Text>,
  one: Str,
  another: Str,
  quarter: Quarter,
) -> ProofOnly<Bool> fails nothing {
  claim result

  spec may_tell =
    caller.role >= admin_role or is_staff(state, caller) or caller.id == one or caller.id == another
  for_one = refusal(() => statements.statement_of(state, caller, one, quarter))
  for_another = refusal(() => statements.statement_of(state, caller, another, quarter))
  proof_only(may_tell or identical(for_one, for_another))
}

// Every route that reads saved payouts. Add a case for each new one.
pub type PayoutRead = list(Paging) | payout(Text) | lines(Text, Paging)

fn PayoutRead.refusal(self, state: State, caller: SignedIn<Text>) -> error.Error? {
  match self {
    :list(paging) => refusal(() => payouts.payouts_page(state, caller, paging))
    :payout(number) => refusal(() => payouts.payout_of(state, caller, number))
    :lines(owner, paging) => refusal(() => payouts.lines_page(state, caller, owner, paging))
  }
}

spec fn PayoutRead.is_for(self, state: State, caller: SignedIn<Text>) -> Bool {
  sees_all_pay(state, caller) or (self is :lines(owner, _) and owner == caller.id)
}

// Anyone but finance and the admin is refused all but their own lines, in the same words whatever
// they ask for.
pub fn payouts_are_hidden(
  state: State,
  caller: SignedIn<Text>,
  one: PayoutRead,
  another: PayoutRead,
) -> ProofOnly<Bool> fails nothing {
  claim result

  for_one = one.refusal(state, caller)
  for_another = another.refusal(state, caller)
  proof_only(
    one.is_for(state, caller)
      or another.is_for(state, caller)
      or (for_one is not none and identical(for_one, for_another))
  )
}
