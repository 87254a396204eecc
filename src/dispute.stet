// One dispute over one order, from the first claim to its outcome. Nothing here reads the clock or
// the store: callers pass in the time and the facts.
import error
import json { Json }
import server/store
import ./money { Amount }
import ./policy { Policy, StageCredit, split_by_stage }
import ./split { Split }

pub type Status = negotiating | escalated | settled

pub type Source = policy | counter

// `by` is none for the policy's proposal.
pub data Proposal {
  source: Source,
  by: Text?,
  split: Split,
  at: Moment,
  accepted_by: List<Text> = [],
}

// This bounds the size of a dispute.
const max_counters = 50

pub type Reason = Text where 1 <= it.char_count() <= 2_000

pub type Step = claimed | countered | accepted | escalated | settled

// `proposal` is the number of the one that was on the table once the step had been taken.
pub data Event is Json { step: Step, at: Moment, by: Text?, reason: Reason?, proposal: Int }

// `original` is the order's credit when the dispute began. `policy` and `stages` are from that
// moment too, so later edits to the policy or to the account's history don't alter a dispute.
pub type Dispute {
  pub readonly order: Text,
  pub readonly original: Split,
  pub readonly policy: Policy,
  pub readonly stages: List<StageCredit>,
  pub readonly opened_at: Moment,
  pub readonly claimants: List<Text>,
  pub readonly status: Status = :negotiating,
  pub readonly current: Proposal,
  pub readonly superseded: List<Proposal> = [],
  pub readonly history: List<Event> = [],
}
  claim @current.split.total == @original.total

  // Everyone who has a share to lose is a claimant.
  // allow(slow-guard): a dispute has only a few claimants, all of them enrolled by the admin.
  claim every person, _ in @original.shares { @claimants.has(person) }

  // A dispute is settled only if every claimant has accepted the proposal.
  // allow(slow-guard): as above.
  claim if @status is :settled {
    every person in @claimants { @current.accepted_by.has(person) }
  }

pub Dispute is store.Row

// Everyone who has a share, or who would get one under the policy, becomes a claimant too.
pub fn Dispute.open(
  order: Str,
  original: Split,
  policy: Policy,
  stages: [StageCredit],
  by: Str,
  reason: Reason,
  now: Moment,
) -> Dispute {
  split = split_by_stage(original.total, stages)
  var claimants = original.shares.keys()
  for person, _ in split.shares { claimants.push_unique(person) }
  claimants.push_unique(by)
  if claimants.size < 2 {
    fail error.conflict("nobody else has a claim", code: "uncontested")
  }

  current = Proposal { source: :policy, by: none, split, at: now }
  var dispute = Dispute { order, original, policy, stages, opened_at: now, claimants, current }
  dispute.record(:claimed, now, by, reason)
  dispute
}

pub fn Dispute.join(edit self, by: Str, reason: Reason, now: Moment) {
  @check_status(:negotiating, now)
  if @claimants.has(by) {
    fail error.conflict("you're already a claimant", code: "is_claimant")
  }

  @claimants.push(by)
  @record(:claimed, now, by, reason)
}

// Replaces the proposal on the table. Its author accepts it, and everyone else has to decide anew.
pub fn Dispute.counter(edit self, by: Str, shares: Map<Text, Amount>, reason: Reason, now: Moment) {
  @check_claimant(by)
  @check_status(:negotiating, now)
  if @superseded.size >= max_counters {
    fail error.conflict("a dispute has at most {max_counters} counters", code: "too_many_counters")
  }

  split = @split_of(shares)
  proposal = Proposal { source: :counter, by, split, at: now, accepted_by: [by] }
  @superseded.push(replace(edit @current, proposal))
  @record(:countered, now, by, reason)
}

// The claimant names the proposal, so that they can't accept one that replaced it as they were
// reading.
pub fn Dispute.accept(edit self, by: Str, number: Int, now: Moment) {
  @check_claimant(by)
  @check_status(:negotiating, now)
  @check_is_current(number)
  if @current.accepted_by.has(by) { return }
  @current.accepted_by.push(by)
  @record(:accepted, now, by)
}

// Declares a deadlock, without waiting for the deadline.
pub fn Dispute.escalate(edit self, by: Str, reason: Reason, now: Moment) {
  @check_claimant(by)
  @check_status(:negotiating, now)
  if @current.source is :policy {
    fail error.conflict("there's no deadlock until someone has countered", code: "no_deadlock")
  }

  @status = :escalated
  @record(:escalated, now, by, reason)
}

// Takes whichever step follows by itself. Call it after each of the others, and at the deadline.
pub fn Dispute.advance(edit self, now: Moment) {
  if @status is :negotiating and @claimants.all(person => @current.accepted_by.has(person)) {
    @status = :settled
    @record(:settled, now, none)
  } else if @is_overdue(now) {
    @status = :escalated
    @record(:escalated, now, none)
  }
}

// Checks a proposal's shares.
pub fn Dispute.split_of(self, shares: Map<Text, Amount>) -> Split {
  if not shares.all((person, _) => @claimants.has(person)) {
    fail error.bad_request("only a claimant can be given a share", code: "not_a_claimant")
  }

  Split.of(@original.total, shares)
    else fail error.bad_request("the shares must add up to the order's value", code: "wrong_total")
}

pub fn Dispute.deadline(self) -> Moment? {
  match @status {
    :negotiating => @opened_at + 24h * @policy.negotiation_days
    :escalated | :settled => none
  }
}

fn Dispute.is_overdue(self, now: Moment) -> Bool {
  @deadline() is some(deadline) and now >= deadline
}

pub fn Dispute.is_open(self) -> Bool { @status is not :settled }

// Proposals are numbered from 1, which is the policy's.
pub fn Dispute.current_number(self) -> Int { @superseded.size + 1 }

pub fn Dispute.proposals(self) -> List<Proposal> { @superseded + [@current] }

fn Dispute.check_claimant(self, person: Str) {
  if not @claimants.has(person) {
    fail error.forbidden("you aren't a claimant", code: "not_allowed")
  }
}

// The job that acts on a deadline may run late, so this tests the time too.
fn Dispute.check_status(self, needed: Status, now: Moment) {
  if @status != needed {
    fail error.conflict("the dispute is {@status}", code: "wrong_status")
  }

  if @is_overdue(now) {
    fail error.conflict("the deadline has passed", code: "too_late")
  }
}

fn Dispute.check_is_current(self, number: Int) {
  if number != @current_number() {
    fail error.conflict("the current proposal is number {@current_number()}", code: "not_current")
  }
}

fn Dispute.record(edit self, step: Step, now: Moment, take by: Text?, take reason: Reason? = none) {
  @history.push(Event { step, at: now, by, reason, proposal: @current_number() })
}

pub data DisputeIndexes {
  order: store.Index<Text>,
  open_for_order: store.Index<Text>,
  deadline: store.Due,
}

pub DisputeIndexes is store.Indexes<Text, Dispute> {
  fn add_keys(edit self, _id: Text, dispute: Dispute) {
    @order.add(dispute.order)
    @deadline.add(dispute.deadline())
    if dispute.is_open() { @open_for_order.add_unique(dispute.order) }
  }
}
