// One dispute over one order, from the first claim to its outcome. Nothing here reads the clock or
// the store: callers pass in the time and the facts.
import error
import json { Json }
import server/store
import ./money { Amount }
import ./policy { Policy, StageCredit, split_by_stage }
import ./split { Split }

pub type Status = negotiating | escalated | ruled | awaiting_finance | settled | rejected

pub type Source = policy | counter | ruling

// `by` is none for the policy's proposal.
pub data Proposal {
  source: Source,
  by: Text?,
  split: Split,
  at: Moment,
  accepted_by: List<Text> = [],
}

// Each claimant has this many in a dispute, which bounds its size.
const max_counters = 25

pub type Reason = Text where 1 <= it.char_count() <= 2_000

pub type Step =
  | claimed
  | countered
  | accepted
  | escalated
  | ruled
  | appealed
  | sent_to_finance
  | settled
  | rejected

// `proposal` is the number of the one that was on the table once the step had been taken.
pub data Event is Json { step: Step, at: Moment, by: Text?, reason: Reason?, proposal: Int }

// `original` is the order's credit when the dispute began. `policy` and `stages` are from that
// moment too, so later edits to the policy, the account's history or the order's dates don't alter
// a dispute. `appeal_restarted_at` is when the days to appeal the latest ruling last began again,
// if they ever ran out in an outage.
pub type Dispute {
  pub readonly order: Text,
  pub readonly original: Split,
  pub readonly policy: Policy,
  pub readonly stages: List<StageCredit>,
  pub readonly opened_at: Moment,
  pub readonly claimants: List<Text>,
  pub readonly status: Status = :negotiating,
  pub readonly current: Proposal,
  pub readonly superseded: List<Proposal> = [],
  pub readonly ruled_by: List<Text> = [],
  pub readonly appellants: List<Text> = [],
  pub readonly appeal_restarted_at: Moment? = none,
  pub readonly decided_at: Moment? = none,
  pub readonly history: List<Event> = [],
}
  claim @current.split.total == @original.total

  // Everyone who has a share to lose is a claimant.
  // allow(slow-guard): a dispute has only a few claimants, all of them enrolled by the admin.
  claim every person, _ in @original.shares { @claimants.has(person) }

  // So is everyone who would get one.
  // allow(slow-guard): as above.
  claim every person, _ in @current.split.shares { @claimants.has(person) }

  // A dispute is decided only if every claimant has had their say.
  // allow(slow-guard): as above.
  claim if @status is :awaiting_finance | :settled {
    @decided_at is some(decided) and every person in @claimants {
      @current.accepted_by.has(person)
        or (@current.source is :ruling
          and (@appellants.has(person)
            or decided >= (@appeal_restarted_at else @current.at) + 24h * @policy.appeal_days))
    }
  }

  // Starting the days to appeal again never shortens them.
  claim if @appeal_restarted_at is some(restarted) {
    @status is not :negotiating and restarted >= @current.at
  }

  claim if @status is :ruled { @current.source is :ruling }
  claim if @status is :negotiating { @ruled_by.is_empty() }

  // No claimant rules, nobody rules twice, and nobody appeals twice.
  // allow(slow-guard): as above.
  claim every judge in @ruled_by {
    not @claimants.has(judge) and @ruled_by.count(other => other == judge) == 1
  }
  // allow(slow-guard): as above.
  claim every person in @appellants { @appellants.count(other => other == person) == 1 }

pub Dispute is store.Row

// The harm, in a salesperson's words: I never lose any of my share unless I accepted that split, or
// it's a ruling and I've either had my appeal or let the time for it run out.
pub proof fn nobody_loses_unheard(dispute: Dispute, person: Text) {
  require dispute.status is :settled
  require dispute.current.split.share(person) < dispute.original.share(person)

  spec outcome = dispute.current
  claim outcome.accepted_by.has(person)
    or (outcome.source is :ruling and dispute.appellants.has(person))
    or (outcome.source is :ruling
      and dispute.decided_at is some(decided)
      and decided >= outcome.at + 24h * dispute.policy.appeal_days)
}

// Everyone who has a share, or who would get one under the policy, becomes a claimant too.
pub fn Dispute.open(
  order: Str,
  original: Split,
  policy: Policy,
  stages: [StageCredit],
  by: Str,
  reason: Reason,
  now: Moment,
) -> Dispute {
  claim if succeeds {
    result.order == order
      and identical(result.original, original)
      and result.policy == policy
      and result.stages == stages
      and result.status is :negotiating
      and result.claimants.has(by)
  }

  claim if succeeds {
    every person in result.claimants {
      person == by
        or original.shares.has(person)
        or stages.any(stage => stage.credited_to == person)
    }
  }

  claim if succeeds {
    result.current.source is :policy
      and result.superseded.is_empty()
      and result.current.by is none
      and result.current.accepted_by.is_empty()
      and identical(result.current.split, split_by_stage(original.total, stages))
  }

  claim if succeeds {
    result.opened_at == now
      and result.current.at == now
      and result.appeal_restarted_at is none
      and result.decided_at is none
      and result.history is [event]
      and event.at == now
  }

  split = split_by_stage(original.total, stages)
  var claimants = original.shares.keys()
  for person, _ in split.shares { claimants.push_unique(person) }
  claimants.push_unique(by)
  if claimants.size < 2 {
    fail error.conflict("nobody else has a claim", code: "uncontested")
  }

  current = Proposal { source: :policy, by: none, split, at: now }
  var dispute = Dispute { order, original, policy, stages, opened_at: now, claimants, current }
  dispute.record(:claimed, now, by, reason)
  dispute
}

// Each step's claims say just when it's accepted, since refusing them all would break no other
// rule.
spec fn Dispute.is_negotiable(self, now: Moment) -> Bool {
  @status is :negotiating and now < @opened_at + 24h * @policy.negotiation_days
}

spec fn Dispute.is_appealable(self, now: Moment) -> Bool {
  @status is :ruled and now < (@appeal_restarted_at else @current.at) + 24h * @policy.appeal_days
}

spec fn Dispute.is_divided_by(self, shares: Map<Text, Amount>) -> Bool {
  shares.values().sum() == @original.total and every person, _ in shares { @claimants.has(person) }
}

pub fn Dispute.join(edit self, by: Str, reason: Reason, now: Moment) {
  claim succeeds == ((old self).is_negotiable(now) and not (old @claimants).has(by))

  @check_status(:negotiating, now)
  if @claimants.has(by) {
    fail error.conflict("you're already a claimant", code: "is_claimant")
  }

  @claimants.push(by)
  @record(:claimed, now, by, reason)
}

// Replaces the proposal on the table. Its author accepts it, and everyone else has to decide anew.
pub fn Dispute.counter(edit self, by: Str, shares: Map<Text, Amount>, reason: Reason, now: Moment) {
  claim succeeds
    == ((old self).is_negotiable(now)
      and @claimants.has(by)
      and @is_divided_by(shares)
      and (old self).counters_by(by) < 25)

  claim if succeeds { @current.source is :counter and @current.accepted_by == [by] }

  // A counter uses up one of its author's, and none of anyone else's.
  claim every person: Text {
    @counters_by(person)
      == (old self).counters_by(person) + if succeeds and person == by { 1 } else { 0 }
  }

  claim if succeeds {
    every person: Text { @current.split.share(person) == (shares.get(person) else 0) }
  }

  @check_claimant(by)
  @check_status(:negotiating, now)
  if @counters_by(by) >= max_counters {
    fail error.conflict(
      "you've made all {max_counters} of your counters",
      code: "too_many_counters",
    )
  }

  split = @split_of(shares)
  proposal = Proposal { source: :counter, by, split, at: now, accepted_by: [by] }
  @superseded.push(replace(edit @current, proposal))
  @record(:countered, now, by, reason)
}

fn Dispute.counters_by(self, person: Str) -> Int {
  claim result == (@superseded + [@current]).count(
    proposal => proposal.source is :counter and proposal.by == person
  )

  @superseded.count(proposal => proposal.is_counter_by(person))
    + if @current.is_counter_by(person) { 1 } else { 0 }
}

fn Proposal.is_counter_by(self, person: Str) -> Bool { @source is :counter and @by == person }

// The claimant names the proposal, so that they can't accept one that replaced it as they were
// reading. Accepting a ruling gives up the right to appeal it.
pub fn Dispute.accept(edit self, by: Str, number: Int, now: Moment) {
  claim succeeds
    == (((old self).is_negotiable(now) or (old self).is_appealable(now))
      and @claimants.has(by)
      and number == @current_number())

  @check_claimant(by)
  @check_status(if @status is :ruled { :ruled } else { :negotiating }, now)
  @check_is_current(number)
  if @current.accepted_by.has(by) { return }
  @current.accepted_by.push(by)
  @record(:accepted, now, by)
}

// Declares a deadlock, without waiting for the deadline. That ends the others' chance to counter,
// so each of them has to have answered.
pub fn Dispute.escalate(edit self, by: Str, reason: Reason, now: Moment) {
  claim succeeds
    == ((old self).is_negotiable(now)
      and @claimants.has(by)
      and @current.source is not :policy
      and every other in @claimants {
        other == by
          or @current.accepted_by.has(other)
          or any proposal in @superseded { proposal.accepted_by.has(other) }
      })

  @check_claimant(by)
  @check_status(:negotiating, now)
  if @current.source is :policy {
    fail error.conflict("there's no deadlock until someone has countered", code: "no_deadlock")
  }

  if not @claimants.all(person => person == by or @has_answered(person)) {
    fail error.conflict(
      "there's no deadlock until each other claimant has answered",
      code: "no_deadlock",
    )
  }

  @status = :escalated
  @record(:escalated, now, by, reason)
}

// Whether they've accepted any proposal, even one since replaced. Whoever counters accepts their
// own.
fn Dispute.has_answered(self, person: Str) -> Bool {
  @current.accepted_by.has(person) or @superseded.any(proposal => proposal.accepted_by.has(person))
}

// The caller has to check that `by` is one of `State.judges`, and that the ruling undoes no final
// one, which takes the order's earlier disputes.
pub fn Dispute.rule(edit self, by: Str, shares: Map<Text, Amount>, reason: Reason, now: Moment) {
  require not @claimants.has(by) and not @ruled_by.has(by)
  claim succeeds == (old @status is :escalated and @is_divided_by(shares))
  claim if succeeds { @current.at == now and @ruled_by == old @ruled_by + [by] }
  claim if succeeds { @status is :ruled and @current.accepted_by.is_empty() }
  claim if succeeds { @appeal_restarted_at is none }
  claim if succeeds {
    every person: Text { @current.split.share(person) == (shares.get(person) else 0) }
  }

  @check_status(:escalated, now)
  ruling = Proposal { source: :ruling, by, split: @split_of(shares), at: now }
  @superseded.push(replace(edit @current, ruling))
  @ruled_by.push(by)
  @appeal_restarted_at = none
  @status = :ruled
  @record(:ruled, now, by, reason)
}

// Each claimant has one appeal, which they can use against any of the dispute's rulings.
pub fn Dispute.appeal(edit self, by: Str, number: Int, reason: Reason, now: Moment) {
  // An appeal that's in time is never turned away.
  claim succeeds
    == ((old self).is_appealable(now)
      and number == (old self).current_number()
      and @claimants.has(by)
      and not (old @appellants).has(by)
      and not (old @current.accepted_by).has(by))
  claim if succeeds {
    @status is :escalated and @appellants == old @appellants + [by]
  }

  @check_claimant(by)
  @check_status(:ruled, now)
  @check_is_current(number)
  if not @may_appeal(by) {
    fail error.conflict("you've used your appeal, or accepted this ruling", code: "no_appeal_left")
  }

  @appellants.push(by)
  @status = :escalated
  @record(:appealed, now, by, reason)
}

fn Dispute.may_appeal(self, person: Str) -> Bool {
  not @appellants.has(person) and not @current.accepted_by.has(person)
}

// Whether the days to appeal a ruling have run out, and it hasn't yet taken effect.
pub fn Dispute.has_lapsed(self, now: Moment) -> Bool {
  claim result == (@status is :ruled and not @is_appealable(now))

  @status is :ruled and @is_overdue(now)
}

// Gives the claimants their full days to appeal again. Acceptances and used appeals stand.
pub fn Dispute.restart_appeal_days(edit self, now: Moment) {
  require @has_lapsed(now)
  claim identical(self, Dispute { ..old self, appeal_restarted_at: now })

  @appeal_restarted_at = now
}

// Finance's answer to a change in a closed quarter. The caller has to check that `by` is in
// finance.
pub fn Dispute.review(edit self, by: Str, is_approved: Bool, reason: Reason, now: Moment) {
  claim succeeds == (old @status is :awaiting_finance and not @claimants.has(by))
  claim if succeeds {
    if is_approved { @status is :settled } else { @status is :rejected }
  }

  if @claimants.has(by) {
    fail error.forbidden("a claimant can't review their own dispute", code: "is_claimant")
  }

  @check_status(:awaiting_finance, now)
  @status = if is_approved { :settled } else { :rejected }
  @record(if is_approved { :settled } else { :rejected }, now, by, reason)
}

// Takes whichever step follows by itself. Call it after each of the others, and at the deadline.
pub fn Dispute.advance(edit self, is_quarter_closed: Bool, now: Moment) {
  claim @decided_at == old @decided_at or @decided_at == now

  // No deadline is left behind, and nobody's time to negotiate is cut short.
  claim if @status is :negotiating { @is_negotiable(now) }
  claim if @status is :ruled { @is_appealable(now) }
  claim if (old self).is_negotiable(now) or old @status is :ruled {
    @status is not :escalated | :rejected
  }

  // Finance is asked only about a real change to a closed quarter.
  claim if @status is :awaiting_finance and old @status is not :awaiting_finance {
    is_quarter_closed
      and any person: Text { @current.split.share(person) != @original.share(person) }
  }

  // And it's asked about every such change.
  claim if @status is :settled and old @status is not :settled {
    not is_quarter_closed or @current.split == @original
  }

  is_decided = match @status {
    :negotiating => @claimants.all(person => @current.accepted_by.has(person))
    :ruled => @is_overdue(now) or not @claimants.any(person => @may_appeal(person))
    :escalated | :awaiting_finance | :settled | :rejected => false
  }

  if is_decided {
    @decided_at = now
    needs_finance = is_quarter_closed and @current.split != @original
    @status = if needs_finance { :awaiting_finance } else { :settled }
    @record(if needs_finance { :sent_to_finance } else { :settled }, now, none)
  } else if @is_overdue(now) {
    @status = :escalated
    @record(:escalated, now, none)
  }
}

// Checks a proposal's shares.
pub fn Dispute.split_of(self, shares: Map<Text, Amount>) -> Split {
  if not shares.all((person, _) => @claimants.has(person)) {
    fail error.bad_request("only a claimant can be given a share", code: "not_a_claimant")
  }

  Split.of(@original.total, shares)
    else fail error.bad_request("the shares must add up to the order's value", code: "wrong_total")
}

pub fn Dispute.deadline(self) -> Moment? {
  match @status {
    :negotiating => @opened_at + 24h * @policy.negotiation_days
    :ruled => (@appeal_restarted_at else @current.at) + 24h * @policy.appeal_days
    :escalated | :awaiting_finance | :settled | :rejected => none
  }
}

fn Dispute.is_overdue(self, now: Moment) -> Bool {
  @deadline() is some(deadline) and now >= deadline
}

pub fn Dispute.is_open(self) -> Bool { @status is not :settled | :rejected }

// Whether a ruling in this dispute is final for this person. Otherwise they could get any number of
// appeals, by claiming the order again.
pub fn Dispute.binds(self, person: Str) -> Bool {
  @status is :settled and @current.source is :ruling and @claimants.has(person)
}

// Proposals are numbered from 1, which is the policy's.
pub fn Dispute.current_number(self) -> Int { @superseded.size + 1 }

pub fn Dispute.proposals(self) -> List<Proposal> { @superseded + [@current] }

fn Dispute.check_claimant(self, person: Str) {
  if not @claimants.has(person) {
    fail error.forbidden("you aren't a claimant", code: "not_allowed")
  }
}

// The job that acts on a deadline may run late, so this tests the time too.
fn Dispute.check_status(self, needed: Status, now: Moment) {
  if @status != needed {
    fail error.conflict("the dispute is {@status}", code: "wrong_status")
  }

  if @is_overdue(now) {
    fail error.conflict("the deadline has passed", code: "too_late")
  }
}

fn Dispute.check_is_current(self, number: Int) {
  if number != @current_number() {
    fail error.conflict("the current proposal is number {@current_number()}", code: "not_current")
  }
}

fn Dispute.record(edit self, step: Step, now: Moment, take by: Text?, take reason: Reason? = none) {
  @history.push(Event { step, at: now, by, reason, proposal: @current_number() })
}

pub data DisputeIndexes {
  order: store.Index<Text>,
  open_for_order: store.Index<Text>,
  deadline: store.Due,
}

pub DisputeIndexes is store.Indexes<Text, Dispute> {
  fn add_keys(edit self, _id: Text, dispute: Dispute) {
    @order.add(dispute.order)
    @deadline.add(dispute.deadline())
    if dispute.is_open() { @open_for_order.add_unique(dispute.order) }
  }
}
