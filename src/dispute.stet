// One dispute over one order, from the first claim to its outcome. Nothing here reads the clock or
// the store: callers pass in the time and the facts.
import error
import json { Json }
import server/store
import ./policy { Policy, StageCredit, split_by_stage }
import ./split { Split }

pub type Status = negotiating

pub type Source = policy

pub data Proposal { source: Source, split: Split, at: Moment }

pub type Reason = Text where 1 <= it.char_count() <= 2_000

pub type Step = claimed

// `proposal` is the number of the one that was on the table once the step had been taken.
pub data Event is Json { step: Step, at: Moment, by: Text?, reason: Reason?, proposal: Int }

// `original` is the order's credit when the dispute began. `policy` and `stages` are from that
// moment too, so later edits to the policy or to the account's history don't alter a dispute.
pub type Dispute {
  pub readonly order: Text,
  pub readonly original: Split,
  pub readonly policy: Policy,
  pub readonly stages: List<StageCredit>,
  pub readonly claimants: List<Text>,
  pub readonly status: Status = :negotiating,
  pub readonly current: Proposal,
  pub readonly superseded: List<Proposal> = [],
  pub readonly history: List<Event> = [],
}
  claim @current.split.total == @original.total

  // Everyone who has a share to lose is a claimant.
  // allow(slow-guard): a dispute has only a few claimants, all of them enrolled by the admin.
  claim every person, _ in @original.shares { @claimants.has(person) }

pub Dispute is store.Row

// Everyone who has a share, or who would get one under the policy, becomes a claimant too.
pub fn Dispute.open(
  order: Str,
  original: Split,
  policy: Policy,
  stages: [StageCredit],
  by: Str,
  reason: Reason,
  now: Moment,
) -> Dispute {
  split = split_by_stage(original.total, stages)
  var claimants = original.shares.keys()
  for person, _ in split.shares { claimants.push_unique(person) }
  claimants.push_unique(by)
  if claimants.size < 2 {
    fail error.conflict("nobody else has a claim", code: "uncontested")
  }

  current = Proposal { source: :policy, split, at: now }
  var dispute = Dispute { order, original, policy, stages, claimants, current }
  dispute.record(:claimed, now, by, reason)
  dispute
}

pub fn Dispute.join(edit self, by: Str, reason: Reason, now: Moment) {
  if @claimants.has(by) {
    fail error.conflict("you're already a claimant", code: "is_claimant")
  }

  @claimants.push(by)
  @record(:claimed, now, by, reason)
}

// Proposals are numbered from 1, which is the policy's.
pub fn Dispute.current_number(self) -> Int { @superseded.size + 1 }

fn Dispute.record(edit self, step: Step, now: Moment, take by: Text?, take reason: Reason? = none) {
  @history.push(Event { step, at: now, by, reason, proposal: @current_number() })
}

pub data DisputeIndexes { order: store.Index<Text>, open_for_order: store.Index<Text> }

pub DisputeIndexes is store.Indexes<Text, Dispute> {
  fn add_keys(edit self, _id: Text, dispute: Dispute) {
    @order.add(dispute.order)
    @open_for_order.add_unique(dispute.order)
  }
}
