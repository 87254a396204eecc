// How a dispute is shown to those who may see it. privacy.stet proves that the replies which take a
// caller show it to nobody else, so put any new logic here and not in their handlers.
import error
import format
import json { Json }
import server/http { SignedIn }
import /src/access
import /src/dispute { Dispute, Event, Proposal, Source, Status }
import /src/effect { Effect }
import /src/money { Amount }
import /src/policy { StageCredit }
import /src/state { State }

// `judges` is who may rule now. If an escalated dispute has none, the admin has to name an arbiter.
pub data Summary is Json {
  id: Text,
  order: Text,
  status: Status,
  claimants: List<Text>,
  proposal: Int,
  deadline: Moment?,
  judges: List<Text>,
}

pub fn summary(state: State, id: Str, dispute: Dispute) -> Summary {
  Summary {
    id,
    order: dispute.order,
    status: dispute.status,
    claimants: dispute.claimants,
    proposal: dispute.current_number(),
    deadline: dispute.deadline(),
    judges: state.judges(dispute),
  }
}

pub data ProposalReply is Json {
  number: Int,
  source: Source,
  by: Text?,
  at: Moment,
  shares: Map<Text, Amount>,
  accepted_by: List<Text>,
}

fn proposal_reply(number: Int, proposal: Proposal) -> ProposalReply {
  ProposalReply {
    number,
    source: proposal.source,
    by: proposal.by,
    at: proposal.at,
    shares: proposal.split.shares,
    accepted_by: proposal.accepted_by,
  }
}

pub data ProposalDetails is Json {
  proposal: format.Flat<ProposalReply>,
  effects: Map<Text, Effect>,
}

pub fn proposal_details(
  state: State,
  caller: SignedIn<Text>,
  id: Str,
  number: Size,
) -> ProposalDetails {
  dispute = access.viewer(state, caller).dispute(state, id)
  proposal = error.found(dispute.proposals().get(number - 1))
  effects = if number == dispute.current_number() {
    state.current_effects(id, dispute)
  } else {
    state.effects(dispute, proposal.split)
  }

  ProposalDetails { proposal: format.Flat(proposal_reply(number, proposal)), effects }
}

// `effects` are those of the current proposal.
pub data Details is Json {
  summary: format.Flat<Summary>,
  original_shares: Map<Text, Amount>,
  stages: List<StageCredit>,
  appellants: List<Text>,
  proposals: List<ProposalReply>,
  effects: Map<Text, Effect>,
  history: List<Event>,
}

pub fn details(state: State, caller: SignedIn<Text>, id: Str) -> Details {
  dispute = access.viewer(state, caller).dispute(state, id)
  proposals = dispute.proposals()
  Details {
    summary: format.Flat(summary(state, id, dispute)),
    original_shares: dispute.original.shares,
    stages: dispute.stages,
    appellants: dispute.appellants,
    proposals: List.filled_by(proposals.size, at => proposal_reply(at + 1, proposals[at])),
    effects: state.current_effects(id, dispute),
    history: dispute.history,
  }
}

pub data Preview is Json { effects: Map<Text, Effect> }

pub fn preview_of(
  state: State,
  caller: SignedIn<Text>,
  id: Str,
  shares: Map<Text, Amount>,
) -> Preview {
  dispute = access.viewer(state, caller).dispute(state, id)
  Preview { effects: state.effects(dispute, dispute.split_of(shares)) }
}
