// How a dispute is shown to those who may see it.
import format
import json { Json }
import /src/dispute { Dispute, Event, Proposal, Source, Status }
import /src/money { Amount }
import /src/policy { StageCredit }

pub data Summary is Json {
  id: Text,
  order: Text,
  status: Status,
  claimants: List<Text>,
  proposal: Int,
}

pub fn summary(id: Str, dispute: Dispute) -> Summary {
  Summary {
    id,
    order: dispute.order,
    status: dispute.status,
    claimants: dispute.claimants,
    proposal: dispute.current_number(),
  }
}

pub data ProposalReply is Json {
  number: Int,
  source: Source,
  by: Text?,
  at: Moment,
  shares: Map<Text, Amount>,
  accepted_by: List<Text>,
}

fn proposal_reply(number: Int, proposal: Proposal) -> ProposalReply {
  ProposalReply {
    number,
    source: proposal.source,
    by: proposal.by,
    at: proposal.at,
    shares: proposal.split.shares,
    accepted_by: proposal.accepted_by,
  }
}

pub data Details is Json {
  summary: format.Flat<Summary>,
  original_shares: Map<Text, Amount>,
  stages: List<StageCredit>,
  proposals: List<ProposalReply>,
  history: List<Event>,
}

pub fn details(id: Str, dispute: Dispute) -> Details {
  proposals = dispute.superseded + [dispute.current]
  Details {
    summary: format.Flat(summary(id, dispute)),
    original_shares: dispute.original.shares,
    stages: dispute.stages,
    proposals: List.filled_by(proposals.size, at => proposal_reply(at + 1, proposals[at])),
    history: dispute.history,
  }
}
