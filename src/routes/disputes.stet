// The routes for claiming an order and resolving the dispute.
import error
import json { Json }
import server/http { Request, Response, SignedIn }
import server/jobs
import server/saved_state { Tx }
import server/verbs { Verbs }
import /src/access
import /src/dispute { Dispute, Reason, Status }
import /src/money { Amount }
import /src/reference { Reference }
import /src/state { State, database, long_change }
import ./dispute_replies {
  Details, Preview, ProposalDetails, Summary, details, preview_of, proposal_details, summary,
}
import ./paging { Listing, PageSize }

pub fn add_routes(edit router: http.Router<Text>) {
  router.write("POST /orders/:id/claims", claim_order)
  router.read("GET /disputes", list)
  router.read("GET /disputes/:id", show)
  router.read("GET /disputes/:id/proposals/:number", show_proposal)
  router.read("POST /disputes/:id/preview", preview)
  router.write("POST /disputes/:id/counter", counter)
  router.write("POST /disputes/:id/escalate", escalate)
  router.write("POST /disputes/:id/appeal", appeal)

  // These can settle a dispute, which works out its effects.
  router.with(long_change, group => {
    group.write("POST /disputes/:id/accept", accept)
    group.write("POST /disputes/:id/rule", rule)
    group.write("POST /disputes/:id/review", review)
  })

  router.background(
    () => jobs.when_due(database, state => state.disputes.times(it => it.deadline), pass_deadline)
  )
}

data Explanation is Json { reason: Reason }

// Joins the order's open dispute, or opens one if there's none.
fn claim_order(
  caller: SignedIn<Text>,
  request: Request,
  id: Reference,
  sent: Explanation,
) -> Response {
  database.write(request, caller, (state, tx) => {
    order = access.writer(state, tx).order_to_claim(state, id)
    if state.disputes.find(it => it.open_for_order, id) is some((dispute_id, found)) {
      if found.order != id { panic("a dispute is indexed by its order") }
      var dispute = found
      dispute.join(tx.user_id, sent.reason, tx.now)
      return save(edit state, tx, dispute_id, dispute)
    }

    if state.has_final_ruling(tx.user_id, id) {
      fail error.conflict("you've had a final ruling on this order", code: "already_ruled")
    }

    dispute = state.new_dispute(id, order, tx.user_id, sent.reason, tx.now)
    dispute_id = tx.new_id()
    state.disputes.insert(dispute_id, dispute)
    http.json_of(201, summary(state, dispute_id, dispute))
  })
}

data Search is http.Query {
  order: Reference?,
  status: Status?,
  from: Text = "",
  limit: PageSize = 50,
}

// Lists the disputes that the caller may see, newest first.
fn list(caller: SignedIn<Text>, request: Request, search: Search) -> Listing<Summary> {
  database.read(request, state => {
    viewer = access.viewer(state, caller)
    Listing(state.disputes.all().reversed().page(search.from, search.limit, (id, dispute) => {
      if search.order is some(order) and order != dispute.order { return none }
      if search.status is some(status) and status != dispute.status { return none }
      if viewer.may_see(state, dispute) { summary(state, id, dispute) } else { none }
    }))
  })
}

fn show(caller: SignedIn<Text>, request: Request, id: Str) -> Details {
  database.read(request, state => details(state, caller, id))
}

fn show_proposal(
  caller: SignedIn<Text>,
  request: Request,
  id: Str,
  number: Size,
) -> ProposalDetails {
  database.read(request, state => proposal_details(state, caller, id, number))
}

data Draft is Json { shares: Map<Text, Amount> }

// Shows the effects of a split without proposing it.
fn preview(caller: SignedIn<Text>, request: Request, id: Str, draft: Draft) -> Preview {
  database.read(request, state => preview_of(state, caller, id, draft.shares))
}

data Acceptance is Json { proposal: Int }

fn accept(caller: SignedIn<Text>, request: Request, id: Str, sent: Acceptance) -> Response {
  database.write(request, caller, (state, tx) => {
    var dispute = access.writer(state, tx).dispute(state, id)
    dispute.accept(tx.user_id, sent.proposal, tx.now)
    save(edit state, tx, id, dispute)
  })
}

data NewProposal is Json { shares: Map<Text, Amount>, reason: Reason }

fn counter(caller: SignedIn<Text>, request: Request, id: Str, sent: NewProposal) -> Response {
  database.write(request, caller, (state, tx) => {
    var dispute = access.writer(state, tx).dispute(state, id)
    dispute.counter(tx.user_id, sent.shares, sent.reason, tx.now)
    save(edit state, tx, id, dispute)
  })
}

fn escalate(caller: SignedIn<Text>, request: Request, id: Str, sent: Explanation) -> Response {
  database.write(request, caller, (state, tx) => {
    var dispute = access.writer(state, tx).dispute(state, id)
    dispute.escalate(tx.user_id, sent.reason, tx.now)
    save(edit state, tx, id, dispute)
  })
}

fn rule(caller: SignedIn<Text>, request: Request, id: Str, sent: NewProposal) -> Response {
  database.write(request, caller, (state, tx) => {
    var dispute = access.writer(state, tx).dispute_to_rule_on(state, id)

    // allow(slow-guard): a dispute has only a few claimants and judges.
    dispute.rule(tx.user_id, sent.shares, sent.reason, tx.now)
    state.check_ruling(dispute)
    save(edit state, tx, id, dispute)
  })
}

data Appeal is Json { proposal: Int, reason: Reason }

fn appeal(caller: SignedIn<Text>, request: Request, id: Str, sent: Appeal) -> Response {
  database.write(request, caller, (state, tx) => {
    var dispute = access.writer(state, tx).dispute(state, id)
    dispute.appeal(tx.user_id, sent.proposal, sent.reason, tx.now)
    save(edit state, tx, id, dispute)
  })
}

data Review is Json { approve: Bool, reason: Reason }

fn review(caller: SignedIn<Text>, request: Request, id: Str, sent: Review) -> Response {
  database.write(request, caller, (state, tx) => {
    viewer = access.writer(state, tx)
    viewer.permit(:manage_pay)
    var dispute = viewer.dispute(state, id)
    dispute.review(tx.user_id, sent.approve, sent.reason, tx.now)
    save(edit state, tx, id, dispute)
  })
}

fn pass_deadline(edit state: State, edit tx: Tx, id: Str) {
  dispute = state.disputes.get(id) else panic("a row that's due is there")
  if dispute.deadline() is none { panic("a row that's due has a deadline") }
  _ = state.save_dispute(id, dispute, tx.now)
}

fn save(edit state: State, tx: Tx, id: Str, take dispute: Dispute) -> Response {
  saved = state.save_dispute(id, dispute, tx.now)
  http.json_of(200, summary(state, id, saved))
}
