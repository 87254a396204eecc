// Who may do what. Handlers ask here, and don't test the caller's role themselves. Each `permit`
// method is the whole check for its request, as is each one that returns what a request acts on.
import error
import time
import server/http { SignedIn }
import server/saved_state { Tx }
import ./dispute { Dispute }
import ./order { Order }
import ./payroll { NextPayout }
import ./people { Role }
import ./policy { had_a_stage }
import ./quarter { Quarter }
import ./state { State, admin_role }

pub type Action = read_books | keep_books | manage_pay | read_all_pay | read_all_disputes

type Standing = admin | enrolled(Role)

table may(standing: Standing, action: Action) -> Bool {
  :enrolled(:former)  | _           => false
  _                   | :read_books => true
  :admin              | :keep_books or :read_all_pay or :read_all_disputes => true
  :enrolled(:finance) | :manage_pay or :read_all_pay or :read_all_disputes => true
  _                   | _           => false
}

// Someone who belongs to the company. Anyone can sign up, but gets no Viewer until they're
// enrolled.
pub check Viewer { pub readonly id: Text, standing: Standing }

pub fn viewer(state: State, caller: SignedIn<Text>) -> Viewer {
  look_up(state, caller.id, caller.role)
}

// Who a change is for, which a handler can't set.
pub fn writer(state: State, tx: Tx) -> Viewer { look_up(state, tx.user_id, tx.role) }

fn look_up(state: State, id: Str, sign_in_role: Int) -> Viewer {
  if sign_in_role >= admin_role { return Viewer { id, standing: :admin } }
  person = state.chart.people.get(id)
    else fail error.forbidden("the admin hasn't enrolled you", code: "not_enrolled")
  Viewer { id, standing: :enrolled(person.role) }
}

pub fn Viewer.permit(self, action: Action) {
  if not may(@standing, action) { fail not_allowed() }
}

// A plan holds until the next one, so it can reach any later quarter.
pub fn Viewer.permit_plan(self, state: State, from: Quarter) {
  @permit(:manage_pay)
  state.check_open(from)
  if state.credited_quarters(@id).any(quarter => quarter >= from) { fail own_pay() }
}

// A closing takes in the earlier quarters that are still open.
pub fn Viewer.permit_closing(self, state: State, through: Quarter, now: Moment) {
  @permit(:manage_pay)
  if time.date(now) <= through.last_day() {
    fail error.conflict("that quarter hasn't ended", code: "not_ended")
  }

  quarters = state.credited_quarters(@id)
  if quarters.any(quarter => quarter <= through and not state.is_closed(quarter)) { fail own_pay() }
}

// Returns the next payout, unless the viewer would have a line in it.
pub fn Viewer.payout_to_make(self, state: State, through: Quarter) -> NextPayout {
  @permit(:manage_pay)
  next = payroll.next_payout(state, through)
  if next.lines.has(@id) { fail own_pay() }
  next
}

// A statement is for its owner, even after they've left, and for their managers.
pub fn Viewer.permit_statement(self, state: State, owner: Str) {
  if @id != owner { @permit(:read_books) }  // This is first, since a 404 tells who is enrolled.
  _ = error.found(state.chart.people.get(owner))
  if @id != owner and not state.chart.managers_of(owner).has(@id) { @permit(:read_all_pay) }
}

// Lines in payouts are for their owner, even after they've left. They aren't for managers, since a
// hold would give away a dispute.
pub fn Viewer.permit_lines(self, state: State, owner: Str) {
  if @id != owner { @permit(:read_all_pay) }
  _ = error.found(state.chart.people.get(owner))
}

// A claimant sees the others' pay and can block their agreement, so this refuses anyone who isn't
// among those who could claim the order. It reads no dispute, so that its refusal can't tell
// whether there is one.
pub fn Viewer.order_to_claim(self, state: State, id: Str) -> Order {
  claim succeeds
    == (@standing is not :admin
      and state.orders.row(id) is some(order)
      and (order.credit.share(@id) > 0
        or had_a_stage(state.ownership, order, @id)
        or order.admitted.has(@id)))

  if @standing is :admin { fail not_allowed() }
  order = error.found(state.orders.get(id))
  could_claim = state.who_could_claim(order).has(@id)
  if not could_claim and may(@standing, :read_books) {
    fail error.forbidden("you had no part in this sale, and aren't admitted to it", code: "no_part")
  }

  // Someone who has left isn't told which orders there are.
  error.found(if could_claim { order } else { none })
}

// Claimants keep this right after they leave, so that they can still defend their share.
pub fn Viewer.may_see(self, state: State, dispute: Dispute) -> Bool {
  dispute.claimants.has(@id)
    or may(@standing, :read_all_disputes)
    or state.judges(dispute).has(@id)
    or (dispute.ruled_by.has(@id) and may(@standing, :read_books))
}

pub fn Viewer.dispute_to_rule_on(self, state: State, id: Str) -> Dispute {
  dispute = @dispute(state, id)
  if not state.judges(dispute).has(@id) { fail not_allowed() }
  dispute
}

// A dispute that the viewer may not see gets 404, as if it didn't exist.
pub fn Viewer.dispute(self, state: State, id: Str) -> Dispute {
  dispute = error.found(state.disputes.get(id))
  error.found(if @may_see(state, dispute) { dispute } else { none })
}

fn not_allowed() -> error.Error { error.forbidden("you may not do that", code: "not_allowed") }

fn own_pay() -> error.Error {
  error.forbidden("your own pay takes someone else in finance", code: "own_pay")
}
