// The rules that every change to the stored data has to pass. Each compares the data before and
// after. The routes refuse a bad request themselves, so these only fail if a route has a bug.
//
// Each part is one subject, and begins with the list of its rules. One that's followed by `proved
// require` is also proved, for every route and job. This file has only what the parts share.
part rules/books, rules/credit, rules/disputes, rules/rulings, rules/quarters, rules/payouts

import time
import server/saved_state { Tx }
import ./dispute { Dispute, Event, Proposal }
import ./order { Correction }
import ./people { Involved }
import ./policy { had_a_stage, split_by_stage }
import ./quarter { Quarter }
import ./state { State, admin_role }

// Whether they differ only in who has accepted.
fn is_same_proposal(was: Proposal, proposal: Proposal) -> Bool {
  Proposal { ..proposal, accepted_by: was.accepted_by } == was
}

fn is_finance(state: State, tx: Tx) -> Bool { state.chart.people.get(tx.user_id)?.role == :finance }
