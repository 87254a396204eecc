// The stored data. Its parts have the questions and changes that take its tables, by subject.
part state/quarters, state/corrections, state/claims, state/rulings, state/settlement, state/payouts

import error
import server/http
import server/saved_state { Tx }
import server/store
import ./commission { Plan, Sale }
import ./dispute { Dispute, DisputeIndexes, Reason }
import ./effect { Effect, effect_of }
import ./ledger { Ledger }
import ./money { Money }
import ./order { Order, OrderIndexes }
import ./ownership { Ownership }
import ./payout { Line, LineIndexes, Payout }
import ./people { Involved, OrgChart }
import ./policy { Policy, default_policy, had_a_stage }
import ./quarter { Quarter }
import ./rules
import ./split { Split }

// The sign-in role of the admin, who keeps the books and is never in the org chart.
pub const admin_role = 1

pub type State {
  pub chart: OrgChart = OrgChart(),
  pub ownership: Ownership = Ownership(),
  pub policy: Policy = default_policy,
  pub orders: store.Table<Text, Order, store.InMemory, OrderIndexes> = store.Table(),
  pub disputes: store.Table<Text, Dispute, store.InMemory, DisputeIndexes> = store.Table(),
  pub settled_effects: store.Table<Text, Map<Text, Effect>> = store.Table(),  // by dispute
  pub plans: store.Table<Quarter, Plan> = store.Table(),  // by the first quarter that each covers
  pub closed_through: Quarter? = none,
  pub payouts: store.Table<Int, Payout> = store.Table(),  // numbered from 1

  // These are stored by person, and then by their payout's number.
  pub lines: store.Table<(Text, Int), Line, store.InMemory, LineIndexes> = store.Table(),

  // How many payouts had been made when each dispute ended, since their times can tie or go back.
  // One that ended before this was kept has no row, and came before them all.
  pub ended_after_payout: store.Table<Text, Int> = store.Table(),
}

pub State is store.Tables

pub const database = saved_state.Database<State>.new()

// For a route whose change goes through many orders. Without a time limit of its own, a change is
// stopped after a second of CPU time, and could then never be made.
pub const long_change = http.Options { time_limit: 30s }

pub State is saved_state.Stored {
  keeps_members = true

  // This runs after every change, whichever route or job made it. If a rule is broken, nothing is
  // saved. rules/ has each subject's rules, with their tests beside them.
  fn rules(before: State, after: State, edit tx: Tx) {
    // A new table won't compile until it's listed here. Give it a rule too.
    State {
      chart: _,
      ownership: _,
      policy: _,
      orders: _,
      disputes: _,
      settled_effects: _,
      plans: _,
      closed_through: _,
      payouts: _,
      lines: _,
      ended_after_payout: _,
    } = after

    // A function passes its callees' `proved require` lines on to its callers only if it has one
    // too. Without this, the rules would have to hold of any two states, and couldn't be proved.
    proved require true

    rules.check_books(before, after, edit tx)
    rules.check_credit(before, after, edit tx)
    rules.check_disputes(before, after, edit tx)
    rules.check_rulings(before, after, edit tx)
    rules.check_quarters(before, after, edit tx)
    rules.check_payouts(before, after, edit tx)
  }
}
