// The stored data, and the rules that every change to it has to pass.
import server/saved_state { Tx }
import server/store
import ./ownership { Ownership }
import ./people { OrgChart }

// The sign-in role of the admin, who keeps the books and is never in the org chart.
pub const admin_role = 1

pub type State { pub chart: OrgChart = OrgChart(), pub ownership: Ownership = Ownership() }
pub State is store.Tables

pub const database = saved_state.Database<State>.new()

pub State is saved_state.Stored {
  keeps_members = true

  // This runs after every change, whichever route or job made it. If a rule is broken, nothing is
  // saved. Each rule has a test in state.tests.
  fn rules(before: State, after: State, edit tx: Tx) {
    // A new table won't compile until it's listed here.
    State { chart, ownership } = after
    is_admin = tx.role >= admin_role

    admin_keeps_chart = chart.people.all_changes(before.chart.people, (id, _, person) => {
      is_admin and id != tx.user_id and person is not none
    })

    tx.guard_rule("only the admin changes the org chart, and never joins it", admin_keeps_chart)

    admin_keeps_history = ownership.accounts.all_changes(
      before.ownership.accounts,
      (_, _, _) => is_admin,
    ) and ownership.territories.all_changes(before.ownership.territories, (_, _, _) => is_admin)
    tx.guard_rule("only the admin writes ownership history", admin_keeps_history)
  }
}
