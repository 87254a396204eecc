// The work that each start does on the saved data, before it serves.
import server/members
import server/rules
import server/saved_state { Draft }
import ./state { admin_role, database }

// If ADMIN_NAME is new, adds that admin and shuts out the earlier ones, in one change. They keep
// their role, so that they can't be enrolled.
pub fn replace_admin_from_env() {
  members.add_admin_from_env_with(
    "ADMIN_NAME",
    "ADMIN_PASSWORD",
    database,
    admin_role,
    (Draft { tx, .. }, admin) => {
      for member in tx.members.list().items {
        if member.role >= admin_role and member.id != admin.id {
          members.disable(edit tx, member.id, members.allowed_by_app(), database)
        }
      }
    },
  )
}

// Call this just before serving. The job at a deadline hasn't acted on these rulings, so their time
// to appeal ran out while the service was down. More may run out as it works, so it looks again.
pub fn restart_lapsed_appeals() {
  loop {
    lapsed = database.state().lapsed_rulings(Clock.now())
    if lapsed.is_empty() { return }

    // Each has a change of its own, since a few of the largest disputes would fill one.
    for id in lapsed {
      database.change(rules.no_caller(), (state, tx) => {
        tx.allow_when_full()
        var dispute = state.disputes.get(id) else panic("disputes are never removed")
        if not dispute.has_lapsed(tx.now) { return }  // The clock was set back.
        dispute.restart_appeal_days(tx.now)
        state.disputes.put(id, dispute)
      })
    }
  }
}
