// Rules on what only the admin writes: people, history, policy and orders.
part of rules

pub fn check_books(before: State, after: State, edit tx: Tx) {
  var kept = tx.keeps_rule("only the admin keeps the books", admin_keeps_books(before, after, tx))
  proved require kept

  kept = tx.keeps_rule("only the admin admits", admin_admits(before, after, tx))
  proved require kept

  kept = tx.keeps_rule(
    "only the admin corrects dates, and each correction is listed",
    admin_corrects_dates(before, after, tx),
  )
  proved require kept
}

// Only the admin edits the org chart, the history and the policy, and books orders. The admin never
// joins the chart, nobody is removed from it, and an order's account never changes.
fn admin_keeps_books(before: State, after: State, tx: Tx) -> Bool {
  is_admin = tx.role >= admin_role
  keeps_chart = after.chart.people.all_changes(before.chart.people, (id, _, person) => {
    is_admin and id != tx.user_id and person is not none
  })

  keeps_accounts =
    after.ownership.accounts.all_changes(before.ownership.accounts, (_, _, _) => is_admin)
  keeps_territories =
    after.ownership.territories.all_changes(before.ownership.territories, (_, _, _) => is_admin)
  keeps_orders = after.orders.all_changes(before.orders, (_, earlier, changed) => {
    was = earlier else return is_admin
    changed is some(order) and order.account == was.account
  })

  keeps_policy = is_admin or after.policy == before.policy
  keeps_chart and keeps_accounts and keeps_territories and keeps_orders and keeps_policy
}

// Only the admin admits someone to an order, and nothing drops or reorders those who were admitted.
fn admin_admits(before: State, after: State, tx: Tx) -> Bool {
  after.orders.all_changes(before.orders, (_, earlier, changed) => {
    order = changed else return true
    was = earlier else return order.admitted.is_empty()
    order.admitted == was.admitted
      or (tx.role >= admin_role
        and order.admitted.last() is some(person)
        and order.admitted == was.admitted + [person]
        and not was.admitted.has(person))
  })
}

// Only the admin changes an order's dates, and that moves no credit. Each change adds the dates
// that it replaced to the order's corrections, which nothing else edits.
fn admin_corrects_dates(before: State, after: State, tx: Tx) -> Bool {
  after.orders.all_changes(before.orders, (_, earlier, changed) => {
    order = changed else return true
    was = earlier else return order.corrections.is_empty()
    if order.dates == was.dates { return order.corrections == was.corrections }
    tx.role >= admin_role
      and order.credit == was.credit
      and order.corrections == was.corrections + [Correction { at: tx.now, was: was.dates }]
  })
}
