// Rules on who makes a payout, on what it adds up to, and on the record that it leaves.
part of rules

pub fn check_payouts(before: State, after: State, edit tx: Tx) {
  var kept =
    tx.keeps_rule("finance pays closed quarters, in order", finance_pays(before, after, tx))
  proved require kept

  kept = tx.keeps_rule("a payout never changes", payouts_stand(before, after))
  proved require kept

  kept = tx.keeps_rule("a dispute's ending is recorded", endings_are_true(before, after))
  proved require kept

  // This one is only checked, since a proof can't follow the index that finds a person's sales.
  tx.guard_rule("pay adds up to commission", payouts_balance(before, after))
}

// Only finance makes a payout, in their own name and with the next number. It's through a closed
// quarter that's not before the last one's, and it changes no share, plan or dispute.
fn finance_pays(before: State, after: State, tx: Tx) -> Bool {
  after.payouts.all_changes(before.payouts, (number, _, changed) => {
    payout = changed else return true
    is_finance(before, tx)
      and payout.by == tx.user_id
      and payout.at == tx.now
      and number == before.payouts.size() + 1
      and before.is_closed(payout.through)
      and not (before.payouts.get(number - 1) is some(last) and payout.through < last.through)
      and after.orders.all_changes(before.orders, (_, _, _) => false)
      and after.plans.all_changes(before.plans, (_, _, _) => false)
      and after.disputes.all_changes(before.disputes, (_, _, _) => false)
  })
}

// A payout and its lines are saved together, and are never edited, added to or removed.
fn payouts_stand(before: State, after: State) -> Bool {
  after.payouts.all_old_rows(before.payouts, _ => false)
    and after.lines.all_changes(before.lines, (key, earlier, _) => {
      earlier is none and not before.payouts.has(key.1) and after.payouts.has(key.1)
    })
}

// A dispute's place among the payouts is saved just when it ends, and never changes.
fn endings_are_true(before: State, after: State) -> Bool {
  are_saved = after.disputes.all_changes(before.disputes, (id, _, changed) => {
    changed?.is_open() != false or after.ended_after_payout.get(id) == before.payouts.size()
  })

  are_saved
    and after.ended_after_payout.all_changes(before.ended_after_payout, (id, earlier, _) => {
      earlier is none
        and before.disputes.get(id)?.is_open() != false
        and after.disputes.get(id)?.is_open() == false
    })
}

// After a payout, all of a person's pay, less what they owe, plus what's held, is the commission on
// their statements for the covered quarters. This doesn't use a Ledger, or a slip there would
// change the rule along with the payout.
fn payouts_balance(before: State, after: State) -> Bool {
  after.payouts.all_changes(before.payouts, (number, _, changed) => {
    payout = changed else return true
    quarters = Set.of(after.orders.all().map(row => row.read(order => order.quarter())))
    covered = quarters.keys().filter(quarter => quarter <= payout.through)
    after.chart.people.all().keys().all(person => {
      var accounted = after.lines_of(person).sum(line => line.pay)
      if after.lines.get((person, number)) is some(line) {
        accounted += line.quarters.sum(entry => entry.held) - line.owes
      }

      accounted == covered.sum(quarter => {
        plan = after.plan_for(quarter) else panic("an order's quarter has a plan")
        plan.commissions(after.sales(person, quarter)).sum()
      })
    })
  })
}
