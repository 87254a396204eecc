// The rules that every change to the stored data has to pass. Each compares the data before and
// after. The routes refuse a bad request themselves, so these only fail if a route has a bug.
part rules/books, rules/credit, rules/disputes, rules/rulings, rules/quarters

import time
import server/saved_state { Tx }
import ./dispute { Dispute, Event, Proposal }
import ./order { Correction }
import ./policy { had_a_stage, split_by_stage }
import ./quarter { Quarter }
import ./state { State, admin_role }

// Whether they differ only in who has accepted.
fn is_same_proposal(was: Proposal, proposal: Proposal) -> Bool {
  Proposal { ..proposal, accepted_by: was.accepted_by } == was
}

// Only finance makes a payout, in their own name and with the next number. It's through a closed
// quarter that's not before the last one's, and it changes no share, plan or dispute.
pub fn finance_pays(before: State, after: State, tx: Tx) -> Bool {
  after.payouts.all_changes(before.payouts, (number, _, changed) => {
    payout = changed else return true
    is_finance(before, tx)
      and payout.by == tx.user_id
      and payout.at == tx.now
      and number == before.payouts.size() + 1
      and before.is_closed(payout.through)
      and not (before.payouts.get(number - 1) is some(last) and payout.through < last.through)
      and after.orders.all_changes(before.orders, (_, _, _) => false)
      and after.plans.all_changes(before.plans, (_, _, _) => false)
      and after.disputes.all_changes(before.disputes, (_, _, _) => false)
  })
}

// A payout and its lines are saved together, and are never edited, added to or removed.
pub fn payouts_stand(before: State, after: State) -> Bool {
  after.payouts.all_old_rows(before.payouts, _ => false)
    and after.lines.all_changes(before.lines, (key, earlier, _) => {
      earlier is none and not before.payouts.has(key.1) and after.payouts.has(key.1)
    })
}

// After a payout, all of a person's pay, less what they owe, plus what's held, is the commission on
// their statements for the covered quarters.
pub fn payouts_balance(before: State, after: State) -> Bool {
  after.payouts.all_changes(before.payouts, (number, _, changed) => {
    payout = changed else return true
    quarters = Set.of(after.orders.all().map(row => row.read(order => order.quarter())))
    covered = quarters.keys().filter(quarter => quarter <= payout.through)
    after.chart.people.all().keys().all(person => {
      var accounted = after.lines_of(person).sum(line => line.pay)
      if after.lines.get((person, number)) is some(line) {
        accounted += line.quarters.sum(entry => entry.held) - line.owes
      }

      accounted == covered.sum(quarter => {
        plan = after.plan_for(quarter) else panic("an order's quarter has a plan")
        plan.commissions(after.sales(person, quarter)).sum()
      })
    })
  })
}

// A dispute's place among the payouts is saved just when it ends, and never changes.
pub fn endings_are_true(before: State, after: State) -> Bool {
  are_saved = after.disputes.all_changes(before.disputes, (id, _, changed) => {
    changed?.is_open() != false or after.ended_after_payout.get(id) == before.payouts.size()
  })

  are_saved
    and after.ended_after_payout.all_changes(before.ended_after_payout, (id, earlier, _) => {
      earlier is none
        and before.disputes.get(id)?.is_open() != false
        and after.disputes.get(id)?.is_open() == false
    })
}

fn is_finance(state: State, tx: Tx) -> Bool { state.chart.people.get(tx.user_id)?.role == :finance }
