# Notes

## Open questions
SPEC.md is a short brief. These are the answers that the program takes until the owner gives others.

- **Is "appeal once" for each person or for each dispute?** For each person. An appeal can cut the
  share of someone who won the first ruling, and they would otherwise have had no appeal.
- **Can someone who has used their appeal lose more afterward?** Yes, with no further appeal. Say that
  Ann has 500, is awarded 600 and appeals: the next ruling may give her 0. Or Bo wins his appeal, and
  then loses everything on Ann's. The alternative is that no later ruling may leave an appellant
  with less than the one that they appealed.
- **Is a final ruling final for the order?** No, just for its claimants. Any other colleague can open
  a new dispute, in which the loser can counter and appeal afresh, and a manager who was overruled can
  rule again. The alternative is that those who were heard can't gain from each other in it.
- **Who may claim an order?** Anyone enrolled who hasn't left, even with no part in the sale. That
  opens a dispute, or joins one during negotiation, and later tells them just its status. As a
  claimant they see the others' changes in commission, can block an agreement and can raise who
  judges. They can't withdraw or be removed. The alternative is to have a manager admit such claims.
- **Who rules when no shared manager is left,** as when the top manager is a claimant or has already
  ruled? Anyone whom the admin has made an arbiter. The dispute waits until there is one.
- **How independent are arbiters and finance?** They just can't be claimants. Either may report to a
  claimant, and a judge who is in finance can approve their own ruling. Barring those would leave more
  disputes waiting for someone to be named.
- **What is the company's policy?** A percentage for each of three stages (lead, proposal and close)
  goes to whoever held the account on that stage's day. The admin sets the percentages.
- **What is a deadlock?** No agreement by the policy's deadline, or a claimant's saying so once
  somebody has countered. That may be their own counter, so one claimant can escalate at once, and the
  others then can't counter, record their case or join. One claimant can also use all 50 counters.
  The alternative is to wait until each claimant has answered, or the deadline.
- **Does a higher rate apply to the whole quarter?** No, only to the part of the total above its
  threshold. That is why a split changes the commission on later sales and not on earlier ones.
- **When is a quarter closed?** When finance closes it, and not when its last day passes.
  Finance can do that only once the last day is over in UTC.
- **Can an order be corrected or canceled?** No. That would reduce shares with neither agreement nor
  a ruling, and the brief has no rule for it.
- **How do people hear that they have something to answer?** They poll `GET /disputes`. The service
  sends no mail, so deadlines run whether or not they've looked, and a lost password can't be reset.
- **Is commission confidential?** Only statements and disputes are restricted. All staff can read
  orders and plans, so as to know what to claim, and could work out a colleague's commission. A claimant
  who has left still sees a dispute's effects, which name the others' later sales in that quarter.
- **How much may one person store?** There's no quota. An employee can claim every order and add about
  400 KB of counters to each, and anyone who can reach the service can sign up.

## Rules that must always hold
1. The credited shares of an order add up to exactly its value.
2. Nobody's share is reduced without their agreement, or a ruling in a dispute where they had one
   appeal. A ruling that was appealed never takes effect.
3. Within a dispute, nobody appeals twice, and nobody hears an appeal against their own ruling.
4. No claimant rules on their own dispute. It goes to the lowest shared manager who isn't one.
5. No credit in a closed quarter moves unless someone in finance, who isn't a claimant, approves.
6. The change in commission that a proposal shows is the change that settling it would make.
7. Nobody claims, accepts, appeals or rules in someone else's name.
8. Each time in a dispute is the true time of that step, so nobody loses any of their days to answer.
9. A dispute or a statement is shown only to those whom README.md lists for it.

## Other rules
- An order is first credited wholly to whoever held its account on the closing day. Later edits to
  history move no credit. An order of no value has no shares, so it's on nobody's statement and
  can't be disputed.
- An order can't be booked in a closed quarter, in one with no plan, or more than a day ahead of UTC.
  Its value is at most 10,000,000,000.00, in the company's one currency.
- A history entry holds until the next one, and a second entry for the same day replaces the first.
  An entry is refused if it leads to nobody, or makes a loop of acquisitions.
- A stage at which nobody held the account goes to the next stage's holder. Spare cents go to the
  stages that lost most by rounding, and to the earlier one in a tie.
- A quarter's sales count by closing day, and then by order id as text. Each sale's commission is
  rounded to the nearest cent, with halves going up.
- Effects compare a proposal with the credit that its dispute began with, using the claimants' other
  sales as they are at the time of asking. Other open disputes aren't counted.
- A dispute keeps the policy and the account history that it began with.
- An order has one open dispute at a time. Its claimants are whoever claims, has a share, or would
  get one under the policy. Others can join only during negotiation. Only claimants can get shares.
- Opening a dispute doesn't accept the policy's proposal, and making a counter accepts that counter.
  To drop a claim, counter with the present split. A dispute takes at most 50 counters.
- Silence is never agreement: a dispute that isn't agreed by its deadline is escalated.
- A ruling takes effect when its appeal days end, or once every claimant has accepted it or has
  used their appeal. An appeal never goes to someone below an earlier judge, unless they're an arbiter.
- The judge is found from today's org chart. `PUT /people/:id` replaces the manager too, except that
  someone who is marked `former` keeps theirs unless another is named.
- After a ruling takes effect, its claimants can't open another dispute on that order. Someone else
  can, and after an agreement or a rejection by finance anyone can.
- An outcome that leaves the shares as they were needs no approval from finance.
- Someone who has left keeps their shares, their statements and their say in their disputes, and can
  claim an order that they had a part in. They see nothing else, and are passed over as a manager.
- The admin is trusted with the org chart and the history, and so can't hold credit, claim or rule.
- A reason has 1 to 2,000 characters, and a request's body at most 64 KiB.
