# Notes

## Open questions
None.

## Rules that must always hold
1. The credited shares of an order add up to exactly its value.
2. Nobody's share is reduced without their agreement, or a ruling in a dispute where they had one
   appeal. A ruling that was appealed never takes effect.
3. Within a dispute, nobody appeals twice, and nobody hears an appeal against their own ruling.
4. Nobody rules on a dispute in which they're a claimant, or on an order that they could claim. It
   goes to the lowest shared manager who isn't passed over.
5. No credit in a closed quarter moves unless someone in finance, who isn't a claimant, approves.
6. The change in commission that a proposal shows is the change that settling it would make.
7. Nobody claims, accepts, appeals or rules in someone else's name.
8. Each time in a dispute is the true time of that step, by the machine's clock.
9. A dispute or a statement is shown only to those whom README.md lists for it.
10. Nobody becomes a claimant without a part in the sale or the admin's leave.
11. After a final ruling, none of its claimants gains on that order unless every claimant agrees.
12. No claimant can end negotiation before each of the others has answered, or use up another's
    counters.
13. After each payout, all of a person's pay so far, less what they now owe, plus what's now held,
    equals their statements' commission for the covered quarters, to the cent.
14. A payout never changes once it's made, and a claim alone never takes back pay.
15. Nobody reads someone else's line of a payout but finance and the admin.
16. Correcting dates never changes an order's value or anyone's share of it.
17. Each share is on exactly one statement, that of the quarter of the order's closing day.
18. Only the admin changes an order's dates, and every change is listed on the order for good.
19. Nobody closes a quarter in which they have a share, or makes a payout with a line of their own.
20. No ruling takes effect because its time to appeal ran out while the service was down.

## Other rules
- An order is first credited wholly to whoever held its account on the closing day. Later edits to
  history move no credit. An order of no value has no shares, so it's on nobody's statement and
  can't be disputed.
- An order can't be booked in a closed quarter, in one with no plan, or more than a day ahead of UTC.
  Its value is at most 10,000,000,000.00, in the company's one currency.
- `holder_left` comes after a booking's other refusals, and applies to an order of no value too.
  `credit_former` does nothing but lift it. A correction of dates doesn't ask whether anyone has left.
- Only an order's dates can be corrected, and it can't be canceled. The new closing day can't be more
  than a day ahead of UTC, and needs a holder and a plan. Those refusals come before `quarter_closed`.
- A correction gets 409 `quarter_closed` if it would take a share into or out of a closed quarter, or
  change anyone's commission for one. A new closing day in the same quarter can do that by rounding.
- Finance can't approve such a correction, so an order that was booked in the wrong quarter stays
  there once either is closed. Other corrections go through, even one that reorders a closed
  quarter's statement.
- Sending the dates that an order already has succeeds and lists nothing, even in a closed quarter.
- After a correction, statements, effects that weren't kept, new claims and new disputes go by the new
  dates. Whoever held the account on the new closing day gets no share by it. They can claim, but a
  final ruling that they've had on the order still bars them from opening a dispute.
- A history entry holds until the next one, and a second entry for the same day replaces the first.
  An entry is refused if it leads to nobody, or makes a loop of acquisitions.
- The policy gives a percentage for each of three stages (lead, proposal and close) to whoever held
  the account on that stage's day. The admin sets the percentages.
- A stage at which nobody held the account goes to the next stage's holder. Spare cents go to the
  stages that lost most by rounding, and to the earlier one in a tie.
- A higher rate applies only to the part of a quarter's total above its threshold. So a split changes
  the commission on later sales and not on earlier ones.
- A quarter is closed when finance closes it, which it can do once the last day is over in UTC.
- A quarter's sales count by closing day, and then by order id as text. Each sale's commission is
  rounded to the nearest cent, with halves going up.
- Effects compare a proposal with the credit that its dispute began with, using the claimants' other
  sales as they are at the time of asking. Other open disputes aren't counted.
- A dispute keeps the effects of the moment when it settled, on itself and on its last proposal.
  Previews, other proposals and disputes that settled before there were payouts keep none.
- A dispute keeps the policy, the account history and the stages' days that it began with.
- Someone may open or join a dispute only if they have a share of the order, held its account at one
  of its stages by today's history, or were admitted to that order by the admin. Any other employee
  gets 403 `no_part`, whether or not there's a dispute, or 404 if they've left.
- The admin can admit anyone who is enrolled, even if they've left or the quarter is closed. An order
  lists them in `admitted`, once each and oldest first. It only lets them claim under the other
  rules: it doesn't make them a claimant, show them a dispute or lift `already_ruled`.
- An order has one open dispute at a time. Its claimants are whoever claims, has a share, or would
  get one under the policy. Others can join only during negotiation. Only claimants can get shares.
- A claimant can't withdraw or be removed, even if they have no part in the sale today.
- Opening a dispute doesn't accept the policy's proposal, and making a counter accepts that counter.
  To drop a claim, counter with the present split. Each claimant has 25 counters in a dispute, and
  then gets 409 `too_many_counters`. Counters in saved disputes count toward their author's 25.
- A claimant may escalate only when somebody has countered, and each other claimant has countered or
  accepted some proposal, even one since replaced. Otherwise it's 409 `no_deadlock`.
- Silence is never agreement: a dispute that isn't agreed by its deadline is escalated.
- The service sends no mail. People poll `GET /disputes`, deadlines run whether or not they've
  looked, and a lost password can't be reset.
- Each person has one appeal in a dispute. It's a fresh hearing, so an appellant may end with less.
- Days to appeal begin again at a start only if they've run out and the ruling hasn't yet taken
  effect, which can happen more than once. They're the days of the dispute's own policy, and its history
  lists no step for it. Any other outage, or a fast clock, uses up days to appeal or to negotiate.
- A ruling takes effect when its appeal days end, or once every claimant has accepted it or has
  used their appeal. An appeal never goes to someone below an earlier judge, unless they're an arbiter.
- The judge is found from today's org chart. `PUT /people/:id` replaces the manager too, except that
  someone who is marked `former` keeps theirs unless another is named.
- If no shared manager is left to rule, any arbiter may, and the dispute waits until there is one.
- Whoever is admitted to an order, or held its account at a stage by today's history and dates, is
  passed over as a judge, even if a final ruling bars their claim. They then don't see the dispute as
  its judge, and they're a judge again if that history is undone.
- Whoever reviews for finance just can't be a claimant, so they may have a part in the sale. They or an
  arbiter may report to a claimant, and a judge who is in finance can approve their own ruling.
- After a ruling takes effect, its claimants can't open another dispute on that order, though someone
  else can. No ruling in it may give them more than it began with: one that's otherwise valid gets
  409 `already_ruled`. It may take from them for a new claimant, and come from a manager who was
  overruled. They can appeal afresh, and counter with or agree on any split. An agreement, or a
  ruling that finance rejected, binds nobody.
- A ruling that was saved before `already_ruled` applied to rulings stands, even if it breaks rule 11.
  It can be appealed, and the next ruling is limited.
- An outcome that leaves the shares as they were needs no approval from finance.
- A payout covers a closed quarter and all earlier ones. It can't be through an earlier quarter than
  the last one, but may repeat it to pay corrections. It changes no share, statement or dispute.
- For each person and quarter, a payout's amount is their commission, less earlier payouts' amounts,
  less a hold. The hold is what they'd lose without their shares of all orders with an open dispute,
  but no more than is still unpaid.
- A shortfall is carried to the next payout as a debt, and comes out of later pay, even after leaving.
- An entry names the person's disputes over that quarter's orders, except those that had ended when
  a payout last covered the quarter, whether or not the person had a line in that payout.
- Someone who has left keeps their shares, their statements, their pay and their say in their
  disputes, and can claim as anyone else can. They see nothing else, and are passed over as a manager.
- Only statements, payouts and disputes are confidential. All staff can read orders and plans, and
  could work out a colleague's commission. A claimant who has left still sees a dispute's effects,
  which name the others' later sales in that quarter.
- The admin is trusted with the org chart and the history, and so can't hold credit, claim or rule.
  Their claim gets 403 `not_allowed`, and that of someone who isn't enrolled 403 `not_enrolled`.
- A reason has 1 to 2,000 characters, and a request's body at most 64 KiB.
- There's no quota on what one person stores, and anyone who can reach the service can sign up.
