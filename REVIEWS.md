# Reviews

## 2027-01-09, at 60dedcf

**No bug was found.** There are eight gaps below for the owner to decide.

### What was tried
All of it was on the built server, over HTTP.
- 100 random histories of 700 steps, against a model written for this review. They mixed territories,
  acquisitions, plans, corrections of dates, claims, counters, rulings, appeals, closings, payouts
  and 219 kills and restarts. Statements, effects, judges, refusals and payouts matched to the cent.
- Odd dates, amounts, shares and reasons, strangers, repeated idempotency keys, and 200 corrections
  of one order from 16 callers at once. README.md's example also runs as written.
- Data saved by three older builds, with open disputes and orders of no value. It opened, and could
  be corrected, settled and paid.
- 500 salespeople with 1,500,000 orders over 20 quarters: a payout took 3 s. With 400,000 sales by
  one person and 1,900 tiers, a ruling still took effect at its deadline. (An altered build saved
  that ruling a day early, and the committed one settled it.) No other deadline was waited for.

### For the owner to decide
Each was seen, and each follows the rules as written. The people and orders are those of TICKET.md's
cases, and Mia manages Ann and Bo.

1. **A mistyped value is paid for good.** An order booked as 6,000,000 can't be edited, canceled or
   offset by a negative one. The payout gave Bo 600,000 for it. Should the admin be able to correct
   or cancel an order?
2. **A final ruling outlasts the wrong dates that it was based on.** Mia rules all of SO-1 to Bo, and
   both accept. Its dates are then corrected to 2026-07-01, when Ann held Acme. Her claim gets 409
   `already_ruled`, even once she's admitted. The ticket and NOTES.md say that the holder on the new
   closing day "can claim", and don't mention this exception. Should a correction lift the bar?
3. **A correction can leave a judge with a stake.** The dispute over SO-1 is escalated to Mia. The
   history is edited so that she held Acme from 2026-08-10, and SO-1's dates are corrected to that
   day. She can't join (409 `wrong_status`), so she isn't a claimant, and her ruling is taken. Should
   a manager who could claim the order be passed over too?
4. **One claimant can keep a colleague's pay held.** With 2026-Q3 closed, Ann claims SO-1, and the
   payout holds 5,000 of Bo's 6,500. She drops the claim by countering with the present split, he
   accepts, and she claims again before the next payout. Three payouts in a row held the 5,000. Only
   a final ruling stops her, so Bo has to refuse her offer to get one. Should a new claim after an
   agreement need the admin's leave?
5. **An acceptance stands when a correction changes its cost.** With SO-1 closing on 2026-12-01 and
   SO-3 on 2026-09-02, Bo accepts proposal 1, which shows him losing 2,000. SO-1's close is corrected
   to 2026-08-01, Ann accepts, and it settles with Bo losing 3,000. Should he be asked again?
6. **A closed quarter blocks some corrections, and lets others rewrite its statement.** This is the
   open question in NOTES.md. With 2026-Q3 closed, SO-2 can't leave it and SO-3 can't enter it. An
   order of 100.10 can't even move from 2026-09-15 to 2026-07-20, because of a cent of rounding. But
   SO-2 can, after the quarter is paid and without finance, and its commission goes from 3,000 to
   1,500 while SO-1's goes from 3,500 to 5,000.
7. **The admin can act through a second account.** They sign up under another name, enroll that as
   finance, and make it the claimants' manager. It then ruled on SO-1 and approved its own ruling in
   a closed quarter. Is that much trust in the admin meant?
8. **Pay isn't secret from colleagues.** Someone who is refused Bo's statement can read his orders and
   the plan, and work it out. A claimant who has left can still preview a split, and so saw an order
   of Bo's that was booked after she left, with its change in commission. Should either be narrowed?
