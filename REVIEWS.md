# Reviews

## 2027-01-09, at 60dedcf

**No bug was found.** There are eight gaps below for the owner to decide.

### What was tried
All of it was on the built server, over HTTP.
- 100 random histories of 700 steps, against a model written for this review. They mixed territories,
  acquisitions, plans, corrections of dates, claims, counters, rulings, appeals, closings, payouts
  and 219 kills and restarts. Statements, effects, judges, refusals and payouts matched to the cent.
- Odd dates, amounts, shares and reasons, strangers, repeated idempotency keys, and 200 corrections
  of one order from 16 callers at once. README.md's example also runs as written.
- Data saved by three older builds, with open disputes and orders of no value. It opened, and could
  be corrected, settled and paid.
- 500 salespeople with 1,500,000 orders over 20 quarters: a payout took 3 s. With 400,000 sales by
  one person and 1,900 tiers, a ruling still took effect at its deadline. (An altered build saved
  that ruling a day early, and the committed one settled it.) No other deadline was waited for.

### For the owner to decide
Each was seen, and each follows the rules as written. The people and orders are those of TICKET.md's
cases, and Mia manages Ann and Bo.

1. **A mistyped value is paid for good.** An order booked as 6,000,000 can't be edited, canceled or
   offset by a negative one. The payout gave Bo 600,000 for it. Should the admin be able to correct
   or cancel an order?
2. **A final ruling outlasts the wrong dates that it was based on.** Mia rules all of SO-1 to Bo, and
   both accept. Its dates are then corrected to 2026-07-01, when Ann held Acme. Her claim gets 409
   `already_ruled`, even once she's admitted. The ticket and NOTES.md say that the holder on the new
   closing day "can claim", and don't mention this exception. Should a correction lift the bar?
3. **A correction can leave a judge with a stake.** The dispute over SO-1 is escalated to Mia. The
   history is edited so that she held Acme from 2026-08-10, and SO-1's dates are corrected to that
   day. She can't join (409 `wrong_status`), so she isn't a claimant, and her ruling is taken. Should
   a manager who could claim the order be passed over too?
4. **One claimant can keep a colleague's pay held.** With 2026-Q3 closed, Ann claims SO-1, and the
   payout holds 5,000 of Bo's 6,500. She drops the claim by countering with the present split, he
   accepts, and she claims again before the next payout. Three payouts in a row held the 5,000. Only
   a final ruling stops her, so Bo has to refuse her offer to get one. Should a new claim after an
   agreement need the admin's leave?
5. **An acceptance stands when a correction changes its cost.** With SO-1 closing on 2026-12-01 and
   SO-3 on 2026-09-02, Bo accepts proposal 1, which shows him losing 2,000. SO-1's close is corrected
   to 2026-08-01, Ann accepts, and it settles with Bo losing 3,000. Should he be asked again?
6. **A closed quarter blocks some corrections, and lets others rewrite its statement.** This is the
   open question in NOTES.md. With 2026-Q3 closed, SO-2 can't leave it and SO-3 can't enter it. An
   order of 100.10 can't even move from 2026-09-15 to 2026-07-20, because of a cent of rounding. But
   SO-2 can, after the quarter is paid and without finance, and its commission goes from 3,000 to
   1,500 while SO-1's goes from 3,500 to 5,000.
7. **The admin can act through a second account.** They sign up under another name, enroll that as
   finance, and make it the claimants' manager. It then ruled on SO-1 and approved its own ruling in
   a closed quarter. Is that much trust in the admin meant?
8. **Pay isn't secret from colleagues.** Someone who is refused Bo's statement can read his orders and
   the plan, and work it out. A claimant who has left can still preview a split, and so saw an order
   of Bo's that was booked after she left, with its change in commission. Should either be narrowed?

## 2027-01-09, at 062fb13, a second look

**No bug was found.** This looked where the review above didn't, and adds six gaps to its eight.

### What was tried
Deadlines ran on a simulated clock, in scenes that aren't committed. The rest was on the built server.
- Deadlines: 40 disputes under 20 policies, checked daily for 41 days, with the server down every
  third day and the quarter closed midway. Each escalated, settled or went to finance on its day.
- Races, 150 of each: three claims, a last acceptance against a counter and a join, two appeals, two
  arbiters' rulings, and an approval against a rejection and three payouts. Shares and pay added up.
- 10,500 edits to history against a model, with loops on only some days and names that begin one
  another. Also a chain of 2,000 acquisitions, and entries in the years 0000 and 9999.
- Lists: 25,000 disputes, and forged or borrowed cursors. Paging skipped nothing, and showed nothing
  that was hidden. Repeated JSON keys, misspelled fields and ended sessions were refused.
- The data folder: a second server on it, a link to it, replacing it while in use, and each file cut
  short, altered or removed. The server refused to start or to write, or lost nothing, but for gap 14.
- Size: a first payout to 5,000 people for 40 quarters took 1 s. Its reply of 20 MB isn't kept, so a
  retry gets 409 `already_done`, and pays nothing twice. A dispute with 41 claimants and 1,000 of the
  longest counters could still be ruled on and appealed.

### For the owner to decide
Each was seen, and each follows the rules as written. The people are those of the review above.

9. **An admin can't be removed.** Starting with a new `ADMIN_NAME` adds a second admin, whose attempt
   to mark the first `former` gets 409 `is_admin`. The first still logged in, read a payout and put
   Ann in finance. Starting with a new `ADMIN_PASSWORD` changes nothing: the old one still works, and
   the new one doesn't. Should there be a way to shut out an admin who has left?
10. **Someone in finance can set and pay their own commission.** Fay holds an account with an order of
    10,000. She set that quarter's rate to 100%, closed it for good and paid herself 10,000, with
    nobody else's approval. Should finance be barred from holding credit, as the admin is?
11. **Someone who has left is credited with new sales.** Bo is marked `former`, and Acme's history
    isn't edited. A later order of 100,000 was booked to him with no warning. Giving Acme to Ann from
    an earlier day moved nothing, and the payout gave him 8,500 for it. Only a dispute can undo that.
    Should such a booking be refused?
12. **A judge who never rules holds pay without limit.** A dispute was still `escalated` after 400
    days, with Bo's commission held. The claimants can no longer agree (409 `wrong_status`), and Mia's
    manager can't rule (404). The only way out is for the admin to change the org chart. Should a
    judge have a deadline, or the claimants still be able to settle?
13. **An outage uses up the days to appeal.** Mia rules all of an order to Ann, and the server is then
    down for eight days. When it's back, Bo's appeal gets 409 `wrong_status`, he has lost his share,
    and a new claim gets 409 `already_ruled`. A clock that's eight days fast for a minute also settles
    it for good. Rule 8 in NOTES.md says that nobody loses any of their days. Should downtime count?
14. **A payout that's lost from the data is made again.** After a kill, the journal was cut back to
    before payout 1, as an incomplete copy might be. The server started with just a line in its log,
    and the next payout was number 1 again, with Bo's 6,500 again. The store can't tell that from a
    crash. Should README.md cover backups, and say to compare payouts with payroll after a restore?
