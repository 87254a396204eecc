# Notes

## Open questions
None.

## Rules that must always hold
1. The credited shares of an order add up to exactly its value.
2. Nobody's share is reduced without their agreement, or a ruling in a dispute where they had just
   one appeal. No ruling takes effect if it was appealed, or because its time to appeal ran out
   while the service was down.
3. Nobody becomes a claimant unless they could claim the order, as README.md defines that.
4. No claimant can end negotiation before each of the others has answered, or use up another's
   counters.
5. Nobody rules on a dispute in which they're a claimant, on an order that they could claim, or on
   an appeal against their own ruling. It goes to the lowest shared manager who isn't passed over.
6. After a final ruling, none of its claimants gains on that order unless every claimant agrees.
7. Nobody claims, accepts, appeals or rules in someone else's name, and each time in a dispute is
   the true time of that step, by the machine's clock.
8. The change in commission that a proposal shows is the change that settling it would make.
9. Each share is on exactly one statement, that of the quarter of the order's closing day.
10. Only the admin changes an order's dates. That never changes its value or anyone's share, and
    every change is listed on the order for good.
11. No credit in a closed quarter moves unless someone in finance, who isn't a claimant, approves.
12. Nobody closes a quarter in which they have a share, or makes a payout with a line of their own.
13. After each payout, all of a person's pay so far, less what they now owe, plus what's now held,
    equals their statements' commission for the covered quarters, to the cent.
14. A payout never changes once it's made, and a claim alone never takes back pay.
15. A dispute, a statement or a line of a payout is shown only to those whom README.md lists for it.

## Other rules

### People
- Anyone who can reach the service can sign up, and there's no quota on what one person stores. A
  reason has 1 to 2,000 characters, and a request's body at most 64 KiB.
- The service sends no mail. People poll `GET /disputes`, deadlines run whether or not they've
  looked, and a lost password can't be reset.
- The admin is trusted with the org chart and the history, and so can't hold credit, claim or rule.
- `PUT /people/:id` replaces the manager too, except that someone who is marked `former` keeps
  theirs unless another is named.
- Someone who has left keeps their shares, their statements, their pay and their say in their
  disputes, and can claim as anyone else can. They see nothing else.

### History and orders
- A history entry holds until the next one, and a second entry for the same day replaces the first.
  An entry is refused if it leads to nobody, or makes a loop of acquisitions. Editing the history
  moves no credit.
- An order's value is at most 10,000,000,000.00, in the company's one currency. An order of no value
  has no shares, so it's on nobody's statement and can't be disputed.
- `holder_left` comes after a booking's other refusals, and applies to an order of no value too.
  `credit_former` does nothing but lift it. A correction of dates doesn't ask whether anyone has
  left.
- A correction gets `quarter_closed` only after its other refusals. One that merely reorders a
  closed quarter's statement goes through. Sending the dates that an order already has succeeds and
  lists nothing, even in a closed quarter.
- The admin can admit anyone who is enrolled, even if they've left or the quarter is closed. An
  order lists them once each, oldest first. Being admitted doesn't make them a claimant or show them
  a dispute.

### Commission and effects
- A quarter's sales count by closing day, and then by order id as text. Each sale's commission is
  rounded to the nearest cent, with halves going up.
- A higher rate applies only to the part of a quarter's total above its threshold. So a split
  changes the commission on later sales and not on earlier ones.
- Effects compare a proposal with the credit that its dispute began with, using the claimants' other
  sales as they are at the time of asking. Other open disputes aren't counted.

### Claims and negotiation
- A claim from an employee who couldn't claim the order gets 403 `no_part`, whether or not there's a
  dispute, or 404 if they've left. The admin's gets 403 `not_allowed`, and that of someone who isn't
  enrolled 403 `not_enrolled`.
- The policy gives each stage's percentage to whoever held the account on that stage's day, or else
  to the next stage's holder. Spare cents go to the stages that lost most by rounding, and to the
  earlier one in a tie. Later edits to the history don't change a dispute that has begun.
- An order has one open dispute at a time. Its claimants are whoever claims, has a share, or would
  get one under the policy. Others can join only during negotiation. Only claimants can get shares.
- A claimant can't withdraw or be removed, even if they couldn't claim the order today. To drop a
  claim, counter with the present split.
- Opening a dispute doesn't accept the policy's proposal, and making a counter accepts that counter.
  A claimant's 26th counter in a dispute gets 409 `too_many_counters`.
- For an escalation, accepting a proposal is an answer even once it's replaced. One that comes
  before the others have answered, or before any counter, gets 409 `no_deadlock`.

### Rulings
- The judge is found from today's org chart. Someone who is passed over doesn't see the dispute as
  its judge. One who could claim the order is passed over even if a final ruling bars their claim,
  and is a judge again if that history is undone.
- If there's no manager or arbiter to rule, the dispute waits until there is. A judge has no
  deadline, and the claimants can't agree while they wait.
- A ruling takes effect when its days to appeal end, or once every claimant has accepted it or has
  used their appeal. Those days can begin again after more than one outage. They're the days of the
  dispute's own policy, and its history lists no step for that.
- Someone whom a final ruling doesn't bind can still open a dispute. Its ruling may take from those
  who are bound, and may come from a manager who was overruled. They can appeal it afresh. A ruling
  gets `already_ruled` only if it's otherwise valid.
- A ruling that was saved before `already_ruled` applied to rulings stands, even if it breaks rule
  6. It can be appealed, and the next ruling is limited.

### Finance
- A quarter can be closed once its last day is over in UTC.
- An outcome that leaves the shares as they were needs no approval from finance.
- Whoever reviews for finance just can't be a claimant. They may be someone who could claim the
  order, who reports to a claimant or who made the ruling.
- A payout's entry leaves out a dispute that had ended when a payout last covered the quarter,
  whether or not the person had a line in that payout.
