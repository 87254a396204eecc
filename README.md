# Sales Credit Disputes

This HTTP service settles who gets the credit for a sale, for one company. Two salespeople may claim
the same order after a customer is acquired or a territory is redrawn. The service works out who
held the account at each stage of the sale, and proposes a split under company policy. Commission
rates climb with a person's total for the quarter, so it also shows what each proposal would do to
every claimant's commission, later sales included.

The claimants accept or counter. A deadlock goes to their lowest shared manager, whose ruling can be
appealed, and a change to a closed quarter also needs finance. The service then records payouts for
payroll to pay from. They hold back what's disputed, and recover what was overpaid.

## Running it

Build the service, and start it with the name and password of its admin:

    stet build
    ADMIN_NAME=admin ADMIN_PASSWORD='admin password' tmp/main

It listens on 127.0.0.1:8080 and saves its data in data/. Set `HOST`, `PORT` or `DATA` to change
those.

## Settling a dispute and paying for it

Start the service with no data, as above, and run this in another shell. It needs bash, curl and jq.

```sh
api() { curl -s -X "$2" "127.0.0.1:8080$3" -H "Authorization: Bearer $1" ${4:+--json "$4"}; }
enter() {
  curl -s "127.0.0.1:8080/$1" -d "name=$2&password=$2+password" | jq -r '.token + " " + .id'
}

# The admin logs in, and three people sign up. Each gets a token and an id.
read admin _ <<< "$(enter login admin)"
read ann ann_id <<< "$(enter join ann)"
read bo bo_id <<< "$(enter join bo)"
read fay fay_id <<< "$(enter join fay)"

# The admin enrolls them, and finance sets the rates: 5% of a quarter's first 50,000, and then 10%.
api $admin PUT /people/$ann_id '{"role": "sales"}' | jq -r .role
api $admin PUT /people/$bo_id '{"role": "sales"}' | jq -r .role
api $admin PUT /people/$fay_id '{"role": "finance"}' | jq -r .role
api $fay PUT /quarters/2026-Q1/plan '{"tiers": [{"from": 0, "rate": 0.05}, {"from": 50000, "rate": 0.1}]}'

# Ann had Acme until Bo's customer bought it, so Bo is credited with both of its orders.
api $admin PUT /accounts/acme/history/2026-01-01 '{"holding": {"owner": "'$ann_id'"}}'
api $admin PUT /accounts/globex/history/2026-01-01 '{"holding": {"owner": "'$bo_id'"}}'
api $admin PUT /accounts/acme/history/2026-10-15 '{"holding": {"acquired_by": "globex"}}'
api $admin POST /orders '{"id": "SO-1", "account": "acme", "value": 60000,
  "dates": {"lead": "2026-08-01", "proposal": "2026-10-01", "close": "2026-11-01"}}' | jq .shares
api $admin POST /orders '{"id": "SO-2", "account": "acme", "value": 30000,
  "dates": {"lead": "2026-11-01", "proposal": "2026-11-15", "close": "2026-12-01"}}' | jq .shares

# Ann claims SO-1, and the policy gives her half. She would gain 1,500 in commission. Bo would lose
# 2,000 on that order, and 1,000 more on SO-2.
id=$(api $ann POST /orders/SO-1/claims '{"reason": "I found them and wrote the proposal."}' | jq -r .id)
api $bo GET /disputes/$id | jq .effects

# It's still "negotiating" when Ann accepts, and "settled" once Bo has too.
api $ann POST /disputes/$id/accept '{"proposal": 1}' | jq .status
api $bo POST /disputes/$id/accept '{"proposal": 1}' | jq .status
api $ann GET /people/$ann_id/statements/2026-Q4 | jq .

# Finance closes the quarter and pays it: 1,500 to Ann, and 3,500 to Bo.
api $fay POST /quarters/2026-Q4/close
api $fay POST /payouts '{"through": "2026-Q4"}' | jq .lines
api $bo GET /people/$bo_id/payouts | jq '.items[0].pay'
```

The next sections say what each kind of user has to know. NOTES.md has the finer rules.

## For salespeople and their managers

You **could claim** an order if you have a share of it, held its account at one of its three stages,
or were admitted to it by the admin. The stages are the lead, the proposal and the close, and they
go by today's history and dates. Your claim opens a dispute, or joins the one that's open.

A dispute is `negotiating` until every claimant accepts one proposal. If they're deadlocked, or its
deadline passes, it's `escalated` to a judge. It's then `ruled`, and an appeal makes it `escalated`
again. Once it's agreed, or a ruling is final, it's `settled` and the credit moves. In a closed
quarter it's first `awaiting_finance`, and may end as `rejected`.

**A proposal's effects can change after you accept it.** A new order, a new plan or corrected dates
can all change them, and your acceptance still stands.

The judge is the claimants' lowest shared manager, or an arbiter if there's none. Anyone who is a
claimant, could claim the order or has left is passed over. **A ruling that's already made stands,
even if its judge could claim the order later.**

**An appeal can leave you with less.** Each claimant has one appeal in a dispute, and it's a fresh
hearing. Say that Ann has 500, is awarded 600 and appeals. The next ruling may give her 0, and she
can't appeal that. Or Bo wins his appeal, and then loses everything on Ann's.

**A final ruling binds its claimants on that order,** even if its dates are corrected or they're
admitted to it. They can't open another dispute, and no ruling in someone else's may give them more
than it began with (409 `already_ruled`). They can still agree on any split.

**Your commission isn't secret.** Only statements, payouts and disputes are confidential. All staff
can read orders and plans, and so can work it out. A dispute's effects show your later sales in that
quarter to the other claimants, even one who has left.

## For the admin

You keep the org chart, the history of accounts and the policy, and you book the orders. An order is
first credited wholly to whoever held its account on the closing day. If they're now `former`, the
booking gets 409 `holder_left`, unless you send `"credit_former": true`.

**Check an order's value before you book it.** A mistyped value can't be corrected, canceled or
offset, and commission is paid on it.

Only an order's dates can be corrected. That leaves the shares as they are, and they count toward
the quarter of the new closing day. Statements, effects, new claims and new disputes go by the new
dates. A dispute that has begun keeps its claimants, stages and proposals, and a settled one keeps
its effects.

For a booking or a correction, the closing day can't be more than a day ahead of UTC (400
`not_closed_yet`). Somebody has to have held the account then (409 `not_held`), and its quarter
needs a plan (409 `no_plan`). An order can't be booked in a closed quarter (409 `quarter_closed`).

**Correct an order's quarter before finance closes it.** A correction gets 409 `quarter_closed` if
it would take a share into or out of a closed quarter, or change anyone's commission for one, and
finance can't approve it. Each sale's commission is rounded, so a new closing day within the quarter
can change that too.

## For finance

You set the commission plans, close quarters, review changes to closed quarters, and make payouts. A
closing and a payout are both for good, so preview a payout before you make it.

**The first payout includes every quarter that was already paid by hand,** since the service knows
of no other payment. So don't pay that part again. Make the first payout through the last quarter
that was paid by hand, and compare it with what was really paid. What it holds is paid out by a
later payout, even if that was paid by hand too.

**If you have a share of any order, you need a second person in finance.** You get 403 `own_pay`,
after any other refusal, for:
- setting a quarter's plan, if you have a share in that quarter or a later one;
- closing, if you have a share in any quarter that this would newly close;
- making a payout in which you'd have a line, even if it's only a hold or a debt. You may still
  preview it.

A plan that was set before its author had a share stands, so look at a quarter's plan before you
close it.

A payout covers `through` and all earlier quarters, and may repeat a quarter to pay corrections. A
person's line has an entry in `quarters` for each one with an `amount` or a hold, oldest first:

| Field | What it is |
|-|-|
| `earned` | The commission on the quarter's statement when the payout was made |
| `earlier` | Their amounts for that quarter in earlier payouts |
| `held` | What they'd lose, later sales included, without their shares of orders that have an open dispute. It's at most `earned` less `earlier`, and never below 0 |
| `amount` | `earned` less `earlier` less `held`. It may be negative |
| `disputes` | Their disputes over that quarter's orders, except those that had ended when a payout last covered it |

The amounts, less `owed_before`, are the line's `pay`. A shortfall is `owes`, and is the next
payout's `owed_before`, even for someone who has left. Someone with no entries and no debt has no
line.

## For whoever runs the service

**After a restore from a backup, compare the payouts with what payroll paid.** One that the backup
lacks would be made again, under the same number.

**To replace the admin,** start the service with an `ADMIN_NAME` that nobody has used, and their
`ADMIN_PASSWORD`. That shuts out every earlier admin for good: their tokens get 401, and their
logins 403 `shut_out`. Any other start changes nothing, so two admins in saved data stay until the
next new name. If the name is taken or the password is refused, the service still starts, with the
old admin, so log in as the new one to be sure.

**`ADMIN_PASSWORD` counts only with a new name.** An admin changes theirs by `POST /password`.

**An outage can cost people their time to answer.** If a ruling's time to appeal ran out while the
service was down, its full days to appeal begin again at the next start, and `deadline` shows that.
Acceptances and used appeals stand. The service saves this before it serves, and doesn't start if it
can't. It makes up for nothing else:
- An outage that ends before the deadline gives no time back, even if only a minute is left.
- The deadline for negotiation is never moved. A dispute that passed it is escalated at the start.
- Down means not running. A service that's running but can't be reached, or whose clock is fast,
  still lets a ruling take effect.
- A ruling that has already taken effect, or gone to finance, stays so.

## For whoever calls the API

Bodies are JSON, people are named by their ids, and an error is `{"error": code, "message": text}`.
A list is `{"items", "next"}`, and takes `?from=` with that `next`, and `?limit=`. A write can be
retried safely for a day with the same `idempotency-key` header. "Staff" is the admin and everyone
who is enrolled and hasn't left.

| Route | Who | Body, or what it shows |
|-|-|-|
| `POST /join`, `/login` | anyone | `name`, `password`. The reply has an `id` and a bearer `token` |
| `POST /logout`, `/password` | anyone signed in | For a password, `old_password`, `new_password` |
| `PUT /people/:id` | admin | `role` (`sales`, `finance`, `arbiter` or `former`), and `manager` if they have one |
| `PUT /territories/:territory/history/:date` | admin | `holding`, which is `{"owner": id}` |
| `PUT /accounts/:account/history/:date` | admin | The same, or `{"territory": name}` or `{"acquired_by": account}` |
| `PUT /policy` | admin | `weights` (`lead`, `proposal`, `close`), `negotiation_days`, `appeal_days`. At first 25, 25, 50, 14 and 7 |
| `POST /orders` | admin | `id`, `account`, `value`, `dates` (`lead`, `proposal`, `close`), and perhaps `credit_former` |
| `PUT /orders/:id/dates` | admin | `lead`, `proposal`, `close`. An order lists its `corrections`, oldest first, each with `at` and the dates that it `was` |
| `POST /orders/:id/admit` | admin | `person`, who may then claim it. An order lists them in `admitted` |
| `PUT /quarters/:quarter/plan` | finance | `tiers`, which hold from that quarter until the next plan |
| `POST /quarters/:quarter/close` | finance | Closes it and all earlier ones, for good |
| `GET /people`, `/policy`, `/quarters/:quarter`, `/orders/:id` | staff | |
| `GET /accounts/:account/history`, `/orders`, `/holder/:date`, and `/territories/:territory/history` | staff | |
| `GET /people/:id/statements/:quarter` | that person, their managers, finance, admin | Each sale's share and commission |
| `POST /orders/:id/claims` | anyone who could claim it | `reason`. It opens a dispute, or joins the open one |
| `GET /disputes`, `/disputes/:id` | its claimants and judges, finance, admin | The list takes `?status=` and `?order=`. A dispute has its stages, proposals and history, and the current proposal's `effects` |
| `GET /disputes/:id/proposals/:number` | the same | Any proposal, with its `effects` |
| `POST /disputes/:id/preview` | the same | `shares`, as in `{"ID": 600, "ID2": 400}`. It shows their `effects`, and saves nothing |
| `POST /disputes/:id/accept` | claimant | `proposal`, which is its number |
| `POST /disputes/:id/counter` | claimant | `shares`, `reason`. Each claimant has 25 |
| `POST /disputes/:id/escalate` | claimant | `reason`. Somebody has to have countered, and each other claimant countered or accepted |
| `POST /disputes/:id/rule` | one of its `judges` | `shares`, `reason` |
| `POST /disputes/:id/appeal` | claimant | `proposal`, `reason` |
| `POST /disputes/:id/review` | finance | `approve`, `reason` |
| `POST /payouts` | finance | `through`, a closed quarter (409 `quarter_open`) that's not before the last payout's (409 `out_of_order`). The reply has `number`, `through`, `at`, `by`, `total` and `lines`, by person |
| `POST /payouts/preview` | finance | The same. It shows `through`, `total` and `lines`, and saves nothing |
| `GET /payouts`, `/payouts/:number` | finance, admin | The list is newest first, and has no `lines` |
| `GET /people/:id/payouts` | that person, finance, admin | Their lines, newest first, each with its payout's `number` and `at` |
| `GET /healthz` | anyone | |

A settled dispute and its last proposal keep the `effects` of the moment when it settled, unless
that was before the service had payouts.

## What's proved, and what's only tested

The proofs take the store's library, sign-in and the machine's clock on trust. They're about
accounts, and not the people behind them. Nothing stops the admin from making a second account of
their own a manager, or putting it in finance.

- **Proved** means for every route and background job, by the rules in src/rules/ and the claims on
  `Dispute`, `Split` and `OrgChart.judges`.
- **Proved of a function** means of the one that the routes call. That each route passes it the
  right values, sends its answer and refuses nothing more is only tested.
- **Checked** means that the service tests it at each such request, and saves nothing if it fails.

Requests that race, recovery from crashes and a failing disk, and that the background job runs at
each deadline are only tested, whatever the subject.

### Orders and shares
- **Proved:** An order's shares add up to exactly its value. When a dispute settles they become what
  was agreed or ruled, and nothing else changes them. Nobody's share is reduced unless they accepted
  that split, or it's a ruling and they've used their appeal on an earlier one or let the time to
  appeal run out. That protects the share, and not the commission on it.
- **Proved:** Only the admin edits people, history and policy, books orders, admits people to them
  and corrects their dates. A correction changes no value or share, and is listed on the order for
  good, with its true time and the dates that it replaced. In an open quarter it can change
  commission, without anyone's agreement.
- **Checked:** An order's shares haven't moved since its open dispute began, which the proofs rest
  on.
- **Only tested:** Who held an account on a day, who is first credited with an order, `holder_left`,
  which corrections are refused, that the org chart and acquisitions have no loops, that leaving
  changes nobody's managers, and that a new admin shuts out the earlier ones.

### Claims and negotiation
- **Proved:** Nobody becomes a claimant unless they could claim the order. Nobody joins, accepts,
  counters, rules or appeals in someone else's name. Before the deadline, nobody ends a negotiation
  until each other claimant has accepted or countered, and nobody uses up someone else's counters.
- **Proved:** A dispute starts from its order's credit and the policy in force, and keeps those
  terms. Its times are true, its history is only added to, and once it has ended it never changes.
- **Proved of a function:** No employee who could claim an order gets `no_part`. A dispute's own
  checks turn away no valid step, and give each claimant just 25 counters.
- **Only tested:** The policy's split, and that the history lists each step and who took it.

### Rulings and appeals
- **Proved:** Nobody rules on an order that they could claim at that moment. Within a dispute, no
  claimant rules, nobody rules twice and nobody appeals twice. An appealed ruling never takes
  effect.
- **Proved:** A ruling comes from the claimants' lowest shared manager, passing over claimants,
  those who could claim or have left, and earlier judges and anyone below them. If there's none, it
  comes from an arbiter, who may report to any of those.
- **Proved:** Days to appeal count from the ruling. They begin again only once they've run out, from
  the true time, and never at a signed-in user's request.
- **Proved:** Nobody opens a dispute over an order on which they've had a final ruling. In someone
  else's, no new ruling gives them more than it began with, and any other outcome takes every
  claimant's agreement. A ruling that was saved before this rule isn't checked again.
- **Proved of a function:** An earlier dispute bars a ruling for no other reason. An agreement, or a
  ruling that finance rejected, doesn't count as final.
- **Only tested:** That a start begins the days to appeal again if they ran out in an outage.

### Commission and effects
- **Proved:** A dispute's effects are saved as it settles, and never change.
- **Proved of a function:** A commission pays each cent of a share at the rate of its own tier,
  rounded once, and is never negative or more than the share.
- **Proved of a function:** If nothing else changes first, settling a proposal changes each
  claimant's commission by just what its effects showed, on that order, on each other sale and in
  total. Nobody else's share moves, and the dispute goes on to show those effects
  (src/settling.stet).
- **Only tested:** Finding a quarter's plan and a person's sales in order, adding them up on a
  statement, and that each share is on just the statement for its closing day's quarter.

### Closed quarters and payouts
- **Proved:** Only finance sets plans and closes quarters. A quarter closes only after its last day,
  and then stays closed and keeps its plan. Its credit moves only by the act of someone in finance
  who isn't a claimant, and no correction of dates takes a share into or out of it.
- **Proved:** Only finance makes a payout, in their own name, through a closed quarter that's not
  before the last one's. It changes no share, plan or dispute, and neither it nor its lines ever
  change.
- **Proved:** Nobody sets the plan for a quarter if they have a share in it or a later one, closes a
  quarter in which they have a share, or makes a payout with a line of their own.
- **Proved of a function:** If a person's earlier lines add up, and their next one covers those
  quarters too, then all of their pay, less what they owe, plus what's held, equals their
  commission. A line takes nothing back for a quarter unless its commission has fallen below what
  was paid for it. It holds no more than open disputes put at risk, and pays out none of that.
- **Checked:** That sum is right for everyone at each payout. A correction of dates changes nobody's
  total commission for a closed quarter, though it can change that on each sale.
- **Only tested:** Finding the quarters in which someone has a share, a payout's commissions, what's
  at risk, and the disputes to name.

### Who can read what
- **Proved of a function:** A dispute may be read by just its claimants, finance, the admin, and its
  present and past judges who haven't left. Anyone else who asks for it, a proposal or a preview is
  refused as if it didn't exist (src/privacy.stet).
- **Proved of a function:** A statement is refused to all but its owner, their managers who haven't
  left, finance and the admin. The refusal doesn't depend on any order, and doesn't tell someone who
  has left who is enrolled.
- **Proved of a function:** Saved payouts are refused to all but finance and the admin, in the same
  words whatever is asked for. A person may still list their own lines, and that list has nobody
  else's.
- **Only tested:** That the list of disputes and the routes that write hide a dispute too, that
  `no_part` doesn't tell whether there is one, that only finance gets a payout's preview or a
  repeated request's reply, and that only staff read the books.

None of this keeps commission secret, and no proof covers how long a reply takes.
