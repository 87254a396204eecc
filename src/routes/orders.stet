// The routes for booking orders, correcting their dates, admitting people to claim them, and
// looking them up.
import error
import json { Json }
import time { Date }
import server/http { Later, Request, Response, SignedIn }
import server/verbs { Verbs }
import /src/access
import /src/money { Amount }
import /src/order { Correction, Order, StageDates }
import /src/quarter { Quarter }
import /src/reference { Reference }
import /src/split { Split }
import /src/state { State, database, long_change }
import ./paging { Listing, Paging }

pub fn add_routes(edit router: http.Router<Text>) {
  router.write("POST /orders", book)
  router.with(long_change, group => group.write("PUT /orders/:id/dates", correct_dates))
  router.write("POST /orders/:id/admit", admit)
  router.read("GET /orders/:id", show)
  router.read("GET /accounts/:account/orders", list)
}

data OrderReply is Json {
  id: Text,
  account: Text,
  value: Amount,
  dates: StageDates,
  shares: Map<Text, Amount>,
  admitted: List<Text>,
  corrections: List<Correction>,
}

fn reply_for(id: Str, order: Order) -> OrderReply {
  OrderReply {
    id,
    account: order.account,
    value: order.value,
    dates: order.dates,
    shares: order.credit.shares,
    admitted: order.admitted,
    corrections: order.corrections,
  }
}

// `credit_former` is for a holder who has left, and may have closed the order before they did.
data NewOrder is Json {
  id: Reference,
  account: Reference,
  value: Amount,
  dates: StageDates,
  credit_former: Bool = false,
}

// Until someone disputes it, all of the credit goes to whoever held the account at the close.
fn book(caller: SignedIn<Text>, request: Request, new: NewOrder) -> Response {
  database.write(request, caller, (state, tx) => {
    access.writer(state, tx).permit(:keep_books)
    NewOrder { id, account, value, dates, credit_former } = new
    closer = check_closing_day(state, :booking(id), account, dates.close, tx.now)
    if state.chart.person(closer).role is :former and not credit_former {
      fail error.conflict("whoever held the account at the close has left", code: "holder_left")
    }

    order = Order { account, value, dates, credit: Split.whole(closer, value) }
    state.orders.insert(id, order)
    http.json_of(201, reply_for(id, order))
  })
}

fn correct_dates(
  caller: SignedIn<Text>,
  request: Request,
  id: Reference,
  sent: Later<StageDates>,
) -> Response {
  database.write(request, caller, (state, tx) => {
    access.writer(state, tx).permit(:keep_books)
    was = error.found(state.orders.get(id))
    dates = sent.read()
    if dates == was.dates { return http.json_of(200, reply_for(id, was)) }

    // The shares stay as they are, so it doesn't matter who held the account on the new day. But
    // somebody has to have, since the policy's split needs a holder at the close.
    _ = check_closing_day(state, :correction, was.account, dates.close, tx.now)
    var order = copy was
    order.correct_dates(dates, tx.now)
    state.save_correction(id, was, order)
    http.json_of(200, reply_for(id, order))
  })
}

// A booking has the new order's id.
type Purpose = booking(Reference) | correction

// Checks an order's closing day, and returns who held its account then. Callers can see which
// refusal comes first, so a booking's own two keep their places among the rest. A correction may
// stay in a closed quarter, which is left to `State.save_correction`.
fn check_closing_day(state: State, purpose: Purpose, account: Str, day: Date, now: Moment) -> Text {
  // The company's date may be a day ahead of the date in UTC.
  if time.days_between(time.date(now), day) > 1 {
    fail error.bad_request("the order hasn't closed yet", code: "not_closed_yet")
  }

  if purpose is :booking(id) and state.orders.has(id) {
    fail error.conflict("that order is already booked", code: "taken")
  }

  holder = state.ownership.holder(account, day)
    else fail error.conflict("nobody held the account at the close", code: "not_held")
  quarter = Quarter.containing(day)
  if purpose is :booking(_) { state.check_open(quarter) }
  if state.plan_for(quarter) is none {
    fail error.conflict("finance hasn't set a plan for that quarter", code: "no_plan")
  }

  holder.person
}

data Admission is Json { person: Text }

// Adds someone to those who could claim the order. It moves no credit, so a closed quarter is fine.
fn admit(caller: SignedIn<Text>, request: Request, id: Reference, sent: Admission) -> Response {
  database.write(request, caller, (state, tx) => {
    access.writer(state, tx).permit(:keep_books)
    var order = error.found(state.orders.get(id))
    state.chart.check_enrolled(sent.person)
    order.admitted.push_unique(sent.person)
    state.orders.put(id, order)
    http.json_of(200, reply_for(id, order))
  })
}

fn show(caller: SignedIn<Text>, request: Request, id: Reference) -> OrderReply {
  database.read(request, state => {
    access.viewer(state, caller).permit(:read_books)
    reply_for(id, error.found(state.orders.get(id)))
  })
}

fn list(
  caller: SignedIn<Text>,
  request: Request,
  account: Reference,
  paging: Paging,
) -> Listing<OrderReply> {
  database.read(request, state => {
    access.viewer(state, caller).permit(:read_books)
    rows = state.orders.all_with_key(it => it.account, account)
    Listing(rows.page(paging.from, paging.limit, (id, order) => reply_for(id, order)))
  })
}
