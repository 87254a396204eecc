// The routes for the history of accounts and territories.
import error
import json { Json }
import time { Date }
import server/http { Request, Response, SignedIn }
import server/verbs { Verbs }
import /src/access
import /src/ownership { Holder, Holding }
import /src/reference { Reference }
import /src/state { database }
import ./paging { Listing, Paging }

pub fn add_routes(edit router: http.Router<Text>) {
  router.read("GET /accounts/:account/history", account_history)
  router.write("PUT /accounts/:account/history/:since", assign_account)
  router.read("GET /accounts/:account/holder/:day", holder)
  router.read("GET /territories/:territory/history", territory_history)
  router.write("PUT /territories/:territory/history/:since", assign_territory)
}

data Entry is Json { since: Date, holding: Holding }

fn account_history(
  caller: SignedIn<Text>,
  request: Request,
  account: Reference,
  paging: Paging,
) -> Listing<Entry> {
  database.read(request, state => {
    access.viewer(state, caller).permit(:read_books)
    rows = state.ownership.accounts.all().under(account)
    Listing(rows.page(paging.from, paging.limit, ((_, since), holding) => Entry { since, holding }))
  })
}

fn territory_history(
  caller: SignedIn<Text>,
  request: Request,
  territory: Reference,
  paging: Paging,
) -> Listing<Entry> {
  database.read(request, state => {
    access.viewer(state, caller).permit(:read_books)
    rows = state.ownership.territories.all().under(territory)
    Listing(rows.page(paging.from, paging.limit, ((_, since), owner) => Entry {
      since,
      holding: :owner(owner),
    }))
  })
}

data NewHolding is Json { holding: Holding }

fn assign_account(
  caller: SignedIn<Text>,
  request: Request,
  account: Reference,
  since: Date,
  new: NewHolding,
) -> Response {
  database.write(request, caller, (state, tx) => {
    access.writer(state, tx).permit(:keep_books)
    if new.holding is :owner(owner) { state.chart.check_enrolled(owner) }
    state.ownership.assign_account(account, since, new.holding)
    http.empty(204)
  })
}

fn assign_territory(
  caller: SignedIn<Text>,
  request: Request,
  territory: Reference,
  since: Date,
  new: NewHolding,
) -> Response {
  database.write(request, caller, (state, tx) => {
    access.writer(state, tx).permit(:keep_books)
    :owner(owner) = new.holding
      else fail error.bad_request("a territory's holding has to be an owner", code: "not_an_owner")
    state.chart.check_enrolled(owner)
    state.ownership.assign_territory(territory, since, owner)
    http.empty(204)
  })
}

fn holder(caller: SignedIn<Text>, request: Request, account: Reference, day: Date) -> Holder {
  database.read(request, state => {
    access.viewer(state, caller).permit(:read_books)
    error.found(state.ownership.holder(account, day))
  })
}
