// The routes for payouts, which are the record that payroll pays from. privacy.stet proves who can
// read them through the public functions here, so put any new logic in those and not in a handler.
import error
import format
import json { Json }
import server/http { Later, Request, Response, SignedIn }
import server/verbs { Verbs }
import /src/access
import /src/payout { Line, Payout }
import /src/payroll { NextPayout }
import /src/quarter { Quarter }
import /src/state { State, database, long_change }
import ./paging { Listing, Paging }

pub fn add_routes(edit router: http.Router<Text>) {
  router.with(long_change, group => group.write("POST /payouts", make))
  router.read("POST /payouts/preview", preview)
  router.read("GET /payouts", list)
  router.read("GET /payouts/:number", show)
  router.read("GET /people/:id/payouts", list_lines)
}

pub data PayoutSummary is Json { number: Int, payout: format.Flat<Payout> }
pub data PayoutReply is Json { summary: format.Flat<PayoutSummary>, lines: Map<Text, Line> }

fn summary(number: Int, payout: Payout) -> PayoutSummary {
  PayoutSummary { number, payout: format.Flat(payout) }
}

fn reply_for(state: State, number: Int) -> PayoutReply {
  payout = error.found(state.payouts.get(number))
  rows = state.lines.all_with_key(it => it.payout, number)
  lines = Map.of_pairs(rows.map(row => (row.key().0, row.value())))
  PayoutReply { summary: format.Flat(summary(number, payout)), lines }
}

data NewPayout is Json { through: Quarter }

fn make(caller: SignedIn<Text>, request: Request, sent: Later<NewPayout>) -> Response {
  // A repeated idempotency key skips the check in the write, and its reply has everyone's lines.
  access.viewer(database.state(), caller).permit(:manage_pay)
  through = sent.read().through
  database.write(request, caller, (state, tx) => {
    next = access.writer(state, tx).payout_to_make(state, through)
    number = payroll.save_payout(edit state, next, tx.user_id, tx.now)
    http.json_of(201, reply_for(state, number))
  })
}

fn preview(caller: SignedIn<Text>, request: Request, sent: Later<NewPayout>) -> NextPayout {
  database.read(request, state => {
    access.viewer(state, caller).permit(:manage_pay)
    payroll.next_payout(state, sent.read().through)
  })
}

fn list(caller: SignedIn<Text>, request: Request, paging: Paging) -> Listing<PayoutSummary> {
  database.read(request, state => payouts_page(state, caller, paging))
}

pub fn payouts_page(
  state: State,
  caller: SignedIn<Text>,
  paging: Paging,
) -> Listing<PayoutSummary> {
  access.viewer(state, caller).permit(:read_all_pay)
  rows = state.payouts.all().reversed()
  Listing(rows.page(paging.from, paging.limit, (number, payout) => summary(number, payout)))
}

// `number` is text so that whatever it is, an outsider gets 403 and not 404.
fn show(caller: SignedIn<Text>, request: Request, number: Str) -> PayoutReply {
  database.read(request, state => payout_of(state, caller, number))
}

pub fn payout_of(state: State, caller: SignedIn<Text>, number: Str) -> PayoutReply {
  access.viewer(state, caller).permit(:read_all_pay)
  reply_for(state, error.found(number.to_int()))
}

pub data LineReply is Json { number: Int, at: Moment, line: format.Flat<Line> }

fn list_lines(
  caller: SignedIn<Text>,
  request: Request,
  id: Str,
  paging: Paging,
) -> Listing<LineReply> {
  database.read(request, state => lines_page(state, caller, id, paging))
}

pub fn lines_page(
  state: State,
  caller: SignedIn<Text>,
  id: Str,
  paging: Paging,
) -> Listing<LineReply> {
  claim if succeeds {
    every item in result.items { state.lines.row((id, item.number)) == item.line.value }
  }

  access.viewer(state, caller).permit_lines(state, id)
  rows = state.lines.all().under(id).reversed()
  page = rows.page(paging.from, paging.limit, (key, line) => (key.1, line))
  items = page.items.map(((number, line)) => {
    payout = state.payouts.get(number) else panic("a line is saved with its payout")
    LineReply { number, at: payout.at, line: format.Flat(line) }
  })

  Listing { items, next: page.next }
}
