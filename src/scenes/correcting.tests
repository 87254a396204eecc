import time
import server/scenarios { wait }
import ./api {
  assign, book, dates_json, refusal, restart, sales, shares_json, sign_up, with_server,
}
import ./company { Company, found_company, usual_orders }

with scenarios

const september = "2026-09-01"

test "a new closing day moves a sale on its statement, and is listed once" {
  with_server(() => {
    Company { admin, bo, .. } = found_company(usual_orders)
    wait(1m)
    sent_at = Clock.now().ms()  // Saved times are in whole milliseconds.
    reply = admin.move_order("SO-2", "2026-07-20")
    expect reply.status() == 200
    expect reply.json_at("dates") == dates_json("2026-07-20", "2026-07-20", "2026-07-20")
    expect reply.json_at("shares") == shares_json([(bo, "30000.00")])
    expect reply.int_at("corrections.size") == 1
    expect reply.json_at("corrections.0.was") == dates_json(september, september, september)
    expect time.parse(reply.text_at("corrections.0.at")) is some(at)
      and sent_at <= at.ms() <= Clock.now().ms()
    expect sales(bo, "2026-Q3") == ["SO-2 1500", "SO-1 5000"]

    again = admin.move_order("SO-2", "2026-07-20")
    expect again.status() == 200 and again.body == reply.body
    expect bo.api.get("/orders/SO-2").body == reply.body
    expect admin.admit(bo, "SO-2").json_at("corrections") == reply.json_at("corrections")
    expect bo.api.get("/orders/SO-1").json_at("corrections") == "[]"
    expect book(admin, "SO-4", "acme", "5", september).json_at("corrections") == "[]"
  })
}

test "a sale moves to another quarter and back, and both corrections outlast a restart" {
  with_server(() => {
    Company { admin, bo, .. } = found_company(usual_orders)
    _ = admin.correct("SO-2", september, september, "2026-10-01")
    expect sales(bo, "2026-Q3") == ["SO-1 3500"]
    expect sales(bo, "2026-Q4") == ["SO-2 1500", "SO-3 1000"]

    reply = admin.correct("SO-2", september, september, "2026-09-30")
    expect reply.int_at("corrections.size") == 2
    expect reply.text_at("corrections.0.was.close") == september
    expect reply.text_at("corrections.1.was.close") == "2026-10-01"

    if each(false, true) { restart() }
    expect sales(bo, "2026-Q3") == ["SO-1 3500", "SO-2 3000"]
    expect sales(bo, "2026-Q4") == ["SO-3 1000"]
    expect bo.api.get("/accounts/acme/orders").json_at("items.1") == reply.body
  })
}

test "only the admin corrects an order, whatever is sent" {
  with_server(() => {
    Company { admin, bo, fay, .. } = found_company(usual_orders)
    for other in [bo, fay, sign_up("eve")] {
      for day in ["2026-07-20", september, "someday"] {
        for order in ["SO-2", "SO-9"] { expect other.move_order(order, day).status() == 403 }
      }
    }

    expect admin.move_order("SO-9", september).status() == 404
    expect bo.api.get("/orders/SO-2").json_at("corrections") == "[]"
  })
}

test "a bad correction is refused, and changes nothing" {
  with_server(() => {
    Company { admin, ann, .. } = found_company(usual_orders)
    before = admin.api.get("/orders/SO-2").body
    expect admin.correct("SO-2", "2026-09-02", september, september).status() == 400
    no_close = `{"lead":"2026-09-01","proposal":"2026-09-01"}`
    expect admin.api.put("/orders/SO-2/dates", no_close).status() == 400
    for close in ["2027-03-03", "2099-01-01"] {
      expect refusal(admin.correct("SO-2", september, september, close)) == "400 not_closed_yet"
    }

    expect refusal(admin.move_order("SO-2", "2025-12-01")) == "409 not_held"
    _ = assign(admin, "/accounts/acme", "2025-01-01", "owner", ann.id)
    expect refusal(admin.move_order("SO-2", "2025-12-01")) == "409 no_plan"
    expect admin.api.get("/orders/SO-2").body == before

    // The close may be a day ahead, and the other stages need no holder or plan.
    expect admin.correct("SO-2", "2020-01-01", "2020-01-01", "2027-03-02").status() == 200
  })
}
