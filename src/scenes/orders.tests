import server/scenarios
import ./api { Employee, assign, book, order_json, refusal, sales, with_server }
import ./company { Company, found_company, usual_orders }

with scenarios

test "an order is credited to whoever held the account at the close, and stays so" {
  with_server(() => {
    Company { admin, ann, bo, .. } = found_company([])
    order = order_json("SO-1", "acme", "1000.5", "2026-05-01", "2026-07-01", "2026-07-15")
    expect admin.api.post("/orders", order).status() == 201

    // Rewriting history moves no credit. That takes a dispute.
    expect assign(admin, "/accounts/acme", "2026-07-15", "owner", ann.id).status() == 204
    expect ann.api.get("/orders/SO-1").json_at("shares") == "\{\"{bo.id}\":1000.50}"
    expect ann.api.get("/accounts/acme/orders").text_at("items.0.id") == "SO-1"
    expect ann.api.get("/accounts/globex/orders").int_at("items.size") == 0
  })
}

test "a bad order is refused" {
  with_server(() => {
    Company { admin, ann, .. } = found_company([])
    expect refusal(book(ann, "SO-1", "acme", "5", "2027-03-01")) == "403 not_allowed"
    expect refusal(book(admin, "SO-1", "acme", "5", "2025-12-31")) == "409 not_held"
    expect refusal(book(admin, "SO-1", "acme", "5", "2027-03-03")) == "400 not_closed_yet"
    expect book(admin, "SO/1", "acme", "5", "2027-03-01").status() == 400
    for value in ["-0.01", "0.001", "10000000000.01"] {
      expect book(admin, "SO-1", "acme", value, "2027-03-01").status() == 400
    }

    backward = order_json("SO-1", "acme", "5", "2027-01-02", "2027-01-01", "2027-01-03")
    expect admin.api.post("/orders", backward).status() == 400
    expect book(admin, "SO-1", "acme", "10000000000", "2027-03-02").status() == 201
    expect refusal(book(admin, "SO-1", "acme", "5", "2027-03-01")) == "409 taken"
  })
}

test "a booking that's wrong in two ways gets the earlier refusal" {
  with_server(() => {
    Company { admin, ann, .. } = found_company(usual_orders).with_closed("2026-Q3")
    _ = assign(admin, "/accounts/acme", "2025-01-01", "owner", ann.id)
    expect refusal(book(admin, "SO-1", "acme", "5", "2027-03-03")) == "400 not_closed_yet"
    expect refusal(book(admin, "SO-1", "acme", "5", "2024-12-31")) == "409 taken"
    expect refusal(book(admin, "SO-4", "acme", "5", "2024-12-31")) == "409 not_held"

    // This quarter has no plan either, which a correction would be told first.
    expect refusal(book(admin, "SO-4", "acme", "5", "2025-12-31")) == "409 quarter_closed"
  })
}

test "an account's orders are listed a page at a time, of 1 to 200" {
  with_server(() => {
    Company { bo, .. } = found_company(usual_orders)
    list = "/accounts/acme/orders"
    for (limit, status) in [(0, 400), (201, 400), (200, 200)] {
      expect bo.api.get("{list}?limit={limit}").status() == status
    }

    first = bo.api.get("{list}?limit=2")
    expect first.int_at("items.size") == 2
    expect first.text_at("items.0.id") == "SO-1" and first.text_at("items.1.id") == "SO-2"
    second = bo.api.get("{list}?limit=2&from={first.text_at("next")}")
    expect second.int_at("items.size") == 1 and second.text_at("items.0.id") == "SO-3"
    expect second.json_at("next") == "null"
  })
}

test "a booking that's repeated with its idempotency key gets the same reply, and counts once" {
  with_server(() => {
    Company { admin, bo, .. } = found_company(usual_orders)
    retrying = Employee { ..admin, api: admin.api.with_header("idempotency-key", "k") }
    first = book(retrying, "SO-4", "acme", "1000", "2026-12-01")
    second = book(retrying, "SO-4", "acme", "1000", "2026-12-01")
    expect first.status() == 201 and second.status() == 201 and second.body == first.body
    expect refusal(book(admin, "SO-4", "acme", "1000", "2026-12-01")) == "409 taken"
    expect sales(bo, "2026-Q4") == ["SO-3 1000", "SO-4 50"]
  })
}
