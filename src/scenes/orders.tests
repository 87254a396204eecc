import server/scenarios
import ./api { assign, book, order_json, refusal, with_server }
import ./company { Company, found_company }

with scenarios

test "an order is credited to whoever held the account at the close, and stays so" {
  with_server(() => {
    Company { admin, ann, bo, .. } = found_company([])
    order = order_json("SO-1", "acme", "1000.5", "2026-05-01", "2026-07-01", "2026-07-15")
    expect admin.api.post("/orders", order).status() == 201

    // Rewriting history moves no credit. That takes a dispute.
    expect assign(admin, "/accounts/acme", "2026-07-15", "owner", ann.id).status() == 204
    expect ann.api.get("/orders/SO-1").json_at("shares") == "\{\"{bo.id}\":1000.50}"
    expect ann.api.get("/accounts/acme/orders").text_at("items.0.id") == "SO-1"
    expect ann.api.get("/accounts/globex/orders").int_at("items.size") == 0
  })
}

test "a bad order is refused" {
  with_server(() => {
    Company { admin, ann, .. } = found_company([])
    expect refusal(book(ann, "SO-1", "acme", "5", "2027-03-01")) == "403 not_allowed"
    expect refusal(book(admin, "SO-1", "acme", "5", "2025-12-31")) == "409 not_held"
    expect refusal(book(admin, "SO-1", "acme", "5", "2027-03-03")) == "400 not_closed_yet"
    expect book(admin, "SO/1", "acme", "5", "2027-03-01").status() == 400
    for value in ["-0.01", "0.001", "10000000000.01"] {
      expect book(admin, "SO-1", "acme", value, "2027-03-01").status() == 400
    }

    backward = order_json("SO-1", "acme", "5", "2027-01-02", "2027-01-01", "2027-01-03")
    expect admin.api.post("/orders", backward).status() == 400
    expect book(admin, "SO-1", "acme", "10000000000", "2027-03-02").status() == 201
    expect refusal(book(admin, "SO-1", "acme", "5", "2027-03-01")) == "409 taken"
  })
}
