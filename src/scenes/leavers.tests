// Someone who has left gets a new order only if the admin says so.
import server/scenarios { Reply }
import ./acme { Team, open_team, usual_team }
import ./company { Employee, assign, book, enroll, order_json, refusal, shares_json, with_server }

with scenarios

// Books an order as `book` does, with this JSON for `credit_former`.
fn book_with(admin: Employee, id: Str, account: Str, value: Str, day: Str, flag: Str) -> Reply {
  fields = order_json(id, account, value, day, day, day).trim_prefix("\{")
  admin.api.post("/orders", "\{\"credit_former\":{flag},{fields}")
}

test "an order isn't booked to a holder who has left, unless the body asks for that" {
  with_server(() => {
    Team { admin, ann, bo, .. } = open_team()
    _ = enroll(admin, bo, "former")
    expect refusal(book(admin, "SO-4", "acme", "100000", "2026-12-01")) == "409 holder_left"
    expect admin.api.get("/orders/SO-4").status() == 404
    expect refusal(book(admin, "SO-3", "acme", "20000", "2026-11-01")) == "409 taken"

    _ = assign(admin, "/accounts/acme", "2026-11-15", "owner", ann.id)
    to_ann = book(admin, "SO-4", "acme", "100000", "2026-12-01")
    expect to_ann.status() == 201 and to_ann.json_at("shares") == shares_json([(ann, "100000.00")])

    day = "2026-11-10"
    expect refusal(book(admin, "SO-5", "acme", "10000", day)) == "409 holder_left"
    expect refusal(book_with(admin, "SO-5", "acme", "10000", day, "false")) == "409 holder_left"
    to_bo = book_with(admin, "SO-5", "acme", "10000", day, "true")
    expect to_bo.status() == 201 and to_bo.json_at("shares") == shares_json([(bo, "10000.00")])
    expect bo.statement("2026-Q4").json_at("commission") == "1500.00"
  })
}

test "the other refusals come first, and `credit_former` lifts none of them" {
  with_server(() => {
    Team { admin, fay, bo, .. } = open_team()
    _ = assign(admin, "/accounts/acme", "2025-01-01", "owner", bo.id)
    _ = enroll(admin, bo, "former")
    flag = each("false", "true")
    expect refusal(book_with(admin, "SO-4", "acme", "5", "2025-12-31", flag)) == "409 no_plan"
    _ = fay.close("2026-Q3")
    for (day, expected) in [
      ("2027-03-03", "400 not_closed_yet"),
      ("2024-12-31", "409 not_held"),
      ("2026-09-30", "409 quarter_closed"),
    ] {
      expect refusal(book_with(admin, "SO-4", "acme", "5", day, flag)) == expected
    }
  })
}

test "an order's dates can still be corrected to a day whose holder has left" {
  with_server(() => {
    Team { admin, bo, .. } = usual_team()
    _ = enroll(admin, bo, "former")
    expect admin.move_order("SO-3", "2026-12-01").status() == 200
  })
}
