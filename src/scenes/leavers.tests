// Someone who has left gets a new order only if the admin says so.
import server/scenarios { Reply }
import /src/people { Role }
import ./api { Employee, assign, book, enroll, order_json, refusal, shares_json, with_server }
import ./company { Company, found_company, usual_orders }

with scenarios

// Adds `credit_former` to an order's JSON.
fn flagged(order: Str, flag: Str) -> Text { "{order.trim_suffix("}")},\"credit_former\":{flag}}" }

fn book_with(admin: Employee, id: Str, account: Str, value: Str, day: Str, flag: Str) -> Reply {
  admin.api.post("/orders", flagged(order_json(id, account, value, day, day, day), flag))
}

test "an order isn't booked to a holder who has left, unless the body asks for that" {
  with_server(() => {
    Company { admin, ann, bo, .. } = found_company(usual_orders)
    _ = enroll(admin, bo, "former")
    expect refusal(book(admin, "SO-4", "acme", "100000", "2026-12-01")) == "409 holder_left"
    expect admin.api.get("/orders/SO-4").status() == 404
    expect refusal(book(admin, "SO-3", "acme", "20000", "2026-11-01")) == "409 taken"

    _ = assign(admin, "/accounts/acme", "2026-11-15", "owner", ann.id)
    to_ann = book(admin, "SO-4", "acme", "100000", "2026-12-01")
    expect to_ann.status() == 201 and to_ann.json_at("shares") == shares_json([(ann, "100000.00")])

    day = "2026-11-10"
    expect refusal(book(admin, "SO-5", "acme", "10000", day)) == "409 holder_left"
    expect refusal(book_with(admin, "SO-5", "acme", "10000", day, "false")) == "409 holder_left"
    to_bo = book_with(admin, "SO-5", "acme", "10000", day, "true")
    expect to_bo.status() == 201 and to_bo.json_at("shares") == shares_json([(bo, "10000.00")])
    expect bo.statement("2026-Q4").json_at("commission") == "1500.00"
  })
}

test "the other refusals come first, and `credit_former` lifts none of them" {
  with_server(() => {
    Company { admin, fay, bo, .. } = found_company(usual_orders)
    _ = assign(admin, "/accounts/acme", "2025-01-01", "owner", bo.id)
    _ = enroll(admin, bo, "former")
    flag = each("false", "true")
    expect refusal(book_with(admin, "SO-4", "acme", "5", "2025-12-31", flag)) == "409 no_plan"
    _ = fay.close("2026-Q3")
    for (day, expected) in [
      ("2027-03-03", "400 not_closed_yet"),
      ("2024-12-31", "409 not_held"),
      ("2026-09-30", "409 quarter_closed"),
    ] {
      expect refusal(book_with(admin, "SO-4", "acme", "5", day, flag)) == expected
    }
  })
}

test "an order's dates can still be corrected to a day whose holder has left" {
  with_server(() => {
    Company { admin, bo, .. } = found_company(usual_orders).with_closed("2026-Q3")
    _ = enroll(admin, bo, "former")
    expect admin.move_order("SO-3", "2026-12-01").status() == 200
  })
}

// How the account leads to its holder on the closing day.
type Way = owner | territory | acquired_by

// Dee held the account at the close, and has each role in turn. Ann, who held it at the lead and
// holds it now, has left.
test "however an account is held, a leaver is credited just when the admin asks" (
  way: Way,
  roles: [Role; 3],
  is_worthless: Bool,
) {
  with_server(() => {
    Company { admin, ann, dee, .. } = found_company(usual_orders)
    _ = assign(admin, "/territories/west", "2026-01-01", "owner", dee.id)
    _ = assign(admin, "/accounts/west", "2026-01-01", "territory", "west")
    target = if way is :owner { dee.id } else { "west" }
    expect assign(admin, "/accounts/acme", "2026-12-01", way.name, target).status() == 204
    _ = assign(admin, "/accounts/acme", "2026-12-02", "owner", ann.id)
    _ = enroll(admin, ann, "former")

    (value, shares) = if is_worthless { ("0", "\{}") } else { ("5", shares_json([(dee, "5.00")])) }
    for at, role in roles {
      _ = enroll(admin, dee, role.name)
      for flag in ["", "false", "true"] {
        id = "{at}-{flag}-order"
        order = order_json(id, "acme", value, "2026-02-01", "2026-12-01", "2026-12-01")
        reply = admin.api.post("/orders", if flag == "" { order } else { flagged(order, flag) })
        if role is :former and flag != "true" {
          expect refusal(reply) == "409 holder_left"
          expect admin.api.get("/orders/{id}").status() == 404
        } else {
          expect reply.json_at("shares") == shares
        }
      }
    }
  })
}
