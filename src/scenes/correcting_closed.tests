// Corrections of dates that touch a closed quarter.
import tasks
import server/scenarios
import ./api { assign, balance, refusal, sales, with_server }
import ./company { Company, found_company, same_day, usual_orders }

with scenarios

test "no correction takes a share into or out of a closed quarter, paid or not" {
  with_server(() => {
    Company { admin, bo, fay, .. } = found_company(usual_orders).with_closed("2026-Q3")
    if each(false, true) { _ = fay.pay("2026-Q3") }
    before = admin.api.get("/accounts/acme/orders").body
    for (order, day) in [("SO-2", "2026-10-01"), ("SO-2", "2026-06-30"), ("SO-3", "2026-09-30")] {
      expect refusal(admin.move_order(order, day)) == "409 quarter_closed"
    }

    expect admin.api.get("/accounts/acme/orders").body == before
    expect admin.move_order("SO-3", "2027-01-01").status() == 200
    expect sales(bo, "2026-Q3") == ["SO-1 3500", "SO-2 3000"]
  })
}

test "a closed quarter's order can be corrected within it, which changes no pay" {
  with_server(() => {
    Company { admin, bo, fay, .. } = found_company(usual_orders).with_closed("2026-Q3")
    expect balance(fay.pay("2026-Q3"), bo) == "owed_before 0, pay 6500, owes 0"
    expect admin.move_order("SO-2", "2026-09-01").json_at("corrections") == "[]"
    expect admin.correct("SO-2", "2026-01-01", "2026-02-01", "2026-09-01").status() == 200
    expect admin.move_order("SO-2", "2026-07-20").status() == 200
    expect sales(bo, "2026-Q3") == ["SO-2 1500", "SO-1 5000"]
    expect fay.pay("2026-Q3").json_at("lines") == "\{}"
  })
}

test "a correction that would change a closed quarter's commission by rounding is refused" {
  with_server(() => {
    Company { admin, bo, fay, .. } = found_company([
      same_day("SO-1", "50000", "2026-08-01"),
      same_day("SO-2", "100.05", "2026-09-01"),
    ])

    // While the quarter is open, the order of these two can gain or lose Bo a cent.
    for (day, commission) in [("2026-07-20", "2510.00"), ("2026-09-01", "2510.01")] {
      _ = admin.move_order("SO-2", day)
      expect bo.statement("2026-Q3").json_at("commission") == commission
    }

    _ = fay.close("2026-Q3")
    _ = fay.pay("2026-Q3")
    before = admin.api.get("/accounts/acme/orders").body
    expect refusal(admin.move_order("SO-2", "2026-07-20")) == "409 quarter_closed"
    expect admin.api.get("/accounts/acme/orders").body == before
    expect admin.move_order("SO-2", "2026-08-02").status() == 200
    expect fay.pay("2026-Q3").json_at("lines") == "\{}"
  })
}

test "an order of no value has no share to move, so it can leave a closed quarter and come back" {
  with_server(() => {
    Company { admin, .. } =
      found_company([same_day("SO-1", "0", "2026-09-01")]).with_closed("2026-Q3")
    for day in ["2026-10-01", "2026-09-30"] { expect admin.move_order("SO-1", day).status() == 200 }
  })
}

test "a missing holder or plan is reported before a closed quarter" {
  with_server(() => {
    Company { admin, ann, .. } = found_company(usual_orders).with_closed("2026-Q3")
    expect refusal(admin.move_order("SO-2", "2025-12-01")) == "409 not_held"
    _ = assign(admin, "/accounts/acme", "2025-01-01", "owner", ann.id)
    expect refusal(admin.move_order("SO-2", "2025-12-01")) == "409 no_plan"
  })
}

test "a correction that races a closing never moves a sale after it" {
  with_server(() => {
    Company { admin, bo, fay, .. } = found_company(usual_orders)
    (order, day) = each(("SO-2", "2026-10-01"), ("SO-3", "2026-09-30"))
    seen = simulate(only: [], () => tasks.map_index(2, at => {
      _ = if at == 0 { fay.close("2026-Q3") } else { admin.move_order(order, day) }
      sales(bo, "2026-Q3")
    }))

    expect sales(bo, "2026-Q3") == seen[0]
  })
}
