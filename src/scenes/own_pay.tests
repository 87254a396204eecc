// Nobody in finance sets, closes or pays their own commission.
import tasks
import server/scenarios
import ./api { assign, balance, book, enroll, hire, refusal, with_server }
import ./company { Company, found_company, usual_orders, usual_plan }

with scenarios

const everything = `{"tiers":[{"from":0,"rate":1}]}`

test "someone who moves to finance needs a colleague for the quarters of their own sales" {
  with_server(() => {
    Company { admin, bo, fay, .. } = found_company(usual_orders)
    _ = enroll(admin, bo, "finance")
    for quarter in ["2026-Q2", "2026-Q3", "2026-Q4"] {
      expect refusal(bo.set_plan(quarter, everything)) == "403 own_pay"
    }

    expect bo.set_plan("2027-Q1", everything).status() == 204
    expect bo.close("2026-Q2").status() == 204
    expect refusal(bo.close("2026-Q3")) == "403 own_pay"
    expect bo.api.get("/quarters/2026-Q3").json_at("is_closed") == "false"
    expect fay.close("2026-Q3").status() == 204

    paid = "owed_before 0, pay 6500, owes 0"
    expect balance(bo.preview_payout("2026-Q3"), bo) == paid
    expect refusal(bo.pay("2026-Q3")) == "403 own_pay"
    first = fay.pay("2026-Q3")
    expect first.int_at("number") == 1 and balance(first, bo) == paid
    second = bo.pay("2026-Q3")
    expect second.status() == 201 and second.json_at("lines") == "\{}"
  })
}

test "a plan that was set before its author had a share stands, but they can't close under it" {
  with_server(() => {
    Company { admin, bo, fay, .. } = found_company(usual_orders)
    gus = hire(admin, "gus", "finance")
    expect fay.set_plan("2026-Q4", everything).status() == 204
    _ = assign(admin, "/accounts/globex", "2026-01-01", "owner", fay.id)
    expect book(admin, "SO-4", "globex", "10000", "2026-09-15").status() == 201
    expect refusal(fay.close("2026-Q4")) == "403 own_pay"
    expect bo.statement("2026-Q4").json_at("commission") == "20000.00"

    expect gus.set_plan("2026-Q4", usual_plan).status() == 204
    expect gus.close("2026-Q4").status() == 204
    payout = gus.pay("2026-Q4")
    expect balance(payout, fay) == "owed_before 0, pay 500, owes 0"
    expect balance(payout, bo) == "owed_before 0, pay 7500, owes 0"
  })
}

test "the other refusals come first, and closing a closed quarter is still no error" {
  with_server(() => {
    Company { admin, bo, fay, .. } = found_company(usual_orders).with_closed("2026-Q3")
    expect refusal(bo.close("2026-Q4")) == "403 not_allowed"
    _ = enroll(admin, bo, "finance")
    expect bo.set_plan("2026-Q4", `{"tiers":[]}`).status() == 400
    expect refusal(bo.set_plan("2026-Q3", everything)) == "409 quarter_closed"
    expect refusal(bo.close("2027-Q1")) == "409 not_ended"
    expect refusal(bo.pay("2026-Q4")) == "409 quarter_open"
    expect bo.close("2026-Q3").status() == 204

    _ = fay.pay("2026-Q3")
    expect refusal(bo.pay("2026-Q2")) == "409 out_of_order"
    expect refusal(bo.close("2026-Q4")) == "403 own_pay"
  })
}

test "a line that only has a hold or a debt is a line too" {
  with_server(() => {
    company = found_company(usual_orders).with_closed("2026-Q3")
    Company { admin, bo, fay, .. } = company
    _ = enroll(admin, bo, "finance")
    if each(false, true) {
      _ = company.open_dispute()
    } else {
      _ = fay.pay("2026-Q3")
      path = company.open_dispute()
      company.agree(path)
      company.review(path, true)
    }

    _ = fay.pay("2026-Q3")
    expect bo.preview_payout("2026-Q3").json_at("lines.{bo.id}.pay") == "0.00"
    expect refusal(bo.pay("2026-Q3")) == "403 own_pay"
  })
}

test "a closing that races its maker's first order never takes that order in" {
  with_server(() => {
    Company { admin, fay, .. } = found_company(usual_orders)
    _ = assign(admin, "/accounts/globex", "2026-01-01", "owner", fay.id)
    replies = simulate(only: [], () => tasks.map_index(2, i => {
      if i == 0 { book(admin, "SO-4", "globex", "10", "2026-09-15") } else { fay.close("2026-Q3") }
    }))

    expect replies.map(reply => reply.status()) is [201, 403] | [409, 204]
  })
}
