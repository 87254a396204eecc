import tasks
import time
import server/scenarios { day, wait }
import ./api {
  assign, book, dispute_path, enroll, log_in, order_json, refusal, shares_json, with_server,
}
import ./company { Company, found_company, usual_orders, usual_plan }

with scenarios

// Books an order that closed in 2026-Q2, all of which is Ann's, and has Bo ask for 400 of it.
fn dispute_second_quarter(company: Company) -> Text {
  expect book(company.admin, "SO-1", "acme", "1000", "2026-06-30").status() == 201
  _ = company.admin.admit(company.bo)
  path = dispute_path(company.bo.claim_order())
  expect company.bo.counter(path, [(company.ann, "600"), (company.bo, "400")]).status() == 200
  path
}

test "finance closes a quarter once it has ended, which fixes its orders and its plan" {
  with_server(() => {
    Company { admin, ann, fay, .. } = found_company([])
    expect refusal(admin.close("2026-Q4")) == "403 not_allowed"
    expect refusal(fay.close("2027-Q1")) == "409 not_ended"
    for quarter in ["2026-Q4", "2026-Q1"] { expect fay.close(quarter).status() == 204 }
    expect ann.api.get("/quarters/2026-Q4").json_at("is_closed") == "true"
    expect refusal(book(admin, "SO-1", "acme", "5", "2026-07-01")) == "409 quarter_closed"
    expect refusal(fay.set_plan("2026-Q4", usual_plan)) == "409 quarter_closed"
    expect book(admin, "SO-1", "acme", "5", "2027-01-01").status() == 201
  })
}

test "a quarter can't be closed until its last day is over, in UTC" {
  with_server(() => {
    _ = found_company([])
    april = time.parse("2027-04-01T00:00:00Z") else panic("that's a time")
    wait(april - 1m - Clock.now())
    fay = log_in("fay")
    expect refusal(fay.close("2027-Q1")) == "409 not_ended"
    wait(1m)
    expect fay.close("2027-Q1").status() == 204
  })
}

test "a quarter that closes during a dispute needs approval from a neutral person in finance" {
  with_server(() => {
    company = found_company([])
    Company { admin, mia, ann, bo, fay, .. } = company
    path = dispute_second_quarter(company)
    _ = fay.close("2026-Q2")
    expect refusal(fay.review(path, true)) == "409 wrong_status"
    expect ann.accept(path, 2).text_at("status") == "awaiting_finance"

    _ = enroll(admin, bo, "finance", mia)
    expect refusal(bo.review(path, true)) == "403 is_claimant"
    for other in [ann, admin] {
      expect refusal(other.review(path, true)) == "403 not_allowed"
    }

    expect company.credit() == shares_json([(ann, "1000.00")])

    expect fay.review(path, true).text_at("status") == "settled"
    expect company.credit() == shares_json([(ann, "600.00"), (bo, "400.00")])
    expect refusal(fay.review(path, false)) == "409 wrong_status"
  })
}

test "a ruling waits for finance too, whose rejection leaves the credit and allows a new claim" {
  with_server(() => {
    company = found_company([])
    Company { mia, ann, bo, fay, .. } = company
    path = dispute_second_quarter(company)
    _ = ann.escalate(path)
    _ = mia.rule(path, [(bo, "1000")])
    _ = fay.close("2026-Q2")
    wait(8 * day)
    expect fay.api.get("/disputes?status=awaiting_finance").int_at("items.size") == 1
    expect fay.review(path, false).text_at("status") == "rejected"
    expect company.credit() == shares_json([(ann, "1000.00")])
    reply = bo.claim_order()
    expect reply.status() == 201

    // The rejected ruling doesn't limit the next one.
    again = dispute_path(reply)
    _ = ann.counter(again, [(ann, "1000")])
    _ = bo.escalate(again)
    expect mia.rule(again, [(bo, "1000")]).status() == 200
  })
}

test "an order belongs to the quarter that it closed in, whenever the sale began" {
  with_server(() => {
    Company { admin, ann, bo, fay, .. } = found_company([])
    _ = assign(admin, "/accounts/acme", "2026-12-01", "owner", ann.id)
    _ = assign(admin, "/accounts/acme", "2027-02-01", "owner", bo.id)
    _ = fay.close("2026-Q4")
    order = order_json("SO-1", "acme", "1000", "2026-12-01", "2026-12-31", "2027-02-10")
    expect admin.api.post("/orders", order).status() == 201
    path = dispute_path(ann.claim_order())
    _ = ann.accept(path, 1)
    expect bo.accept(path, 1).text_at("status") == "settled"
  })
}

test "an outcome that changes nothing needs no approval" {
  with_server(() => {
    company = found_company([])
    Company { ann, bo, fay, .. } = company
    path = dispute_second_quarter(company)
    _ = fay.close("2026-Q2")
    _ = bo.counter(path, [(ann, "1000"), (bo, "0")])
    expect ann.accept(path, 3).text_at("status") == "settled"
  })
}

test "a closing that races the last acceptance never lets credit move after it" {
  with_server(() => {
    company = found_company([])
    Company { ann, fay, .. } = company
    path = dispute_second_quarter(company)
    seen = simulate(only: [], () => tasks.map_index(2, i => {
      _ = if i == 0 { fay.close("2026-Q2") } else { ann.accept(path, 2) }
      company.credit()
    }))

    expect company.credit() == seen[0]
  })
}

test "an order of no value has no shares to dispute, so finance is never asked about it" {
  with_server(() => {
    Company { admin, ann, bo, fay, .. } = found_company([])
    expect book(admin, "SO-1", "acme", "0", "2026-06-30").status() == 201
    _ = fay.close("2026-Q2")
    _ = admin.admit(bo)
    expect refusal(bo.claim_order()) == "409 uncontested"
    expect fay.api.get("/disputes?status=awaiting_finance").int_at("items.size") == 0
    expect ann.statement("2026-Q2").int_at("sales.size") == 0
  })
}

test "someone in finance who could claim the order, but hasn't, can approve its outcome" {
  with_server(() => {
    company = found_company(usual_orders).with_closed("2026-Q3")
    Company { admin, ann, bo, fay, .. } = company
    expect admin.admit(fay).status() == 200
    path = company.open_dispute()
    company.agree(path)
    expect fay.review(path, true).text_at("status") == "settled"

    dispute = fay.api.get(path)
    expect dispute.int_at("history.size") == 5
    for at, step in ["claimed", "accepted", "accepted", "sent_to_finance", "settled"] {
      expect dispute.text_at("history.{at}.step") == step
    }

    for (at, person) in [(0, ann), (1, ann), (2, bo), (4, fay)] {
      expect dispute.text_at("history.{at}.by") == person.id
    }

    expect not dispute.json_at("history.3").contains(`"by"`)
  })
}

test "a judge who is in finance can approve their own ruling" {
  with_server(() => {
    company = found_company(usual_orders).with_closed("2026-Q3")
    Company { admin, mia, ann, bo, .. } = company
    _ = enroll(admin, mia, "finance")
    path = company.deadlock()
    _ = mia.rule(path, [(ann, "60000")])
    _ = ann.accept(path, 3)
    expect bo.accept(path, 3).text_at("status") == "awaiting_finance"
    expect mia.review(path, true).text_at("status") == "settled"
    expect ann.statement("2026-Q3").json_at("commission") == "3500.00"
    expect bo.statement("2026-Q3").json_at("commission") == "1500.00"
  })
}
