import server/scenarios { power_loss, start }
import ./api { Employee, balance, sales, shares_json, with_server }
import ./company { Company, contested, found_company, usual_orders }

// This runs many times, with a crash, a power loss, a full disk or a failed sync at each write.
test "whatever fails, a dispute is settled just when its credit has moved" with scenarios {
  set_time_limit(5m)
  with_server(() => {
    company = found_company([contested("SO-1", "1000")])
    Company { ann, bo, .. } = company
    path = company.open_dispute()
    _ = ann.accept(path, 1)
    (whole, halves) =
      (shares_json([(bo, "1000.00")]), shares_json([(ann, "500.00"), (bo, "500.00")]))
    retrying = Employee { ..bo, api: bo.api.with_header("idempotency-key", "k") }
    reply = simulate(() => retrying.accept(path, 1))

    is_settled = ann.api.get(path).text_at("status") == "settled"
    if reply.end is :status(200) { expect is_settled }
    expect company.credit() == if is_settled { halves } else { whole }

    // Bo may have had no reply, so he tries again.
    expect retrying.accept(path, 1).text_at("status") == "settled"
    power_loss()
    start([])
    expect company.credit() == halves
  })
}

test "whatever fails, a payout is saved whole or not at all, and a retry pays once" with scenarios {
  set_time_limit(5m)
  with_server(() => {
    Company { bo, fay, .. } = found_company(usual_orders).with_closed("2026-Q3")
    retrying = Employee { ..fay, api: fay.api.with_header("idempotency-key", "k") }
    reply = simulate(() => retrying.pay("2026-Q3"))

    saved = fay.api.get("/payouts").int_at("items.size")
    if reply.end is :status(201) { expect saved == 1 }
    expect bo.api.get("/people/{bo.id}/payouts").int_at("items.size") == saved

    expect retrying.pay("2026-Q3").int_at("number") == 1
    power_loss()
    start([])
    expect fay.api.get("/payouts").int_at("items.size") == 1
    expect balance(fay.api.get("/payouts/1"), bo) == "owed_before 0, pay 6500, owes 0"
  })
}

test "whatever fails, a sale is on one statement, and moves just when that's listed"
    with scenarios {
  set_time_limit(5m)
  with_server(() => {
    Company { admin, bo, .. } = found_company(usual_orders)
    reply = simulate(() => admin.move_order("SO-2", "2026-10-01"))

    is_listed = bo.api.get("/orders/SO-2").int_at("corrections.size") == 1
    if reply.end is :status(200) { expect is_listed }
    expect sales(bo, "2026-Q3").has("SO-2 3000") == not is_listed
    expect sales(bo, "2026-Q4").has("SO-2 1500") == is_listed

    // A retry needs no idempotency key.
    expect admin.move_order("SO-2", "2026-10-01").status() == 200
    power_loss()
    start([])
    expect bo.api.get("/orders/SO-2").int_at("corrections.size") == 1
    expect sales(bo, "2026-Q3") == ["SO-1 3500"]
  })
}
