// What a correction of dates does to claims and disputes.
import tasks
import server/scenarios { Reply }
import ./api { Employee, refusal, sales, shares_json, with_server }
import ./company { Company, found_company, usual_orders }

with scenarios

const september = "2026-09-01"

// Describes what a dispute shows for a person's commission, on its order and then on later sales.
fn effect_on(person: Employee, dispute: Reply) -> List<Text> {
  effect = "effects.{person.id}"
  later = List.filled_by(dispute.int_at("{effect}.later_sales.size"), at => {
    sale = "{effect}.later_sales.{at}"
    "{dispute.text_at("{sale}.order")} {dispute.json_at("{sale}.change")}"
  })

  ["this_order {dispute.json_at("{effect}.this_order")}"] + later
}

test "a new lead lets in whoever held the account then" {
  with_server(() => {
    company = found_company(usual_orders)
    Company { admin, ann, bo, .. } = company
    expect refusal(ann.claim_order("SO-2")) == "403 no_part"
    _ = admin.correct("SO-2", "2026-07-01", september, september)
    expect ann.api.get(company.open_dispute("SO-2")).json_at("proposals.0.shares")
      == shares_json([(ann, "7500.00"), (bo, "22500.00")])
  })
}

test "new dates shut out someone who held the account only on the old ones" {
  with_server(() => {
    Company { admin, ann, .. } = found_company(usual_orders)
    _ = admin.move_order("SO-1", "2026-08-01")
    expect refusal(ann.claim_order()) == "403 no_part"
  })
}

test "whoever held the account on a new closing day gets no share, but can claim" {
  with_server(() => {
    company = found_company(usual_orders)
    Company { admin, ann, bo, .. } = company
    expect admin.move_order("SO-2", "2026-07-01").json_at("shares")
      == shares_json([(bo, "30000.00")])
    expect sales(ann, "2026-Q3").is_empty()
    expect ann.api.get(company.open_dispute("SO-2")).json_at("proposals.0.shares")
      == shares_json([(ann, "30000.00")])
  })
}

test "an open dispute keeps its terms, while its effects and its outcome go by the new dates" {
  with_server(() => {
    company = found_company(usual_orders)
    Company { admin, ann, bo, .. } = company
    path = company.open_dispute()
    before = bo.api.get(path)
    expect effect_on(bo, before) == ["this_order -2000.00", "SO-2 -1000.00"]

    _ = admin.move_order("SO-1", "2026-12-01")
    after = bo.api.get(path)
    for kept in ["claimants", "stages", "proposals", "deadline", "history"] {
      expect after.json_at(kept) == before.json_at(kept)
    }

    expect after.json_at("proposals.0.shares") == shares_json([(ann, "30000.00"), (bo, "30000.00")])
    expect effect_on(bo, after) == ["this_order -3000.00"]

    for claimant in [ann, bo] { _ = claimant.accept(path, 1) }
    expect sales(ann, "2026-Q3").is_empty() and sales(ann, "2026-Q4") == ["SO-1 1500"]
    expect bo.api.get("/orders/SO-1").int_at("corrections.size") == 1
  })
}

test "a settled order's shares move together, and its dispute keeps its effects" {
  with_server(() => {
    company = found_company(usual_orders)
    Company { admin, ann, bo, .. } = company
    path = company.open_dispute()
    for claimant in [ann, bo] { _ = claimant.accept(path, 1) }
    reply = admin.correct("SO-1", "2026-05-01", "2026-07-01", "2026-12-01")
    expect reply.json_at("shares") == shares_json([(ann, "30000.00"), (bo, "30000.00")])
    expect sales(ann, "2026-Q3").is_empty() and sales(ann, "2026-Q4") == ["SO-1 1500"]
    expect sales(bo, "2026-Q3") == ["SO-2 1500"]
      and sales(bo, "2026-Q4") == ["SO-3 1000", "SO-1 1500"]
    for shown in [path, "{path}/proposals/1"] {
      expect effect_on(bo, bo.api.get(shown)) == ["this_order -2000.00", "SO-2 -1000.00"]
    }
  })
}

test "a dispute can't be moved out of finance's reach" {
  with_server(() => {
    company = found_company(usual_orders)
    path = company.open_dispute()
    _ = company.fay.close("2026-Q3")
    expect refusal(company.admin.move_order("SO-1", "2026-12-01")) == "409 quarter_closed"
    company.agree(path)
    expect refusal(company.admin.move_order("SO-1", "2026-12-01")) == "409 quarter_closed"
  })
}

test "corrections that race each other and a settlement lose nothing" {
  with_server(() => {
    company = found_company(usual_orders)
    Company { admin, ann, bo, .. } = company
    path = company.open_dispute()
    _ = ann.accept(path, 1)
    days: List<Text> = ["2026-10-01", "2026-12-01"]
    _ = simulate(only: [], () => tasks.map_index(3, at => {
      if at == 2 { bo.accept(path, 1) } else { admin.move_order("SO-1", days[at]) }
    }))

    order = admin.api.get("/orders/SO-1")
    expect order.int_at("corrections.size") == 2
    expect order.text_at("corrections.0.was.close") == "2026-08-01"
    expect [order.text_at("corrections.1.was.close"), order.text_at("dates.close")].sorted() == days
    expect sales(ann, "2026-Q3").is_empty() and sales(ann, "2026-Q4") == ["SO-1 1500"]
  })
}
