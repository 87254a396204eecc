import tasks
import server/scenarios { day, wait }
import ./api { dispute_path, refusal, shares_json, with_server }
import ./company { Company, contested, found_company }

with scenarios

test "credit moves once every claimant has accepted, and not before" {
  with_server(() => {
    company = found_company([contested("SO-1", "1000")])
    Company { admin, ann, bo, cy, fay, .. } = company
    path = company.open_dispute()
    for _ in 0..2 {
      expect ann.accept(path, 1).text_at("status") == "negotiating"
    }

    _ = admin.admit(cy)
    _ = cy.claim_order()
    expect bo.accept(path, 1).text_at("status") == "negotiating"
    expect refusal(fay.accept(path, 1)) == "403 not_allowed"
    expect company.credit() == shares_json([(bo, "1000.00")])

    expect cy.accept(path, 1).text_at("status") == "settled"
    expect company.credit() == shares_json([(ann, "500.00"), (bo, "500.00")])
    expect ann.statement("2026-Q3").json_at("commission") == "25.00"
    expect refusal(bo.counter(path, [(bo, "1000")])) == "409 wrong_status"
  })
}

test "a counter replaces the proposal, and acceptances don't carry over" {
  with_server(() => {
    company = found_company([contested("SO-1", "1000")])
    Company { ann, bo, .. } = company
    path = company.open_dispute()
    _ = bo.accept(path, 1)
    expect ann.counter(path, [(ann, "1000"), (bo, "0")]).text_at("status") == "negotiating"
    expect refusal(bo.accept(path, 1)) == "409 not_current"

    expect bo.accept(path, 2).text_at("status") == "settled"
    expect company.credit() == shares_json([(ann, "1000.00")])
    expect bo.statement("2026-Q3").int_at("sales.size") == 0
    expect ann.api.get(path).text_at("history.2.step") == "countered"
  })
}

test "a counter has to divide exactly the order's value among the claimants" {
  with_server(() => {
    company = found_company([contested("SO-1", "1000")])
    Company { ann, bo, cy, .. } = company
    path = company.open_dispute()
    for share in ["499.99", "500.01"] {
      expect refusal(ann.counter(path, [(ann, share), (bo, "500")])) == "400 wrong_total"
    }

    expect refusal(ann.counter(path, [(ann, "500"), (cy, "500")])) == "400 not_a_claimant"
    expect ann.counter(path, [(ann, "1001"), (bo, "-1")]).status() == 400
    expect ann.counter(path, [(ann, "500"), (ann, "500")]).status() == 400

    // Those that were refused used up none of her counters.
    for _ in 0..25 { expect ann.counter(path, [(ann, "1000")]).status() == 200 }
    expect refusal(ann.counter(path, [(ann, "1000")])) == "409 too_many_counters"
  })
}

test "an acceptance that races a counter never settles the counter" {
  with_server(() => {
    company = found_company([contested("SO-1", "1000")])
    Company { ann, bo, .. } = company
    path = company.open_dispute()
    _ = ann.accept(path, 1)
    replies = simulate(only: [], () => tasks.map_index(2, i => {
      if i == 0 { bo.accept(path, 1) } else { ann.counter(path, [(ann, "1000")]) }
    }))

    expect replies.map(reply => reply.status()).sorted() == [200, 409]
    expect company.credit()
      == if replies[0].status() == 200 {
        shares_json([(ann, "500.00"), (bo, "500.00")])
      } else {
        shares_json([(bo, "1000.00")])
      }
  })
}

test "every step of a negotiation can be taken until its last second" {
  with_server(() => {
    company = found_company([contested("SO-1", "1000")])
    Company { admin, ann, bo, cy, .. } = company
    path = company.open_dispute()
    _ = admin.admit(cy)
    wait(14 * day - 1s)
    expect cy.claim_order().text_at("status") == "negotiating"
    expect ann.accept(path, 1).text_at("status") == "negotiating"
    expect bo.counter(path, [(bo, "1000")]).text_at("status") == "negotiating"
    expect cy.escalate(path).text_at("status") == "escalated"
  })
}

test "an agreement bars no new claim, which starts from the agreed split" {
  with_server(() => {
    company = found_company([contested("SO-1", "1000")])
    Company { ann, bo, .. } = company
    first = company.open_dispute()
    _ = bo.counter(first, [(ann, "200"), (bo, "800")])
    expect ann.accept(first, 2).text_at("status") == "settled"

    reply = each(ann, bo).claim_order()
    expect reply.status() == 201
    second = ann.api.get(dispute_path(reply))
    expect second.json_at("original_shares") == shares_json([(ann, "200.00"), (bo, "800.00")])
    expect second.json_at("effects.{ann.id}.total") == "15.00"

    // Nor does it limit a ruling.
    path = dispute_path(reply)
    _ = bo.counter(path, [(bo, "1000")])
    _ = ann.escalate(path)
    expect company.mia.rule(path, [(ann, "1000")]).status() == 200
  })
}
