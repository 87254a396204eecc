import json
import tasks
import server/scenarios
import ./api {
  assign, book, dispute_path, enroll, order_json, refusal, restart, shares_json, with_server,
}
import ./company { Company, contested, found_company, usual_orders }

with scenarios

test "a claim shows who held the account at each stage, and proposes the policy's split" {
  with_server(() => {
    company = found_company([contested("SO-1", "1000")])
    Company { admin, ann, bo, cy, .. } = company
    _ = assign(admin, "/territories/west", "2026-01-01", "owner", cy.id)
    _ = assign(admin, "/accounts/globex", "2026-01-01", "territory", "west")
    _ = assign(admin, "/accounts/acme", "2026-06-25", "acquired_by", "globex")
    path = company.open_dispute()

    // The dispute keeps the history that it began with.
    _ = assign(admin, "/accounts/acme", "2026-06-25", "owner", ann.id)
    dispute = cy.api.get(path)
    expect dispute.text_at("status") == "negotiating" and dispute.int_at("claimants.size") == 3
    expect dispute.text_at("stages.1.holder.trail.0.acquired_by") == "globex"
    for at, (person, share) in [(ann, "250.00"), (cy, "250.00"), (bo, "500.00")] {
      expect dispute.text_at("stages.{at}.credited_to") == person.id
      expect dispute.json_at("proposals.0.shares.{person.id}") == share
    }

    expect bo.api.get("/orders/SO-1").json_at("shares.{bo.id}") == "1000.00"
  })
}

test "a second claim joins the dispute, which other salespeople can't see" {
  with_server(() => {
    company = found_company([contested("SO-1", "1000")])
    Company { admin, bo, cy, fay, .. } = company
    path = company.open_dispute()
    _ = admin.admit(cy)
    for reader in [bo, fay, admin] { expect reader.api.get(path).status() == 200 }
    expect cy.api.get(path).status() == 404
    expect cy.api.get("/disputes").int_at("items.size") == 0

    expect dispute_path(cy.claim_order()) == path
    expect cy.api.get("/disputes?order=SO-1&status=negotiating").int_at("items.size") == 1
    expect cy.api.get("/disputes?order=SO-2").int_at("items.size") == 0
    expect refusal(bo.claim_order()) == "409 is_claimant"
    expect refusal(admin.claim_order()) == "403 not_allowed"
  })
}

test "an order that nobody else has a claim to can't be disputed" {
  with_server(() => {
    Company { admin, bo, .. } = found_company([])
    _ = book(admin, "SO-1", "acme", "10", "2027-02-10")
    expect refusal(bo.claim_order()) == "409 uncontested"
    expect bo.claim_order("SO-2").status() == 404
  })
}

test "someone with no share, stage or admission can't claim, see the dispute or block an agreement" {
  with_server(() => {
    company = found_company([contested("SO-1", "1000"), contested("SO-2", "1000")])
    Company { mia, ann, bo, dee, fay, .. } = company
    path = company.open_dispute()
    for outsider in [dee, mia, fay] {
      expect refusal(outsider.claim_order()) == "403 no_part"
      expect outsider.claim_order("SO-2").body == outsider.claim_order().body
    }

    expect dee.api.get(path).status() == 404
    _ = ann.accept(path, 1)
    expect bo.accept(path, 1).text_at("status") == "settled"
  })
}

test "an admission lets someone claim just that order, and doesn't claim it for them" {
  with_server(() => {
    company = found_company([contested("SO-1", "1000"), contested("SO-2", "1000")])
    Company { admin, ann, bo, dee, .. } = company
    path = company.open_dispute()
    _ = company.open_dispute("SO-2")
    expect admin.admit(dee).status() == 200
    expect ann.api.get(path).json_at("claimants") == json.encode([bo.id, ann.id])
    expect dee.api.get(path).status() == 404

    restart()
    reply = dee.claim_order()
    expect reply.status() == 200
    expect reply.json_at("claimants") == json.encode([bo.id, ann.id, dee.id])
    expect refusal(dee.claim_order("SO-2")) == "403 no_part"
  })
}

test "who could claim goes by today's history, on the days of its stages" {
  with_server(() => {
    company = found_company([contested("SO-1", "1000")])
    Company { admin, ann, dee, .. } = company
    path = company.open_dispute()

    // This is from the day after the lead to the day before the proposal.
    _ = assign(admin, "/accounts/acme", "2026-05-02", "owner", dee.id)
    _ = assign(admin, "/accounts/acme", "2026-07-01", "owner", ann.id)
    expect refusal(dee.claim_order()) == "403 no_part"

    _ = assign(
      admin,
      "/accounts/acme",
      each("2026-04-01", "2026-07-01", "2026-08-01"),
      "owner",
      dee.id,
    )
    expect dee.claim_order().status() == 200
    expect dee.api.get(path).status() == 200
  })
}

test "a claimant who couldn't claim today is still one after a restart, and can counter" {
  with_server(() => {
    company = found_company([contested("SO-1", "1000")])
    Company { admin, ann, dee, .. } = company
    path = company.open_dispute()
    _ = assign(admin, "/accounts/acme", "2026-06-20", "owner", dee.id)
    expect dee.claim_order().status() == 200
    _ = assign(admin, "/accounts/acme", "2026-06-20", "owner", ann.id)

    restart()
    expect dee.counter(path, [(dee, "1000")]).text_at("claimants.2") == dee.id
    expect dee.api.get("/orders/SO-1").json_at("admitted") == "[]"
  })
}

test "whoever held the account at a stage that earns nothing can still claim" {
  with_server(() => {
    Company { admin, ann, .. } = found_company([contested("SO-1", "1000")])
    _ = admin.set_policy([0, 0, 100], negotiation_days: 1, appeal_days: 1)
    expect ann.claim_order().status() == 201
  })
}

test "someone who has left can claim by a stage or an admission, and learns of no other order" {
  with_server(() => {
    Company { admin, ann, cy, .. } = found_company([contested("SO-1", "1000")])
    for leaver in [ann, cy] { _ = enroll(admin, leaver, "former") }
    expect cy.claim_order().status() == 404
    expect ann.claim_order().status() == 201
    expect cy.claim_order().body == cy.claim_order("SO-2").body
    _ = admin.admit(cy)
    expect cy.claim_order().status() == 200
  })
}

test "someone who has left can claim an order that they have a share of, whatever its history" {
  with_server(() => {
    Company { admin, ann, bo, .. } = found_company([contested("SO-1", "1000")])
    _ = assign(admin, "/accounts/acme", "2026-07-15", "owner", ann.id)
    _ = enroll(admin, bo, "former")
    expect bo.claim_order().status() == 201
  })
}

test "a reason has 1 to 2,000 characters" {
  with_server(() => {
    Company { admin, ann, .. } = found_company([contested("SO-1", "1000")])
    for (length, status) in [(0, 400), (2_001, 400), (2_000, 201)] {
      body = json.object().put("reason", "é".repeat(length)).finish()
      expect ann.api.post("/orders/SO-1/claims", body).status() == status
    }
  })
}

test "two claims at once make one dispute, which has them both" {
  with_server(() => {
    Company { admin, mia, cy, .. } = found_company([contested("SO-1", "1000")])
    for person in [mia, cy] { _ = admin.admit(person) }
    replies = simulate(only: [], () => tasks.map([mia, cy], claimant => claimant.claim_order()))
    expect replies.map(reply => reply.status()).sorted() == [200, 201]
    listed = admin.api.get("/disputes")
    expect listed.int_at("items.size") == 1 and listed.int_at("items.0.claimants.size") == 4
  })
}

test "disputes are listed newest first, by status and a page at a time" {
  with_server(() => {
    company = found_company([
      contested("SO-1", "1000"),
      contested("SO-2", "1000"),
      contested("SO-3", "1000"),
    ])
    _ = company.open_dispute("SO-1")
    _ = company.deadlock("SO-2")
    _ = company.open_dispute("SO-3")

    search = "/disputes?status=negotiating&limit=1"
    first = company.bo.api.get(search)
    second = company.bo.api.get("{search}&from={first.text_at("next")}")
    expect first.text_at("items.0.order") == "SO-3" and second.text_at("items.0.order") == "SO-1"
    expect second.json_at("next") == "null"
  })
}

test "someone whose stage rounds to nothing isn't made a claimant, but can still claim" {
  with_server(() => {
    company = found_company(usual_orders)
    Company { admin, ann, bo, dee, .. } = company
    _ = assign(admin, "/accounts/acme", "2026-06-01", "owner", dee.id)
    order = order_json("SO-4", "acme", "0.02", "2026-05-01", "2026-07-01", "2026-08-01")
    expect admin.api.post("/orders", order).status() == 201

    // The lead wins the tie for the spare cent.
    dispute = ann.api.get(company.open_dispute("SO-4"))
    expect dispute.json_at("proposals.0.shares") == shares_json([(ann, "0.01"), (bo, "0.01")])
    expect dispute.json_at("claimants") == json.encode([bo.id, ann.id])
    expect dee.claim_order("SO-4").json_at("claimants") == json.encode([bo.id, ann.id, dee.id])
  })
}
