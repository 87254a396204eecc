import json
import tasks
import server/scenarios
import ./api { book, enroll, refusal, restart, shares_json, sign_up, with_server }
import ./company { Company, contested, found_company }

with scenarios

test "an order lists those who were admitted, once each and oldest first, wherever it's shown" {
  with_server(() => {
    Company { admin, mia, ann, cy, .. } = found_company([])
    for id in ["SO-1", "SO-2"] {
      expect book(admin, id, "acme", "10", "2027-02-10").json_at("admitted") == "[]"
    }

    for _ in 0..2 {
      reply = admin.admit(cy)
      expect reply.status() == 200 and reply.json_at("admitted") == json.encode([cy.id])
    }

    both = json.encode([cy.id, mia.id])
    for person in [mia, cy] { expect admin.admit(person).json_at("admitted") == both }

    restart()
    expect ann.api.get("/orders/SO-1").body == admin.admit(cy).body
    listed = ann.api.get("/accounts/acme/orders")
    expect listed.json_at("items.0.admitted") == both and listed.json_at("items.1.admitted") == "[]"
  })
}

test "only the admin admits, to an order that exists, someone who is enrolled" {
  with_server(() => {
    Company { admin, mia, cy, fay, .. } = found_company([contested("SO-1", "1000")])
    for other in [mia, cy, fay] {
      for order in ["SO-1", "SO-2"] { expect refusal(other.admit(cy, order)) == "403 not_allowed" }
    }

    eve = sign_up("eve")
    for person in [cy, eve] { expect admin.admit(person, "SO-2").status() == 404 }
    for person in [eve, admin] { expect refusal(admin.admit(person)) == "400 no_such_person" }
    expect admin.api.get("/orders/SO-1").json_at("admitted") == "[]"
  })
}

test "someone who has left can be admitted, and to an order in a closed quarter" {
  with_server(() => {
    Company { admin, cy, fay, .. } = found_company([])
    _ = book(admin, "SO-1", "acme", "1000", "2026-12-31")
    expect fay.close("2026-Q4").status() == 204
    _ = enroll(admin, cy, "former")
    expect admin.admit(cy).json_at("admitted") == json.encode([cy.id])
  })
}

test "an admission that races a settlement loses neither" {
  with_server(() => {
    company = found_company([contested("SO-1", "1000")])
    Company { admin, ann, bo, cy, .. } = company
    path = company.open_dispute()
    _ = ann.accept(path, 1)
    _ = simulate(only: [], () => tasks.map_index(2, i => {
      if i == 0 { admin.admit(cy) } else { bo.accept(path, 1) }
    }))

    expect company.credit() == shares_json([(ann, "500.00"), (bo, "500.00")])
    expect admin.api.get("/orders/SO-1").json_at("admitted") == json.encode([cy.id])
  })
}
