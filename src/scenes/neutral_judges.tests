// Nobody rules on an order that they could claim.
import server/scenarios { day, wait }
import ./api { assign, enroll, hire, judges, shares_json, with_server }
import ./company { Company, found_company, usual_orders }

with scenarios

test "a manager who could claim the order after corrections is passed over" {
  with_server(() => {
    company = found_company(usual_orders)
    Company { admin, vic, mia, ann, bo, .. } = company
    path = company.deadlock()
    _ = assign(admin, "/accounts/acme", "2026-08-10", "owner", mia.id)
    expect judges(ann.api.get(path)) == [mia.id]

    expect admin.correct("SO-1", "2026-05-01", "2026-07-01", "2026-08-10").status() == 200
    dispute = ann.api.get(path)
    expect judges(dispute) == [vic.id]
    expect dispute.json_at("claimants") == "[\"{bo.id}\",\"{ann.id}\"]"
    expect mia.rule(path, [(ann, "60000")]).status() == 404
    expect vic.rule(path, [(ann, "60000")]).status() == 200
  })
}

test "managers and arbiters who are admitted to the order are passed over" {
  with_server(() => {
    company = found_company(usual_orders)
    Company { admin, vic, mia, ann, cy, dee, .. } = company
    for person in [cy, dee] { _ = enroll(admin, person, "arbiter") }
    path = company.deadlock()
    _ = admin.admit(mia)
    expect judges(ann.api.get(path)) == [vic.id]
    _ = admin.admit(vic)
    expect judges(ann.api.get(path)).sorted() == [cy.id, dee.id].sorted()
    _ = admin.admit(cy)
    expect judges(ann.api.get(path)) == [dee.id]
  })
}

test "an appeal passes over whoever held the account at any stage, and over nobody below them" {
  with_server(() => {
    company = found_company(usual_orders)
    Company { admin, vic, mia, ann, bo, .. } = company
    (art, path) = (hire(admin, "art", "arbiter"), company.deadlock())
    _ = assign(admin, "/territories/west", "2026-01-01", "owner", vic.id)
    stage = each("2026-05-01", "2026-07-01", "2026-08-01")
    _ = assign(admin, "/accounts/acme", stage, "territory", "west")
    expect mia.rule(path, [(ann, "60000")]).status() == 200
    expect judges(bo.appeal(path, 3)) == [art.id]

    // It goes by today's history, so putting that back brings the judge back.
    _ = assign(admin, "/accounts/acme", stage, "owner", ann.id)
    expect judges(bo.api.get(path)) == [vic.id]
  })
}

test "a ruling stands, even if its judge could claim the order later" {
  with_server(() => {
    company = found_company(usual_orders)
    Company { admin, mia, ann, .. } = company
    path = company.deadlock()
    _ = mia.rule(path, [(ann, "60000")])
    _ = admin.admit(mia)
    wait(7 * day + 1m)
    expect mia.api.get(path).text_at("status") == "settled"
    expect mia.api.get("/orders/SO-1").json_at("shares") == shares_json([(ann, "60000.00")])
  })
}
