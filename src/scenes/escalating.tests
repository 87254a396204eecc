import server/scenarios { day, kill, start, wait }
import ./api { enroll, hire, judges, refusal, shares_json, with_server }
import ./company { Company, contested, found_company }

with scenarios

test "a deadlock rises to the lowest shared manager, who can then see the dispute" {
  with_server(() => {
    company = found_company([contested("SO-1", "1000")])
    Company { admin, vic, mia, ann, bo, cy, .. } = company
    path = company.open_dispute()
    expect mia.api.get(path).status() == 404
    expect refusal(ann.escalate(path)) == "409 no_deadlock"

    _ = bo.counter(path, [(bo, "1000")])
    expect judges(ann.escalate(path)) == [mia.id]
    expect mia.api.get("/disputes?status=escalated").int_at("items.size") == 1
    expect vic.api.get(path).status() == 404
    _ = admin.admit(cy)
    expect refusal(cy.claim_order()) == "409 wrong_status"
    expect refusal(bo.counter(path, [(bo, "1000")])) == "409 wrong_status"
  })
}

test "silence isn't agreement: at the deadline the dispute rises, even after a restart" {
  with_server(() => {
    company = found_company([contested("SO-1", "1000")])
    Company { mia, ann, bo, .. } = company
    path = company.open_dispute()
    _ = ann.accept(path, 1)
    wait(14 * day - 1m)
    expect ann.api.get(path).text_at("status") == "negotiating"

    kill()
    wait(2m)
    start([])
    expect bo.accept(path, 1).status() == 409
    wait(1m)
    expect judges(ann.api.get(path)) == [mia.id]
    expect company.credit() == shares_json([(bo, "1000.00")])
  })
}

test "a manager who is a claimant is passed over" {
  with_server(() => {
    company = found_company([contested("SO-1", "1000")])
    Company { admin, vic, mia, ann, bo, .. } = company
    path = company.open_dispute()
    _ = admin.admit(mia)
    _ = mia.claim_order()
    _ = bo.accept(path, 1)
    _ = mia.counter(path, [(mia, "1000")])
    expect judges(ann.escalate(path)) == [vic.id]
  })
}

test "a dispute moves on when its manager leaves, and waits for an arbiter if nobody is left" {
  with_server(() => {
    company = found_company([contested("SO-1", "1000")])
    Company { admin, vic, mia, ann, .. } = company
    path = company.deadlock()
    _ = enroll(admin, mia, "former", vic)
    expect judges(ann.api.get(path)) == [vic.id] and mia.api.get(path).status() == 404

    _ = enroll(admin, vic, "former")
    expect judges(ann.api.get(path)).is_empty()
    art = hire(admin, "art", "arbiter")
    expect judges(art.api.get(path)) == [art.id]
  })
}

test "a dispute still rises through someone who was marked as having left, with no manager named" {
  with_server(() => {
    company = found_company([contested("SO-1", "1000")])
    Company { admin, vic, mia, ann, bo, .. } = company
    path = company.deadlock()
    expect admin.api.put("/people/{ann.id}", `{"role":"former"}`).status() == 200
    expect judges(bo.api.get(path)) == [mia.id]

    reply = admin.api.put("/people/{mia.id}", `{"role":"former"}`)
    expect reply.text_at("manager") == vic.id and judges(bo.api.get(path)) == [vic.id]
    expect vic.api.get("/people/{bo.id}/statements/2027-Q1").status() == 200
  })
}
