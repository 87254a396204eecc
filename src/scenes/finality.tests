// What a final ruling means for later disputes over the same order.
import server/scenarios
import ./api { dispute_path, refusal, shares_json, with_server }
import ./company { Company, contested, found_company, usual_orders }

with scenarios

// Bo wins 800 on appeal, for good, and then Dee opens a new dispute. Returns its path.
fn Company.reopen_after_appeal(self) -> Text {
  Company { admin, vic, mia, ann, bo, dee, .. } = self
  first = @open_dispute()
  _ = bo.counter(first, [(bo, "1000")])
  _ = ann.escalate(first)
  _ = mia.rule(first, [(ann, "800"), (bo, "200")])
  _ = bo.appeal(first, 3)
  _ = vic.rule(first, [(ann, "200"), (bo, "800")])
  expect ann.accept(first, 4).text_at("status") == "settled"

  _ = admin.admit(dee)
  opened = dee.claim_order()
  expect opened.status() == 201
  dispute_path(opened)
}

test "a later ruling gives nothing more to those who had a final one, but may take from them" {
  with_server(() => {
    company = found_company([contested("SO-1", "1000")])
    Company { vic, mia, ann, bo, dee, .. } = company
    path = company.reopen_after_appeal()
    _ = bo.counter(path, [(ann, "200"), (bo, "800")])
    _ = ann.accept(path, 2)
    expect dee.escalate(path).text_at("status") == "escalated"

    escalated = dee.api.get(path).body
    expect refusal(mia.rule(path, [(ann, "800"), (bo, "200")])) == "409 already_ruled"
    expect refusal(mia.rule(path, [(ann, "200.01"), (bo, "799.99")])) == "409 already_ruled"
    expect refusal(mia.rule(path, [(bo, "1000")])) == "409 already_ruled"
    expect dee.api.get(path).body == escalated

    // A ruling that's wrong in some other way is refused for that.
    expect refusal(mia.rule(path, [(ann, "800")])) == "400 wrong_total"
    expect refusal(mia.rule(path, [(ann, "800"), (mia, "200")])) == "400 not_a_claimant"
    expect refusal(ann.rule(path, [(ann, "1000")])) == "403 not_allowed"

    expect mia.rule(path, [(ann, "200"), (bo, "700"), (dee, "100")]).status() == 200
    expect bo.appeal(path, 3).status() == 200

    // The limit is still the share that the dispute began with.
    expect refusal(vic.rule(path, [(ann, "199.99"), (bo, "800.01")])) == "409 already_ruled"
    expect vic.rule(path, [(ann, "200"), (bo, "800")]).status() == 200
  })
}

test "those who had a final ruling can still agree on any split, which is then their limit" {
  with_server(() => {
    company = found_company([contested("SO-1", "1000")])
    Company { mia, ann, bo, dee, .. } = company
    agreed = company.reopen_after_appeal()
    for claimant in [ann, bo] { _ = claimant.accept(agreed, 1) }
    expect dee.accept(agreed, 1).text_at("status") == "settled"
    expect company.credit() == shares_json([(ann, "500.00"), (bo, "500.00")])

    path = dispute_path(dee.claim_order())
    expect ann.counter(path, [(ann, "1000")]).status() == 200
    expect bo.counter(path, [(bo, "1000")]).status() == 200
    _ = dee.escalate(path)
    expect refusal(mia.rule(path, [(ann, "200"), (bo, "800")])) == "409 already_ruled"
    expect mia.rule(path, [(ann, "500"), (dee, "500")]).status() == 200
  })
}

test "someone whom a final ruling left with nothing gets nothing from a later one" {
  with_server(() => {
    company = found_company([contested("SO-1", "1000"), contested("SO-2", "1000")])
    Company { admin, vic, mia, ann, bo, cy, .. } = company
    first = company.deadlock()
    _ = mia.rule(first, [(bo, "1000")])
    for claimant in [ann, bo] { _ = claimant.accept(first, 3) }

    _ = admin.admit(cy)
    path = dispute_path(cy.claim_order())
    _ = ann.counter(path, [(ann, "1000")])
    _ = bo.counter(path, [(bo, "1000")])
    _ = cy.escalate(path)
    expect refusal(vic.rule(path, [(ann, "0.01"), (cy, "999.99")])) == "409 already_ruled"
    expect vic.rule(path, [(ann, "0"), (cy, "1000")]).status() == 200

    // It's only about that order.
    expect mia.rule(company.deadlock("SO-2"), [(ann, "1000")]).status() == 200
  })
}

test "a final ruling still bars whoever held the account on a corrected closing day" {
  with_server(() => {
    company = found_company(usual_orders)
    Company { admin, mia, ann, bo, .. } = company
    path = company.deadlock()
    _ = mia.rule(path, [(bo, "60000")])
    for claimant in [ann, bo] { _ = claimant.accept(path, 3) }
    expect admin.correct("SO-1", "2026-05-01", "2026-07-01", "2026-07-01").status() == 200
    expect refusal(ann.claim_order()) == "409 already_ruled"
  })
}
