import server/scenarios { day, wait }
import ./api { dispute_path, hire, judges, refusal, shares_json, with_server }
import ./company { Company, contested, found_company }

with scenarios

test "a ruling moves no credit until the time to appeal has passed, and is then final" {
  with_server(() => {
    company = found_company([contested("SO-1", "1000")])
    Company { admin, vic, mia, ann, bo, cy, fay, .. } = company
    path = company.deadlock()
    for other in [ann, fay, admin] { expect other.rule(path, [(ann, "1000")]).status() == 403 }
    expect vic.rule(path, [(ann, "1000")]).status() == 404
    expect refusal(mia.rule(path, [(ann, "900"), (mia, "100")])) == "400 not_a_claimant"
    expect mia.rule(path, [(ann, "700"), (bo, "300")]).text_at("status") == "ruled"
    expect mia.rule(path, [(ann, "1000")]).status() == 403

    _ = ann.accept(path, 3)
    expect refusal(ann.appeal(path, 3)) == "409 no_appeal_left"
    wait(7 * day - 1m)
    expect company.credit() == shares_json([(bo, "1000.00")])
    wait(2m)
    expect company.credit() == shares_json([(ann, "700.00"), (bo, "300.00")])
    expect refusal(bo.appeal(path, 3)) == "409 wrong_status"

    // Bo can't start again, even if he's admitted. The ruling doesn't bind someone who wasn't
    // heard.
    for person in [bo, cy] { _ = admin.admit(person) }
    expect refusal(bo.claim_order()) == "409 already_ruled"
    expect cy.claim_order().status() == 201
  })
}

test "each claimant can appeal once, each time to someone new" {
  with_server(() => {
    company = found_company([contested("SO-1", "1000")])
    Company { admin, vic, mia, ann, bo, .. } = company
    art = hire(admin, "art", "arbiter")
    path = company.deadlock()
    _ = mia.rule(path, [(bo, "1000")])
    expect judges(ann.appeal(path, 3)) == [vic.id]
    wait(8 * day)
    expect mia.rule(path, [(bo, "1000")]).status() == 403

    // Bo won the first ruling, so this is the first that cuts his share.
    expect vic.rule(path, [(ann, "900"), (bo, "100")]).text_at("status") == "ruled"
    expect refusal(ann.appeal(path, 4)) == "409 no_appeal_left"
    expect refusal(bo.appeal(path, 3)) == "409 not_current"
    expect judges(bo.appeal(path, 4)) == [art.id]
    expect company.credit() == shares_json([(bo, "1000.00")])

    // Nobody has an appeal left, so there's nothing to wait for.
    expect art.rule(path, [(ann, "600"), (bo, "400")]).text_at("status") == "settled"
    expect company.credit() == shares_json([(ann, "600.00"), (bo, "400.00")])
  })
}

test "a ruling that everyone accepts takes effect at once" {
  with_server(() => {
    company = found_company([contested("SO-1", "1000")])
    Company { mia, ann, bo, .. } = company
    path = company.deadlock()
    _ = mia.rule(path, [(ann, "1000")])
    expect bo.accept(path, 3).text_at("status") == "ruled"
    expect ann.accept(path, 3).text_at("status") == "settled"
  })
}

test "an appeal is heard until the last second of its days" {
  with_server(() => {
    company = found_company([contested("SO-1", "1000")])
    Company { vic, mia, ann, bo, .. } = company
    path = company.deadlock()

    // The days count from the ruling, however long that took.
    wait(3 * day)
    _ = mia.rule(path, [(ann, "1000")])
    wait(7 * day - 1s)
    expect ann.accept(path, 3).text_at("status") == "ruled"
    expect judges(bo.appeal(path, 3)) == [vic.id]
    wait(1m)
    expect company.credit() == shares_json([(bo, "1000.00")])
  })
}

test "a final ruling still binds after someone else's dispute over the order" {
  with_server(() => {
    company = found_company([contested("SO-1", "1000"), contested("SO-2", "1000")])
    Company { admin, mia, ann, bo, cy, .. } = company
    ruled = company.deadlock()
    _ = mia.rule(ruled, [(ann, "700"), (bo, "300")])
    for claimant in [ann, bo] { _ = claimant.accept(ruled, 3) }

    _ = admin.admit(cy)
    agreed = dispute_path(cy.claim_order())
    for claimant in [ann, bo] { _ = claimant.accept(agreed, 1) }
    expect cy.accept(agreed, 1).text_at("status") == "settled"

    for bound in [ann, bo] { expect refusal(bound.claim_order()) == "409 already_ruled" }
    expect cy.claim_order().status() == 201

    // It's only about that order.
    expect ann.claim_order("SO-2").status() == 201
  })
}

test "a dispute shows who took each step, and on which proposal" {
  with_server(() => {
    company = found_company([contested("SO-1", "1000")])
    Company { mia, ann, bo, .. } = company
    path = company.deadlock()
    _ = mia.rule(path, [(ann, "1000")])
    _ = ann.accept(path, 3)
    _ = bo.appeal(path, 3)

    dispute = bo.api.get(path)
    expect dispute.text_at("proposals.2.by") == mia.id
    expect dispute.json_at("proposals.2.accepted_by") == "[\"{ann.id}\"]"
    expect dispute.json_at("appellants") == "[\"{bo.id}\"]"
    expect dispute.int_at("history.size") == 6
    for at, (step, person, proposal) in [
      ("claimed", ann, 1),
      ("countered", ann, 2),
      ("escalated", bo, 2),
      ("ruled", mia, 3),
      ("accepted", ann, 3),
      ("appealed", bo, 3),
    ] {
      expect dispute.text_at("history.{at}.step") == step
      expect dispute.text_at("history.{at}.by") == person.id
      expect dispute.int_at("history.{at}.proposal") == proposal
    }
  })
}
