import server/scenarios
import server/two_worlds
import ./api {
  Employee, assign, book, dispute_path, enroll, hire, log_in, refusal, sign_up, with_server,
}
import ./company { Company, contested, found_company }

with scenarios

// Tries each route that shows the company's only dispute, and expects them all to agree.
fn Company.is_shown_to(self, reader: Employee, path: Str) -> Bool {
  is_listed = reader.api.get("/disputes").int_at("items.size") == 1
  for reply in [
    reader.api.get(path),
    reader.api.get("{path}/proposals/1"),
    reader.preview(path, [(@ann, "1000")]),
  ] {
    expect reply.status() == if is_listed { 200 } else { 404 }
  }

  is_listed
}

test "a judge or someone in finance loses sight of a dispute on leaving, but a claimant doesn't" {
  with_server(() => {
    company = found_company([contested("SO-1", "1000")])
    Company { admin, vic, mia, ann, bo, fay, .. } = company
    path = company.deadlock()
    _ = mia.rule(path, [(ann, "1000")])
    for reader in [mia, fay] {
      expect company.is_shown_to(reader, path)
      _ = enroll(admin, reader, "former", vic)
      expect not company.is_shown_to(reader, path)
    }

    _ = enroll(admin, bo, "former", mia)
    expect company.is_shown_to(bo, path) and not company.is_shown_to(vic, path)
    expect bo.appeal(path, 3).status() == 200
    expect company.is_shown_to(vic, path) and not company.is_shown_to(mia, path)
  })
}

test "an arbiter sees a dispute only when it's theirs to rule on" {
  with_server(() => {
    company = found_company([contested("SO-1", "1000")])
    art = hire(company.admin, "art", "arbiter")
    path = company.deadlock()
    expect not company.is_shown_to(art, path)
    _ = enroll(company.admin, company.ann, "sales")
    expect company.is_shown_to(art, path)
    expect art.api.get("/people/{company.ann.id}/statements/2027-Q1").status() == 403
  })
}

// two_worlds tries each id and word of a scene in each input, so this company is as small as it can
// be. Mia manages Ann and Bo, and order "a" is Bo's, though Ann may claim it.
fn small_team() -> (Employee, Employee, Employee, Employee) {
  admin = log_in("admin")
  mia = hire(admin, "mia", "sales")
  (ann, bo) = (hire(admin, "ann", "sales", mia), hire(admin, "bo", "finance", mia))
  _ = bo.set_plan("2027-Q1", `{"tiers":[{"from":0,"rate":1}]}`)
  _ = assign(admin, "/accounts/a", "2027-01-01", "owner", bo.id)
  expect book(admin, "a", "a", "1", "2027-01-01").status() == 201
  _ = admin.admit(ann, "a")
  (admin, mia, ann, bo)
}

test "not even their manager can tell that an order is disputed, though they try to claim it" {
  set_time_limit(5m)
  two_worlds.run(with_server, worlds => {
    (_, mia, ann, _) = small_team()
    opened = worlds.secretly(owner: ann.api, outsiders: [mia.api], () => ann.claim_order("a"))
    path = dispute_path(opened)
    _ = mia.accept(path, 1)
    _ = mia.appeal(path, 1)
    _ = mia.set_policy([0, 0, 100], negotiation_days: 1, appeal_days: 1)
  })
}

test "someone who has left can't tell from a statement's refusal who is enrolled" {
  with_server(() => {
    Company { admin, ann, cy, .. } = found_company([])
    _ = enroll(admin, cy, "former")
    for id in [ann.id, sign_up("eve").id, "nobody"] {
      expect refusal(cy.api.get("/people/{id}/statements/2027-Q1")) == "403 not_allowed"
    }
  })
}
