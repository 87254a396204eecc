import server/scenarios
import ./api { assign, hire, log_in, refusal, with_server }

with scenarios

test "an account follows its buyer, and the buyer follows its territory" {
  with_server(() => {
    admin = log_in("admin")
    (ann, bo, cy) =
      (hire(admin, "ann", "sales"), hire(admin, "bo", "sales"), hire(admin, "cy", "sales"))
    expect assign(admin, "/accounts/acme", "2026-01-01", "owner", ann.id).status() == 204
    expect assign(admin, "/territories/west", "2026-01-01", "owner", bo.id).status() == 204
    expect assign(admin, "/accounts/globex", "2026-01-01", "territory", "west").status() == 204
    expect assign(admin, "/territories/west", "2027-02-01", "owner", cy.id).status() == 204
    expect assign(admin, "/accounts/acme", "2027-01-15", "acquired_by", "globex").status() == 204

    expect ann.api.get("/accounts/acme/holder/2025-12-31").status() == 404
    for (day, holder) in [("01-14", ann.id), ("01-15", bo.id), ("01-31", bo.id), ("02-01", cy.id)] {
      expect ann.api.get("/accounts/acme/holder/2027-{day}").text_at("person") == holder
    }

    today = ann.api.get("/accounts/acme/holder/2027-03-01")
    expect today.text_at("trail.0.acquired_by") == "globex"
    expect today.text_at("trail.1.territory") == "west"
    expect ann.api.get("/accounts/acme/history").text_at("items.1.since") == "2027-01-15"
    expect ann.api.get("/territories/west/history").text_at("items.1.holding.owner") == cy.id
  })
}

test "only the admin writes history, and each entry has to lead to a person" {
  with_server(() => {
    admin = log_in("admin")
    (ann, acme, west) = (hire(admin, "ann", "sales"), "/accounts/acme", "/territories/west")
    expect refusal(assign(ann, each(acme, west), "2026-01-01", "owner", ann.id))
      == "403 not_allowed"
    for path in [acme, west] {
      expect refusal(assign(admin, path, "2026-01-01", "owner", "nobody")) == "400 no_such_person"
    }

    expect refusal(assign(admin, west, "2026-01-01", "territory", "east")) == "400 not_an_owner"
    expect assign(admin, west, "2026-01-02", "owner", ann.id).status() == 204
    expect refusal(assign(admin, acme, "2026-01-01", "territory", "west")) == "409 not_held"
    expect assign(admin, acme, "2026-01-02", "territory", "west").status() == 204
    expect refusal(assign(admin, acme, "2026-06-01", "acquired_by", "acme"))
      == "409 acquisition_loop"
  })
}
