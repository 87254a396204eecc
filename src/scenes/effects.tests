import server/scenarios { day, wait }
import ./acme { Team, contested, team_with }
import ./api { assign, book, refusal, restart, with_server }
import ./company { Company, found_company }

with scenarios

test "a proposal shows its effect on each claimant's later sales in the quarter" {
  with_server(() => {
    company = found_company()
    Company { admin, ann, bo, .. } = company
    _ = assign(admin, "/accounts/globex", "2026-01-01", "owner", ann.id)
    _ = book(admin, "ANN-1", "globex", "400", "2027-01-05")
    _ = book(admin, "ANN-2", "globex", "300", "2027-02-20")
    _ = book(admin, "BO-1", "acme", "800", "2027-02-11")
    _ = book(admin, "BO-2", "acme", "100", "2027-02-12")
    path = company.open_dispute()
    dispute = ann.api.get(path)

    // Ann gains 5% of 500, and 200 of her later sale moves up to 10%.
    expect dispute.json_at("effects.{ann.id}.this_order") == "25.00"
    expect dispute.json_at("effects.{ann.id}.later_sales")
      == `[{"order":"ANN-2","closed":"2027-02-20","change":10.00}]`
    expect dispute.json_at("effects.{ann.id}.total") == "35.00"

    // 500 of Bo's next sale drops to 5%, and the one after it stays at 10%.
    expect dispute.json_at("effects.{bo.id}.later_sales")
      == `[{"order":"BO-1","closed":"2027-02-11","change":-25.00}]`
    expect dispute.json_at("effects.{bo.id}.total") == "-50.00"

    expect ann.statement("2027-Q1").json_at("commission") == "35.00"
    expect bo.statement("2027-Q1").json_at("commission") == "140.00"
    for claimant in [ann, bo] { _ = claimant.accept(path, 1) }
    expect ann.statement("2027-Q1").json_at("commission") == "70.00"
    expect bo.statement("2027-Q1").json_at("commission") == "90.00"
  })
}

test "a split can be previewed, and an earlier proposal still shows its effects" {
  with_server(() => {
    company = found_company()
    Company { ann, bo, cy, .. } = company
    path = company.open_dispute()
    draft = [(ann, "200"), (bo, "800")]
    expect bo.preview(path, draft).json_at("effects.{bo.id}.total") == "-10.00"
    expect refusal(bo.preview(path, [(ann, "200"), (bo, "801")])) == "400 wrong_total"
    expect cy.preview(path, draft).status() == 404
    expect bo.api.get(path).int_at("proposal") == 1

    _ = bo.counter(path, [(ann, "200"), (bo, "800")])
    expect ann.api.get(path).json_at("effects.{ann.id}.total") == "10.00"
    expect ann.api.get("{path}/proposals/1").json_at("effects.{ann.id}.total") == "25.00"
    for number in [0, 3] {
      expect ann.api.get("{path}/proposals/{number}").status() == 404
    }

    expect cy.api.get("{path}/proposals/1").status() == 404
  })
}

test "two settled disputes keep the effects that each had, which add up to what they cost" {
  with_server(() => {
    team = team_with([contested("G", "40000"), contested("H", "40000")])
    Team { bo, .. } = team
    (g, h) = (team.dispute("G"), team.dispute("H"))
    for id in [g, h] { team.agree(id) }
    for id in [g, h] { team.review(id, true) }
    if each(false, true) { restart() }
    for (id, total) in [(g, "-2000.00"), (h, "-1500.00")] {
      for path in ["/disputes/{id}", "/disputes/{id}/proposals/1"] {
        expect bo.api.get(path).json_at("effects.{bo.id}.total") == total
      }
    }
  })
}

test "only a settled outcome keeps its effects, and not a preview, another proposal or a rejection" {
  with_server(() => {
    team = team_with([contested("G", "40000"), contested("H", "40000")])
    Team { ann, bo, .. } = team
    (g, h) = (team.dispute("G"), team.dispute("H"))
    halves = [(ann, "20000"), (bo, "20000")]
    _ = ann.counter("/disputes/{g}", halves)
    _ = bo.accept("/disputes/{g}", 2)
    is_approved = each(true, false)
    team.review(g, is_approved)
    team.agree(h)
    team.review(h, true)

    total = "effects.{bo.id}.total"
    for path in ["/disputes/{g}", "/disputes/{g}/proposals/2"] {
      expect bo.api.get(path).json_at(total) == if is_approved { "-2000.00" } else { "-1500.00" }
    }

    expect bo.api.get("/disputes/{g}/proposals/1").json_at(total) == "-1500.00"
    expect bo.preview("/disputes/{g}", halves).json_at(total) == "-1500.00"
  })
}

test "a ruling that settles at its deadline keeps its effects as more orders are booked" {
  with_server(() => {
    company = found_company()
    Company { admin, mia, ann, bo, .. } = company
    path = company.deadlock()
    _ = mia.rule(path, [(ann, "1000")])
    _ = book(admin, "BO-1", "acme", "100", "2027-02-11")
    wait(8 * day)
    expect book(admin, "BO-2", "acme", "100", "2027-02-12").status() == 201
    expect bo.api.get(path).json_at("effects.{bo.id}.later_sales")
      == `[{"order":"BO-1","closed":"2027-02-11","change":-5.00}]`
  })
}
