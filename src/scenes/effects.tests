import server/scenarios { day, wait }
import ./api { assign, book, refusal, restart, with_server }
import ./company { Company, contested, found_company }

with scenarios

test "a proposal shows its effect on each claimant's later sales in the quarter" {
  with_server(() => {
    company = found_company([contested("SO-1", "50000")])
    Company { admin, ann, bo, .. } = company
    _ = assign(admin, "/accounts/globex", "2026-01-01", "owner", ann.id)
    _ = book(admin, "ANN-1", "globex", "20000", "2026-07-05")
    _ = book(admin, "ANN-2", "globex", "15000", "2026-08-20")
    _ = book(admin, "BO-1", "acme", "40000", "2026-08-02")
    _ = book(admin, "BO-2", "acme", "5000", "2026-08-03")
    path = company.open_dispute()
    dispute = ann.api.get(path)

    // Ann gains 5% of 25,000, and 10,000 of her later sale moves up to 10%.
    expect dispute.json_at("effects.{ann.id}.this_order") == "1250.00"
    expect dispute.json_at("effects.{ann.id}.later_sales")
      == `[{"order":"ANN-2","closed":"2026-08-20","change":500.00}]`
    expect dispute.json_at("effects.{ann.id}.total") == "1750.00"

    // 25,000 of Bo's next sale drops to 5%, and the one after it stays at 10%.
    expect dispute.json_at("effects.{bo.id}.later_sales")
      == `[{"order":"BO-1","closed":"2026-08-02","change":-1250.00}]`
    expect dispute.json_at("effects.{bo.id}.total") == "-2500.00"

    expect ann.statement("2026-Q3").json_at("commission") == "1750.00"
    expect bo.statement("2026-Q3").json_at("commission") == "7000.00"
    for claimant in [ann, bo] { _ = claimant.accept(path, 1) }
    expect ann.statement("2026-Q3").json_at("commission") == "3500.00"
    expect bo.statement("2026-Q3").json_at("commission") == "4500.00"
  })
}

test "a split can be previewed, and an earlier proposal still shows its effects" {
  with_server(() => {
    company = found_company([contested("SO-1", "1000")])
    Company { ann, bo, cy, .. } = company
    path = company.open_dispute()
    draft = [(ann, "200"), (bo, "800")]
    expect bo.preview(path, draft).json_at("effects.{bo.id}.total") == "-10.00"
    expect refusal(bo.preview(path, [(ann, "200"), (bo, "801")])) == "400 wrong_total"
    expect cy.preview(path, draft).status() == 404
    expect bo.api.get(path).int_at("proposal") == 1

    _ = bo.counter(path, [(ann, "200"), (bo, "800")])
    expect ann.api.get(path).json_at("effects.{ann.id}.total") == "10.00"
    expect ann.api.get("{path}/proposals/1").json_at("effects.{ann.id}.total") == "25.00"
    for number in [0, 3] {
      expect ann.api.get("{path}/proposals/{number}").status() == 404
    }

    expect cy.api.get("{path}/proposals/1").status() == 404
  })
}

test "two settled disputes keep the effects that each had, which add up to what they cost" {
  with_server(() => {
    company =
      found_company([contested("G", "40000"), contested("H", "40000")]).with_closed("2026-Q3")
    Company { bo, .. } = company
    (g, h) = (company.open_dispute("G"), company.open_dispute("H"))
    for path in [g, h] { company.agree(path) }
    for path in [g, h] { company.review(path, true) }
    if each(false, true) { restart() }
    for (dispute, total) in [(g, "-2000.00"), (h, "-1500.00")] {
      for path in [dispute, "{dispute}/proposals/1"] {
        expect bo.api.get(path).json_at("effects.{bo.id}.total") == total
      }
    }
  })
}

test "only a settled outcome keeps its effects, and not a preview, another proposal or a rejection" {
  with_server(() => {
    company =
      found_company([contested("G", "40000"), contested("H", "40000")]).with_closed("2026-Q3")
    Company { ann, bo, .. } = company
    (g, h) = (company.open_dispute("G"), company.open_dispute("H"))
    halves = [(ann, "20000"), (bo, "20000")]
    _ = ann.counter(g, halves)
    _ = bo.accept(g, 2)
    is_approved = each(true, false)
    company.review(g, is_approved)
    company.agree(h)
    company.review(h, true)

    total = "effects.{bo.id}.total"
    for path in [g, "{g}/proposals/2"] {
      expect bo.api.get(path).json_at(total) == if is_approved { "-2000.00" } else { "-1500.00" }
    }

    expect bo.api.get("{g}/proposals/1").json_at(total) == "-1500.00"
    expect bo.preview(g, halves).json_at(total) == "-1500.00"
  })
}

test "a ruling that settles at its deadline keeps its effects as more orders are booked" {
  with_server(() => {
    company = found_company([contested("SO-1", "50000")])
    Company { admin, mia, ann, bo, .. } = company
    path = company.deadlock()
    _ = mia.rule(path, [(ann, "50000")])
    _ = book(admin, "BO-1", "acme", "5000", "2026-08-02")
    wait(8 * day)
    expect book(admin, "BO-2", "acme", "5000", "2026-08-03").status() == 201
    expect bo.api.get(path).json_at("effects.{bo.id}.later_sales")
      == `[{"order":"BO-1","closed":"2026-08-02","change":-250.00}]`
  })
}
