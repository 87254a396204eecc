import server/scenarios
import ./api { book, enroll, sales, with_server }
import ./company { Company, found_company, usual_orders }

with scenarios

test "a statement pays a quarter's sales in order of day, and then of id" {
  with_server(() => {
    Company { admin, bo, .. } = found_company([])
    for (id, value, day) in [
      ("C", "30000", "2027-01-20"),
      ("B", "30000", "2027-01-20"),
      ("D", "10000", "2027-01-01"),
      ("A", "450000", "2026-12-31"),
    ] {
      expect book(admin, id, "acme", value, day).status() == 201
    }

    statement = bo.statement("2027-Q1")
    expect statement.json_at("credited") == "70000.00"
      and statement.json_at("commission") == "4500.00"
    for at, (order, commission) in [("D", "500.00"), ("B", "1500.00"), ("C", "2500.00")] {
      expect statement.text_at("sales.{at}.order") == order
      expect statement.json_at("sales.{at}.commission") == commission
    }

    expect bo.statement("2026-Q4").json_at("commission") == "42500.00"
  })
}

test "a statement is for its owner, their managers, finance and the admin" {
  with_server(() => {
    Company { admin, vic, mia, ann, bo, cy, fay, .. } = found_company([])
    path = "/people/{ann.id}/statements/2027-Q1"
    for reader in [ann, mia, vic, fay, admin] { expect reader.api.get(path).status() == 200 }
    for reader in [bo, cy] { expect reader.api.get(path).status() == 403 }
    expect fay.api.get("/people/nobody/statements/2027-Q1").status() == 404

    _ = enroll(admin, mia, "former", vic)
    expect mia.api.get(path).status() == 403 and mia.statement("2027-Q1").status() == 200
  })
}

test "orders of one day are compared by their ids as text, and not as numbers" {
  with_server(() => {
    Company { admin, bo, .. } = found_company(usual_orders)
    _ = book(admin, "SO-9", "acme", "30000", "2026-12-01")
    _ = book(admin, "SO-10", "acme", "10000", "2026-12-01")
    expect sales(bo, "2026-Q4") == ["SO-3 1000", "SO-10 500", "SO-9 2000"]
  })
}

test "a quarter with no plan has no statement, and one with no sales has an empty one" {
  with_server(() => {
    Company { bo, .. } = found_company(usual_orders)
    expect bo.statement("2025-Q4").status() == 404
    expect bo.statement("2026-Q1").body == `{"credited":0.00,"commission":0.00,"sales":[]}`
  })
}
