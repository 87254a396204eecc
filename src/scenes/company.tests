// The company that the scenes about disputes start from.
import server/scenarios
import ./api { Employee, assign, dispute_path, hire, log_in, order_json }

// This pays 5% of a quarter's first 1,000, and 10% of the rest.
pub const usual_plan = `{"tiers":[{"from":0,"rate":0.05},{"from":1000,"rate":0.10}]}`

// Vic manages Mia and Cy, and Mia manages Ann and Bo. Fay is in finance.
pub data Company {
  admin: Employee,
  vic: Employee,
  mia: Employee,
  ann: Employee,
  bo: Employee,
  cy: Employee,
  fay: Employee,
}

// Starts a company that has the usual plan. Ann holds acme until Bo takes it on 2027-02-01.
pub fn found_company() -> Company {
  admin = log_in("admin")
  vic = hire(admin, "vic", "sales")
  mia = hire(admin, "mia", "sales", vic)
  (ann, bo) = (hire(admin, "ann", "sales", mia), hire(admin, "bo", "sales", mia))
  (cy, fay) = (hire(admin, "cy", "sales", vic), hire(admin, "fay", "finance"))
  expect fay.set_plan("2026-Q1", usual_plan).status() == 204
  expect assign(admin, "/accounts/acme", "2026-01-01", "owner", ann.id).status() == 204
  expect assign(admin, "/accounts/acme", "2027-02-01", "owner", bo.id).status() == 204
  Company { admin, vic, mia, ann, bo, cy, fay }
}

// Books an order of 1,000 with acme. Ann had its lead and its proposal, and Bo closed it on
// February
// 10. So Bo is credited with all of it, and the policy would give each of them 500.
pub fn book_contested(admin: Employee, id: Str = "SO-1") {
  order = order_json(id, "acme", "1000", "2026-12-01", "2027-01-10", "2027-02-10")
  expect admin.api.post("/orders", order).status() == 201
}

// Has Ann claim the contested order, and returns the dispute's path.
pub fn Company.open_dispute(self, order: Str = "SO-1") -> Text {
  book_contested(@admin, order)
  dispute_path(@ann.claim_order(order))
}

// The shares that an order is credited with now, in the form that `shares_json` gives.
pub fn Company.credit(self, order: Str = "SO-1") -> Text {
  @admin.api.get("/orders/{order}").json_at("shares")
}

// Has Ann claim the contested order and ask for all of it, and Bo declare a deadlock.
pub fn Company.deadlock(self, order: Str = "SO-1") -> Text {
  path = @open_dispute(order)
  _ = @ann.counter(path, [(@ann, "1000")])
  expect @bo.escalate(path).text_at("status") == "escalated"
  path
}
