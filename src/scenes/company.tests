// The company that the scenes start from, and its orders with the account acme.
import server/scenarios
import ./api { Employee, assign, dispute_path, hire, log_in, order_json }

// Vic manages Mia and Cy, and Mia manages Ann, Bo and Dee. Fay is in finance.
pub data Company {
  admin: Employee,
  vic: Employee,
  mia: Employee,
  ann: Employee,
  bo: Employee,
  cy: Employee,
  dee: Employee,
  fay: Employee,
}

// This pays 5% of a quarter's first 50,000, and 10% of the rest.
pub const usual_plan = `{"tiers":[{"from":0,"rate":0.05},{"from":50000,"rate":0.10}]}`

pub data Booking { id: Text, value: Text, lead: Text, proposal: Text, close: Text }

// Ann had this order's lead and proposal, and Bo closed it in 2026-Q3. So he is credited with all
// of it, and the policy would give her half.
pub fn contested(id: Str, value: Str) -> Booking {
  Booking { id, value, lead: "2026-05-01", proposal: "2026-07-01", close: "2026-08-01" }
}

pub fn same_day(id: Str, value: Str, day: Str) -> Booking {
  Booking { id, value, lead: day, proposal: day, close: day }
}

// Bo earns 3,500 and 3,000 on these in 2026-Q3, and 1,000 in 2026-Q4.
pub const usual_orders: List<Booking> = [
  contested("SO-1", "60000"),
  same_day("SO-2", "30000", "2026-09-01"),
  same_day("SO-3", "20000", "2026-11-01"),
]

// Starts a company that has the usual plan from 2026-Q1, these orders and no closed quarter. Ann
// holds acme until Bo takes it on 2026-07-15.
pub fn found_company(orders: [Booking]) -> Company {
  admin = log_in("admin")
  vic = hire(admin, "vic", "sales")
  mia = hire(admin, "mia", "sales", vic)
  (ann, bo) = (hire(admin, "ann", "sales", mia), hire(admin, "bo", "sales", mia))
  (cy, dee) = (hire(admin, "cy", "sales", vic), hire(admin, "dee", "sales", mia))
  fay = hire(admin, "fay", "finance")
  expect fay.set_plan("2026-Q1", usual_plan).status() == 204
  expect assign(admin, "/accounts/acme", "2026-01-01", "owner", ann.id).status() == 204
  expect assign(admin, "/accounts/acme", "2026-07-15", "owner", bo.id).status() == 204
  for order in orders {
    body = order_json(order.id, "acme", order.value, order.lead, order.proposal, order.close)
    expect admin.api.post("/orders", body).status() == 201
  }

  Company { admin, vic, mia, ann, bo, cy, dee, fay }
}

pub fn Company.with_closed(take self, quarter: Str) -> Company {
  expect @fay.close(quarter).status() == 204
  self
}

// Has Ann claim the order, and returns the dispute's path.
pub fn Company.open_dispute(self, order: Str = "SO-1") -> Text {
  dispute_path(@ann.claim_order(order))
}

// Has Ann claim the order and ask for all of it, and Bo escalate. Returns the dispute's path.
pub fn Company.deadlock(self, order: Str = "SO-1") -> Text {
  path = @open_dispute(order)
  value = @ann.api.get("/orders/{order}").json_at("value")
  _ = @ann.counter(path, [(@ann, value)])
  expect @bo.escalate(path).text_at("status") == "escalated"
  path
}

// Has Ann and Bo accept the policy's split of an order in a closed quarter.
pub fn Company.agree(self, dispute: Str) {
  _ = @ann.accept(dispute, 1)
  expect @bo.accept(dispute, 1).text_at("status") == "awaiting_finance"
}

pub fn Company.review(self, dispute: Str, approve: Bool) {
  expect @fay.review(dispute, approve).status() == 200
}

// The shares that an order is credited with now, in the form that `shares_json` gives.
pub fn Company.credit(self, order: Str = "SO-1") -> Text {
  @admin.api.get("/orders/{order}").json_at("shares")
}
