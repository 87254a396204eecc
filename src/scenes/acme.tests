// The company that the scenes about corrections and payouts start from.
import server/scenarios
import ./api { Employee, assign, enroll, hire, log_in, order_json }
import ./company { Booking, contested }

// Ann, Bo and Dee report to Mia, and Fay is in finance.
pub data Team {
  admin: Employee,
  mia: Employee,
  ann: Employee,
  bo: Employee,
  dee: Employee,
  fay: Employee,
}

pub fn same_day(id: Str, value: Str, day: Str) -> Booking {
  Booking { id, value, lead: day, proposal: day, close: day }
}

// The plan pays 5% of a quarter's first 50,000, and then 10%. Ann holds acme until Bo takes it on
// 2026-07-15. This books the orders with acme.
pub fn open_team_with(orders: [Booking]) -> Team {
  admin = log_in("admin")
  (mia, fay) = (hire(admin, "mia", "sales"), hire(admin, "fay", "finance"))
  (ann, bo) = (hire(admin, "ann", "sales", mia), hire(admin, "bo", "sales", mia))
  dee = hire(admin, "dee", "sales", mia)
  plan = `{"tiers":[{"from":0,"rate":0.05},{"from":50000,"rate":0.10}]}`
  expect fay.set_plan("2026-Q1", plan).status() == 204
  expect assign(admin, "/accounts/acme", "2026-01-01", "owner", ann.id).status() == 204
  expect assign(admin, "/accounts/acme", "2026-07-15", "owner", bo.id).status() == 204
  for order in orders {
    body = order_json(order.id, "acme", order.value, order.lead, order.proposal, order.close)
    expect admin.api.post("/orders", body).status() == 201
  }

  Team { admin, mia, ann, bo, dee, fay }
}

// The same, with 2026-Q3 closed.
pub fn team_with(orders: [Booking]) -> Team {
  team = open_team_with(orders)
  expect team.fay.close("2026-Q3").status() == 204
  team
}

// Bo earns 3,500 and 3,000 in 2026-Q3, and 1,000 in 2026-Q4.
fn usual_orders() -> List<Booking> {
  [
    contested("SO-1", "60000"),
    same_day("SO-2", "30000", "2026-09-01"),
    same_day("SO-3", "20000", "2026-11-01"),
  ]
}

pub fn usual_team() -> Team { team_with(usual_orders()) }

pub fn open_team() -> Team { open_team_with(usual_orders()) }

// Has Ann claim the order, and returns the dispute's id.
pub fn Team.dispute(self, order: Str = "SO-1") -> Text { @ann.claim_order(order).text_at("id") }

// Hires Vic as Mia's manager.
pub fn Team.hire_vic(self) -> Employee {
  vic = hire(@admin, "vic", "sales")
  expect enroll(@admin, @mia, "sales", vic).status() == 200
  vic
}

// Has Ann claim an order of 60,000 and ask for all of it, and Bo escalate. Returns the dispute's
// path.
pub fn Team.deadlock(self, order: Str = "SO-1") -> Text {
  path = "/disputes/{@dispute(order)}"
  _ = @ann.counter(path, [(@ann, "60000")])
  expect @bo.escalate(path).text_at("status") == "escalated"
  path
}

// Has Ann and Bo accept the policy's split of an order in a closed quarter.
pub fn Team.agree(self, id: Str) {
  _ = @ann.accept("/disputes/{id}", 1)
  expect @bo.accept("/disputes/{id}", 1).text_at("status") == "awaiting_finance"
}

pub fn Team.review(self, id: Str, approve: Bool) {
  expect @fay.review("/disputes/{id}", approve).status() == 200
}
