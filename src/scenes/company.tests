// Helpers for the scenes, which run the real server on a simulated network, disk and clock. A scene
// starts on 2027-03-01.
import json
import server/scenarios { Reply, TestClient, anonymous, as_user }
import /src/main

pub fn with_server(scene: fn()) {
  scenarios.run(main.main, settings: ["ADMIN_NAME=admin", "ADMIN_PASSWORD=admin password"], scene)
}

pub data Employee { id: Text, api: TestClient }

fn enter(path: Str, name: Str) -> Employee {
  reply = anonymous().post(path, "name={name}&password={name}+password", :form)
  Employee { id: reply.text_at("id"), api: as_user(name).with_login(reply) }
}

pub fn sign_up(name: Str) -> Employee { enter("/join", name) }

pub fn log_in(name: Str) -> Employee { enter("/login", name) }

pub fn enroll(admin: Employee, person: Employee, role: Str, manager: Employee? = none) -> Reply {
  body = json.object().put("role", role).put("manager", manager?.id).finish()
  admin.api.put("/people/{person.id}", body)
}

pub fn hire(admin: Employee, name: Str, role: Str, manager: Employee? = none) -> Employee {
  person = sign_up(name)
  expect enroll(admin, person, role, manager).status() == 200
  person
}

// Returns a refusal's status and code, as in "409 manager_loop".
pub fn refusal(reply: Reply) -> Text { "{reply.status()} {reply.text_at("error")}" }

// Adds an entry to the history at `path`, such as "/accounts/acme".
pub fn assign(admin: Employee, path: Str, since: Str, kind: Str, target: Str) -> Reply {
  body = json.object().object("holding", json.object().put(kind, target)).finish()
  admin.api.put("{path}/history/{since}", body)
}

pub fn dates_json(lead: Str, proposal: Str, close: Str) -> Text {
  json.object().put("lead", lead).put("proposal", proposal).put("close", close).finish()
}

pub fn order_json(id: Str, account: Str, value: Str, lead: Str, proposal: Str, close: Str) -> Text {
  json.object()
    .put("id", id)
    .put("account", account)
    .raw("value", value)
    .raw("dates", dates_json(lead, proposal, close))
    .finish()
}

// Books an order that went through all of its stages in one day.
pub fn book(admin: Employee, id: Str, account: Str, value: Str, day: Str) -> Reply {
  admin.api.post("/orders", order_json(id, account, value, day, day, day))
}

pub fn Employee.correct(self, order: Str, lead: Str, proposal: Str, close: Str) -> Reply {
  @api.put("/orders/{order}/dates", dates_json(lead, proposal, close))
}

// Corrects all three of an order's dates to one day.
pub fn Employee.move_order(self, order: Str, day: Str) -> Reply { @correct(order, day, day, day) }

// This pays 5% of a quarter's first 1,000, and 10% of the rest.
pub const usual_plan = `{"tiers":[{"from":0,"rate":0.05},{"from":1000,"rate":0.10}]}`

// Vic manages Mia and Cy, and Mia manages Ann and Bo. Fay is in finance.
pub data Company {
  admin: Employee,
  vic: Employee,
  mia: Employee,
  ann: Employee,
  bo: Employee,
  cy: Employee,
  fay: Employee,
}

// Starts a company that has the usual plan. Ann holds acme until Bo takes it on 2027-02-01.
pub fn found_company() -> Company {
  admin = log_in("admin")
  vic = hire(admin, "vic", "sales")
  mia = hire(admin, "mia", "sales", vic)
  (ann, bo) = (hire(admin, "ann", "sales", mia), hire(admin, "bo", "sales", mia))
  (cy, fay) = (hire(admin, "cy", "sales", vic), hire(admin, "fay", "finance"))
  expect fay.api.put("/quarters/2026-Q1/plan", usual_plan).status() == 204
  expect assign(admin, "/accounts/acme", "2026-01-01", "owner", ann.id).status() == 204
  expect assign(admin, "/accounts/acme", "2027-02-01", "owner", bo.id).status() == 204
  Company { admin, vic, mia, ann, bo, cy, fay }
}

pub fn Employee.statement(self, quarter: Str = "2027-Q1") -> Reply {
  @api.get("/people/{@id}/statements/{quarter}")
}

// Books an order of 1,000 with acme. Ann had its lead and its proposal, and Bo closed it on
// February
// 10. So Bo is credited with all of it, and the policy would give each of them 500.
pub fn book_contested(admin: Employee, id: Str = "SO-1") {
  order = order_json(id, "acme", "1000", "2026-12-01", "2027-01-10", "2027-02-10")
  expect admin.api.post("/orders", order).status() == 201
}

pub const a_reason = `{"reason":"I did the work."}`

pub fn Employee.claim_order(self, id: Str = "SO-1") -> Reply {
  @api.post("/orders/{id}/claims", a_reason)
}

pub fn Employee.admit(self, person: Employee, order: Str = "SO-1") -> Reply {
  @api.post("/orders/{order}/admit", json.object().put("person", person.id).finish())
}

// Has Ann claim the contested order, and returns the dispute's path.
pub fn Company.open_dispute(self, order: Str = "SO-1") -> Text {
  book_contested(@admin, order)
  "/disputes/{@ann.claim_order(order).text_at("id")}"
}

pub fn Employee.accept(self, dispute: Str, number: Int) -> Reply {
  @api.post("{dispute}/accept", json.object().put("proposal", number).finish())
}

pub fn shares_json(shares: [(Employee, Str)]) -> Text {
  "\{" + shares.map(((person, share)) => "\"{person.id}\":{share}").join(",") + "}"
}

fn proposal_json(shares: [(Employee, Str)]) -> Text {
  json.object().raw("shares", shares_json(shares)).put("reason", "That's fair.").finish()
}

pub fn Employee.counter(self, dispute: Str, shares: [(Employee, Str)]) -> Reply {
  @api.post("{dispute}/counter", proposal_json(shares))
}

// The shares that an order is credited with now, in the form that `shares_json` gives.
pub fn Company.credit(self, order: Str = "SO-1") -> Text {
  @admin.api.get("/orders/{order}").json_at("shares")
}

pub fn Employee.escalate(self, dispute: Str) -> Reply { @api.post("{dispute}/escalate", a_reason) }

// Has Ann claim the contested order and ask for all of it, and Bo declare a deadlock.
pub fn Company.deadlock(self, order: Str = "SO-1") -> Text {
  path = @open_dispute(order)
  _ = @ann.counter(path, [(@ann, "1000")])
  expect @bo.escalate(path).text_at("status") == "escalated"
  path
}

pub fn judges(reply: Reply) -> List<Text> {
  List.filled_by(reply.int_at("judges.size"), at => reply.text_at("judges.{at}"))
}

pub fn Employee.rule(self, dispute: Str, shares: [(Employee, Str)]) -> Reply {
  @api.post("{dispute}/rule", proposal_json(shares))
}

pub fn Employee.appeal(self, dispute: Str, number: Int) -> Reply {
  @api.post("{dispute}/appeal", json.object().put("proposal", number).put("reason", "No.").finish())
}

pub fn Employee.review(self, dispute: Str, approve: Bool) -> Reply {
  @api.post(
    "{dispute}/review",
    json.object().put("approve", approve).put("reason", "Seen.").finish(),
  )
}

pub fn Employee.close(self, quarter: Str) -> Reply { @api.post("/quarters/{quarter}/close", "") }

pub fn Employee.pay(self, through: Str = "2026-Q3", path: Str = "/payouts") -> Reply {
  @api.post(path, json.object().put("through", through).finish())
}
