// How the scenes start the server, call it and read its replies. They run the real server on a
// simulated network, disk and clock, from 2027-03-01.
import json
import server/scenarios { Reply, TestClient, anonymous, as_user, kill, start }
import /src/main

pub fn with_server(scene: fn()) {
  scenarios.run(main.main, settings: ["ADMIN_NAME=admin", "ADMIN_PASSWORD=admin password"], scene)
}

pub fn restart() {
  kill()
  start([])
}

pub data Employee { id: Text, api: TestClient }

fn enter(path: Str, name: Str) -> Employee {
  reply = anonymous().post(path, "name={name}&password={name}+password", :form)
  Employee { id: reply.text_at("id"), api: as_user(name).with_login(reply) }
}

pub fn sign_up(name: Str) -> Employee { enter("/join", name) }

pub fn log_in(name: Str) -> Employee { enter("/login", name) }

pub fn enroll(admin: Employee, person: Employee, role: Str, manager: Employee? = none) -> Reply {
  body = json.object().put("role", role).put("manager", manager?.id).finish()
  admin.api.put("/people/{person.id}", body)
}

pub fn hire(admin: Employee, name: Str, role: Str, manager: Employee? = none) -> Employee {
  person = sign_up(name)
  expect enroll(admin, person, role, manager).status() == 200
  person
}

// Returns a refusal's status and code, as in "409 manager_loop".
pub fn refusal(reply: Reply) -> Text { "{reply.status()} {reply.text_at("error")}" }

// Adds an entry to the history at `path`, such as "/accounts/acme".
pub fn assign(admin: Employee, path: Str, since: Str, kind: Str, target: Str) -> Reply {
  body = json.object().object("holding", json.object().put(kind, target)).finish()
  admin.api.put("{path}/history/{since}", body)
}

// The weights are for the lead, the proposal and the close.
pub fn Employee.set_policy(
  self,
  weights: [Int; 3],
  negotiation_days: Int,
  appeal_days: Int,
) -> Reply {
  [lead, proposal, close] = weights
  body = json
    .object()
    .object(
      "weights",
      json.object().put("lead", lead).put("proposal", proposal).put("close", close),
    )
    .put("negotiation_days", negotiation_days)
    .put("appeal_days", appeal_days)
  @api.put("/policy", body.finish())
}

pub fn dates_json(lead: Str, proposal: Str, close: Str) -> Text {
  json.object().put("lead", lead).put("proposal", proposal).put("close", close).finish()
}

pub fn order_json(id: Str, account: Str, value: Str, lead: Str, proposal: Str, close: Str) -> Text {
  json.object()
    .put("id", id)
    .put("account", account)
    .raw("value", value)
    .raw("dates", dates_json(lead, proposal, close))
    .finish()
}

// Books an order that went through all of its stages in one day.
pub fn book(admin: Employee, id: Str, account: Str, value: Str, day: Str) -> Reply {
  admin.api.post("/orders", order_json(id, account, value, day, day, day))
}

pub fn Employee.correct(self, order: Str, lead: Str, proposal: Str, close: Str) -> Reply {
  @api.put("/orders/{order}/dates", dates_json(lead, proposal, close))
}

// Corrects all three of an order's dates to one day.
pub fn Employee.move_order(self, order: Str, day: Str) -> Reply { @correct(order, day, day, day) }

pub fn Employee.statement(self, quarter: Str) -> Reply {
  @api.get("/people/{@id}/statements/{quarter}")
}

const a_reason = `{"reason":"I did the work."}`

pub fn Employee.claim_order(self, id: Str = "SO-1") -> Reply {
  @api.post("/orders/{id}/claims", a_reason)
}

pub fn Employee.admit(self, person: Employee, order: Str = "SO-1") -> Reply {
  @api.post("/orders/{order}/admit", json.object().put("person", person.id).finish())
}

// The path of the dispute that a reply is about.
pub fn dispute_path(reply: Reply) -> Text { "/disputes/{reply.text_at("id")}" }

pub fn Employee.accept(self, dispute: Str, number: Int) -> Reply {
  @api.post("{dispute}/accept", json.object().put("proposal", number).finish())
}

pub fn shares_json(shares: [(Employee, Str)]) -> Text {
  "\{" + shares.map(((person, share)) => "\"{person.id}\":{share}").join(",") + "}"
}

fn proposal_json(shares: [(Employee, Str)]) -> Text {
  json.object().raw("shares", shares_json(shares)).put("reason", "That's fair.").finish()
}

pub fn Employee.counter(self, dispute: Str, shares: [(Employee, Str)]) -> Reply {
  @api.post("{dispute}/counter", proposal_json(shares))
}

pub fn Employee.preview(self, dispute: Str, shares: [(Employee, Str)]) -> Reply {
  @api.post("{dispute}/preview", json.object().raw("shares", shares_json(shares)).finish())
}

pub fn Employee.escalate(self, dispute: Str) -> Reply { @api.post("{dispute}/escalate", a_reason) }

pub fn judges(reply: Reply) -> List<Text> {
  List.filled_by(reply.int_at("judges.size"), at => reply.text_at("judges.{at}"))
}

pub fn Employee.rule(self, dispute: Str, shares: [(Employee, Str)]) -> Reply {
  @api.post("{dispute}/rule", proposal_json(shares))
}

pub fn Employee.appeal(self, dispute: Str, number: Int) -> Reply {
  @api.post("{dispute}/appeal", json.object().put("proposal", number).put("reason", "No.").finish())
}

pub fn Employee.review(self, dispute: Str, approve: Bool) -> Reply {
  @api.post(
    "{dispute}/review",
    json.object().put("approve", approve).put("reason", "Seen.").finish(),
  )
}

pub fn Employee.set_plan(self, quarter: Str, plan: Str) -> Reply {
  @api.put("/quarters/{quarter}/plan", plan)
}

pub fn Employee.close(self, quarter: Str) -> Reply { @api.post("/quarters/{quarter}/close", "") }

// Asks "/payouts" or "/payouts/preview" for a payout through this quarter.
pub fn Employee.post_payout(self, path: Str, through: Str) -> Reply {
  @api.post(path, json.object().put("through", through).finish())
}

pub fn Employee.pay(self, through: Str) -> Reply { @post_payout("/payouts", through) }

pub fn Employee.preview_payout(self, through: Str) -> Reply {
  @post_payout("/payouts/preview", through)
}

fn money(reply: Reply, path: Str) -> Text { reply.json_at(path).trim_suffix(".00") }

// Lists each sale on a person's statement, with its commission.
pub fn sales(person: Employee, quarter: Str) -> List<Text> {
  statement = person.statement(quarter)
  List.filled_by(statement.int_at("sales.size"), at => {
    "{statement.text_at("sales.{at}.order")} {money(statement, "sales.{at}.commission")}"
  })
}

// Describes a person's line in a payout, but for its entries.
pub fn balance(payout: Reply, person: Employee) -> Text {
  ["owed_before", "pay", "owes"]
    .map(field => "{field} {money(payout, "lines.{person.id}.{field}")}")
    .join(", ")
}

// Describes each entry of a person's line in a payout.
pub fn entries(payout: Reply, person: Employee) -> List<Text> {
  List.filled_by(payout.int_at("lines.{person.id}.quarters.size"), at => {
    entry = "lines.{person.id}.quarters.{at}"
    figures = ["earned", "earlier", "held", "amount"].map(
      field => "{field} {money(payout, "{entry}.{field}")}"
    )
    "{payout.text_at("{entry}.quarter")}: {figures.join(", ")}"
  })
}

// The paths of the disputes that one of a person's entries names.
pub fn named(payout: Reply, person: Employee, entry: Int = 0) -> List<Text> {
  path = "lines.{person.id}.quarters.{entry}.disputes"
  List.filled_by(payout.int_at("{path}.size"), at => "/disputes/{payout.text_at("{path}.{at}")}")
}
