// Takes the built server through one dispute at the largest sizes, with real sockets and files: the
// largest order, a plan and reasons that fill a request, every counter, and a very busy quarter.
// Then it pays that quarter, and corrects an order in it.
import exec
import json
import tasks
import ./driver { Company, Employee, Money, found_company, start }

const later_sales = 20_000
const tiers = 1_900  // about as many as fit in a request

fn commission(person: Employee) -> Money {
  json.parse(person.api.get("/people/{person.id}/statements/2024-Q1").body)
    .at("commission").decode<Money>()
}

fn main() {
  var server = start()
  plan = List
    .filled_by(tiers, at => "\{\"from\":{at * 5_000_000},\"rate\":0.{at.zero_pad(4)}}")
    .join(",")
  Company { admin, ann, bo, fay } = found_company("2024-Q1", "\{\"tiers\":[{plan}]}")
  admin.assign_acme(ann, "2024-01-01")
  admin.book("big", 10_000_000_000, ["2024-01-02"; 3])
  _ = tasks.map_index(20, task => {
    for at in 0..later_sales / 20 { admin.book("{task}-{at}", 1_000, ["2024-02-01"; 3]) }
  })

  _ = admin.send("POST", "/orders/big/admit", json.object().put("person", bo.id).finish())
  reason = "𝄞".repeat(2_000)
  claim_reply = bo.send("POST", "/orders/big/claims", json.object().put("reason", reason).finish())
  id = json.parse(claim_reply).at("id").text()
  counter = json
    .object()
    .object("shares", json.object().put(bo.id, 10_000_000_000))
    .put("reason", reason)
    .finish()
  for _ in 0..25 {
    _ = ann.send("POST", "/disputes/{id}/counter", counter)
    _ = bo.send("POST", "/disputes/{id}/counter", counter)
  }

  dispute = json.parse(ann.api.get("/disputes/{id}").body)
  effect = dispute.at("effects").at(ann.id)
  if effect.at("later_sales").items().count() != later_sales { panic("a later sale is missing") }
  promised = commission(ann) + effect.at("total").decode<Money>()
  _ = ann.send("POST", "/disputes/{id}/accept", `{"proposal":51}`)

  // The settlement is really on the disk.
  _ = exec.stop(server, :kill, 0s)
  server = start()
  if commission(ann) != promised { panic("Ann's commission isn't what the proposal showed") }
  kept = json.parse(ann.api.get("/disputes/{id}").body)
  if kept.at("effects").json() != dispute.at("effects").json() { panic("the effects weren't kept") }

  _ = fay.send("POST", "/quarters/2024-Q1/close", "")
  payout = fay.pay("2024-Q1")
  if payout.at("lines").at(ann.id).at("pay").decode<Money>() != promised {
    panic("Ann wasn't paid her commission")
  }

  // Ann's sales are all of one size, so their order makes no difference to her commission.
  dates = `{"lead":"2024-01-15","proposal":"2024-01-15","close":"2024-01-15"}`
  _ = admin.send("PUT", "/orders/9-9/dates", dates)
  statement = json.parse(ann.api.get("/people/{ann.id}/statements/2024-Q1").body)
  if statement.at("sales").item(0).at("order").text() != "9-9" { panic("the sale didn't move") }
  if commission(ann) != promised { panic("a closed quarter's commission changed") }

  if exec.stop(server, :term, 10s) is not :exited(0) { panic("the server didn't stop cleanly") }
}
