// Pays for a quarter of 20,000 small orders, and corrects it. A request fails if it takes over
// 10 seconds, which is the client's default timeout.
import exec
import json
import tasks
import ./driver { Employee, Money, enter, start }

const small_orders = 20_000

fn book(admin: Employee, id: Str, value: Int, lead: Str, proposal: Str, close: Str) {
  dates = json.object().put("lead", lead).put("proposal", proposal).put("close", close)
  order =
    json.object().put("id", id).put("account", "acme").put("value", value).object("dates", dates)
  _ = admin.send("POST", "/orders", order.finish())
}

fn main() {
  var server = start()
  admin = enter("/login", "admin")
  (ann, bo, fay) = (enter("/join", "ann"), enter("/join", "bo"), enter("/join", "fay"))
  for (id, role) in [(ann.id, "sales"), (bo.id, "sales"), (fay.id, "finance")] {
    _ = admin.send("PUT", "/people/{id}", json.object().put("role", role).finish())
  }

  plan = `{"tiers":[{"from":0,"rate":0.05},{"from":50000,"rate":0.10}]}`
  _ = fay.send("PUT", "/quarters/2026-Q1/plan", plan)
  for (id, since) in [(ann.id, "2026-01-01"), (bo.id, "2026-07-15")] {
    holding = json.object().object("holding", json.object().put("owner", id))
    _ = admin.send("PUT", "/accounts/acme/history/{since}", holding.finish())
  }

  book(admin, "SO-1", 60_000, "2026-05-01", "2026-07-01", "2026-08-01")
  book(admin, "SO-3", 20_000, "2026-11-01", "2026-11-01", "2026-11-01")
  _ = tasks.map_index(20, task => {
    day = "2026-09-01"
    for at in 0..small_orders / 20 { book(admin, "{task}-{at}", 2, day, day, day) }
  })

  _ = fay.send("POST", "/quarters/2026-Q3/close", "")
  first = fay.pay("2026-Q3")
  if first.at("lines").at(bo.id).at("pay").decode<Money>() != 7_500 { panic("Bo's pay is wrong") }

  opened = ann.send("POST", "/orders/SO-1/claims", `{"reason":"Mine."}`)
  id = json.parse(opened).at("id").text()
  _ = ann.send("POST", "/disputes/{id}/accept", `{"proposal":1}`)
  _ = bo.send("POST", "/disputes/{id}/accept", `{"proposal":1}`)
  _ = fay.send("POST", "/disputes/{id}/review", `{"approve":true,"reason":"Seen."}`)

  dispute = json.parse(bo.api.get("/disputes/{id}").body)
  if dispute.at("status").text() != "settled" { panic("the approval didn't settle it") }
  effect = dispute.at("effects").at(bo.id)
  if effect.at("total").decode<Money>() != -3_000 { panic("Bo's effect is wrong") }
  if effect.at("later_sales").items().count() != 10_000 { panic("Bo's later sales are wrong") }

  second = fay.pay("2026-Q3")
  if second.at("lines").at(bo.id).at("owes").decode<Money>() != 3_000 {
    panic("Bo's debt is wrong")
  }

  if exec.stop(server, :term, 10s) is not :exited(0) { panic("the server didn't stop cleanly") }
}
