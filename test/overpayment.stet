// Pays for a quarter of 20,000 small orders, and then settles a dispute that leaves Bo overpaid. A
// request fails if it takes over 10 seconds, which is the client's default timeout.
import exec
import json
import tasks
import ./driver { Company, Money, found_company, start }

const small_orders = 20_000

fn main() {
  var server = start()
  plan = `{"tiers":[{"from":0,"rate":0.05},{"from":50000,"rate":0.10}]}`
  Company { admin, ann, bo, fay } = found_company("2026-Q1", plan)
  admin.assign_acme(ann, "2026-01-01")
  admin.assign_acme(bo, "2026-07-15")
  admin.book("SO-1", 60_000, ["2026-05-01", "2026-07-01", "2026-08-01"])
  admin.book("SO-3", 20_000, ["2026-11-01"; 3])
  _ = tasks.map_index(20, task => {
    for at in 0..small_orders / 20 { admin.book("{task}-{at}", 2, ["2026-09-01"; 3]) }
  })

  _ = fay.send("POST", "/quarters/2026-Q3/close", "")
  first = fay.pay("2026-Q3")
  if first.at("lines").at(bo.id).at("pay").decode<Money>() != 7_500 { panic("Bo's pay is wrong") }

  opened = ann.send("POST", "/orders/SO-1/claims", `{"reason":"Mine."}`)
  id = json.parse(opened).at("id").text()
  _ = ann.send("POST", "/disputes/{id}/accept", `{"proposal":1}`)
  _ = bo.send("POST", "/disputes/{id}/accept", `{"proposal":1}`)
  _ = fay.send("POST", "/disputes/{id}/review", `{"approve":true,"reason":"Seen."}`)

  dispute = json.parse(bo.api.get("/disputes/{id}").body)
  if dispute.at("status").text() != "settled" { panic("the approval didn't settle it") }
  effect = dispute.at("effects").at(bo.id)
  if effect.at("total").decode<Money>() != -3_000 { panic("Bo's effect is wrong") }
  if effect.at("later_sales").items().count() != 10_000 { panic("Bo's later sales are wrong") }

  second = fay.pay("2026-Q3")
  if second.at("lines").at(bo.id).at("owes").decode<Money>() != 3_000 {
    panic("Bo's debt is wrong")
  }

  if exec.stop(server, :term, 10s) is not :exited(0) { panic("the server didn't stop cleanly") }
}
