// These find each route by themselves, including any that's added later.
import server/access_test { Customer }
import server/request_search
import server/scenarios
import ./api { assign, book, dispute_path, hire, log_in, sign_up, with_server }

// The second tier is low, so that these orders reach it.
const plan = `{"tiers":[{"from":0,"rate":0.05},{"from":1000,"rate":0.10}]}`

// The server holds one company, so a "customer" here is a team in it.
fn set_up_team(name: Str) -> Customer {
  admin = log_in("admin")
  (fay, art) = (hire(admin, "{name}-fay", "finance"), hire(admin, "{name}-art", "arbiter"))
  mia = hire(admin, "{name}-mia", "sales")
  (ann, bo) = (hire(admin, "{name}-ann", "sales", mia), hire(admin, "{name}-bo", "sales", mia))
  gus = hire(admin, "{name}-gus", "former")
  _ = gus.api.post(
    "/password",
    "\{\"old_password\":\"{name}-gus password\",\"new_password\":\"a better password\"}",
  )
  (stranger, leaver) = (sign_up("{name}-eve"), hire(admin, "{name}-lee", "former"))

  // The teams share the calendar, so each closes a quarter of its own.
  (quarter, day) = if name == access_test.names[0] {
    ("2026-Q3", "2026-09-30")
  } else {
    ("2026-Q4", "2026-12-31")
  }

  _ = admin.set_policy([10, 20, 70], negotiation_days: 9, appeal_days: 2)
  _ = fay.set_plan(quarter, plan)
  _ = assign(admin, "/territories/{name}", "2026-01-01", "owner", ann.id)
  _ = assign(admin, "/accounts/{name}", "2026-01-01", "territory", name)
  _ = assign(admin, "/accounts/{name}-sub", "2026-01-01", "owner", bo.id)
  _ = assign(admin, "/accounts/{name}-sub", "2026-06-01", "acquired_by", name)
  for order in 0..6 { _ = book(admin, "{name}-{order}", name, "1000", day) }
  for order in 0..6 { _ = admin.admit(bo, "{name}-{order}") }
  expect admin.correct("{name}-0", "2026-02-01", "2026-03-01", day).status() == 200
  _ = fay.close(quarter)

  // Each step leaves a dispute behind, so that the search starts with one in every status.
  paths = List.filled_by(6, at => dispute_path(bo.claim_order("{name}-{at}")))
  for path in paths { _ = bo.counter(path, [(bo, "1000")]) }
  for path in paths[1..] { _ = ann.escalate(path) }
  for path in paths[2..] { _ = mia.rule(path, [(ann, "1000")]) }
  for path in paths[3..] {
    _ = bo.appeal(path, 3)
    _ = art.rule(path, [(ann, "500"), (bo, "500")])
    _ = ann.accept(path, 4)
  }

  expect fay.review(paths[4], true).text_at("status") == "settled"
  expect fay.review(paths[5], false).text_at("status") == "rejected"

  for path in ["/payouts/preview", "/payouts"] { _ = fay.post_payout(path, quarter) }

  open = paths[0]
  _ = bo.preview(open, [(bo, "1000")])
  _ = bo.preview(open, [(ann, "400"), (bo, "600")])
  for read in ["{open}/proposals/1", "/accounts/{name}/holder/{day}"] { _ = bo.api.get(read) }
  _ = ann.statement(quarter)
  _ = ann.api.get("/people/{ann.id}/payouts")
  _ = fay.api.get("/payouts/1")

  Customer {
    people: [admin.api, fay.api, art.api, mia.api, ann.api, bo.api],
    refused: [
      (stranger.api, "/* except /join /login /logout /password /healthz"),
      (
        leaver.api,
        "/* except /join /login /logout /password /healthz /disputes /people/:id/statements/:quarter"
          + " /people/:id/payouts",
      ),
      (ann.api, "PUT /*"),
      (ann.api, "POST /orders"),
      (ann.api, "POST /orders/:id/admit"),
      (ann.api, "POST /quarters/*"),
      (ann.api, "/payouts/*"),
      (admin.api, "POST /payouts/*"),
      (ann.api, "POST /disputes/:id/review"),
      (ann.api, "POST /disputes/:id/rule"),
    ],
  }
}

test "each route refuses those who may not use it" with scenarios {
  set_time_limit(5m)
  access_test.run(with_server, set_up_team, [:shared("/*")])
}

test "no sequence of requests breaks a rule" (seed: request_search.Seed) with scenarios {
  set_time_limit(5m)
  request_search.run(with_server, seed, set_up_team)
}
