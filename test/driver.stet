// Helpers for the scripts, which start the built server and call it over real sockets.
import exec
import json { Json }
import settings
import web

pub type Money = Decimal(2)

data Login is Json { id: Text, token: Text }
pub data Employee { id: Text, api: web.Client }

pub fn start() -> exec.Child {
  program = settings.program("PROGRAM") else panic("PROGRAM isn't set")
  options = exec.Start {
    output: :pipe,
    settings: [
      exec.EnvVar { name: "ADMIN_NAME", value: "admin" },
      exec.EnvVar { name: "ADMIN_PASSWORD", value: "admin password" },
    ],
    overrides: exec.any_environment(),
  }

  :started(server) = exec.start(program, options) else panic("the server didn't start")
  if Exec.stream(server, :output)?.next() is none { panic("the server didn't start") }
  server
}

fn enter(path: Url, name: Str) -> Employee {
  url = settings.url("URL") else panic("URL isn't set")
  var api = web.Client { site: web.site(url) }
  login = api.post_json<Login>(
    path,
    json.object().put("name", name).put("password", "{name} password").finish(),
  )
  api.auth = web.bearer_from_secret(copy login.token, url)
  Employee { id: login.id, api }
}

// Ann and Bo are in sales, and Fay is in finance.
pub data Company { admin: Employee, ann: Employee, bo: Employee, fay: Employee }

// Starts a company that has this plan from that quarter on.
pub fn found_company(quarter: Str, plan: Str) -> Company {
  admin = enter("/login", "admin")
  (ann, bo, fay) = (enter("/join", "ann"), enter("/join", "bo"), enter("/join", "fay"))
  for (id, role) in [(ann.id, "sales"), (bo.id, "sales"), (fay.id, "finance")] {
    _ = admin.send("PUT", "/people/{id}", json.object().put("role", role).finish())
  }

  _ = fay.send("PUT", "/quarters/{quarter}/plan", plan)
  Company { admin, ann, bo, fay }
}

// Fails unless the reply is a 2xx.
pub fn Employee.send(self, method: Str, path: Url, body: Str) -> List<u8> {
  @api.request(path, web.Request { method, body: :bytes("application/json", body) }).body
}

pub fn Employee.assign_acme(self, owner: Employee, since: Str) {
  holding = json.object().object("holding", json.object().put("owner", owner.id))
  _ = @send("PUT", "/accounts/acme/history/{since}", holding.finish())
}

// Books an order with acme. The days are those of its lead, its proposal and its close.
pub fn Employee.book(self, id: Str, value: Int, days: [Str; 3]) {
  dates = json.object().put("lead", days[0]).put("proposal", days[1]).put("close", days[2])
  order =
    json.object().put("id", id).put("account", "acme").put("value", value).object("dates", dates)
  _ = @send("POST", "/orders", order.finish())
}

pub fn Employee.pay(self, through: Str) -> json.Doc {
  json.parse(@send("POST", "/payouts", json.object().put("through", through).finish()))
}
