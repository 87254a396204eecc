// Helpers for the scripts, which start the built server and call it over real sockets.
import exec
import json { Json }
import settings
import web

pub type Money = Decimal(2)

data Login is Json { id: Text, token: Text }
pub data Employee { id: Text, api: web.Client }

pub fn start() -> exec.Child {
  program = settings.program("PROGRAM") else panic("PROGRAM isn't set")
  options = exec.Start {
    output: :pipe,
    settings: [
      exec.EnvVar { name: "ADMIN_NAME", value: "admin" },
      exec.EnvVar { name: "ADMIN_PASSWORD", value: "admin password" },
    ],
    overrides: exec.any_environment(),
  }

  :started(server) = exec.start(program, options) else panic("the server didn't start")
  if Exec.stream(server, :output)?.next() is none { panic("the server didn't start") }
  server
}

pub fn enter(path: Url, name: Str) -> Employee {
  url = settings.url("URL") else panic("URL isn't set")
  var api = web.Client { site: web.site(url) }
  login = api.post_json<Login>(
    path,
    json.object().put("name", name).put("password", "{name} password").finish(),
  )
  api.auth = web.bearer_from_secret(copy login.token, url)
  Employee { id: login.id, api }
}

// Fails unless the reply is a 2xx.
pub fn Employee.send(self, method: Str, path: Url, body: Str) -> List<u8> {
  @api.request(path, web.Request { method, body: :bytes("application/json", body) }).body
}

pub fn Employee.pay(self, through: Str) -> json.Doc {
  json.parse(@send("POST", "/payouts", json.object().put("through", through).finish()))
}
