// A start with a new ADMIN_NAME replaces the admin.
import server/scenarios { Reply, anonymous, start }
import ./acme { Team, open_team }
import ./company { Employee, enroll, hire, log_in, refusal, with_server }

with scenarios

fn start_as(name: Str) {
  start(["ADMIN_NAME={name}", "ADMIN_PASSWORD={name} password"])
}

fn try_login(name: Str) -> Reply {
  anonymous().post("/login", "name={name}&password={name}+password", :form)
}

test "a new admin shuts out the old one, whose name doesn't bring them back" {
  with_server(() => {
    Team { admin, ann, bo, .. } = open_team()
    start_as("ada")
    ada = log_in("ada")
    for name in ["ada", "admin", "bo"] {
      start_as(name)
      expect enroll(admin, ann, "finance").status() == 401
      expect refusal(try_login("admin")) == "403 shut_out"
      expect refusal(enroll(ada, admin, "sales")) == "409 is_admin"
      _ = hire(ada, "hired-by-{name}", "sales")
      expect ann.api.get("/people").status() == 200
      expect refusal(enroll(log_in("bo"), ann, "finance")) == "403 not_allowed"
      expect bo.api.get("/people").contains(`"name":"bo","role":"sales"`)
    }
  })
}
