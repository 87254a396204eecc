// A start with a new ADMIN_NAME replaces the admin.
import server/members
import server/saved_state
import server/scenarios { Reply, anonymous, power_loss, start }
import /src/main as service
import /src/state { admin_role, database }
import ./api { Employee, enroll, hire, log_in, refusal, with_server }
import ./company { Company, found_company, usual_orders }

with scenarios

fn start_as(name: Str) {
  start(["ADMIN_NAME={name}", "ADMIN_PASSWORD={name} password"])
}

fn try_login(name: Str) -> Reply {
  anonymous().post("/login", "name={name}&password={name}+password", :form)
}

test "a new admin shuts out the old one, whose name doesn't bring them back" {
  with_server(() => {
    Company { admin, ann, bo, .. } = found_company(usual_orders)
    start_as("ada")
    ada = log_in("ada")
    for name in ["ada", "admin", "bo"] {
      start_as(name)
      expect enroll(admin, ann, "finance").status() == 401
      expect refusal(try_login("admin")) == "403 shut_out"
      expect refusal(enroll(ada, admin, "sales")) == "409 is_admin"
      _ = hire(ada, "hired-by-{name}", "sales")
      expect ann.api.get("/people").status() == 200
      expect refusal(enroll(log_in("bo"), ann, "finance")) == "403 not_allowed"
      expect bo.api.get("/people").contains(`"name":"bo","role":"sales"`)
    }
  })
}

test "a new name whose password is refused leaves the old admin in place" {
  with_server(() => {
    admin = log_in("admin")
    start(["ADMIN_NAME=ada", "ADMIN_PASSWORD={each("", "x")}"])
    expect admin.api.get("/people").status() == 200
  })
}

test "whatever fails in a start with a new name, there's just one admin" {
  set_time_limit(5m)
  with_server(() => {
    simulate(() => start_as("ada"))
    start(["ADMIN_NAME="])
    expect ["admin", "ada"].count(name => try_login(name).status() == 200) == 1
  })
}

// Ann is an employee, so her name is taken. `nobody` is a start with no name.
type Name = admin | ada | eve | ann | nobody

// Expects just these people to be able to keep the books, by a token from before or by a new one.
fn expect_admins(admins: [Text], known: Map<Text, Employee>, ann: Employee) {
  for name, person in known {
    is_admin = admins.has(name)
    expect enroll(person, ann, "sales").status() == if is_admin { 200 } else { 401 }
    expect try_login(name).status() == if is_admin { 200 } else { 403 }
  }

  expect refusal(enroll(ann, ann, "finance")) == "403 not_allowed"
}

// Adds a second admin, as saved data may have, and then runs the service.
fn main() -> u8 {
  with saved_state.Store = database.open() {
    members.add_admin_from_env("SAVED_NAME", "SAVED_PASSWORD", database, admin_role)
    database.close()
  }

  service.main()
}

test "after any starts, the admins are those since the last new name" (
  has_saved_admin: Bool,
  starts: [(Name, Bool); 4],
) {
  scenarios.run(main, settings: ["ADMIN_NAME=admin", "ADMIN_PASSWORD=admin password"], () => {
    var admins: List<Text> = ["admin"]
    var known = Map.of_pairs<Text, Employee>([("admin", log_in("admin"))])
    ann = hire(log_in("admin"), "ann", "sales")
    if has_saved_admin {
      start(["SAVED_NAME=max", "SAVED_PASSWORD=max password"])
      admins.push("max")
      known["max"] = log_in("max")
    }

    for (choice, loses_power) in starts {
      name = if choice is :nobody { "" } else { choice.name }
      is_new = choice is not :nobody | :ann and not known.has(name)
      password = if is_new { "{name} password" } else { "another password" }
      if loses_power { power_loss() }
      start(["ADMIN_NAME={name}", "ADMIN_PASSWORD={password}"])
      if is_new {
        admins = [name]
        known[name] = log_in(name)
      }

      expect_admins(admins, known, ann)
    }
  })
}
