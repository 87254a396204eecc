import server/scenarios { anonymous }
import ./api { enroll, hire, log_in, refusal, restart, sign_up, with_server }
import ./company { found_company, usual_orders }

with scenarios

test "someone who signs up sees nothing until the admin enrolls them" {
  with_server(() => {
    (admin, ann) = (log_in("admin"), sign_up("ann"))
    expect anonymous().get("/people").status() == 401
    expect refusal(ann.api.get("/people")) == "403 not_enrolled"
    expect refusal(enroll(ann, ann, "finance")) == "403 not_enrolled"

    expect enroll(admin, ann, "sales").status() == 200
    restart()
    expect ann.api.get("/people").text_at("items.0.name") == "ann"
    expect refusal(enroll(ann, ann, "finance")) == "403 not_allowed"

    expect enroll(admin, ann, "former").status() == 200
    expect refusal(ann.api.get("/people")) == "403 not_allowed"
  })
}

test "the org chart has no loops, no strangers and no admin" {
  with_server(() => {
    admin = log_in("admin")
    vic = hire(admin, "vic", "sales")
    ann = hire(admin, "ann", "sales", hire(admin, "mia", "sales", vic))
    expect refusal(enroll(admin, vic, "sales", ann)) == "409 manager_loop"
    expect refusal(enroll(admin, vic, "sales", vic)) == "409 manager_loop"
    expect refusal(enroll(admin, vic, "sales", sign_up("eve"))) == "400 no_such_person"
    expect refusal(enroll(admin, admin, "sales")) == "409 is_admin"
  })
}

test "only someone who has left keeps a manager who isn't named, and they can be given another" {
  with_server(() => {
    admin = log_in("admin")
    (vic, mia) = (hire(admin, "vic", "sales"), hire(admin, "mia", "sales"))
    ann = hire(admin, "ann", "sales", mia)
    expect enroll(admin, ann, "former", vic).text_at("manager") == vic.id
    expect enroll(admin, ann, "former").text_at("manager") == vic.id
    expect not enroll(admin, ann, "sales").contains(vic.id)
  })
}

test "a new password ends the sessions that the old one began" {
  with_server(() => {
    ann = hire(log_in("admin"), "ann", "sales")
    change = `{"old_password":"ann password","new_password":"a better password"}`
    expect ann.api.post("/password", change.replace("ann", "bo")).status() == 403
    renewed = ann.api.with_login(ann.api.post("/password", change))
    expect ann.api.get("/people").status() == 401 and renewed.get("/people").status() == 200
  })
}

test "logging out ends just that token, and the health check needs none" {
  with_server(() => {
    (first, second) = (found_company(usual_orders).ann, log_in("ann"))
    expect first.api.post("/logout", "").status() == 204
    expect first.api.get("/people").status() == 401 and second.api.get("/people").status() == 200
    expect anonymous().get("/healthz").status() == 200
  })
}
