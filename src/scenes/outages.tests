// An outage doesn't make a ruling take effect.
import server/scenarios { day, kill, start, wait }
import ./acme { Team, open_team, restart }
import ./company { Employee, judges, refusal, shares_json, with_server }

with scenarios

fn outage(time: Duration) {
  kill()
  wait(time)
  start([])
}

// Has Mia rule all of SO-1 to Ann after the deadlock, and returns the dispute's path.
fn Team.rule_for_ann(self) -> Text {
  path = @deadlock()
  expect @mia.rule(path, [(@ann, "60000")]).text_at("status") == "ruled"
  path
}

fn Team.is_all_credited_to(self, person: Employee) -> Bool {
  @admin.api.get("/orders/SO-1").json_at("shares") == shares_json([(person, "60000.00")])
}

test "days to appeal that ran out in an outage begin again, once" {
  with_server(() => {
    team = open_team()
    Team { ann, bo, .. } = team
    (vic, path) = (team.hire_vic(), team.rule_for_ann())
    outage(8 * day)
    back = bo.api.get(path)
    expect back.text_at("status") == "ruled" and team.is_all_credited_to(bo)
    expect back.is_time_near("deadline", 7 * day)

    wait(day)
    restart()
    expect bo.api.get(path).body == back.body

    if each(true, false) {
      wait(5 * day)
      expect judges(bo.appeal(path, 3)) == [vic.id]
    } else {
      wait(6 * day - 1m)
      expect team.is_all_credited_to(bo)
      wait(2m)
      expect bo.api.get(path).text_at("status") == "settled" and team.is_all_credited_to(ann)
    }
  })
}

test "an outage that ends before the deadline leaves it as it is" {
  with_server(() => {
    team = open_team()
    Team { ann, bo, .. } = team
    path = team.rule_for_ann()
    wait(day)
    outage(2 * day)
    expect bo.api.get(path).is_time_near("deadline", 4 * day)
    wait(4 * day - 1m)
    expect team.is_all_credited_to(bo)
    wait(2m)
    expect team.is_all_credited_to(ann)
  })
}

test "acceptances and used appeals stand, and the next ruling has days of its own" {
  with_server(() => {
    team = open_team()
    Team { ann, bo, .. } = team
    (vic, path) = (team.hire_vic(), team.rule_for_ann())
    _ = ann.accept(path, 3)
    outage(8 * day)
    expect refusal(ann.appeal(path, 3)) == "409 no_appeal_left"
    _ = bo.appeal(path, 3)

    wait(2 * day)
    expect vic.rule(path, [(ann, "60000")]).is_time_near("deadline", 7 * day)
    outage(8 * day)
    expect refusal(bo.appeal(path, 4)) == "409 no_appeal_left"
    expect ann.accept(path, 4).text_at("status") == "settled"
  })
}
