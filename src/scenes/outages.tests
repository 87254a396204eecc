// An outage doesn't make a ruling take effect.
import json
import server/scenarios {
  close, day, kill, listen_at, power_loss, run_command, send_sigterm, start, wait,
}
import ./api { Employee, judges, refusal, restart, shares_json, with_server }
import ./company { Company, contested, found_company, usual_orders }

with scenarios

fn outage(time: Duration) {
  kill()
  wait(time)
  start([])
}

// Has Mia rule all of SO-1 to Ann after the deadlock, and returns the dispute's path.
fn Company.rule_for_ann(self) -> Text {
  path = @deadlock()
  expect @mia.rule(path, [(@ann, "60000")]).text_at("status") == "ruled"
  path
}

fn Company.is_all_credited_to(self, person: Employee) -> Bool {
  @credit() == shares_json([(person, "60000.00")])
}

test "days to appeal that ran out in an outage begin again, once" {
  with_server(() => {
    company = found_company(usual_orders)
    Company { vic, ann, bo, .. } = company
    path = company.rule_for_ann()
    outage(8 * day)
    back = bo.api.get(path)
    expect back.text_at("status") == "ruled" and company.is_all_credited_to(bo)
    expect back.is_time_near("deadline", 7 * day)

    wait(day)
    restart()
    expect bo.api.get(path).body == back.body

    if each(true, false) {
      wait(5 * day)
      expect judges(bo.appeal(path, 3)) == [vic.id]
    } else {
      wait(6 * day - 1m)
      expect company.is_all_credited_to(bo)
      wait(2m)
      expect bo.api.get(path).text_at("status") == "settled" and company.is_all_credited_to(ann)
    }
  })
}

test "an outage that ends before the deadline leaves it as it is" {
  with_server(() => {
    company = found_company(usual_orders)
    Company { ann, bo, .. } = company
    path = company.rule_for_ann()
    wait(day)
    outage(2 * day)
    expect bo.api.get(path).is_time_near("deadline", 4 * day)
    wait(4 * day - 1m)
    expect company.is_all_credited_to(bo)
    wait(2m)
    expect company.is_all_credited_to(ann)
  })
}

test "acceptances and used appeals stand, and the next ruling has days of its own" {
  with_server(() => {
    company = found_company(usual_orders)
    Company { vic, ann, bo, .. } = company
    path = company.rule_for_ann()
    _ = ann.accept(path, 3)
    outage(8 * day)
    expect refusal(ann.appeal(path, 3)) == "409 no_appeal_left"
    _ = bo.appeal(path, 3)

    wait(2 * day)
    expect vic.rule(path, [(ann, "60000")]).is_time_near("deadline", 7 * day)
    outage(8 * day)
    expect refusal(bo.appeal(path, 4)) == "409 no_appeal_left"
    expect ann.accept(path, 4).text_at("status") == "settled"
  })
}

test "whatever fails in the start after an outage, the appeal is heard" {
  set_time_limit(5m)
  with_server(() => {
    company = found_company(usual_orders)
    path = company.rule_for_ann()
    kill()
    wait(8 * day)
    simulate(() => start([]))
    restart()
    expect company.bo.appeal(path, 3).status() == 200
  })
}

test "a start that can't have its port begins nobody's days" {
  with_server(() => {
    company = found_company(usual_orders)
    path = company.rule_for_ann()
    kill()
    wait(8 * day)
    listen_at("squatter", scenarios.port)
    expect run_command("").stderr.contains("in use")
    close("squatter")
    wait(6 * day)
    start([])
    expect company.bo.api.get(path).is_time_near("deadline", 7 * day)
  })
}

type Length = Int where 0 <= it <= 4
type Spell = up | killed | stopped | powerless

// The rulings are a day apart, and the policy changes after their disputes have begun. Each spell
// is a minute more than whole days, so that none ends just at a deadline.
test "a ruling takes effect just when its deadline passes while the service is up" (
  spells: [(Spell, Length); 5],
) {
  set_time_limit(5m)
  with_server(() => {
    company = found_company([contested("SO-1", "60000"), contested("SO-2", "60000")])
    Company { admin, bo, .. } = company
    expect admin.set_policy([25, 25, 50], negotiation_days: 14, appeal_days: 3).status() == 204
    paths = ["SO-1", "SO-2"].map(order => company.deadlock(order))
    expect admin.set_policy([25, 25, 50], negotiation_days: 14, appeal_days: 1).status() == 204
    for path in paths {
      _ = company.mia.rule(path, [(company.ann, "60000")])
      wait(day)
    }

    var time_left: List<Duration?> = [day, 2 * day]  // It's none once the ruling has taken effect.
    for (spell, days) in spells {
      length = days * day + 1m
      match spell {
        :up => {}
        :killed => kill()
        :stopped => send_sigterm()
        :powerless => power_loss()
      }

      wait(length)
      if spell is not :up { start([]) }
      for at, path in paths {
        if time_left[at] is some(left) {
          time_left[at] = if left > length {
            left - length
          } else if spell is :up {
            none
          } else {
            3 * day
          }
        }

        dispute = bo.api.get(path)
        if time_left[at] is some(left) {
          expect dispute.text_at("status") == "ruled" and dispute.is_time_near("deadline", left)
        } else {
          expect dispute.text_at("status") == "settled"
        }
      }
    }
  })
}
