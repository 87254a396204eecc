import tasks
import server/scenarios
import ./acme { Team, balance, entries, usual_team }
import ./company { Employee, enroll, hire, refusal, sign_up, with_server }

with scenarios

test "a payout pays a closed quarter once, as its preview showed" {
  with_server(() => {
    Team { bo, fay, .. } = usual_team()
    preview = fay.pay(path: "/payouts/preview")
    expect preview.status() == 200 and preview.json_at("total") == "6500.00"
    expect preview.text_at("through") == "2026-Q3"

    first = fay.pay()
    expect first.status() == 201 and first.int_at("number") == 1
    expect first.text_at("through") == "2026-Q3" and first.text_at("by") == fay.id
    expect first.text_at("at").starts_with("2027-03-01T09:")
    expect first.json_at("total") == "6500.00"
    entry = `{"quarter":"2026-Q3","earned":6500.00,"earlier":0.00,"held":0.00,"amount":6500.00,`
      + `"disputes":[]}`
    line = "\{\"quarters\":[{entry}],\"owed_before\":0.00,\"pay\":6500.00,\"owes\":0.00}"
    expect first.json_at("lines") == "\{\"{bo.id}\":{line}}"
    expect preview.json_at("lines") == first.json_at("lines")

    second = fay.pay()
    expect second.int_at("number") == 2
    expect second.json_at("total") == "0.00" and second.json_at("lines") == "\{}"
  })
}

test "only finance makes or previews a payout, for a closed quarter that's not before the last" {
  with_server(() => {
    Team { admin, mia, bo, fay, .. } = usual_team()
    _ = fay.pay()
    path = each("/payouts", "/payouts/preview")
    expect refusal(fay.pay("2026-Q4", path)) == "409 quarter_open"
    expect refusal(fay.pay("2026-Q2", path)) == "409 out_of_order"
    expect fay.pay("soon", path).status() == 400
    for other in [admin, mia, bo, sign_up("eve")] {
      for through in ["2026-Q3", "2026-Q4", "soon"] {
        expect other.pay(through, path).status() == 403
      }
    }
  })
}

test "the first payout covers every quarter up to its own, and no later one" {
  with_server(() => {
    Team { bo, fay, .. } = usual_team()
    _ = fay.close("2026-Q4")
    expect fay.pay("2025-Q4").json_at("lines") == "\{}"  // There was no plan yet.
    expect fay.pay(path: "/payouts/preview").json_at("total") == "6500.00"
    expect entries(fay.pay("2026-Q4"), bo) == [
      "2026-Q3: earned 6500, earlier 0, held 0, amount 6500",
      "2026-Q4: earned 1000, earlier 0, held 0, amount 1000",
    ]
  })
}

test "a repeated payout gets its first reply, but only while its maker is in finance" {
  with_server(() => {
    Team { admin, fay, .. } = usual_team()
    retrying = Employee { ..fay, api: fay.api.with_header("idempotency-key", "k") }
    first = retrying.pay()
    expect retrying.pay().body == first.body
    _ = enroll(admin, fay, each("sales", "former"))
    expect refusal(retrying.pay()) == "403 not_allowed"
  })
}

test "two payouts at once pay nobody twice" {
  with_server(() => {
    Team { admin, bo, fay, .. } = usual_team()
    payers = [fay, hire(admin, "flo", "finance")]
    replies = simulate(only: [], () => tasks.map_index(2, at => payers[at].pay()))
    in_order = replies.sorted_by(reply => reply.int_at("number"))
    expect in_order.map(reply => reply.int_at("number")) == [1, 2]
    expect balance(in_order[0], bo) == "owed_before 0, pay 6500, owes 0"
    expect in_order[1].json_at("lines") == "\{}"
  })
}
