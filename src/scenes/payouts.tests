import tasks
import server/scenarios { Reply }
import ./api {
  Employee, balance, enroll, entries, hire, named, refusal, restart, sign_up, with_server,
}
import ./company { Company, found_company, usual_orders }

with scenarios

test "a payout pays a closed quarter once, as its preview showed" {
  with_server(() => {
    Company { bo, fay, .. } = found_company(usual_orders).with_closed("2026-Q3")
    preview = fay.preview_payout("2026-Q3")
    expect preview.status() == 200 and preview.json_at("total") == "6500.00"
    expect preview.text_at("through") == "2026-Q3"
    expect fay.api.get("/payouts").json_at("items") == "[]"

    first = fay.pay("2026-Q3")
    expect first.status() == 201 and first.int_at("number") == 1
    expect first.text_at("through") == "2026-Q3" and first.text_at("by") == fay.id
    expect first.text_at("at").starts_with("2027-03-01T09:")
    expect first.json_at("total") == "6500.00"
    entry = `{"quarter":"2026-Q3","earned":6500.00,"earlier":0.00,"held":0.00,"amount":6500.00,`
      + `"disputes":[]}`
    line = "\{\"quarters\":[{entry}],\"owed_before\":0.00,\"pay\":6500.00,\"owes\":0.00}"
    expect first.json_at("lines") == "\{\"{bo.id}\":{line}}"
    expect preview.json_at("lines") == first.json_at("lines")

    second = fay.pay("2026-Q3")
    expect second.int_at("number") == 2
    expect second.json_at("total") == "0.00" and second.json_at("lines") == "\{}"
  })
}

test "only finance makes or previews a payout, for a closed quarter that's not before the last" {
  with_server(() => {
    Company { admin, mia, bo, fay, .. } = found_company(usual_orders).with_closed("2026-Q3")
    _ = fay.pay("2026-Q3")
    path = each("/payouts", "/payouts/preview")
    expect refusal(fay.post_payout(path, "2026-Q4")) == "409 quarter_open"
    expect refusal(fay.post_payout(path, "2026-Q2")) == "409 out_of_order"
    expect fay.post_payout(path, "soon").status() == 400
    for other in [admin, mia, bo, sign_up("eve")] {
      for through in ["2026-Q3", "2026-Q4", "soon"] {
        expect other.post_payout(path, through).status() == 403
      }
    }
  })
}

test "the first payout covers every quarter up to its own, and no later one" {
  with_server(() => {
    Company { bo, fay, .. } = found_company(usual_orders).with_closed("2026-Q3")
    _ = fay.close("2026-Q4")
    expect fay.pay("2025-Q4").json_at("lines") == "\{}"  // There was no plan yet.
    expect fay.preview_payout("2026-Q3").json_at("total") == "6500.00"
    expect entries(fay.pay("2026-Q4"), bo) == [
      "2026-Q3: earned 6500, earlier 0, held 0, amount 6500",
      "2026-Q4: earned 1000, earlier 0, held 0, amount 1000",
    ]
  })
}

test "a repeated payout gets its first reply, but only while its maker is in finance" {
  with_server(() => {
    Company { admin, fay, .. } = found_company(usual_orders).with_closed("2026-Q3")
    retrying = Employee { ..fay, api: fay.api.with_header("idempotency-key", "k") }
    first = retrying.pay("2026-Q3")
    expect retrying.pay("2026-Q3").body == first.body
    _ = enroll(admin, fay, each("sales", "former"))
    expect refusal(retrying.pay("2026-Q3")) == "403 not_allowed"
  })
}

test "two payouts at once pay nobody twice" {
  with_server(() => {
    Company { admin, bo, fay, .. } = found_company(usual_orders).with_closed("2026-Q3")
    payers = [fay, hire(admin, "flo", "finance")]
    replies = simulate(only: [], () => tasks.map_index(2, at => payers[at].pay("2026-Q3")))
    in_order = replies.sorted_by(reply => reply.int_at("number"))
    expect in_order.map(reply => reply.int_at("number")) == [1, 2]
    expect balance(in_order[0], bo) == "owed_before 0, pay 6500, owes 0"
    expect in_order[1].json_at("lines") == "\{}"
  })
}

// Bo is paid for SO-1 and then loses half of it, and leaves in debt. Returns the five payouts.
fn overpay_bo(company: Company) -> List<Reply> {
  Company { admin, bo, fay, .. } = company
  first = fay.pay("2026-Q3")
  path = company.open_dispute()
  company.agree(path)
  second = fay.pay("2026-Q3")
  company.review(path, true)
  third = fay.pay("2026-Q3")
  _ = enroll(admin, bo, "former")
  _ = fay.close("2026-Q4")
  [first, second, third, fay.pay("2026-Q4"), fay.pay("2026-Q4")]
}

test "what was overpaid is recovered from later pay, even after leaving, and no payout changes" {
  with_server(() => {
    company = found_company(usual_orders).with_closed("2026-Q3")
    Company { admin, ann, bo, fay, .. } = company
    payouts = overpay_bo(company)
    [_, second, third, fourth, fifth] = payouts else panic("there are five")
    expect second.json_at("lines") == "\{}"

    expect third.json_at("total") == "1500.00"
    expect balance(third, ann) == "owed_before 0, pay 1500, owes 0"
    expect entries(third, bo) == ["2026-Q3: earned 3500, earlier 6500, held 0, amount -3000"]
    expect balance(third, bo) == "owed_before 0, pay 0, owes 3000"
    path = "/disputes/{fay.api.get("/disputes").text_at("items.0.id")}"
    expect named(third, ann) == [path] and named(third, bo) == [path]

    expect not fourth.contains(ann.id)
    expect entries(fourth, bo) == ["2026-Q4: earned 1000, earlier 0, held 0, amount 1000"]
    expect balance(fourth, bo) == "owed_before 3000, pay 0, owes 2000"
    expect entries(fifth, bo).is_empty()
    expect balance(fifth, bo) == "owed_before 2000, pay 0, owes 2000"

    restart()
    for at, payout in payouts {
      for reader in [fay, admin] {
        expect reader.api.get("/payouts/{at + 1}").body == payout.body
      }
    }
  })
}

// Reads a list two items at a time, and returns their numbers.
fn numbers_in(reader: Employee, path: Str) -> List<Int> {
  var numbers = List<Int>(), from = ""
  loop {
    page = reader.api.get("{path}?limit=2&from={from}")
    for at in 0..page.int_at("items.size") { numbers.push(page.int_at("items.{at}.number")) }
    if page.json_at("next") == "null" { return numbers }
    from = page.text_at("next")
  }
}

test "finance and the admin read payouts, and a person reads their own lines, newest first" {
  with_server(() => {
    company = found_company(usual_orders).with_closed("2026-Q3")
    Company { admin, ann, bo, dee, fay, .. } = company
    fifth = overpay_bo(company)[4]
    for reader in [fay, admin] {
      expect numbers_in(reader, "/payouts") == [5, 4, 3, 2, 1]
      expect reader.api.get("/payouts").json_at("items.0") == "{fifth.body.cut_text(`,"lines"`).0}}"
      for path in ["/payouts/6", "/payouts/0", "/payouts/last", "/people/nobody/payouts"] {
        expect reader.api.get(path).status() == 404
      }
    }

    path = "/people/{bo.id}/payouts"
    for reader in [bo, fay, admin] {
      expect numbers_in(reader, path) == [5, 4, 3, 1]
      expect reader.api.get(path).body == bo.api.get(path).body
    }

    line = fifth.json_at("lines.{bo.id}").trim_prefix("\{")
    expect bo.api.get(path).json_at("items.0")
      == "\{\"number\":5,\"at\":{fifth.json_at("at")},{line}"
    expect numbers_in(ann, "/people/{ann.id}/payouts") == [3]
    expect numbers_in(dee, "/people/{dee.id}/payouts").is_empty()
  })
}

test "anyone else gets 403, even a manager, and whether or not the payout or the person exists" {
  with_server(() => {
    company = found_company(usual_orders).with_closed("2026-Q3")
    Company { admin, mia, ann, bo, fay, .. } = company
    _ = overpay_bo(company)
    _ = enroll(admin, fay, "former")
    for reader in [mia, ann, bo, fay, sign_up("eve")] {
      for path in [
        "/payouts", "/payouts/1", "/payouts/6", "/payouts/last", "/people/nobody/payouts",
      ] {
        expect reader.api.get(path).status() == 403
      }

      expect reader.api.get("/people/{bo.id}/payouts").status()
        == if reader.id == bo.id { 200 } else { 403 }
    }
  })
}
