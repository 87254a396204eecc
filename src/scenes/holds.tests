import tasks
import server/scenarios
import ./api { balance, dispute_path, entries, named, with_server }
import ./company { Company, contested, found_company, usual_orders }

with scenarios

test "what a dispute puts at risk is held, and paid out once it has ended" {
  with_server(() => {
    company = found_company(usual_orders).with_closed("2026-Q3")
    Company { ann, bo, fay, .. } = company
    path = company.open_dispute()
    first = fay.pay("2026-Q3")
    expect entries(first, bo) == ["2026-Q3: earned 6500, earlier 0, held 5000, amount 1500"]
    expect balance(first, bo) == "owed_before 0, pay 1500, owes 0" and named(first, bo) == [path]
    expect not first.contains(ann.id)
    expect bo.statement("2026-Q3").json_at("commission") == "6500.00"

    company.agree(path)
    is_approved = each(true, false)
    company.review(path, is_approved)
    second = fay.pay("2026-Q3")
    expect named(second, bo) == [path]
    if is_approved {
      expect entries(second, bo) == ["2026-Q3: earned 3500, earlier 1500, held 0, amount 2000"]
      expect balance(second, bo) == "owed_before 0, pay 2000, owes 0"
      expect balance(second, ann) == "owed_before 0, pay 1500, owes 0"
    } else {
      expect balance(second, bo) == "owed_before 0, pay 5000, owes 0"
      expect not second.contains(ann.id)
    }
  })
}

test "a second claim holds no more than is unpaid, and both disputes are named" {
  with_server(() => {
    company = found_company(usual_orders).with_closed("2026-Q3")
    Company { admin, bo, dee, fay, .. } = company
    anns = company.open_dispute()
    _ = fay.pay("2026-Q3")
    _ = admin.admit(dee, "SO-2")
    dees = dispute_path(dee.claim_order("SO-2"))
    second = fay.pay("2026-Q3")
    expect entries(second, bo) == ["2026-Q3: earned 6500, earlier 1500, held 5000, amount 0"]
    expect balance(second, bo) == "owed_before 0, pay 0, owes 0"
    expect named(second, bo) == [anns, dees]
  })
}

test "two corrections are recovered together, and a dispute that was accounted for isn't named again" {
  with_server(() => {
    company =
      found_company([contested("G", "40000"), contested("H", "40000")]).with_closed("2026-Q3")
    Company { ann, bo, fay, .. } = company
    expect balance(fay.pay("2026-Q3"), bo) == "owed_before 0, pay 5500, owes 0"
    (g, h) = (company.open_dispute("G"), company.open_dispute("H"))
    for path in [g, h] { company.agree(path) }
    company.review(g, true)
    if each(false, true) {
      expect named(fay.pay("2026-Q3"), bo) == [g, h]
      company.review(h, true)
      third = fay.pay("2026-Q3")
      expect named(third, bo) == [h]
      expect balance(third, bo) == "owed_before 2000, pay 0, owes 3500"
    } else {
      company.review(h, true)
      second = fay.pay("2026-Q3")
      expect entries(second, bo) == ["2026-Q3: earned 2000, earlier 5500, held 0, amount -3500"]
      expect balance(second, ann) == "owed_before 0, pay 2000, owes 0"
    }
  })
}

test "a dispute is named when its quarter is first covered, though it ended before other payouts" {
  with_server(() => {
    company = found_company(usual_orders).with_closed("2026-Q3")
    Company { admin, ann, bo, fay, .. } = company
    _ = admin.admit(ann, "SO-3")
    path = company.open_dispute("SO-3")
    for claimant in [ann, bo] { _ = claimant.accept(path, 1) }
    expect named(fay.pay("2026-Q3"), bo).is_empty()
    _ = fay.close("2026-Q4")
    expect named(fay.pay("2026-Q4"), bo) == [path]
  })
}

test "a payout that races an approval sees all of it or none, and the next one makes up the rest" {
  with_server(() => {
    company = found_company(usual_orders).with_closed("2026-Q3")
    Company { ann, bo, fay, .. } = company
    path = company.open_dispute()
    company.agree(path)
    replies = simulate(only: [], () => tasks.map_index(2, at => {
      if at == 0 { fay.pay("2026-Q3") } else { fay.review(path, true) }
    }))

    (first, second) = (replies[0], fay.pay("2026-Q3"))
    if first.contains(ann.id) {
      expect first.json_at("total") == "5000.00" and second.json_at("lines") == "\{}"
    } else {
      expect first.json_at("total") == "1500.00" and second.json_at("total") == "3500.00"
      expect named(second, bo) == [path]
    }
  })
}
