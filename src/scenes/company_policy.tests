import server/scenarios { day }
import ./api { refusal, shares_json, with_server }
import ./company { Company, contested, found_company }

with scenarios

test "the admin sets the policy, whose weights have to add up" {
  with_server(() => {
    Company { admin, ann, .. } = found_company([])
    expect ann.api.get("/policy").int_at("weights.close") == 50
    expect refusal(ann.set_policy([10, 20, 70], negotiation_days: 3, appeal_days: 2))
      == "403 not_allowed"
    expect admin.set_policy([10, 20, 69], negotiation_days: 3, appeal_days: 2).status() == 400
    expect admin.set_policy([10, 20, 70], negotiation_days: 3, appeal_days: 0).status() == 400
    expect admin.set_policy([10, 20, 70], negotiation_days: 3, appeal_days: 2).status() == 204
    expect ann.api.get("/policy").body
      == `{"weights":{"lead":10,"proposal":20,"close":70},"negotiation_days":3,"appeal_days":2}`
  })
}

test "a dispute follows the policy that was in force when it began" {
  with_server(() => {
    company = found_company([contested("SO-1", "1000"), contested("SO-2", "1000")])
    Company { admin, mia, ann, bo, .. } = company
    earlier = company.open_dispute("SO-1")
    expect admin.set_policy([10, 20, 70], negotiation_days: 3, appeal_days: 2).status() == 204
    later = company.open_dispute("SO-2")

    for (path, anns, bos, negotiation_days, appeal_days) in [
      (earlier, "500.00", "500.00", 14, 7),
      (later, "300.00", "700.00", 3, 2),
    ] {
      dispute = ann.api.get(path)
      expect dispute.json_at("proposals.0.shares") == shares_json([(ann, anns), (bo, bos)])
      expect dispute.is_time_near("deadline", negotiation_days * day)

      _ = bo.counter(path, [(bo, "1000")])
      _ = ann.escalate(path)
      expect mia.rule(path, [(ann, "1000")]).is_time_near("deadline", appeal_days * day)
    }
  })
}
