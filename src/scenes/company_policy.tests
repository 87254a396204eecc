import server/scenarios
import ./company { Company, found_company, refusal, with_server }

with scenarios

test "the admin sets the policy, whose weights have to add up" {
  with_server(() => {
    Company { admin, ann, .. } = found_company()
    policy = `{"weights":{"lead":10,"proposal":20,"close":70},"negotiation_days":3,"appeal_days":2}`
    expect ann.api.get("/policy").int_at("weights.close") == 50
    expect refusal(ann.api.put("/policy", policy)) == "403 not_allowed"
    expect admin.api.put("/policy", policy.replace("70", "69")).status() == 400
    expect admin.api.put("/policy", policy.replace(":2}", ":0}")).status() == 400
    expect admin.api.put("/policy", policy).status() == 204
    expect ann.api.get("/policy").body == policy
  })
}
