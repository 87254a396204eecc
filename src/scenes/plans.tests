import server/scenarios
import ./api { assign, book, refusal, with_server }
import ./company { Company, found_company }

with scenarios

test "finance sets a plan, which holds until the next one" {
  with_server(() => {
    Company { admin, ann, fay, .. } = found_company([])
    flat = `{"tiers":[{"from":0,"rate":0.2}]}`
    expect refusal(each(admin, ann).set_plan("2027-Q1", flat)) == "403 not_allowed"
    expect fay.set_plan("2027-Q1", flat).status() == 204
    expect ann.api.get("/quarters/2026-Q4").int_at("plan.tiers.size") == 2
    expect ann.api.get("/quarters/2028-Q3").int_at("plan.tiers.size") == 1

    falling = `[{"from":0,"rate":0.2},{"from":5,"rate":0.1}]`
    tied = `[{"from":0,"rate":0.1},{"from":0,"rate":0.2}]`
    for tiers in ["[]", `[{"from":1,"rate":0.1}]`, `[{"from":0,"rate":1.01}]`, falling, tied] {
      expect fay.set_plan("2027-Q1", "\{\"tiers\":{tiers}}").status() == 400
    }

    _ = assign(admin, "/accounts/acme", "2025-01-01", "owner", ann.id)
    expect refusal(book(admin, "SO-1", "acme", "5", "2025-12-31")) == "409 no_plan"
  })
}
