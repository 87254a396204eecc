// No claimant can shut the others out of a negotiation.
import tasks
import server/scenarios { day, wait }
import ./api { refusal, with_server }
import ./company { Company, contested, found_company }

with scenarios

test "a claimant can't escalate until the other has answered, and claiming isn't an answer" {
  with_server(() => {
    company = found_company([contested("SO-1", "1000")])
    Company { ann, bo, .. } = company
    path = company.open_dispute()
    _ = bo.counter(path, [(bo, "1000")])
    expect refusal(bo.escalate(path)) == "409 no_deadlock"
    expect ann.counter(path, [(ann, "600"), (bo, "400")]).status() == 200
    expect bo.escalate(path).text_at("status") == "escalated"
  })
}

test "accepting a proposal is an answer even once it's replaced, but a deadlock takes a counter" {
  with_server(() => {
    company = found_company([contested("SO-1", "1000")])
    Company { ann, bo, .. } = company
    path = company.open_dispute()
    _ = ann.accept(path, 1)
    expect refusal(bo.escalate(path)) == "409 no_deadlock"
    _ = bo.counter(path, [(bo, "1000")])
    expect bo.escalate(path).text_at("status") == "escalated"
  })
}

test "a claimant who never answers holds a dispute up only until its deadline" {
  with_server(() => {
    company = found_company([contested("SO-1", "1000")])
    Company { bo, .. } = company
    path = company.open_dispute()
    _ = bo.counter(path, [(bo, "1000")])
    wait(14 * day - 1m)
    expect refusal(bo.escalate(path)) == "409 no_deadlock"
    wait(2m)
    expect bo.api.get(path).text_at("status") == "escalated"
  })
}

test "escalating waits for each other claimant, including one who joined" {
  with_server(() => {
    company = found_company([contested("SO-1", "1000")])
    Company { admin, ann, bo, dee, .. } = company
    path = company.open_dispute()
    _ = admin.admit(dee)
    _ = dee.claim_order()
    _ = bo.counter(path, [(bo, "1000")])
    _ = ann.accept(path, 2)
    expect refusal(ann.escalate(path)) == "409 no_deadlock"
    _ = dee.counter(path, [(dee, "1000")])
    expect ann.escalate(path).text_at("status") == "escalated"
  })
}

test "each claimant has 25 counters of their own" {
  with_server(() => {
    company = found_company([contested("SO-1", "1000")])
    Company { ann, bo, .. } = company
    path = company.open_dispute()
    for (claimant, first) in [(bo, 2), (ann, 27)] {
      for number in first..first + 25 {
        expect claimant.counter(path, [(claimant, "1000")]).int_at("proposal") == number
      }

      expect refusal(claimant.counter(path, [(claimant, "1000")])) == "409 too_many_counters"
    }

    // Someone who has none left can still agree.
    expect bo.accept(path, 51).text_at("status") == "settled"
  })
}

test "counters that race take only their own author's last one" {
  with_server(() => {
    company = found_company([contested("SO-1", "1000")])
    Company { ann, bo, .. } = company
    path = company.open_dispute()
    for _ in 0..24 { _ = bo.counter(path, [(bo, "1000")]) }
    replies = simulate(only: [], () => tasks.map([ann, bo, bo], claimant => {
      claimant.counter(path, [(claimant, "1000")])
    }))

    statuses = replies.map(reply => reply.status())
    expect statuses[0] == 200 and statuses[1..].sorted() == [200, 409]
  })
}

test "an escalation that races a new claim never leaves the newcomer in it unheard" {
  with_server(() => {
    company = found_company([contested("SO-1", "1000")])
    Company { admin, ann, bo, cy, .. } = company
    path = company.open_dispute()
    _ = admin.admit(cy)
    _ = bo.counter(path, [(bo, "1000")])
    replies = simulate(only: [], () => tasks.map_index(2, i => {
      if i == 0 { cy.claim_order() } else { ann.escalate(path) }
    }))

    expect replies.map(reply => reply.status()).sorted() == [200, 409]
  })
}
