type Seat = Int where 0 <= it <= 5
type Involvement = bystander | claimant | earlier_judge | could_claim
data Hire { role: Role, manager: Seat?, involvement: Involvement }

// The model numbers people by their place in the list, and a manager is always earlier in it.
fn manager_of(hires: [Hire], person: Int) -> Int? {
  manager = try hires[person].manager
  if manager < person { manager } else { none }
}

fn is_above(hires: [Hire], boss: Int, person: Int) -> Bool {
  manager_of(hires, person) is some(manager) and (manager == boss or is_above(hires, boss, manager))
}

fn chart_of(hires: [Hire]) -> OrgChart {
  var chart = OrgChart()
  for at, hire in hires {
    manager = manager_of(hires, at).map(number => "{number}")
    chart.enroll("{at}", Person { name: "", role: hire.role, manager })
  }

  chart
}

test "whoever leaves, everyone has the same people above them" (
  hires: [Hire; 7],
  leavers: List<Seat>,
) {
  var chart = chart_of(hires)
  for leaver in leavers {
    chart.enroll("{leaver}", Person { name: "", role: :former, manager: none })
    expect chart.person("{leaver}").role is :former
  }

  for person in 0..hires.size {
    for boss in 0..hires.size {
      expect chart.managers_of("{person}").has("{boss}") == is_above(hires, boss, person)
    }
  }
}

test "the judge is the lowest shared manager who may rule, or else any arbiter" (hires: [Hire; 7]) {
  chart = chart_of(hires)
  everyone = List.filled_by(hires.size, at => at)
  claimants = everyone.filter(at => hires[at].involvement is :claimant or at == 6)
  earlier = everyone.filter(at => hires[at].involvement is :earlier_judge and at != 6)
  could_claim = everyone.filter(at => hires[at].involvement is :could_claim)
  neutral = everyone.filter(
    at => not (claimants + earlier + could_claim).has(at) and hires[at].role is not :former
  )
  shared = neutral
    .filter(boss => claimants.all(claimant => is_above(hires, boss, claimant)))
    .filter(boss => not earlier.any(judge => is_above(hires, judge, boss)))
  lowest = shared.filter(boss => not shared.any(other => is_above(hires, boss, other)))
  expected = if lowest.is_empty() {
    neutral.filter(at => hires[at].role is :arbiter)
  } else {
    lowest
  }

  expect chart.judges(Involved {
    claimants: claimants.map(at => "{at}"),
    earlier_judges: earlier.map(at => "{at}"),
    could_claim: could_claim.map(at => "{at}"),
  }) == expected.map(at => "{at}")
}
