// The company's people, and who reports to whom.
import error
import server/store

// Being a manager isn't a role: a manager is whoever has reports.
pub type Role = sales | finance | arbiter | former

pub data Person { name: Text, role: Role, manager: Text? }

pub data PersonIndexes { role: store.Index<Text> }

pub PersonIndexes is store.Indexes<Text, Person> {
  fn add_keys(edit self, _id: Text, person: Person) { @role.add(person.role.name) }
}

// People are stored under the id of their sign-in. The field is readonly so that only `enroll` can
// change it, which keeps the chart free of loops.
pub type OrgChart {
  pub readonly people: store.Table<Text, Person, store.InMemory, PersonIndexes> = store.Table(),
}

pub OrgChart is store.Tables

pub fn OrgChart.new() -> OrgChart { OrgChart {} }

// Adds someone, or changes their role and manager. Someone who has left keeps their manager unless
// another is named, since their disputes and their reports' still rise that way.
pub fn OrgChart.enroll(edit self, id: Str, take person: Person) {
  if person.manager is some(manager) {
    @check_enrolled(manager)
    if manager == id or @managers_of(manager).has(id) {
      fail error.conflict("nobody can be above their own manager", code: "manager_loop")
    }
  } else if person.role is :former {
    person.manager = @people.get(id)?.manager
  }

  @people.put(id, person)
}

pub fn OrgChart.check_enrolled(self, id: Str) {
  if not @people.has(id) {
    fail error.bad_request("there is no such person", code: "no_such_person")
  }
}

// Returns a person whose id was stored earlier. Nobody is ever removed from the chart.
pub fn OrgChart.person(self, id: Str) -> Person {
  @people.get(id) else panic("a stored id belongs to someone who is enrolled")
}

// Whoever is that many levels above this person. Their own manager is one level up.
pub spec fn OrgChart.up_from(self, id: Text, levels: Int) -> Text? {
  if levels <= 0 { return id }
  (try @people.contents().get(try @up_from(id, levels - 1))).manager
}

pub spec fn OrgChart.is_above(self, boss: Text, id: Text) -> Bool {
  any levels: Int { levels >= 1 and @up_from(id, levels) == boss }
}

// Returns everyone above this person, starting with their own manager.
pub fn OrgChart.managers_of(self, id: Str) -> List<Text> {
  claim every boss: Text { result.has(boss) == @is_above(boss, id) }
  claim every high in 0..result.size {
    every low in 0..high { @is_above(result[high], result[low]) }
  }

  var managers = List<Text>(), next = @person(id).manager
  while next is some(manager) {
    invariant next == @up_from(id, managers.size + 1)
    invariant every at in 0..managers.size { @up_from(id, at + 1) == managers[at] }

    managers.push(manager)
    next = @person(manager).manager
  }

  prove every levels: Int {
    if levels > managers.size { @up_from(id, levels) is none }
  }

  prove every high in 0..managers.size {
    every low in 0..high { @up_from(managers[low], high - low) == managers[high] }
  }

  managers
}

// The people whom a dispute's judge can't be. `could_claim` is those who could claim its order.
pub data Involved { claimants: [Text], earlier_judges: [Text], could_claim: [Text] }

// Whether this person is a shared manager of the claimants who needn't be passed over.
pub spec fn OrgChart.could_judge(self, id: Text, involved: Involved) -> Bool {
  not involved.claimants.is_empty()
    and every claimant in involved.claimants { @is_above(id, claimant) }
    and not involved.claimants.has(id)
    and not involved.could_claim.has(id)
    and @people.row(id)?.role != :former
    and every judge in involved.earlier_judges { judge != id and not @is_above(judge, id) }
}

// Returns who may rule on a dispute. That's the claimants' lowest shared manager, passing over any
// who is a claimant, could claim the order or has left. On appeal it also passes over those who
// have ruled, and anyone below them. If no manager is left, it's each arbiter who isn't involved.
pub fn OrgChart.judges(self, involved: Involved) -> List<Text> {
  claim every judge in result {
    not involved.claimants.has(judge)
      and not involved.earlier_judges.has(judge)
      and not involved.could_claim.has(judge)
  }

  // If any manager could judge, there's one judge, who could, and all the others are above them.
  claim every other: Text {
    if @could_judge(other, involved) {
      result is [judge]
        and @could_judge(judge, involved)
        and (other == judge or @is_above(other, judge))
    }
  }

  // Otherwise it's just the neutral arbiters.
  claim if not any id: Text { @could_judge(id, involved) } {
    every id: Text {
      result.has(id)
        == (@people.row(id)?.role == :arbiter
          and not involved.claimants.has(id)
          and not involved.earlier_judges.has(id)
          and not involved.could_claim.has(id))
    }
  }

  barred = involved.claimants + involved.earlier_judges + involved.could_claim
  chains = involved.claimants.map(claimant => @managers_of(claimant))
  manager = lowest_shared(chains, id => {
    not barred.has(id)
      and @person(id).role is not :former
      and not @managers_of(id).any(above => involved.earlier_judges.has(above))
  })

  if manager is some(id) { return [id] }
  @people.all_with_key(it => it.role, Role.arbiter.name).keys().filter(id => not barred.has(id))
}

// Each chain is one person's managers, from the bottom up. The chart is a tree, so the managers
// that they share come in the same order in all of them.
fn lowest_shared(chains: [List<Text>], is_eligible: fn(Str) -> Bool) -> Text? {
  (try chains.first()).first_where(id => is_eligible(id) and chains.all(chain => chain.has(id)))
}
