// The company's people, and who reports to whom.
import error
import server/store

// Being a manager isn't a role: a manager is whoever has reports.
pub type Role = sales | finance | arbiter | former

pub data Person { name: Text, role: Role, manager: Text? }

pub data PersonIndexes { role: store.Index<Text> }

pub PersonIndexes is store.Indexes<Text, Person> {
  fn add_keys(edit self, _id: Text, person: Person) { @role.add(person.role.name) }
}

// People are stored under the id of their sign-in. The field is readonly so that only `enroll` can
// change it, which keeps the chart free of loops.
pub type OrgChart {
  pub readonly people: store.Table<Text, Person, store.InMemory, PersonIndexes> = store.Table(),
}

pub OrgChart is store.Tables

pub fn OrgChart.new() -> OrgChart { OrgChart {} }

// Adds someone, or changes their role and manager.
pub fn OrgChart.enroll(edit self, id: Str, take person: Person) {
  if person.manager is some(manager) {
    @check_enrolled(manager)
    if manager == id or @managers_of(manager).has(id) {
      fail error.conflict("nobody can be above their own manager", code: "manager_loop")
    }
  }

  @people.put(id, person)
}

pub fn OrgChart.check_enrolled(self, id: Str) {
  if not @people.has(id) {
    fail error.bad_request("there is no such person", code: "no_such_person")
  }
}

// Returns a person whose id was stored earlier. Nobody is ever removed from the chart.
pub fn OrgChart.person(self, id: Str) -> Person {
  @people.get(id) else panic("a stored id belongs to someone who is enrolled")
}

// Returns everyone above this person, starting with their own manager.
pub fn OrgChart.managers_of(self, id: Str) -> List<Text> {
  var managers = List<Text>(), next = @person(id).manager
  while next is some(manager) {
    managers.push(manager)
    next = @person(manager).manager
  }

  managers
}

// Returns who may rule on a dispute. That's the claimants' lowest shared manager, passing over any
// who is a claimant or has left. On appeal it also passes over those who have ruled, and anyone
// below them. If no manager is left, it's each arbiter who is neither a claimant nor an earlier
// judge.
pub fn OrgChart.judges(self, claimants: [Text], earlier_judges: [Text]) -> List<Text> {
  claim every judge in result { not claimants.has(judge) and not earlier_judges.has(judge) }

  involved = claimants + earlier_judges
  chains = claimants.map(claimant => @managers_of(claimant))
  manager = lowest_shared(chains, id => {
    not involved.has(id)
      and @person(id).role is not :former
      and not @managers_of(id).any(above => earlier_judges.has(above))
  })

  if manager is some(id) { return [id] }
  @people.all_with_key(it => it.role, Role.arbiter.name).keys().filter(id => not involved.has(id))
}

// Each chain is one person's managers, from the bottom up. The chart is a tree, so the managers
// that they share come in the same order in all of them.
fn lowest_shared(chains: [List<Text>], is_eligible: fn(Str) -> Bool) -> Text? {
  (try chains.first()).first_where(id => is_eligible(id) and chains.all(chain => chain.has(id)))
}
