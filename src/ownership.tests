type DayOfMonth = Int where 1 <= it <= 5
type Account = acme | globex | initech
type Territory = east | west

type Step =
  | assign(Account, DayOfMonth, Bool)
  | acquire(Account, DayOfMonth, Account)
  | move(Account, DayOfMonth, Territory)
  | redraw(Territory, DayOfMonth, Bool)

fn january(day: Int) -> Date { Date.of(2027, 1, day) else panic("that's a date") }

// The model has each entry in a list, and works out one day at a time. It returns none if nobody
// held the account, or if the acquisitions go round in a loop.
fn model_holder(entries: [(Text, Int, Holding)], account: Str, day: Int) -> Text? {
  var name: Text = account
  for _ in 0..=Account.all.size {
    in_force =
      entries.filter(entry => entry.0 == name and entry.1 <= day).sorted_by(entry => entry.1)
    match (try in_force.last()).2 {
      :owner(person) => return person
      :acquired_by(buyer) => name = buyer
      :territory(territory) => name = territory
    }
  }

  none
}

test "an entry is accepted just when it leads to a person on every day" (steps: List<Step>) {
  var ownership = Ownership(), entries = List<(Text, Int, Holding)>()
  for step in steps {
    entry: (Text, Int, Holding) = match step {
      :assign(account, day, is_ann) =>
        (account.name, day, :owner(if is_ann { "ann" } else { "bo" }))
      :acquire(account, day, buyer) => (account.name, day, :acquired_by(buyer.name))
      :move(account, day, territory) => (account.name, day, :territory(territory.name))
      :redraw(territory, day, is_cy) =>
        (territory.name, day, :owner(if is_cy { "cy" } else { "di" }))
    }

    (name, since, holding) = entry
    var is_accepted = true
    if step is :redraw(_, _, _) and holding is :owner(owner) {
      ownership.assign_territory(name, january(since), owner)
    } else {
      ownership.assign_account(name, january(since), holding) catch _ { is_accepted = false }
    }

    with_entry = entries + [entry]
    expect is_accepted == every day in since..7 { model_holder(with_entry, name, day) is not none }
    if is_accepted { entries = with_entry }

    for other in Account.all {
      for day in 1..7 {
        expect ownership.holder(other.name, january(day))?.person
          == model_holder(entries, other.name, day)
      }
    }
  }
}

test "an account can buy its former owner, but not while it's owned" {
  var ownership = Ownership()
  ownership.assign_account("acme", january(1), :owner("ann"))
  ownership.assign_account("globex", january(1), :owner("bo"))
  ownership.assign_account("acme", january(10), :acquired_by("globex"))
  ownership.assign_account("acme", january(20), :owner("cy"))
  for day in [5, 19] {
    expect ownership.assign_account(
      "globex",
      january(day),
      :acquired_by("acme"),
    ) fails error.Error { .. }
  }

  ownership.assign_account("globex", january(20), :acquired_by("acme"))
  expect ownership.holder("globex", january(20))?.person == "cy"
}
