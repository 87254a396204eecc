// The history of who held each account. An entry holds from its date until the next entry's.
import error
import json { Json }
import time { Date }
import server/store
import ./reference { Reference }

// An account is assigned to a person, or follows its territory, or follows the account that bought
// it.
pub type Holding = owner(Text) | territory(Reference) | acquired_by(Reference)
pub Holding is Json

// Who held an account on one day, and the entries that lead from the account to them.
pub data Holder is Json { person: Text, trail: List<Holding> }

// Every entry leads to a person on each day that it covers. The methods that add one check that,
// and none is ever removed. So an account that has been held stays held.
pub type Ownership {
  pub readonly accounts: store.Table<(Text, Date), Holding> = store.Table(),
  pub readonly territories: store.Table<(Text, Date), Text> = store.Table(),
}

pub Ownership is store.Tables

pub fn Ownership.new() -> Ownership { Ownership {} }

pub fn Ownership.assign_territory(edit self, territory: Str, since: Date, owner: Str) {
  @territories.put((territory, since), owner)
}

// A second entry for the same day corrects the first.
pub fn Ownership.assign_account(edit self, account: Str, since: Date, take holding: Holding) {
  is_held = match holding {
    :owner(_) => true
    :territory(territory) => @territory_owner(territory, since) is not none
    :acquired_by(buyer) => @holding(buyer, since) is not none
  }

  if not is_held {
    fail error.conflict("nobody held that territory or buyer on that day", code: "not_held")
  }

  if holding is :acquired_by(buyer) and @is_part_of(buyer, account, @period_from(account, since)) {
    fail error.conflict(
      "an account can't be acquired by one that it owns",
      code: "acquisition_loop",
    )
  }

  @accounts.put((account, since), holding)
}

// Returns none for a day before the account's history begins.
pub fn Ownership.holder(self, account: Str, day: Date) -> Holder? {
  var trail = List<Holding>(), holding = try @holding(account, day)
  loop {
    trail.push(holding)
    next: Holding? = match holding {
      :owner(person) => return Holder { person, trail }
      :territory(territory) => @territory_owner(territory, day).map(owner => Holding.owner(owner))
      :acquired_by(buyer) => @holding(buyer, day)
    }

    holding = next else panic("every entry leads to a person")
  }
}

fn Ownership.holding(self, account: Str, day: Date) -> Holding? {
  @accounts.all().under(account).through((account, day)).reversed().limit(1).values().first()
}

fn Ownership.territory_owner(self, territory: Str, day: Date) -> Text? {
  @territories.all().under(territory).through((territory, day)).reversed().limit(1).values().first()
}

// The days from `starts` up to, but not including, `ends`.
data Period { starts: Date, ends: Date? }

fn Period.has(self, day: Date) -> Bool {
  @starts <= day and not (@ends is some(end) and end <= day)
}

// The period from this day to the account's next entry.
fn Ownership.period_from(self, account: Str, day: Date) -> Period {
  later = @accounts.all().under(account).after((account, day)).limit(1).keys()
  Period { starts: day, ends: later.first().map(((_, next)) => next) }
}

// Returns whether `account` is `group`, or belongs to it through acquisitions, on any day of the
// period.
fn Ownership.is_part_of(self, account: Str, group: Str, period: Period) -> Bool {
  var pending: List<(Text, Period)> = [(account, period)]
  while pending.pop() is some((name, days)) {
    if name == group { return true }

    // Follow the entry that covers the first day, and leave the days after that entry for later.
    var covered = copy days
    if @period_from(name, days.starts).ends is some(next) and days.has(next) {
      covered.ends = next
      pending.push((name, Period { starts: next, ends: days.ends }))
    }

    if @holding(name, days.starts) is some(:acquired_by(buyer)) { pending.push((buyer, covered)) }
  }

  false
}
