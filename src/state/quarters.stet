// Quarters, their plans, and a person's sales in them.
part of state

pub fn State.is_closed(self, quarter: Quarter) -> Bool {
  claim result
    == (@closed_through is some(last)
      and 4 * quarter.year + quarter.number <= 4 * last.year + last.number)

  @closed_through is some(last) and quarter <= last
}

pub fn State.check_open(self, quarter: Quarter) {
  if @is_closed(quarter) {
    fail error.conflict("that quarter is closed", code: "quarter_closed")
  }
}

pub fn State.plan_for(self, quarter: Quarter) -> Plan? {
  @plans.all().through(quarter).reversed().limit(1).values().first()
}

// Returns a person's sales for a quarter, by day and then by the order's id, compared as text.
pub fn State.sales(self, person: Str, quarter: Quarter) -> List<Sale> {
  rows = @orders
    .all_by(it => it.credited)
    .from((person, quarter.first_day()))
    .through((person, quarter.last_day()))
  rows.map(row => {
    order = row.value()
    Sale { order: row.key(), closed: order.dates.close, share: order.credit.share(person) }
  })
}

// Returns none if the quarter has no plan.
pub fn State.find_ledger(self, person: Str, quarter: Quarter) -> Ledger? {
  Ledger { plan: try @plan_for(quarter), sales: @sales(person, quarter) }
}

// This is for a quarter that has an order, though it needn't be this person's.
pub fn State.ledger(self, person: Str, quarter: Quarter) -> Ledger {
  @find_ledger(person, quarter) else panic("an order's quarter has a plan")
}

// Returns the quarters in which a person has a share, oldest first. It reads one order of each.
pub fn State.credited_quarters(self, person: Str) -> List<Quarter> {
  var quarters = List<Quarter>()
  var next = @orders.all_by(it => it.credited).under(person).limit(1).values()
  while next is [order] {
    quarters.push(order.quarter())
    end = (person, order.quarter().last_day())
    next = @orders.all_by(it => it.credited).under(person).after(end).limit(1).values()
  }

  quarters
}
