// A sale, and who is credited with it.
import json { Json }
import time { Date }
import server/store
import ./money { Amount }
import ./quarter { Quarter }
import ./reference { Reference }
import ./split { Split }

// The day on which a sale reached each stage.
pub data StageDates is Json { lead: Date, proposal: Date, close: Date }
  where lead <= proposal <= close, "must be in the order lead, proposal, close"

pub fn StageDates.days(self) -> [Date; 3] { [@lead, @proposal, @close] }

// `was` is the dates that it replaced.
pub data Correction is Json { at: Moment, was: StageDates }

// `settled_by` is the dispute that last set the credit, if there has been one. `admitted` is those
// whom the admin has let claim the order. They and `corrections` are oldest first.
pub data Order {
  account: Reference,
  value: Amount,
  dates: StageDates,
  credit: Split,
  settled_by: Text? = none,
  admitted: List<Text> = [],
  corrections: List<Correction> = [],
}

// The quarter that the order counts toward.
pub fn Order.quarter(self) -> Quarter {
  claim result.year == @dates.close.year
    and 3 * result.number - 2 <= @dates.close.month <= 3 * result.number

  Quarter.containing(@dates.close)
}

pub fn Order.correct_dates(edit self, dates: StageDates, now: Moment) {
  @corrections.push(Correction { at: now, was: @dates })
  @dates = dates
}

pub data OrderIndexes { account: store.Index<Text>, credited: store.Index<(Text, Date)> }

pub OrderIndexes is store.Indexes<Text, Order> {
  fn add_keys(edit self, _id: Text, order: Order) {
    @account.add(order.account)
    for person, _ in order.credit.shares { @credited.add((person, order.dates.close)) }
  }
}
