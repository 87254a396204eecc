// Compares payouts and corrections of dates with a slow model of what README.md says about them,
// over generated histories.
import time { Date }
import ./commission { Plan, Tier }
import ./money { Amount }
import ./order { Order, StageDates }
import ./payout { Entry }
import ./people { Person }
import ./sales_model { model_sales }
import ./split { Split }

type Seller = ann | bo | cy
type Cents = Int where 0 <= it <= 10_000
type Pick = Int where 0 <= it <= 5
type DayOfMonth = Int where 1 <= it <= 30

table Season | year: time.Year | month: time.Month {
  summer     | 2026            | 9
  autumn     | 2026            | 10
  winter     | 2027            | 1
}

fn Season.day(self) -> Date { Date { year: @year, month: @month, day: 1 } }

fn Season.quarter(self) -> Quarter { Quarter.containing(@day()) }

data Booking { season: Season, seller: Seller, cents: Cents }

// A Pick chooses among the orders, or among the open disputes. `agree` gives the claimant who came
// last that much of the order, and the one who came first the rest.
type Step =
  | dispute(Pick, Seller)
  | agree(Pick, Cents)
  | end(Pick, Cents, Bool)
  | correct(Pick, Season, DayOfMonth)
  | pay(Bool)

const plan = Plan { tiers: [Tier { from: 0, rate: 0.0333 }, Tier { from: 60, rate: 0.125 }] }

// Everything happens at one moment, so nothing can rest on comparing times.
const now = Moment.epoch()

// `ended` is the disputes that had ended when it was made.
data ModelPayout { through: Quarter, lines: Map<Text, Line>, ended: List<Text> }

fn open_disputes(state: State) -> List<Text> {
  state.disputes.all().to_list().filter_map(((id, dispute)) => {
    if dispute.status is :settled | :rejected { none } else { id }
  })
}

fn model_commission(state: State, person: Str, quarter: Quarter, lost: [Text]) -> Money {
  plan.commissions(model_sales(state, person, quarter).filter(sale => not lost.has(sale.order)))
    .sum()
}

// Everyone's credit and commission for each closed quarter.
fn closed_totals(state: State) -> List<(Money, Money)> {
  var totals = List<(Money, Money)>()
  for season in Season.all {
    if not state.is_closed(season.quarter()) { continue }
    for seller in Seller.all {
      credited: Money = model_sales(state, seller.name, season.quarter()).sum(sale => sale.share)
      totals.push((credited, model_commission(state, seller.name, season.quarter(), [])))
    }
  }

  totals
}

fn model_entry(state: State, past: [ModelPayout], person: Str, quarter: Quarter) -> Entry {
  earned = model_commission(state, person, quarter, [])
  var earlier: Money = 0
  for payout in past {
    line = payout.lines.get(person) else continue
    for entry in line.quarters {
      if entry.quarter == quarter { earlier += entry.amount }
    }
  }

  disputed = open_disputes(state).filter_map(id => state.disputes.get(id)?.order)
  var held = earned - model_commission(state, person, quarter, disputed)
  if held > earned - earlier { held = earned - earlier }
  if held < 0 { held = 0 }

  covering = past.last_where(payout => quarter <= payout.through)
  disputes: List<Text> = state.disputes.all().to_list().filter_map(((id, dispute)) => {
    is_theirs =
      state.orders.get(dispute.order)?.quarter() == quarter and dispute.claimants.has(person)
    if is_theirs and not (covering is some(last) and last.ended.has(id)) { id } else { none }
  })

  Entry { quarter, earned, earlier, held, amount: earned - earlier - held, disputes }
}

fn model_payout(state: State, past: [ModelPayout], through: Quarter) -> ModelPayout {
  covered = Season.all.map(season => season.quarter()).filter(quarter => quarter <= through)
  var lines = Map<Text, Line>()
  for seller in Seller.all {
    quarters = covered
      .map(quarter => model_entry(state, past, seller.name, quarter))
      .filter(entry => entry.amount != 0 or entry.held != 0)
    var line = Line { quarters, owed_before: 0, pay: 0, owes: 0 }
    if past.last()?.lines.get(seller.name) is some(last) { line.owed_before = last.owes }
    net = quarters.sum(entry => entry.amount) - line.owed_before
    if net > 0 { line.pay = net } else { line.owes = -net }
    if quarters.size > 0 or line.owed_before > 0 { lines[seller.name] = line }
  }

  open = open_disputes(state)
  ModelPayout { through, lines, ended: state.disputes.all().keys().filter(id => not open.has(id)) }
}

fn booked(bookings: [Booking]) -> State {
  var state = State { closed_through: Season.winter.quarter() }
  state.plans.put(Season.summer.quarter(), plan)
  for seller in Seller.all {
    state.chart.enroll(seller.name, Person { name: seller.name, role: :sales, manager: none })
  }

  for at, booking in bookings {
    Booking { season, seller, cents } = booking
    value: Amount = Money.units(cents)
    dates = StageDates { lead: season.day(), proposal: season.day(), close: season.day() }
    credit = Split.whole(seller.name, value)
    state.ownership.assign_account(seller.name, Season.summer.day(), :owner(seller.name))
    state.orders.insert("{at}", Order { account: seller.name, value, dates, credit })
  }

  state
}

fn open_dispute(edit state: State, pick: Pick, by: Seller) {
  if state.orders.size() == 0 { return }
  order_id = "{pick % state.orders.size()}"
  if state.disputes.find(it => it.open_for_order, order_id) is not none { return }
  order = state.orders.get(order_id) else panic("the test booked it")
  dispute = state.new_dispute(order_id, order, by.name, "Mine.", now) catch e {
    expect e.code == "uncontested"
    return
  }

  state.disputes.insert(state.disputes.size().zero_pad(6), dispute)
}

// Has the claimants agree, if they haven't yet, and then finance give its answer if there is one.
fn resolve(edit state: State, pick: Pick, cents: Cents, answer: Bool?) {
  open = open_disputes(state)
  if open.is_empty() { return }
  id = open[pick % open.size]
  var dispute = state.disputes.get(id) else panic("it's open")
  if dispute.status is :negotiating {
    (claimants, value) = (copy dispute.claimants, dispute.original.total)
    cut: Amount = Money.units(min(cents, value.units))
    shares = Map.of_pairs<Text, Amount>([
      (claimants[0], value - cut),
      (claimants[claimants.size - 1], cut),
    ])
    dispute.counter(claimants[0], shares, "Fair.", now)
    for person in claimants { dispute.accept(person, 2, now) }
    dispute = state.save_dispute(id, dispute, now)
  }

  if dispute.status is :awaiting_finance and answer is some(is_approved) {
    dispute.review("fay", is_approved, "Seen.", now)
    _ = state.save_dispute(id, dispute, now)
  }
}

// A correction is refused just if it would change a closed quarter's totals. Afterward, each share
// is on the statement for its closing day's quarter, and on no other.
fn correct(edit state: State, pick: Pick, close: Date) {
  if state.orders.size() == 0 { return }
  id = "{pick % state.orders.size()}"
  was = state.orders.get(id) else panic("the test booked it")
  var order = copy was, forced = copy state, corrected = copy state
  order.correct_dates(StageDates { lead: close, proposal: close, close }, now)
  forced.orders.put(id, order)
  is_harmless = closed_totals(forced) == closed_totals(state)
  corrected.save_correction(id, was, order) catch e {
    expect e.code == "quarter_closed" and not is_harmless
    return
  }

  expect is_harmless
  state = corrected
  for season in Season.all {
    for seller in Seller.all {
      expect state.sales(seller.name, season.quarter())
        == model_sales(forced, seller.name, season.quarter())
    }
  }
}

test "payouts and corrections agree with the model" (
  bookings: List<Booking>,
  closed: Season,
  steps: List<Step>,
) {
  var state = booked(bookings), past = List<ModelPayout>(), season = 0, has_credit_moved = false
  state.closed_through = closed.quarter()
  for step in steps + [:pay(true)] {
    match step {
      :dispute(pick, by) => open_dispute(edit state, pick, by)
      :agree(pick, cents) => resolve(edit state, pick, cents, none)
      :end(pick, cents, is_approved) => {
        resolve(edit state, pick, cents, is_approved)
        has_credit_moved = has_credit_moved or is_approved
      }
      :correct(pick, to, day) => correct(edit state, pick, Date { ..to.day(), day })
      :pay(covers_more) => {
        if covers_more and season + 1 < Season.all.size { season += 1 }
        expected = model_payout(state, past, Season.all[season].quarter())
        if not state.is_closed(expected.through) { state.closed_through = expected.through }
        next = next_payout(state, expected.through)
        expect next.lines == expected.lines
        expect save_payout(edit state, next, "fay", now) == past.size + 1

        // Claims, agreements, rejections and corrections take nothing back.
        expect has_credit_moved
          or expected.lines.all((_, line) => line.quarters.all(entry => entry.amount >= 0))
        has_credit_moved = false
        past.push(expected)
      }
    }

    for seller in Seller.all {
      expect state.credited_quarters(seller.name)
        == Season.all
          .map(any_season => any_season.quarter())
          .filter(quarter => not model_sales(state, seller.name, quarter).is_empty())
    }
  }
}

test "a dispute that ended before there were payouts is named in the first, and not after" {
  var state = booked([Booking { season: :summer, seller: :ann, cents: 1_000 }])
  open_dispute(edit state, 0, :bo)
  resolve(edit state, 0, 500, true)
  state.ended_after_payout.clear()
  for id in ["000000", "000001"] {
    _ = save_payout(edit state, next_payout(state, Season.summer.quarter()), "fay", now)
    expect state.lines_of("bo").last()?.quarters.map(entry => entry.disputes) == [[id]]
    open_dispute(edit state, 0, :bo)
    resolve(edit state, 0, 900, true)
  }
}
