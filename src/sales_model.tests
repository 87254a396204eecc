// A slow model of `State.sales`, for the tests of effects and of payouts.
import ./commission { Sale }
import ./quarter { Quarter }
import ./state { State }

// Finds a person's sales with no index.
pub fn model_sales(state: State, person: Str, quarter: Quarter) -> List<Sale> {
  sales = state.orders.all().to_list().filter_map(((id, order)) => {
    if order.quarter() != quarter { return none }
    Sale { order: id, closed: order.dates.close, share: try order.credit.shares.get(person) }
  })

  sales.sorted_by(sale => (sale.closed, sale.order[..]))
}
